// The stored data, and the rules that every change to it has to pass.
import time { Date, YearMonth }
import server/attachments
import server/saved_state { Tx }
import server/store
import ./labels { earliest_year, Labels, Name }
import ./roles { Role }

// The most forecasts that a model may contribute to one outlook. 0 leaves the model out.
pub type RunLimit = Int where 0 <= it <= 100

pub data Model { run_limit: RunLimit }

// One run's file. `contributor` is a member's id. A run is withdrawn if it was deleted while an
// issued outlook used it.
pub data Upload {
  labels: Labels,
  file: attachments.File,
  contributor: Text,
  uploaded_at: Moment,
  is_withdrawn: Bool = false,
}

// A run is known by its model, version and start date. If it could be stored twice, it would count
// twice in an outlook. A withdrawn run gives up its identity, and is only found by its model.
pub data UploadIndexes { identity: store.Index<(Text, Text, Date)>, withdrawn: store.Index<Text> }

pub UploadIndexes is store.Indexes<Text, Upload> {
  fn add_keys(edit self, _id: Text, upload: Upload) {
    if upload.is_withdrawn {
      @withdrawn.add(upload.labels.model)
    } else {
      @identity.add_unique(identity(upload.labels))
    }
  }
}

pub fn identity(labels: Labels) -> (Text, Text, Date) {
  (labels.model, labels.version, labels.start)
}

// Who put an outlook on record, and what they asked for. `issued_by` is a member's id.
pub data Issued {
  name: Name,
  issued_by: Text,
  issued_at: Moment,
  first_month: YearMonth,
  last_month: YearMonth,
  min_years: Int,
  from_year: Int,
  to_year: Int,
}

pub data IssuedIndexes { name: store.Index<Text> }

pub IssuedIndexes is store.Indexes<Text, Issued> {
  fn add_keys(edit self, _id: Text, issued: Issued) { @name.add_unique(issued.name) }
}

// An issued outlook's reply, and the ids of its downloads in their order. The reply is kept as it
// was written, so that no later release can reword it. With its exclusions it can have 90 MB, which
// is more than one change may write unless it's compressed.
pub data SavedOutlook { run_ids: List<Text>, gzipped_json: List<u8> }

// Each run's total is the number of outlooks that use it. On disk, `sum_by` finds that at once,
// where `count_by` would take seconds for the runs of an outlook that a thousand others share.
pub data OutlookIndexes { run: store.Index<Text> }

pub OutlookIndexes is store.Indexes<Text, SavedOutlook> {
  fn add_keys(edit self, _id: Text, outlook: SavedOutlook) {
    for id in outlook.run_ids { @run.add_amount(id, 1) }
  }
}

// What's kept of a member who was removed, so that their runs and issued outlooks still name them.
pub data RemovedMember { name: Text }

// The whole team may read every row, so none is `Private`.
pub type State {
  pub models: store.Table<Text, Model> = store.Table(),  // by name
  // by the run's id
  pub uploads: store.Table<Text, Upload, store.InMemory, UploadIndexes> = store.Table(),
  // These two are by the issued outlook's id. The outlooks themselves wouldn't fit in memory.
  pub issued: store.Table<Text, Issued, store.InMemory, IssuedIndexes> = store.Table(),
  pub outlooks: store.Table<Text, SavedOutlook, store.OnDisk, OutlookIndexes> = store.Table(),
  pub removed_members: store.Table<Text, RemovedMember> = store.Table(),  // by the member's id
}

pub State is store.Tables

pub fn State.has_runs(self, model: Str) -> Bool {
  @uploads.all_by(it => it.identity).under(model).count() > 0
    or @uploads.count_by(it => it.withdrawn, model) > 0
}

pub fn State.is_in_use(self, run_id: Str) -> Bool { @outlooks.sum_by(it => it.run, run_id) > 0 }

// Returns the ids of the issued outlooks that use the run, the latest first.
pub fn State.issued_in(self, run_id: Str) -> List<Text> {
  @outlooks.all_with_key(it => it.run, run_id).reversed().keys()
}

// Returns whether the run is stored, and isn't withdrawn.
pub fn State.is_current(self, run_id: Str) -> Bool {
  claim result == (@uploads.row(run_id) is some(upload) and not upload.is_withdrawn)

  @uploads.get(run_id)?.is_withdrawn == false
}

pub fn State.is_withdrawn(self, run_id: Str) -> Bool {
  claim result == (@uploads.row(run_id) is some(upload) and upload.is_withdrawn)

  @uploads.get(run_id)?.is_withdrawn == true
}

pub const database = saved_state.Database<State>.new()

pub const max_models = 100
pub const max_runs = 100_000
pub const max_issued = 1_000

pub State is saved_state.Stored {
  keeps_members = true
  keeps_files = true

  fn rules(before: State, after: State, edit tx: Tx) {
    // A new table won't compile until it's listed here.
    State { models, uploads, issued, outlooks, removed_members } = after

    is_admin = tx.role >= Role.admin.rank
    kept_only_admin = tx.keeps_rule(
      "only an admin changes a model",
      models.all_changes(before.models, (_, _, _) => is_admin),
    )
    proved require kept_only_admin

    kept_names = tx.keeps_rule(
      "a removed member's name is added by an admin, and never edited or deleted",
      removed_members.all_changes(before.removed_members, (_, was, _) => is_admin and was is none),
    )
    proved require kept_names

    is_contributor = tx.role >= Role.contributor.rank
    is_allowed = uploads.all_changes(before.uploads, (_, was, now) => {
      run = was else return is_contributor and now?.contributor == tx.user_id
      (is_admin or (is_contributor and run.contributor == tx.user_id))
        and (now is none or now == Upload { ..run, is_withdrawn: true })
    })

    kept_is_allowed = tx.keeps_rule(
      "a run is added by its contributor, deleted or withdrawn by them or an admin, and never edited",
      is_allowed,
    )
    proved require kept_is_allowed

    is_possible = uploads.all_changes(before.uploads, (_, was, now) => {
      Upload { labels, file, .. } = now else return true
      if was?.labels == labels and was?.file == file { return true }  // It's only being withdrawn.
      file.blob.size > 0
        and labels.start.year >= earliest_year
        and labels.start.year_month() <= labels.first_month <= labels.last_month
    })

    kept_is_possible = tx.keeps_rule(
      "a run isn't empty, starts in 1900 or later, and has its months in order",
      is_possible,
    )
    proved require kept_is_possible

    has_model = uploads.all_new_values(
      before.uploads,
      upload => upload.labels.model,
      name => models.has(name),
    )
    leaves_no_runs = models.all_changes(
      before.models,
      (name, _, _) => models.has(name) or not after.has_runs(name),
    )
    kept_has_model = tx.keeps_rule("a run's model is registered", has_model and leaves_no_runs)
    proved require kept_has_model

    is_on_record = issued.all_changes(before.issued, (id, was, now) => match (was, now) {
      (none, some(added)) => added.issued_by == tx.user_id and outlooks.has(id)
      (some(_), none) => is_admin and not outlooks.has(id)
      _ => false
    })

    is_fixed = outlooks.all_changes(before.outlooks, (id, was, now) => match (was, now) {
      (none, some(_)) => issued.has(id) and not before.issued.has(id)
      (some(_), none) => before.issued.has(id) and not issued.has(id)
      _ => false
    })

    kept_is_on_record = tx.keeps_rule(
      "an outlook is issued whole in a member's own name, deleted by an admin, and never edited",
      is_on_record and is_fixed,
    )
    proved require kept_is_on_record

    has_its_runs = outlooks.all_changes(before.outlooks, (_, _, now) => {
      (now else return true).run_ids.all(run_id => after.is_current(run_id))
    })

    kept_has_its_runs =
      tx.keeps_rule("a new outlook's runs are stored, and none is withdrawn", has_its_runs)
    proved require kept_has_its_runs

    is_withdrawn_if_used = uploads.all_changes(before.uploads, (id, was, now) => match now {
      some(run) => not run.is_withdrawn or after.is_in_use(id)
      none => was?.is_withdrawn == true or not after.is_in_use(id)
    })

    kept_is_withdrawn_if_used = tx.keeps_rule(
      "a run that's in use is withdrawn and not deleted, and no other is withdrawn",
      is_withdrawn_if_used,
    )
    proved require kept_is_withdrawn_if_used

    // This one is only checked, since a proof can't follow an index on disk through a loop.
    removes_none_used = uploads.all_changes(
      before.uploads,
      (id, _, now) => now is not none or not after.is_in_use(id),
    )
    leaves_none_unused = outlooks.all_old_rows(before.outlooks, outlook => {
      outlook.run_ids.all(run_id => not after.is_withdrawn(run_id) or after.is_in_use(run_id))
    })

    tx.guard_rule(
      "a withdrawn run goes with the last issued outlook that uses it, and no sooner",
      removes_none_used and leaves_none_unused,
    )

    // A proof starts from any state at all, so these are proved of one that's within the limit.
    tx.guard_rule("there are at most 100 models", models.size() <= max_models)
    tx.guard_rule("there are at most 100,000 runs", uploads.size() <= max_runs)
    tx.guard_rule("there are at most 1,000 issued outlooks", issued.size() <= max_issued)
    if not tx.skips_proof {
      proved require if before.models.size() <= max_models { models.size() <= max_models }
      proved require if before.uploads.size() <= max_runs { uploads.size() <= max_runs }
      proved require if before.issued.size() <= max_issued { issued.size() <= max_issued }
    }
  }
}
