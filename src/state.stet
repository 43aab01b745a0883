// The stored data. state_rules.stet has the rules that every change to it has to pass.
part state_rules

import time { Date, YearMonth }
import server/attachments
import server/saved_state { Tx }
import server/store
import ./labels { earliest_year, Labels, Name }
import ./roles { Role }

// The most forecasts that a model may contribute to one outlook. With 0, it contributes nothing.
pub type RunLimit = Int where 0 <= it <= 100

pub data Model { run_limit: RunLimit }

// One run's file. `contributor` is a member's id. A run is withdrawn if it was deleted while an
// issued outlook used it.
pub data Upload {
  labels: Labels,
  file: attachments.File,
  contributor: Text,
  uploaded_at: Moment,
  is_withdrawn: Bool = false,
}

// A run is known by its model, version and start date. If it could be stored twice, it would count
// twice in an outlook. A withdrawn run gives up its identity, and is only found by its model.
pub data UploadIndexes { identity: store.Index<(Text, Text, Date)>, withdrawn: store.Index<Text> }

pub UploadIndexes is store.Indexes<Text, Upload> {
  fn add_keys(edit self, _id: Text, upload: Upload) {
    if upload.is_withdrawn {
      @withdrawn.add(upload.labels.model)
    } else {
      @identity.add_unique(identity(upload.labels))
    }
  }
}

pub fn identity(labels: Labels) -> (Text, Text, Date) {
  (labels.model, labels.version, labels.start)
}

// Who put an outlook on record, and what they asked for. `issued_by` is a member's id.
pub data Issued {
  name: Name,
  issued_by: Text,
  issued_at: Moment,
  first_month: YearMonth,
  last_month: YearMonth,
  min_years: Int,
  from_year: Int,
  to_year: Int,
}

pub data IssuedIndexes { name: store.Index<Text> }

pub IssuedIndexes is store.Indexes<Text, Issued> {
  fn add_keys(edit self, _id: Text, issued: Issued) { @name.add_unique(issued.name) }
}

// An issued outlook's reply, and the ids of its downloads in their order. The reply is kept as it
// was written, so that no later release can reword it. With its exclusions it can have 90 MB, which
// is more than one change may write unless it's compressed.
pub data SavedOutlook { run_ids: List<Text>, gzipped_json: List<u8> }

// Each run's total is the number of outlooks that use it. On disk, `sum_by` finds that at once,
// where `count_by` would take seconds for the runs of an outlook that a thousand others share.
pub data OutlookIndexes { run: store.Index<Text> }

pub OutlookIndexes is store.Indexes<Text, SavedOutlook> {
  fn add_keys(edit self, _id: Text, outlook: SavedOutlook) {
    for id in outlook.run_ids { @run.add_amount(id, 1) }
  }
}

// What's kept of a member who was removed, so that their runs and issued outlooks still name them.
pub data RemovedMember { name: Text }

// The whole team may read every row, so none is `Private`.
pub type State {
  pub models: store.Table<Text, Model> = store.Table(),  // by name
  // by the run's id
  pub uploads: store.Table<Text, Upload, store.InMemory, UploadIndexes> = store.Table(),
  // These two are by the issued outlook's id. The outlooks themselves wouldn't fit in memory.
  pub issued: store.Table<Text, Issued, store.InMemory, IssuedIndexes> = store.Table(),
  pub outlooks: store.Table<Text, SavedOutlook, store.OnDisk, OutlookIndexes> = store.Table(),
  pub removed_members: store.Table<Text, RemovedMember> = store.Table(),  // by the member's id
}

pub State is store.Tables

pub fn State.has_runs(self, model: Str) -> Bool {
  @uploads.all_by(it => it.identity).under(model).count() > 0
    or @uploads.count_by(it => it.withdrawn, model) > 0
}

pub fn State.is_in_use(self, run_id: Str) -> Bool { @outlooks.sum_by(it => it.run, run_id) > 0 }

// Returns the ids of the issued outlooks that use the run, the latest first.
pub fn State.issued_in(self, run_id: Str) -> List<Text> {
  @outlooks.all_with_key(it => it.run, run_id).reversed().keys()
}

// Returns whether the run is stored, and isn't withdrawn.
pub fn State.is_current(self, run_id: Str) -> Bool {
  claim result == (@uploads.row(run_id) is some(upload) and not upload.is_withdrawn)

  @uploads.get(run_id)?.is_withdrawn == false
}

pub fn State.is_withdrawn(self, run_id: Str) -> Bool {
  claim result == (@uploads.row(run_id) is some(upload) and upload.is_withdrawn)

  @uploads.get(run_id)?.is_withdrawn == true
}

pub const database = saved_state.Database<State>.new()
