// The rules that every change to the stored data has to pass, by subject. A change that breaks one
// saves nothing, and gets 500.
//
// A `guard_rule` is checked on each change. A `keeps_rule` is too, and the `proved require` after
// it has every route proved to keep it. That only works in `rules` itself, and not in a helper.
part of state

pub const max_models = 100
pub const max_runs = 100_000
pub const max_issued = 1_000

pub State is saved_state.Stored {
  keeps_members = true
  keeps_files = true

  fn rules(before: State, after: State, edit tx: Tx) {
    // A new table won't compile until it's listed here.
    State { models, uploads, issued, outlooks: _, removed_members: _ } = after

    // Members and models
    kept_removed_names = tx.keeps_rule(
      "a removed member's name is added by an admin, and never edited or deleted",
      removed_names_are_only_added_by_admin(before, after, tx),
    )
    proved require kept_removed_names

    kept_model_access =
      tx.keeps_rule("only an admin changes a model", models_are_changed_by_admin(before, after, tx))
    proved require kept_model_access

    // Runs
    kept_run_access = tx.keeps_rule(
      "a run is added by its contributor, deleted or withdrawn by them or an admin, and never edited",
      runs_are_changed_by_owner_or_admin(before, after, tx),
    )
    proved require kept_run_access

    kept_files_and_dates = tx.keeps_rule(
      "a run isn't empty, starts in 1900 or later, and has its months in order",
      new_runs_have_a_file_and_valid_dates(before, after),
    )
    proved require kept_files_and_dates

    kept_registration =
      tx.keeps_rule("a run's model is registered", runs_have_registered_models(before, after))
    proved require kept_registration

    kept_withdrawal = tx.keeps_rule(
      "a run that's in use is withdrawn and not deleted, and no other is withdrawn",
      runs_are_withdrawn_just_if_used(before, after),
    )
    proved require kept_withdrawal

    // This one is only checked, since a proof can't follow an index on disk through a loop.
    tx.guard_rule(
      "a withdrawn run goes with the last issued outlook that uses it, and no sooner",
      withdrawn_runs_stay_just_while_used(before, after),
    )

    // Issued outlooks
    kept_issued_record = tx.keeps_rule(
      "an outlook is issued whole in a member's own name, deleted by an admin, and never edited",
      summaries_are_added_by_issuer_or_deleted_by_admin(before, after, tx)
        and outlooks_come_and_go_with_summaries(before, after),
    )
    proved require kept_issued_record

    kept_current_runs = tx.keeps_rule(
      "a new outlook's runs are stored, and none is withdrawn",
      new_outlooks_use_current_runs(before, after),
    )
    proved require kept_current_runs

    // Sizes. A proof starts from any state at all, so these are proved of one within the limit.
    tx.guard_rule("there are at most 100 models", models.size() <= max_models)
    tx.guard_rule("there are at most 100,000 runs", uploads.size() <= max_runs)
    tx.guard_rule("there are at most 1,000 issued outlooks", issued.size() <= max_issued)
    if not tx.skips_proof {
      proved require if before.models.size() <= max_models { models.size() <= max_models }
      proved require if before.uploads.size() <= max_runs { uploads.size() <= max_runs }
      proved require if before.issued.size() <= max_issued { issued.size() <= max_issued }
    }
  }
}

fn is_admin(tx: Tx) -> Bool { tx.role >= Role.admin.rank }

fn removed_names_are_only_added_by_admin(before: State, after: State, tx: Tx) -> Bool {
  after.removed_members.all_changes(
    before.removed_members,
    (_, was, _) => is_admin(tx) and was is none,
  )
}

fn models_are_changed_by_admin(before: State, after: State, tx: Tx) -> Bool {
  after.models.all_changes(before.models, (_, _, _) => is_admin(tx))
}

// `inline` lets its proof follow the loop that removes a deleted outlook's withdrawn runs.
inline fn runs_are_changed_by_owner_or_admin(before: State, after: State, tx: Tx) -> Bool {
  is_contributor = tx.role >= Role.contributor.rank
  after.uploads.all_changes(before.uploads, (_, was, now) => {
    run = was else return is_contributor and now?.contributor == tx.user_id
    (is_admin(tx) or (is_contributor and run.contributor == tx.user_id))
      and (now is none or now == Upload { ..run, is_withdrawn: true })
  })
}

fn new_runs_have_a_file_and_valid_dates(before: State, after: State) -> Bool {
  after.uploads.all_changes(before.uploads, (_, was, now) => {
    Upload { labels, file, .. } = now else return true
    if was?.labels == labels and was?.file == file { return true }  // It's only being withdrawn.
    file.blob.size > 0
      and labels.start.year >= earliest_year
      and labels.start.year_month() <= labels.first_month <= labels.last_month
  })
}

fn runs_have_registered_models(before: State, after: State) -> Bool {
  new_runs_have_models = after.uploads.all_new_values(
    before.uploads,
    upload => upload.labels.model,
    name => after.models.has(name),
  )
  deleted_models_have_no_runs = after.models.all_changes(
    before.models,
    (name, _, _) => after.models.has(name) or not after.has_runs(name),
  )
  new_runs_have_models and deleted_models_have_no_runs
}

// This is about deleting a run that isn't withdrawn yet. The next rule takes over once it is.
// It's `inline` for the same loop as `runs_are_changed_by_owner_or_admin`.
inline fn runs_are_withdrawn_just_if_used(before: State, after: State) -> Bool {
  after.uploads.all_changes(before.uploads, (id, was, now) => match now {
    some(run) => not run.is_withdrawn or after.is_in_use(id)
    none => was?.is_withdrawn == true or not after.is_in_use(id)
  })
}

fn withdrawn_runs_stay_just_while_used(before: State, after: State) -> Bool {
  none_goes_early = after.uploads.all_changes(before.uploads, (id, was, now) => {
    is_withdrawn_run_removed = was?.is_withdrawn == true and now is none
    not (is_withdrawn_run_removed and after.is_in_use(id))
  })

  none_is_left_over = after.outlooks.all_old_rows(before.outlooks, outlook => {
    outlook.run_ids.all(run_id => not after.is_withdrawn(run_id) or after.is_in_use(run_id))
  })

  none_goes_early and none_is_left_over
}

fn summaries_are_added_by_issuer_or_deleted_by_admin(before: State, after: State, tx: Tx) -> Bool {
  after.issued.all_changes(before.issued, (id, was, now) => match (was, now) {
    (none, some(added)) => added.issued_by == tx.user_id and after.outlooks.has(id)
    (some(_), none) => is_admin(tx) and not after.outlooks.has(id)
    _ => false
  })
}

fn outlooks_come_and_go_with_summaries(before: State, after: State) -> Bool {
  after.outlooks.all_changes(before.outlooks, (id, was, now) => match (was, now) {
    (none, some(_)) => after.issued.has(id) and not before.issued.has(id)
    (some(_), none) => before.issued.has(id) and not after.issued.has(id)
    _ => false
  })
}

fn new_outlooks_use_current_runs(before: State, after: State) -> Bool {
  after.outlooks.all_changes(before.outlooks, (_, _, now) => {
    (now else return true).run_ids.all(run_id => after.is_current(run_id))
  })
}
