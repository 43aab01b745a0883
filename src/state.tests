// These tests break each rule in `State.rules` on purpose. The routes never do, so nothing else
// would notice if a rule were weakened or removed.
import ./samples

// Returns whether the rules let this member make the edit, starting from a State with one model
// and one of Ann's runs.
fn is_allowed(member: Str, role: Role, make_edit: fn(edit State)) -> Bool {
  var before = State {}
  add_model(edit before, "CFS")
  add_run(edit before, "1", "CFS", "ann")
  var after = copy before, tx = saved_state.fake_tx(member, Moment.epoch(), role: role.rank)
  make_edit(edit after)
  saved_state.run_rules(before, after, edit tx)
  tx.broken_rule is none
}

fn add_model(edit state: State, name: Str) { state.models.put(name, Model { run_limit: 1 }) }

fn add_run(edit state: State, id: Str, model: Str, contributor: Str) {
  state.uploads.put(id, sample_upload("{model} v{id} 2027-01-01 2027-01 2027-06", contributor))
}

fn sample_upload(labels: Str, contributor: Str, contents: Str = "rain") -> Upload {
  Upload {
    labels: samples.labels(labels),
    file: attachments.fake_file(contents),
    contributor,
    uploaded_at: Moment.epoch(),
  }
}

test "only an admin changes a model" {
  role = each(Role.all)
  expect is_allowed("ann", role, state => add_model(edit state, "BAM")) == (role is :admin)
  expect is_allowed("ann", role, state => state.models.put("CFS", Model { run_limit: 9 }))
    == (role is :admin)
}

test "there are at most 100 models" {
  expect is_allowed("ann", :admin, state => for i in 1..100 { add_model(edit state, "m{i}") })
  expect not is_allowed("ann", :admin, state => for i in 1..101 { add_model(edit state, "m{i}") })
}

test "a run is added by its contributor, and is never edited" {
  role = each(Role.all)
  expect is_allowed("ann", role, state => add_run(edit state, "2", "CFS", "ann"))
    == (role is not :analyst)
  expect not is_allowed("bo", role, state => add_run(edit state, "2", "CFS", "ann"))
  expect not is_allowed("ann", role, state => {
    _ = state.uploads.update("1", upload => { upload.labels.version = "other" })
  })
}

test "a run is deleted by its contributor or an admin" {
  (member, role) = (each("ann", "bo"), each(Role.all))
  may_delete = role is :admin or (role is :contributor and member == "ann")
  expect is_allowed(member, role, state => state.uploads.remove("1")) == may_delete
}

test "a run's model is registered" {
  expect not is_allowed("ann", :admin, state => state.models.remove("CFS"))
  expect not is_allowed("ann", :admin, state => add_run(edit state, "2", "BAM", "ann"))
}

test "a run isn't empty, starts in 1900 or later, and has its months in order" {
  expect may_add("1900-01-31 1900-01 1900-01", "rain")
  expect not may_add("1900-01-31 1900-01 1900-01", "")
  expect not may_add("1899-12-31 1900-01 1900-01", "rain")
  expect not may_add("2027-01-01 2026-12 2027-06", "rain")
  expect not may_add("2027-01-01 2027-06 2027-05", "rain")
}

fn may_add(dates: Str, contents: Str) -> Bool {
  is_allowed("ann", :contributor, state => {
    state.uploads.put("2", sample_upload("CFS v2 {dates}", "ann", contents))
  })
}
