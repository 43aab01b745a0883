// These tests break each rule in `State.rules` on purpose. The routes never do, so nothing else
// would notice if a rule were weakened or removed.
import ./samples

// Returns whether the rules let this member make the edit, starting from a State with one model
// and one of Ann's runs.
fn is_allowed(member: Str, role: Role, make_edit: fn(edit State)) -> Bool {
  var before = State {}
  add_model(edit before, "CFS")
  add_run(edit before, "1", "CFS", "ann")
  is_allowed_from(before, member, role, make_edit)
}

fn is_allowed_from(before: State, member: Str, role: Role, make_edit: fn(edit State)) -> Bool {
  var after = copy before, tx = saved_state.fake_tx(member, Moment.epoch(), role: role.rank)
  make_edit(edit after)
  saved_state.run_rules(before, after, edit tx)
  tx.broken_rule is none
}

fn add_model(edit state: State, name: Str) { state.models.put(name, Model { run_limit: 1 }) }

fn add_run(edit state: State, id: Str, model: Str, contributor: Str) {
  state.uploads.put(id, samples.upload("{model} v{id} 2027-01-01 2027-01 2027-06", contributor))
}

test "only an admin changes a model" {
  role = each(Role.all)
  expect is_allowed("ann", role, state => add_model(edit state, "BAM")) == (role is :admin)
  expect is_allowed("ann", role, state => state.models.put("CFS", Model { run_limit: 9 }))
    == (role is :admin)
}

fn keep_name(edit state: State, id: Str, name: Str) {
  state.removed_members.put(id, RemovedMember { name })
}

test "a removed member's name is added by an admin, and never edited or deleted" {
  role = each(Role.all)
  var before = State {}
  keep_name(edit before, "1", "cid")
  expect is_allowed_from(before, "ann", role, state => keep_name(edit state, "2", "cid"))
    == (role is :admin)
  expect not is_allowed_from(before, "ann", role, state => keep_name(edit state, "1", "dee"))
  expect not is_allowed_from(before, "ann", role, state => state.removed_members.remove("1"))
}

test "there are at most 100 models" {
  expect is_allowed("ann", :admin, state => for i in 1..100 { add_model(edit state, "m{i}") })
  expect not is_allowed("ann", :admin, state => for i in 1..101 { add_model(edit state, "m{i}") })
}

test "a run is added by its contributor, and is never edited" {
  role = each(Role.all)
  expect is_allowed("ann", role, state => add_run(edit state, "2", "CFS", "ann"))
    == (role is not :analyst)
  expect not is_allowed("bo", role, state => add_run(edit state, "2", "CFS", "ann"))
  expect not is_allowed("ann", role, state => {
    _ = state.uploads.update("1", upload => { upload.labels.version = "other" })
  })
}

test "a run is deleted by its contributor or an admin" {
  (member, role) = (each("ann", "bo"), each(Role.all))
  may_delete = role is :admin or (role is :contributor and member == "ann")
  expect is_allowed(member, role, state => state.uploads.remove("1")) == may_delete
}

test "a run's model is registered" {
  expect not is_allowed("ann", :admin, state => state.models.remove("CFS"))
  expect not is_allowed("ann", :admin, state => add_run(edit state, "2", "BAM", "ann"))
}

test "a run isn't empty, starts in 1900 or later, and has its months in order" {
  expect may_add("1900-01-31 1900-01 1900-01", "rain")
  expect not may_add("1900-01-31 1900-01 1900-01", "")
  expect not may_add("1899-12-31 1900-01 1900-01", "rain")
  expect not may_add("2027-01-01 2026-12 2027-06", "rain")
  expect not may_add("2027-01-01 2027-06 2027-05", "rain")
}

fn may_add(dates: Str, contents: Str) -> Bool {
  is_allowed("ann", :contributor, state => {
    state.uploads.put("2", samples.upload("CFS v2 {dates}", "ann", contents))
  })
}

fn sample_issued(name: Name, issued_by: Str) -> Issued {
  Issued {
    name,
    issued_by,
    issued_at: Moment.epoch(),
    first_month: samples.month("2027-02"),
    last_month: samples.month("2027-04"),
    min_years: 1,
    from_year: 1900,
    to_year: 9999,
  }
}

fn issue(edit state: State, id: Str, issued_by: Str, run_ids: List<Text>) {
  state.issued.put(id, sample_issued(id, issued_by))
  state.outlooks.put(id, SavedOutlook { run_ids, gzipped_json: [] })
}

fn delete_issued(edit state: State, id: Str) {
  state.issued.remove(id)
  state.outlooks.remove(id)
}

// Returns a State in which Cy has issued X, which uses Ann's run 1 and not her run 2.
fn state_with_issued() -> State {
  var state = State {}
  add_model(edit state, "CFS")
  for id in ["1", "2"] { add_run(edit state, id, "CFS", "ann") }
  issue(edit state, "X", "cy", ["1"])
  state
}

fn may_admin(before: State, make_edit: fn(edit State)) -> Bool {
  is_allowed_from(before, "boss", :admin, make_edit)
}

test "any member issues an outlook in their own name, and only an admin deletes one" {
  (before, role) = (state_with_issued(), each(Role.all))
  expect is_allowed_from(before, "cy", role, state => issue(edit state, "Y", "cy", ["1"]))
  expect not is_allowed_from(before, "bo", role, state => issue(edit state, "Y", "cy", ["1"]))
  expect is_allowed_from(before, "cy", role, state => delete_issued(edit state, "X"))
    == (role is :admin)
}

test "an issued outlook is saved and deleted whole, and is never edited" {
  before = state_with_issued()
  other = SavedOutlook { run_ids: ["1"], gzipped_json: [1] }
  expect not may_admin(before, state => state.issued.put("Y", sample_issued("Y", "boss")))
  expect not may_admin(before, state => state.outlooks.put("Y", other))
  expect not may_admin(before, state => state.issued.remove("X"))
  expect not may_admin(before, state => state.outlooks.remove("X"))
  expect not may_admin(before, state => state.issued.put("X", sample_issued("renamed", "cy")))
  expect not may_admin(before, state => state.outlooks.put("X", other))
}

test "there are at most 1,000 issued outlooks" {
  count = each(1_000, 1_001)
  expect is_allowed("cy", :analyst, state => {
    for i in 0..count { issue(edit state, "X{i}", "cy", ["1"]) }
  }) == (count == 1_000)
}

fn withdraw(edit state: State, id: Str) {
  _ = state.uploads.update(id, upload => { upload.is_withdrawn = true })
}

test "a run is withdrawn by its contributor or an admin, and nothing else about it changes" {
  (before, member, role) = (state_with_issued(), each("ann", "bo"), each(Role.all))
  may_withdraw = role is :admin or (role is :contributor and member == "ann")
  expect is_allowed_from(before, member, role, state => withdraw(edit state, "1")) == may_withdraw
  expect not is_allowed_from(before, member, role, state => {
    withdraw(edit state, "1")
    _ = state.uploads.update("1", upload => { upload.file = attachments.fake_file("snow") })
  })
}

test "a run that's in use is kept, and no other is withdrawn" {
  before = state_with_issued()
  expect not may_admin(before, state => state.uploads.remove("1"))
  expect may_admin(before, state => state.uploads.remove("2"))
  expect not may_admin(before, state => withdraw(edit state, "2"))
}

test "a withdrawn run isn't restored, and keeps its model" {
  var before = state_with_issued()
  withdraw(edit before, "1")
  before.uploads.remove("2")
  expect not may_admin(before, state => state.models.remove("CFS"))
  expect not may_admin(before, state => state.uploads.remove("1"))
  expect not may_admin(before, state => add_run(edit state, "1", "CFS", "ann"))
}

test "a new outlook's runs are stored, and none is withdrawn" {
  var before = state_with_issued()
  withdraw(edit before, "1")
  expect may_admin(before, state => issue(edit state, "Y", "boss", ["2"]))
  expect not may_admin(before, state => issue(edit state, "Y", "boss", ["2", "1"]))
  expect not may_admin(before, state => issue(edit state, "Y", "boss", ["2", "3"]))
}

test "a withdrawn run goes with the last issued outlook that uses it" {
  var before = state_with_issued()
  withdraw(edit before, "1")
  is_shared = each(true, false)
  if is_shared { issue(edit before, "Y", "cy", ["2", "1"]) }
  expect may_admin(before, state => delete_issued(edit state, "X")) == is_shared
  expect may_admin(before, state => {
    delete_issued(edit state, "X")
    state.uploads.remove("1")
  }) == not is_shared
}
