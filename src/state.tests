// These tests break each rule in `State.rules` on purpose. The routes never do, so nothing else
// would notice if a rule were weakened or removed.

// Returns whether the rules let this member make the edit, starting from a State with one model.
fn is_allowed(member: Str, role: Role, make_edit: fn(edit State)) -> Bool {
  var before = State {}
  add_model(edit before, "CFS")
  var after = copy before, tx = saved_state.fake_tx(member, Moment.epoch(), role: role.rank)
  make_edit(edit after)
  saved_state.run_rules(before, after, edit tx)
  tx.broken_rule is none
}

fn add_model(edit state: State, name: Str) { state.models.put(name, Model { run_limit: 1 }) }

test "only an admin changes a model" {
  role = each(Role.all)
  expect is_allowed("ann", role, state => add_model(edit state, "BAM")) == (role is :admin)
  expect is_allowed("ann", role, state => state.models.put("CFS", Model { run_limit: 9 }))
    == (role is :admin)
}

test "there are at most 100 models" {
  expect is_allowed("ann", :admin, state => for i in 1..100 { add_model(edit state, "m{i}") })
  expect not is_allowed("ann", :admin, state => for i in 1..101 { add_model(edit state, "m{i}") })
}
