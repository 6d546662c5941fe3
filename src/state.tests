// These tests break each rule in `State.rules` on purpose. The routes never do, so nothing else
// would notice if a rule were weakened or removed.

fn add_fleet(edit state: State, fleet_id: Str) {
  state.fleets.put(fleet_id, Private(fleet_id, fleet.initial))
}

// Returns whether the rules let `user_id` make this edit, starting from Ann's fleet.
fn is_allowed(user_id: Str, make_edit: fn(edit State)) -> Bool {
  var before = State {}
  add_fleet(edit before, "ann")
  var after = copy before, tx = saved_state.fake_tx(user_id, Moment.epoch())
  make_edit(edit after)
  saved_state.run_rules(before, after, edit tx)
  tx.broken_rule is none
}

test "only its manager changes a fleet's settings" {
  expect is_allowed("ann", state => state.fleets.remove("ann"))
  expect not is_allowed("bo", state => state.fleets.remove("ann"))
  expect not is_allowed("bo", state => state.fleets.put("bo", Private("ann", fleet.initial)))
}

test "a removed manager's fleet is deleted, and nobody else's is" {
  var state = State {}, tx = saved_state.fake_tx("ann", Moment.epoch())
  for fleet_id in ["ann", "bo"] { add_fleet(edit state, fleet_id) }
  state.remove_member(edit tx, "ann")
  expect state.fleets.all().keys() == ["bo"]
}
