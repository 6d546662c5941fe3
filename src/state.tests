// These tests break each rule in `State.rules` on purpose. The routes never do, so nothing else
// would notice if a rule were weakened or removed.
import ./grid { Cell }

fn add_fleet(edit state: State, fleet_id: Str) {
  state.fleets.put(fleet_id, Private(fleet_id, fleet.initial))
  add_zone(edit state, fleet_id, 0, strokes: 1)
  add_scooter(edit state, fleet_id, "s1")
}

fn add_scooter(edit state: State, fleet_id: Str, id: Str) {
  state.scooters.put((fleet_id, id), Private(fleet_id, Scooter { name: "first" }))
}

fn add_zone(edit state: State, fleet_id: Str, number: Int, strokes: Size) {
  drawn = Zone { name: "park", speed: 0, cells: List.filled(strokes, Cell { x: 0, y: 0 }) }
  state.zones.put((fleet_id, "{number}"), Private(fleet_id, drawn))
}

// Returns whether the rules let `user_id` make this edit, starting from Ann's fleet.
fn is_allowed(user_id: Str, make_edit: fn(edit State)) -> Bool {
  var before = State {}
  add_fleet(edit before, "ann")
  var after = copy before, tx = saved_state.fake_tx(user_id, Moment.epoch())
  make_edit(edit after)
  saved_state.run_rules(before, after, edit tx)
  tx.broken_rule is none
}

test "only its manager changes a fleet's settings" {
  expect is_allowed("ann", state => state.fleets.remove("ann"))
  expect not is_allowed("bo", state => state.fleets.remove("ann"))
  expect not is_allowed("bo", state => state.fleets.put("bo", Private("ann", fleet.initial)))
}

test "only its manager changes a fleet's zones" {
  expect is_allowed("ann", state => state.zones.remove(("ann", "0")))
  expect not is_allowed("bo", state => state.zones.remove(("ann", "0")))
  expect not is_allowed("bo", state => add_zone(edit state, "ann", 1, strokes: 1))
}

test "a scooter is changed only by its manager or itself" {
  expect is_allowed("ann", state => state.scooters.remove(("ann", "s1")))
  expect not is_allowed("bo", state => state.scooters.remove(("ann", "s1")))
  expect not is_allowed("bo", state => add_scooter(edit state, "ann", "s2"))

  renamed = Private("ann", Scooter { name: "second" })
  expect is_allowed("key:s1", state => state.scooters.put(("ann", "s1"), renamed))
  expect not is_allowed("key:s2", state => state.scooters.put(("ann", "s1"), renamed))
  expect not is_allowed("key:s2", state => add_scooter(edit state, "ann", "s2"))
  expect not is_allowed("key:s1", state => state.zones.remove(("ann", "0")))
}

test "a fleet has at most 2,000 zones and 100,000 strokes" {
  expect is_allowed("ann", state => for i in 0..2_000 { add_zone(edit state, "ann", i, 50) })
  expect not is_allowed("ann", state => for i in 0..2_001 { add_zone(edit state, "ann", i, 1) })
  expect not is_allowed("ann", state => for i in 1..=10 { add_zone(edit state, "ann", i, 10_000) })
}

test "a removed manager's fleet is deleted, and nobody else's is" {
  var state = State {}, tx = saved_state.fake_tx("ann", Moment.epoch())
  for fleet_id in ["ann", "bo"] { add_fleet(edit state, fleet_id) }
  state.remove_member(edit tx, "ann")
  expect state.fleets.all().keys() == ["bo"]
  expect state.zones.all().keys() == [("bo", "0")]
  expect state.scooters.all().keys() == [("bo", "s1")]
}
