import random
import ./extra { Extra }
import ./samples { off_street, on_street, two_closed_cells }

const report = Report { position: on_street, memory: 34 }

test "a check-in that repeats the last one doesn't make its pack again" {
  city = two_closed_cells()
  repeated = Report { ..report, page_size: each<pack.PageSize?>(none, 17) }
  (_, first) = answer(city, repeated, none, Moment.epoch())

  // No pack has this figure, so it can only come back from the saved check-in.
  marked = CheckIn { ..first, extra: Extra { cells: -1, closed_cells: -1 } }
  (_, second) = answer(city, Report { ..repeated, pack: first.offered }, marked, Moment.epoch())
  expect second.extra == marked.extra
}

test "a check-in from before packs had a fit is outdated, and the next one gets a fit" {
  city = two_closed_cells()
  id = "c662f93ebe68259b"  // as that release gave it
  carrying = Report { ..report, pack: id }
  last = CheckIn {
    at: Moment.epoch(),
    report: carrying,
    offered: id,
    extra: Extra { cells: 19, closed_cells: 19 },
  }

  expect Scooter { name: "SN-1", last_check_in: last }.status(city) == :outdated

  (reply, saved) = answer(city, carrying, last, Moment.epoch())
  expect reply.pack_id == "8cf2dff57549c779" and reply.pack is not none
  expect reply.reach == 32 and reply.fit == :stranded
  expect saved.reach == 32 and saved.fit == :stranded
}

test "a repeat that has to be sent its pack doesn't try the other candidates" {
  city = two_closed_cells(min_reach: 4)
  (_, first) = answer(city, report, none, Moment.epoch())
  expect first.reach == 8

  (reply, _) = answer(city, report, CheckIn { ..first, reach: 4 }, Moment.epoch())
  expect reply.reach == 4
}

test "a check-in from before hidden strokes were erased is outdated, and the next gets a new pack" {
  // The id and the bases are as that release saved them.
  id = "e90627a98357969c"
  (min_reach, digest) = each<(Reach?, u64)>((none, 0x3b9fe21dd58ef8fd), (4, 0x033bcacb45094468))
  city = two_closed_cells(min_reach)
  carrying = Report { position: off_street, memory: 256, pack: id }
  last = CheckIn {
    at: Moment.epoch(),
    report: carrying,
    offered: id,
    extra: Extra { cells: 0, closed_cells: 0 },
    reach: 32,
    fit: :good,
    basis: digest,
  }

  expect Scooter { name: "SN-1", last_check_in: last }.status(city) == :outdated

  (reply, _) = answer(city, carrying, last, Moment.epoch())
  expect reply.pack_id == "8a5793918a7e553e" and reply.pack is not none
}

// Whether each check-in, in the order that they arrived, was refused for lack of room.
type Arrivals = List<Bool> where it.size <= 6

test "however check-ins overlap, the one that arrived last counts" (refused: Arrivals, seed: u32) {
  (_, answered) = answer(two_closed_cells(), report, none, Moment.epoch())
  viewer = access.test_viewer("ann")
  var state = State {}
  state.scooters.put(("ann", "s1"), Private("ann", Scooter { name: "SN-1" }))

  // They're saved in any order, once they have all arrived.
  var order = List.filled_by(refused.size, i => i), rng = random.new(seed)
  rng.shuffle(edit order)
  for i in order {
    (at, now) = (Moment.from_seconds(i), Moment.from_seconds(refused.size))
    outcome: Outcome = if refused[i] { :no_room(at) } else { :answered(CheckIn { ..answered, at }) }
    record(edit state, viewer, "s1", outcome, now)
  }

  known = viewer.scooter(state, "s1")
  expect known.last_check_in?.at == refused.find_last_where(it => not it).map(Moment.from_seconds)
  expect known.refused_at
    == if refused.last() == true { Moment.from_seconds(refused.size - 1) } else { none }
}
