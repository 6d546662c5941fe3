import random
import ./fleet { Fleet }
import ./grid { Rect }
import ./hours { Hours }
import ./model
import ./pack { Memory }
import ./samples { on_street, one_cell, two_closed_cells }
import ./zone { Zone }

// Such as "8 good".
fn outcome(city: City, x: Int, y: Int, memory: Memory = 34) -> Text {
  chosen = due(city, Cell { x, y }, Flash { memory })
  "{chosen.reach} {chosen.fit.name}"
}

test "a pack shrinks until it doesn't strand its scooter, and only if it must" {
  city = two_closed_cells(min_reach: 4)
  chosen = due(city, on_street, Flash { memory: 34 })
  expect chosen.coverage == Rect { min_x: 96, min_y: 88, max_x: 119, max_y: 111 }
  expect chosen.rectangles.map(shown => shown.area) == [Cell { x: 100, y: 100 }.rect()]
  expect outcome(city, 110, 100) == "8 good"
  expect outcome(city, 110, 100, memory: 47) == "32 good" and outcome(city, 110, 101) == "32 good"
}

test "if every candidate strands the scooter, it gets the one with the smallest share" {
  city = two_closed_cells(min_reach: 12)
  shown = candidate(city, on_street, Flash { memory: 34 }, each(32, 16, 12))
  expect shown.fit == :stranded and shown.extra.cells == 19
  expect outcome(city, 110, 100) == "32 stranded"

  // A far cell makes the widest merge much larger.
  var wider = copy city
  wider.zones.push(one_cell(150, 150, speed: 0))
  expect outcome(wider, 110, 100) == "16 stranded"
}

test "a scooter in a closed cell is only stranded in the hours when its zone is open" {
  var city = two_closed_cells(min_reach: 4)
  expect outcome(city, 100, 100) == "32 good"
  city.zones[0].hours = Hours { start: 22 * 60, length: 6 * 60 }.window()
  expect outcome(city, 100, 100) == "8 good"
}

test "a pack shrinks to meet the limit, or else is the one with the smallest share" {
  (min_reach, percent, expected, extra_cells) =
    each((4, 7, "32 good", 574), (4, 6, "4 good", 0), (8, 6, "32 over_limit", 574))
  city = City {
    fleet: Fleet { ..fleet.initial, min_reach, max_extra_percent: percent },
    zones: [one_cell(96, 96, speed: 10), one_cell(119, 119, speed: 10)],
  }

  expect outcome(city, 110, 110) == expected
  expect due(city, Cell { x: 110, y: 110 }, Flash { memory: 34 }).extra.cells == extra_cells
}

test "a pack that's over the limit is chosen before one that strands, whatever their shares" {
  city = City {
    fleet: Fleet { ..fleet.initial, min_reach: 8, max_extra_percent: 0 },
    zones: [
      one_cell(100, 100, speed: 10),
      one_cell(119, 101, speed: 10),
      one_cell(120, 100, speed: 0),
    ],
  }

  expect outcome(city, 110, 100) == "8 over_limit"
}

test "two reaches with one coverage tie, and the larger is chosen" {
  // At the grid's corner, both cover 0 to 5.
  (speed, expected) = each((0, "3 stranded"), (10, "3 over_limit"))
  city = City {
    fleet: Fleet { ..fleet.initial, reach: 3, min_reach: 2, max_extra_percent: 0 },
    zones: [one_cell(1, 2, speed), one_cell(3, 2, speed)],
  }

  expect outcome(city, 2, 2) == expected
}

test "the choice agrees with the plain model" (seed: u32) {
  var rng = random.new(seed)
  for _ in 0..20 {
    var city = samples.city_of([])
    for _ in 0..2 + rng.below(4) {
      spot = one_cell(rng.below(samples.side), rng.below(samples.side), speed: rng.below(3))
      active = Hours {
        start: samples.period * rng.below(6),
        length: samples.period * (1 + rng.below(6)),
      }

      city.zones.push(Zone { ..spot, hours: active.window() })
    }

    reach = 1 + rng.below(8)
    city.fleet = Fleet {
      ..city.fleet,
      reach,
      min_reach: if rng.below(8) == 0 { none } else { 1 + rng.below(reach) },
      max_extra_percent: if rng.below(4) == 0 { none } else { rng.below(20) },
    }

    position = Cell { x: rng.below(samples.side), y: rng.below(samples.side) }
    memory = 34 + 13 * rng.below(2)
    shown = due(city, position, Flash { memory })
    expect model.Chosen { reach: shown.reach, fit: shown.fit.name, stored: shown.bytes }
      == model.choose(
        city,
        position,
        other => packing.pack_for(other, position, Flash { memory }, other.fleet.reach).bytes,
      )
  }
}
