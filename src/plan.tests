import ./samples { Sketch, Spot }
import ./hours

const here = Cell { x: 100, y: 100 }

fn city_with(cells: [Cell]) -> City {
  City { fleet: fleet.initial, zones: [Zone { name: "park", speed: 10, cells: copy cells }] }
}

fn id_with(cells: [Cell], memory: Memory) -> PackId {
  city_with(cells).plan(here, memory).pack_id()
}

test "coverage is three tiles a side, up to the grid's edges" {
  expect coverage_at(here, 32) == Rect { min_x: 64, min_y: 64, max_x: 159, max_y: 159 }
  expect coverage_at(Cell { x: 0, y: 65_535 }, 10)
    == Rect { min_x: 0, min_y: 65_520, max_x: 19, max_y: 65_535 }
}

test "a pack's id ignores far cells, names, spare memory and moves within a tile" {
  id = id_with([here], 34)
  expect id_with([here, Cell { x: 160, y: 100 }], 34) == id and id_with([here], 5_000) == id

  var renamed = city_with([here])
  renamed.zones[0].name = "garden"
  expect renamed.plan(Cell { x: 127, y: 96 }, 34).pack_id() == id
}

test "a pack's id changes with anything that it's made from" {
  cells = [here, Cell { x: 159, y: 100 }]
  id = id_with(cells, 47)
  expect id_with([here], 47) != id and id_with(cells, 46) != id
  expect city_with(cells).plan(Cell { x: 128, y: 100 }, 47).pack_id() != id

  var changed = city_with(cells)
  match each(0..4) {
    0 => changed.zones[0].speed = 9
    1 => changed.zones[0].hours = hours.Hours { start: 0, length: 60 }.window()
    2 => changed.fleet.top_speed = 24
    else => changed.fleet.default_speed = 5
  }

  expect changed.plan(here, 47).pack_id() != id
}

test "a zone at the top speed takes no memory" {
  var city = city_with([here])
  city.zones[0].speed = city.fleet.top_speed
  expect city.pack_for(here, 34).pack.rules.is_empty()
}

// Each cell is at one of two speeds, like a chessboard, so none can be joined to its neighbor. Once
// a board is full, the next starts a minute later.
fn city_of_separate_cells(count: Size) -> City {
  var zones = List<Zone>()
  for i in 0..count {
    (x, y, board) = (i % 192, i / 192 % 192, i / (192 * 192))
    active = hours.Hours { start: board, length: 1 }
    zones.push(Zone {
      name: "spot",
      speed: (x + y) % 2,
      hours: active.window(),
      cells: [Cell { x, y }],
    })
  }

  City { fleet: Fleet { ..fleet.initial, reach: 64 }, zones }
}

test "a pack holds 65,535 rectangles as drawn, and merges beyond that whatever the memory" {
  set_time_limit(120s)
  count = each(65_535, 65_536)
  packed = city_of_separate_cells(count).pack_for(here, 2_000_000)
  expect packed.bytes.be16(19) == 65_535 and packed.bytes.size == 21 + 13 * 65_535
  expect Set.of(packed.pack.rules).has_all(Set.of(packed.plan.drawn)) == (count == 65_535)
}

test "a pack agrees with the plain model" (sketches: List<Sketch>, at: (Spot, Spot), spare: u8) {
  (city, memory) = (samples.city_of(sketches), 34 + Int(spare))
  stored = city.pack_for(Cell { x: at.0, y: at.1 }, memory).bytes
  expect stored.size <= memory and samples.is_covered(stored, at.0, at.1)

  // If there's room for another rule, then nothing should have been simplified.
  has_room = stored.size + 13 <= memory
  for x in 0..samples.side {
    for y in 0..samples.side {
      for minute in 0..1_440 by samples.period {
        given = samples.speed_by_pack(stored, x, y, minute)
        drawn = samples.speed_by_zones(city, x, y, minute)
        if not samples.is_covered(stored, x, y) {
          expect given == city.fleet.default_speed
        } else {
          expect if has_room { given == drawn } else { given <= drawn }
        }
      }
    }
  }
}
