import ./extra
import ./fleet { Fleet }
import ./hours
import ./model
import ./pack { PageSize }
import ./samples { Sketch, Spot }
import ./zone { Zone }

const here = Cell { x: 100, y: 100 }

test "a pack for some reach is the one that a fleet with that reach gets" (
  sketches: List<Sketch>,
  at: (Spot, Spot),
  spare: u8,
  reach: Reach,
) {
  (city, position) = (samples.city_of(sketches), Cell { x: at.0, y: at.1 })
  other = City { ..city, fleet: Fleet { ..city.fleet, reach } }
  expect pack_for(city, position, Flash { memory: 34 + Int(spare) }, reach).bytes
    == pack_for(other, position, Flash { memory: 34 + Int(spare) }, other.fleet.reach).bytes
}

test "a zone at the top speed takes no memory" {
  at_top_speed = samples.one_cell(here.x, here.y, fleet.initial.top_speed)
  city = City { fleet: fleet.initial, zones: [at_top_speed] }
  expect pack_for(city, here, Flash { memory: 34 }, 32).pack.rules.is_empty()
}

// Each cell is at one of two speeds, like a chessboard, so none can be joined to its neighbor. Once
// a board is full, the next starts a minute later.
fn city_of_separate_cells(count: Size) -> City {
  var zones = List<Zone>()
  for i in 0..count {
    (x, y, board) = (i % 192, i / 192 % 192, i / (192 * 192))
    active = hours.Hours { start: board, length: 1 }
    zones.push(Zone {
      name: "spot",
      speed: (x + y) % 2,
      hours: active.window(),
      cells: [Cell { x, y }],
    })
  }

  City { fleet: fleet.initial, zones }
}

test "a pack holds 65,535 rectangles as drawn, and merges beyond that whatever the memory" {
  set_time_limit(120s)
  count = each(65_535, 65_536)
  packed = pack_for(city_of_separate_cells(count), here, Flash { memory: 2_000_000 }, 64)
  expect packed.bytes.be16(19) == 65_535 and packed.bytes.size == 21 + 13 * 65_535
  expect Set.of(packed.pack.rules).has_all(Set.of(packed.plan.drawn)) == (count == 65_535)
}

test "a pack agrees with the plain model" (sketches: List<Sketch>, at: (Spot, Spot), spare: u8) {
  (city, memory) = (samples.city_of(sketches), 34 + Int(spare))
  stored = pack_for(city, Cell { x: at.0, y: at.1 }, Flash { memory }, city.fleet.reach).bytes
  expect stored.size <= memory and model.is_covered(stored, at.0, at.1)

  // If there's room for another rule, then nothing should have been simplified.
  has_room = stored.size + 13 <= memory
  for x in 0..samples.side {
    for y in 0..samples.side {
      for minute in 0..1_440 by samples.period {
        given = model.speed_by_pack(stored, x, y, minute)
        drawn = model.speed_by_zones(city, x, y, minute)
        if not model.is_covered(stored, x, y) {
          expect given == city.fleet.default_speed
        } else {
          expect if has_room { given == drawn } else { given <= drawn }
        }
      }
    }
  }
}

test "a pack for a page size is the one for its whole pages, padded, under an id of its own" (
  sketches: List<Sketch>,
  at: (Spot, Spot),
  spare: u8,
  page_size: PageSize,
  other_size: PageSize,
) {
  (city, position) = (samples.city_of(sketches), Cell { x: at.0, y: at.1 })

  // Small pages are the ones that force merges.
  for size in [Int(page_size), 1 + page_size % 64] {
    memory = 34.round_up(size) + spare
    paged = pack_for(city, position, Flash { memory, page_size: size }, 3)
    plain = pack_for(city, position, Flash { memory: model.whole_pages(memory, size) }, 3)
    expect paged.bytes.size <= memory and paged.bytes[9..] == model.padded(plain.bytes, size)[9..]
    expect (paged.pack.id == plain.pack.id) == (size == 1)
    expect extra.measure(paged) == extra.measure(plain)
  }

  (first, second) =
    (Flash { memory: 8_192, page_size }, Flash { memory: 8_192, page_size: other_size })
  expect (plan.of(city, position, first, 3).pack_id()
      == plan.of(city, position, second, 3).pack_id())
    == (page_size == other_size)
}
