import codec
import random
import sha256
import ./extra
import ./model
import ./pack { Memory }
import ./samples { Pace, Sketch, Spot }
import ./hours
import ./zone { Zone }

const here = Cell { x: 100, y: 100 }

fn city_with(cells: [Cell]) -> City {
  City { fleet: fleet.initial, zones: [Zone { name: "park", speed: 10, cells: copy cells }] }
}

fn id_with(cells: [Cell], memory: Memory) -> PackId {
  of(city_with(cells), here, Flash { memory }, 32).pack_id()
}

test "a pack's id ignores far cells, names, spare memory and moves within a tile" {
  id = id_with([here], 34)
  expect id_with([here, Cell { x: 160, y: 100 }], 34) == id and id_with([here], 5_000) == id

  var renamed = city_with([here])
  renamed.zones[0].name = "garden"
  expect of(renamed, Cell { x: 127, y: 96 }, Flash { memory: 34 }, 32).pack_id() == id
}

test "a pack's id changes with anything that it's made from" {
  cells = [here, Cell { x: 159, y: 100 }]
  id = id_with(cells, 47)
  expect id_with([here], 47) != id and id_with(cells, 46) != id
  expect of(city_with(cells), Cell { x: 128, y: 100 }, Flash { memory: 47 }, 32).pack_id() != id

  var changed = city_with(cells)
  match each(0..4) {
    0 => changed.zones[0].speed = 9
    1 => changed.zones[0].hours = hours.Hours { start: 0, length: 60 }.window()
    2 => changed.fleet.top_speed = 24
    else => changed.fleet.default_speed = 5
  }

  expect of(changed, here, Flash { memory: 47 }, 32).pack_id() != id
}

// One small difference between two check-ins.
type Nudge =
  | unchanged
  | move_to(Spot, Spot)
  | memory(u8)
  | top_speed(Pace)
  | default_speed(Pace)
  | reach(Pace)
  | add(Sketch)
  | redraw_first(Sketch)
  | reverse_zones

test "two packs have the same id only if they have the same bytes" (
  sketches: List<Sketch>,
  at: (Spot, Spot),
  spare: u8,
  nudge: Nudge,
) {
  var city = samples.city_of(sketches), position = Cell { x: at.0, y: at.1 }
  var memory: Memory = 34 + Int(spare)
  before = pack_for(city, position, Flash { memory }, city.fleet.reach)
  match nudge {
    :unchanged => {}
    :move_to(x, y) => position = Cell { x, y }
    :memory(other) => memory = 34 + Int(other)
    :top_speed(pace) => city.fleet.top_speed = 1 + pace
    :default_speed(pace) => city.fleet.default_speed = min(pace, 3)
    :reach(pace) => city.fleet.reach = 1 + pace
    :add(sketch) => city.zones.push(samples.zone_of(sketch))
    :redraw_first(sketch) => if not city.zones.is_empty() {
      city.zones[0] = samples.zone_of(sketch)
    }
    :reverse_zones => city.zones.reverse()
  }

  after = pack_for(city, position, Flash { memory }, city.fleet.reach)
  expect not before.plan.collides_with(after.plan)
  if before.pack.id == after.pack.id { expect before.bytes == after.bytes }
}

test "a pack for some reach is the one that a fleet with that reach gets" (
  sketches: List<Sketch>,
  at: (Spot, Spot),
  spare: u8,
  reach: Reach,
) {
  (city, position) = (samples.city_of(sketches), Cell { x: at.0, y: at.1 })
  other = City { ..city, fleet: Fleet { ..city.fleet, reach } }
  expect pack_for(city, position, Flash { memory: 34 + Int(spare) }, reach).bytes
    == pack_for(other, position, Flash { memory: 34 + Int(spare) }, other.fleet.reach).bytes
}

// Scooters and saved check-ins outlive a release, and a proof only compares packs within one. If a
// change to joining or merging fails this test, raise `digest.version` before you update it, so
// that the old ids don't come to name other packs.
test "an id names the same pack as it did in earlier releases" {
  var zones = List<Zone>(), rng = random.new(1)
  for _ in 0..300 {
    (x, y) = (60 + rng.below(100), 60 + rng.below(100))
    area = Rect { min_x: x, min_y: y, max_x: x + rng.below(6), max_y: y + rng.below(6) }
    active = hours.Hours { start: 360 * rng.below(4), length: 360 * (1 + rng.below(4)) }
    zones.push(Zone {
      name: "plot",
      speed: 5 * rng.below(6),
      hours: active.window(),
      cells: [Cell { x, y: y - 1 }, Cell { x: x + 1, y: y - 1 }],
      rectangles: [area],
    })
  }

  // The last figure is the extra cells under `digest.version` 1, which no later pack may go over.
  (memory, id, digest, most_extra) = each(
    (64, "34766c524048b23b", "5b061e22edc384f7", 9_064),
    (1_024, "2e292b864cdd23a6", "d5a7bbcc13ff993d", 5_273),
    (65_536, "c9169a31a92977d8", "220d01ab70db48f5", 0),
  )
  packed = pack_for(City { fleet: fleet.initial, zones }, here, Flash { memory }, 32)
  expect (pack.id_text(packed.pack.id), codec.hex(sha256.sha256(packed.bytes)[..8])) == (id, digest)
  expect extra.measure(packed).total.cells <= most_extra
}

test "a zone at the top speed takes no memory" {
  var city = city_with([here])
  city.zones[0].speed = city.fleet.top_speed
  expect pack_for(city, here, Flash { memory: 34 }, 32).pack.rules.is_empty()
}

// Each cell is at one of two speeds, like a chessboard, so none can be joined to its neighbor. Once
// a board is full, the next starts a minute later.
fn city_of_separate_cells(count: Size) -> City {
  var zones = List<Zone>()
  for i in 0..count {
    (x, y, board) = (i % 192, i / 192 % 192, i / (192 * 192))
    active = hours.Hours { start: board, length: 1 }
    zones.push(Zone {
      name: "spot",
      speed: (x + y) % 2,
      hours: active.window(),
      cells: [Cell { x, y }],
    })
  }

  City { fleet: fleet.initial, zones }
}

test "a pack holds 65,535 rectangles as drawn, and merges beyond that whatever the memory" {
  set_time_limit(120s)
  count = each(65_535, 65_536)
  packed = pack_for(city_of_separate_cells(count), here, Flash { memory: 2_000_000 }, 64)
  expect packed.bytes.be16(19) == 65_535 and packed.bytes.size == 21 + 13 * 65_535
  expect Set.of(packed.pack.rules).has_all(Set.of(packed.plan.drawn)) == (count == 65_535)
}

test "a pack agrees with the plain model" (sketches: List<Sketch>, at: (Spot, Spot), spare: u8) {
  (city, memory) = (samples.city_of(sketches), 34 + Int(spare))
  stored = pack_for(city, Cell { x: at.0, y: at.1 }, Flash { memory }, city.fleet.reach).bytes
  expect stored.size <= memory and model.is_covered(stored, at.0, at.1)

  // If there's room for another rule, then nothing should have been simplified.
  has_room = stored.size + 13 <= memory
  for x in 0..samples.side {
    for y in 0..samples.side {
      for minute in 0..1_440 by samples.period {
        given = model.speed_by_pack(stored, x, y, minute)
        drawn = model.speed_by_zones(city, x, y, minute)
        if not model.is_covered(stored, x, y) {
          expect given == city.fleet.default_speed
        } else {
          expect if has_room { given == drawn } else { given <= drawn }
        }
      }
    }
  }
}

test "a pack for a page size is the one for its whole pages, padded, under an id of its own" (
  sketches: List<Sketch>,
  at: (Spot, Spot),
  spare: u8,
  page_size: PageSize,
  other_size: PageSize,
) {
  (city, position) = (samples.city_of(sketches), Cell { x: at.0, y: at.1 })

  // Small pages are the ones that force merges.
  for size in [Int(page_size), 1 + page_size % 64] {
    memory = 34.round_up(size) + spare
    paged = pack_for(city, position, Flash { memory, page_size: size }, 3)
    plain = pack_for(city, position, Flash { memory: model.whole_pages(memory, size) }, 3)
    expect paged.bytes.size <= memory and paged.bytes[9..] == model.padded(plain.bytes, size)[9..]
    expect (paged.pack.id == plain.pack.id) == (size == 1)
    expect extra.measure(paged) == extra.measure(plain)
  }

  (first, second) =
    (Flash { memory: 8_192, page_size }, Flash { memory: 8_192, page_size: other_size })
  expect (of(city, position, first, 3).pack_id() == of(city, position, second, 3).pack_id())
    == (page_size == other_size)
}
