import codec
import random
import sha256
import ./extra
import ./pack { Memory }
import ./packing { pack_for }
import ./samples { Pace, Sketch, Spot }
import ./hours
import ./zone { Zone }

const here = Cell { x: 100, y: 100 }

fn city_with(cells: [Cell]) -> City {
  City { fleet: fleet.initial, zones: [Zone { name: "park", speed: 10, cells: copy cells }] }
}

fn id_with(cells: [Cell], memory: Memory) -> PackId {
  of(city_with(cells), here, Flash { memory }, 32).pack_id()
}

test "a pack's id ignores far cells, names, spare memory and moves within a tile" {
  id = id_with([here], 34)
  expect id_with([here, Cell { x: 160, y: 100 }], 34) == id and id_with([here], 5_000) == id

  var renamed = city_with([here])
  renamed.zones[0].name = "garden"
  expect of(renamed, Cell { x: 127, y: 96 }, Flash { memory: 34 }, 32).pack_id() == id
}

test "a pack's id changes with anything that it's made from" {
  cells = [here, Cell { x: 159, y: 100 }]
  id = id_with(cells, 47)
  expect id_with([here], 47) != id and id_with(cells, 46) != id
  expect of(city_with(cells), Cell { x: 128, y: 100 }, Flash { memory: 47 }, 32).pack_id() != id

  var changed = city_with(cells)
  match each(0..4) {
    0 => changed.zones[0].speed = 9
    1 => changed.zones[0].hours = hours.Hours { start: 0, length: 60 }.window()
    2 => changed.fleet.top_speed = 24
    else => changed.fleet.default_speed = 5
  }

  expect of(changed, here, Flash { memory: 47 }, 32).pack_id() != id
}

// One small difference between two check-ins.
type Nudge =
  | unchanged
  | move_to(Spot, Spot)
  | memory(u8)
  | top_speed(Pace)
  | default_speed(Pace)
  | reach(Pace)
  | add(Sketch)
  | redraw_first(Sketch)
  | reverse_zones

test "two packs have the same id only if they have the same bytes" (
  sketches: List<Sketch>,
  at: (Spot, Spot),
  spare: u8,
  nudge: Nudge,
) {
  var city = samples.city_of(sketches), position = Cell { x: at.0, y: at.1 }
  var memory: Memory = 34 + Int(spare)
  before = pack_for(city, position, Flash { memory }, city.fleet.reach)
  match nudge {
    :unchanged => {}
    :move_to(x, y) => position = Cell { x, y }
    :memory(other) => memory = 34 + Int(other)
    :top_speed(pace) => city.fleet.top_speed = 1 + pace
    :default_speed(pace) => city.fleet.default_speed = min(pace, 3)
    :reach(pace) => city.fleet.reach = 1 + pace
    :add(sketch) => city.zones.push(samples.zone_of(sketch))
    :redraw_first(sketch) => if not city.zones.is_empty() {
      city.zones[0] = samples.zone_of(sketch)
    }
    :reverse_zones => city.zones.reverse()
  }

  after = pack_for(city, position, Flash { memory }, city.fleet.reach)
  expect not before.plan.collides_with(after.plan)
  if before.pack.id == after.pack.id { expect before.bytes == after.bytes }
}

// Scooters and saved check-ins outlive a release, and a proof only compares packs within one. If a
// change to joining or merging fails this test, raise `digest.version` before you update it, so
// that the old ids don't come to name other packs.
test "an id names the same pack as it did in earlier releases" {
  var zones = List<Zone>(), rng = random.new(1)
  for _ in 0..300 {
    (x, y) = (60 + rng.below(100), 60 + rng.below(100))
    area = Rect { min_x: x, min_y: y, max_x: x + rng.below(6), max_y: y + rng.below(6) }
    active = hours.Hours { start: 360 * rng.below(4), length: 360 * (1 + rng.below(4)) }
    zones.push(Zone {
      name: "plot",
      speed: 5 * rng.below(6),
      hours: active.window(),
      cells: [Cell { x, y: y - 1 }, Cell { x: x + 1, y: y - 1 }],
      rectangles: [area],
    })
  }

  // The last figure is the extra cells under `digest.version` 1, which no later pack may go over.
  (memory, id, digest, most_extra) = each(
    (64, "34766c524048b23b", "5b061e22edc384f7", 9_064),
    (1_024, "2e292b864cdd23a6", "d5a7bbcc13ff993d", 5_273),
    (65_536, "c9169a31a92977d8", "220d01ab70db48f5", 0),
  )
  packed = pack_for(City { fleet: fleet.initial, zones }, here, Flash { memory }, 32)
  expect (pack.id_text(packed.pack.id), codec.hex(sha256.sha256(packed.bytes)[..8])) == (id, digest)
  expect extra.measure(packed).total.cells <= most_extra
}
