import codec
import random
import sha256
import ./choice
import ./extra
import ./model
import ./pack { Memory }
import ./samples { Pace, Sketch, Spot, as_cells, as_rectangles, crowded_city, plot_inside, rect }
import ./hours
import ./zone { Zone }

const here = Cell { x: 100, y: 100 }

fn city_with(cells: [Cell]) -> City {
  City { fleet: fleet.initial, zones: [Zone { name: "park", speed: 10, cells: copy cells }] }
}

fn id_with(cells: [Cell], memory: Memory) -> PackId {
  of(city_with(cells), here, Flash { memory }, 32).pack_id()
}

test "a pack's id ignores far cells, names, spare memory and moves within a tile" {
  id = id_with([here], 34)
  expect id_with([here, Cell { x: 160, y: 100 }], 34) == id and id_with([here], 5_000) == id

  var renamed = city_with([here])
  renamed.zones[0].name = "garden"
  expect of(renamed, Cell { x: 127, y: 96 }, Flash { memory: 34 }, 32).pack_id() == id
}

test "a pack's id changes with anything that it's made from" {
  cells = [here, Cell { x: 159, y: 100 }]
  id = id_with(cells, 47)
  expect id_with([here], 47) != id and id_with(cells, 46) != id
  expect of(city_with(cells), Cell { x: 128, y: 100 }, Flash { memory: 47 }, 32).pack_id() != id

  var changed = city_with(cells)
  match each(0..4) {
    0 => changed.zones[0].speed = 9
    1 => changed.zones[0].hours = hours.Hours { start: 0, length: 60 }.window()
    2 => changed.fleet.top_speed = 24
    else => changed.fleet.default_speed = 5
  }

  expect of(changed, here, Flash { memory: 47 }, 32).pack_id() != id
}

// One small difference between two check-ins.
type Nudge =
  | unchanged
  | move_to(Spot, Spot)
  | memory(u8)
  | top_speed(Pace)
  | default_speed(Pace)
  | reach(Pace)
  | add(Sketch)
  | redraw_first(Sketch)
  | reverse_zones

test "two packs have the same id only if they have the same bytes" (
  sketches: List<Sketch>,
  at: (Spot, Spot),
  spare: u8,
  nudge: Nudge,
) {
  var city = samples.city_of(sketches), position = Cell { x: at.0, y: at.1 }
  var memory: Memory = 34 + Int(spare)
  before = pack_for(city, position, Flash { memory }, city.fleet.reach)
  match nudge {
    :unchanged => {}
    :move_to(x, y) => position = Cell { x, y }
    :memory(other) => memory = 34 + Int(other)
    :top_speed(pace) => city.fleet.top_speed = 1 + pace
    :default_speed(pace) => city.fleet.default_speed = min(pace, 3)
    :reach(pace) => city.fleet.reach = 1 + pace
    :add(sketch) => city.zones.push(samples.zone_of(sketch))
    :redraw_first(sketch) => if not city.zones.is_empty() {
      city.zones[0] = samples.zone_of(sketch)
    }
    :reverse_zones => city.zones.reverse()
  }

  after = pack_for(city, position, Flash { memory }, city.fleet.reach)
  expect not before.plan.collides_with(after.plan)
  if before.pack.id == after.pack.id { expect before.bytes == after.bytes }
}

test "a pack for some reach is the one that a fleet with that reach gets" (
  sketches: List<Sketch>,
  at: (Spot, Spot),
  spare: u8,
  reach: Reach,
) {
  (city, position) = (samples.city_of(sketches), Cell { x: at.0, y: at.1 })
  other = City { ..city, fleet: Fleet { ..city.fleet, reach } }
  expect pack_for(city, position, Flash { memory: 34 + Int(spare) }, reach).bytes
    == pack_for(other, position, Flash { memory: 34 + Int(spare) }, other.fleet.reach).bytes
}

// Scooters and saved check-ins outlive a release, and a proof only compares packs within one. If a
// change to joining or merging fails this test, raise `digest.version` before you update it, so
// that the old ids don't come to name other packs.
test "an id names the same pack as it did in earlier releases" {
  var zones = List<Zone>(), rng = random.new(1)
  for _ in 0..300 {
    (x, y) = (60 + rng.below(100), 60 + rng.below(100))
    area = Rect { min_x: x, min_y: y, max_x: x + rng.below(6), max_y: y + rng.below(6) }
    active = hours.Hours { start: 360 * rng.below(4), length: 360 * (1 + rng.below(4)) }
    zones.push(Zone {
      name: "plot",
      speed: 5 * rng.below(6),
      hours: active.window(),
      cells: [Cell { x, y: y - 1 }, Cell { x: x + 1, y: y - 1 }],
      rectangles: [area],
    })
  }

  // The last figure is the extra cells under `digest.version` 1, which no later pack may go over.
  (memory, id, digest, most_extra) = each(
    (64, "34766c524048b23b", "5b061e22edc384f7", 9_064),
    (1_024, "2e292b864cdd23a6", "d5a7bbcc13ff993d", 5_273),
    (65_536, "c9169a31a92977d8", "220d01ab70db48f5", 0),
  )
  packed = pack_for(City { fleet: fleet.initial, zones }, here, Flash { memory }, 32)
  expect (pack.id_text(packed.pack.id), codec.hex(sha256.sha256(packed.bytes)[..8])) == (id, digest)
  expect extra.measure(packed).total.cells <= most_extra
}

test "a zone at the top speed takes no memory" {
  var city = city_with([here])
  city.zones[0].speed = city.fleet.top_speed
  expect pack_for(city, here, Flash { memory: 34 }, 32).pack.rules.is_empty()
}

test "zones that a stricter one hides don't get a street closed for want of room" {
  downtown = Rect { min_x: 64, min_y: 64, max_x: 140, max_y: 140 }
  zones: List<Zone> = [
    Zone { name: "downtown", speed: 8, rectangles: [downtown] },
    Zone {
      name: "crossings",
      speed: 15,
      cells: List.filled_by(6, i => Cell { x: 110 + 6 * i, y: 110 + 6 * i }),
    },
    Zone { name: "plazas", speed: 0, cells: [Cell { x: 150, y: 150 }, Cell { x: 152, y: 150 }] },
  ]

  // Three rectangles are enough: downtown and the two plazas.
  city = City { fleet: fleet.initial, zones }
  stored = pack_for(city, here, Flash { memory: 21 + 13 * 3 }, 32).bytes
  expect model.speed_by_pack(stored, 151, 150, 0) == 25
}

fn hours_inside(edit rng: random.Rng, outer: hours.Hours) -> hours.Hours {
  late = rng.below(outer.length)
  hours.Hours { start: (outer.start + late) % 1_440, length: 1 + rng.below(outer.length - late) }
}

test "with room for the zones that no other hides, a pack restricts nothing extra" (
  seed: u32,
  shown: u8,
  hidden: u8,
  district_hours: hours.Hours,
) {
  var rng = random.new(seed)
  district = Rect { min_x: 70, min_y: 70, max_x: 140, max_y: 140 }
  var zones: List<Zone> = [
    Zone { name: "district", speed: 8, hours: district_hours.window(), rectangles: [district] },
  ]

  for _ in 0..shown {
    active = hours_inside(edit rng, hours.all_day).window()
    plot = plot_inside(edit rng, coverage_at(here, fleet.initial.reach))
    zones.push(Zone { name: "shown", speed: rng.below(8), hours: active, rectangles: [plot] })
  }

  memory = 21 + 13 * zones.size
  for _ in 0..hidden {
    active = hours_inside(edit rng, district_hours).window()
    plot = plot_inside(edit rng, district)
    zones.push(Zone { name: "hidden", speed: 8 + rng.below(17), hours: active, rectangles: [plot] })
  }

  rng.shuffle(edit zones)
  packed = pack_for(City { fleet: fleet.initial, zones }, here, Flash { memory }, 32)
  expect extra.measure(packed).total.cells == 0
}

// Whether the pack at `position` is good, has no extra cells, and has just these areas.
fn is_exactly(zones: [Zone], position: Cell, memory: Memory, areas: [Rect]) -> Bool {
  shown = choice.due(City { fleet: fleet.initial, zones: copy zones }, position, Flash { memory })
  shown.fit == :good
    and shown.extra.cells == 0
    and shown.rectangles.size == areas.size
    and Set.of(shown.rectangles.map(listed => listed.area)) == Set.of(areas)
}

test "slow zones inside closed ones take no room, whether one hides each or two hide one" {
  closed = [rect(100, 100, 109, 109), rect(110, 105, 119, 114)]
  slow = each<List<Rect>>(
    [rect(105, 106, 109, 108), rect(110, 106, 114, 108)],
    [rect(105, 106, 114, 108)],
  )
  zones = closed.map(area => as_rectangles(0, [area])) + slow.map(area => as_rectangles(10, [area]))
  expect is_exactly(zones, Cell { x: 112, y: 102 }, each(47, 60), closed)
}

test "closing a cell that's closed already changes nothing" {
  (first, second) = (rect(100, 100, 104, 105), rect(105, 105, 106, 109))
  zones = [as_rectangles(0, [first]), as_cells(0, second), samples.one_cell(104, 105, speed: 0)]
  expect is_exactly(zones, Cell { x: 104, y: 107 }, 47, [first, second])
}

test "a zone takes no room if slower ones have all of its hours between them" {
  (outer, inner) = (rect(100, 100, 104, 104), rect(101, 101, 103, 103))
  until = each(14 * 60, 18 * 60, 18 * 60 + 1)
  zones = [
    as_rectangles(0, [outer], hours.Hours { start: 6 * 60, length: 6 * 60 }),
    as_rectangles(5, [outer], hours.Hours { start: 12 * 60, length: 6 * 60 }),
    as_rectangles(10, [inner], hours.Hours { start: 10 * 60, length: until - 10 * 60 }),
  ]

  kept: List<Rect> = if until <= 18 * 60 { [outer, outer] } else { [outer, outer, inner] }
  expect is_exactly(zones, Cell { x: 102, y: 102 }, 60, kept)
}

test "hidden cells are kept where erasing them would break up a rectangle" {
  (park, pond) = (rect(100, 100, 109, 109), rect(104, 104, 105, 105))
  crossings = [rect(130, 100, 130, 100), rect(132, 100, 132, 100)]
  zones = [as_cells(10, park), as_rectangles(0, [pond])] + crossings.map(area => as_cells(10, area))
  expect is_exactly(zones, Cell { x: 131, y: 100 }, 73, [park, pond] + crossings)
}

test "hidden strokes cost a pack no extra cells, nor rectangles if those are equal" (seed: u32) {
  (city, position) = (crowded_city(seed), Cell { x: 4, y: 4 })
  erased = model.with_hidden_erased(city, position)
  for room in [1, 2, 3, 4, 6, 9, 500] {
    (mine, theirs) = (
      pack_for(city, position, Flash { memory: 21 + 13 * room }, 3).bytes,
      pack_for(erased, position, Flash { memory: 21 + 13 * room }, 3).bytes,
    )

    expect (model.extra_ground(city, mine).cells, mine.size)
      <= (model.extra_ground(erased, theirs).cells, theirs.size)
  }
}

test "a pack has no more extra cells than joining and merging all that's drawn gives" (seed: u32) {
  (city, position) = (crowded_city(seed), Cell { x: 4, y: 4 })
  for room in [1, 2, 3, 4, 6, 9] {
    packed = pack_for(city, position, Flash { memory: 21 + 13 * room }, 3)
    rules = merge.to_fit(rule.without_nested(rule.join_all(packed.plan.drawn)), room, 3)
    expect model.extra_ground(city, packed.bytes).cells
      <= model.extra_ground(city, Pack { ..packed.pack, rules }.encode()).cells
  }
}

test "hidden strokes are erased from a coverage of 5,000" {
  closed = [rect(100, 100, 109, 109), rect(110, 105, 119, 114)]
  slow = List.filled(4_998, rect(105, 106, 114, 108))
  far = samples.one_cell(160, 100, speed: 0)
  zones = [as_rectangles(0, closed), as_rectangles(10, slow), far]
  expect is_exactly(zones, Cell { x: 112, y: 102 }, 47, closed)
}

test "a coverage of 5,001 strokes is packed as drawn" {
  closed = [rect(100, 100, 109, 109), rect(110, 105, 119, 114)]
  slow = List.filled(4_999, rect(105, 106, 114, 108))
  city = City { fleet: fleet.initial, zones: [as_rectangles(0, closed), as_rectangles(10, slow)] }
  shown = choice.due(city, Cell { x: 112, y: 102 }, Flash { memory: 47 })
  expect shown.fit == :stranded and shown.extra.cells == 25
}

test "of two packs with as many extra cells and rectangles, the one that closes fewer is used" {
  closed = [
    rect(101, 102, 106, 103),
    rect(105, 101, 107, 103),
    rect(104, 100, 106, 100),
    rect(107, 102, 107, 103),
  ]

  slow = [rect(108, 100, 109, 106), rect(101, 102, 106, 104)]
  city = City { fleet: fleet.initial, zones: [as_rectangles(0, closed), as_rectangles(10, slow)] }
  shown = choice.due(city, Cell { x: 110, y: 110 }, Flash { memory: 60 })
  expect shown.extra == extra.Extra { cells: 23, closed_cells: 2 }

  listed = shown.rectangles.sorted_by(it => (it.speed, it.area.min_x))
  expect listed.map(it => it.speed) == [0, 0, 10]
  expect listed.map(it => it.area)
    == [rect(101, 102, 107, 103), rect(104, 100, 107, 103), rect(101, 100, 109, 106)]
}

// Each cell is at one of two speeds, like a chessboard, so none can be joined to its neighbor. Once
// a board is full, the next starts a minute later.
fn city_of_separate_cells(count: Size) -> City {
  var zones = List<Zone>()
  for i in 0..count {
    (x, y, board) = (i % 192, i / 192 % 192, i / (192 * 192))
    active = hours.Hours { start: board, length: 1 }
    zones.push(Zone {
      name: "spot",
      speed: (x + y) % 2,
      hours: active.window(),
      cells: [Cell { x, y }],
    })
  }

  City { fleet: fleet.initial, zones }
}

test "a pack holds 65,535 rectangles as drawn, and merges beyond that whatever the memory" {
  set_time_limit(120s)
  count = each(65_535, 65_536)
  packed = pack_for(city_of_separate_cells(count), here, Flash { memory: 2_000_000 }, 64)
  expect packed.bytes.be16(19) == 65_535 and packed.bytes.size == 21 + 13 * 65_535
  expect Set.of(packed.pack.rules).has_all(Set.of(packed.plan.drawn)) == (count == 65_535)
}

test "a pack agrees with the plain model" (sketches: List<Sketch>, at: (Spot, Spot), spare: u8) {
  (city, memory) = (samples.city_of(sketches), 34 + Int(spare))
  stored = pack_for(city, Cell { x: at.0, y: at.1 }, Flash { memory }, city.fleet.reach).bytes
  expect stored.size <= memory and model.is_covered(stored, at.0, at.1)

  // If there's room for another rule, then nothing should have been simplified.
  has_room = stored.size + 13 <= memory
  for x in 0..samples.side {
    for y in 0..samples.side {
      for minute in 0..1_440 by samples.period {
        given = model.speed_by_pack(stored, x, y, minute)
        drawn = model.speed_by_zones(city, x, y, minute)
        if not model.is_covered(stored, x, y) {
          expect given == city.fleet.default_speed
        } else {
          expect if has_room { given == drawn } else { given <= drawn }
        }
      }
    }
  }
}

test "a pack for a page size is the one for its whole pages, padded, under an id of its own" (
  sketches: List<Sketch>,
  at: (Spot, Spot),
  spare: u8,
  page_size: PageSize,
  other_size: PageSize,
) {
  (city, position) = (samples.city_of(sketches), Cell { x: at.0, y: at.1 })

  // Small pages are the ones that force merges.
  for size in [Int(page_size), 1 + page_size % 64] {
    memory = 34.round_up(size) + spare
    paged = pack_for(city, position, Flash { memory, page_size: size }, 3)
    plain = pack_for(city, position, Flash { memory: model.whole_pages(memory, size) }, 3)
    expect paged.bytes.size <= memory and paged.bytes[9..] == model.padded(plain.bytes, size)[9..]
    expect (paged.pack.id == plain.pack.id) == (size == 1)
    expect extra.measure(paged) == extra.measure(plain)
  }

  (first, second) =
    (Flash { memory: 8_192, page_size }, Flash { memory: 8_192, page_size: other_size })
  expect (of(city, position, first, 3).pack_id() == of(city, position, second, 3).pack_id())
    == (page_size == other_size)
}
