import random
import ./choice
import ./city { City }
import ./grid { Rect }
import ./model
import ./pack { Flash, Memory, Pack }
import ./packing { pack_for }
import ./samples { as_cells, as_rectangles, crowded_city, plot_inside, rect }
import ./tiles { coverage_at }
import ./zone { Zone }

const here = Cell { x: 100, y: 100 }

test "zones that a stricter one hides don't get a street closed for want of room" {
  downtown = Rect { min_x: 64, min_y: 64, max_x: 140, max_y: 140 }
  zones: List<Zone> = [
    Zone { name: "downtown", speed: 8, rectangles: [downtown] },
    Zone {
      name: "crossings",
      speed: 15,
      cells: List.filled_by(6, i => Cell { x: 110 + 6 * i, y: 110 + 6 * i }),
    },
    Zone { name: "plazas", speed: 0, cells: [Cell { x: 150, y: 150 }, Cell { x: 152, y: 150 }] },
  ]

  // Three rectangles are enough: downtown and the two plazas.
  city = City { fleet: fleet.initial, zones }
  stored = pack_for(city, here, Flash { memory: 21 + 13 * 3 }, 32).bytes
  expect model.speed_by_pack(stored, 151, 150, 0) == 25
}

fn hours_inside(edit rng: random.Rng, outer: hours.Hours) -> hours.Hours {
  late = rng.below(outer.length)
  hours.Hours { start: (outer.start + late) % 1_440, length: 1 + rng.below(outer.length - late) }
}

test "with room for the zones that no other hides, a pack restricts nothing extra" (
  seed: u32,
  shown: u8,
  hidden: u8,
  district_hours: hours.Hours,
) {
  var rng = random.new(seed)
  district = Rect { min_x: 70, min_y: 70, max_x: 140, max_y: 140 }
  var zones: List<Zone> = [
    Zone { name: "district", speed: 8, hours: district_hours.window(), rectangles: [district] },
  ]

  for _ in 0..shown {
    active = hours_inside(edit rng, hours.all_day).window()
    plot = plot_inside(edit rng, coverage_at(here, fleet.initial.reach))
    zones.push(Zone { name: "shown", speed: rng.below(8), hours: active, rectangles: [plot] })
  }

  memory = 21 + 13 * zones.size
  for _ in 0..hidden {
    active = hours_inside(edit rng, district_hours).window()
    plot = plot_inside(edit rng, district)
    zones.push(Zone { name: "hidden", speed: 8 + rng.below(17), hours: active, rectangles: [plot] })
  }

  rng.shuffle(edit zones)
  packed = pack_for(City { fleet: fleet.initial, zones }, here, Flash { memory }, 32)
  expect extra.measure(packed).total.cells == 0
}

// Whether the pack at `position` is good, has no extra cells, and has just these areas.
fn is_exactly(zones: [Zone], position: Cell, memory: Memory, areas: [Rect]) -> Bool {
  shown = choice.due(City { fleet: fleet.initial, zones: copy zones }, position, Flash { memory })
  shown.fit == :good
    and shown.extra.cells == 0
    and shown.rectangles.size == areas.size
    and Set.of(shown.rectangles.map(listed => listed.area)) == Set.of(areas)
}

test "slow zones inside closed ones take no room, whether one hides each or two hide one" {
  closed = [rect(100, 100, 109, 109), rect(110, 105, 119, 114)]
  slow = each<List<Rect>>(
    [rect(105, 106, 109, 108), rect(110, 106, 114, 108)],
    [rect(105, 106, 114, 108)],
  )
  zones = closed.map(area => as_rectangles(0, [area])) + slow.map(area => as_rectangles(10, [area]))
  expect is_exactly(zones, Cell { x: 112, y: 102 }, each(47, 60), closed)
}

test "closing a cell that's closed already changes nothing" {
  (first, second) = (rect(100, 100, 104, 105), rect(105, 105, 106, 109))
  zones = [as_rectangles(0, [first]), as_cells(0, second), samples.one_cell(104, 105, speed: 0)]
  expect is_exactly(zones, Cell { x: 104, y: 107 }, 47, [first, second])
}

test "a zone takes no room if slower ones have all of its hours between them" {
  (outer, inner) = (rect(100, 100, 104, 104), rect(101, 101, 103, 103))
  until = each(14 * 60, 18 * 60, 18 * 60 + 1)
  zones = [
    as_rectangles(0, [outer], hours.Hours { start: 6 * 60, length: 6 * 60 }),
    as_rectangles(5, [outer], hours.Hours { start: 12 * 60, length: 6 * 60 }),
    as_rectangles(10, [inner], hours.Hours { start: 10 * 60, length: until - 10 * 60 }),
  ]

  kept: List<Rect> = if until <= 18 * 60 { [outer, outer] } else { [outer, outer, inner] }
  expect is_exactly(zones, Cell { x: 102, y: 102 }, 60, kept)
}

test "hidden cells are kept where erasing them would break up a rectangle" {
  (park, pond) = (rect(100, 100, 109, 109), rect(104, 104, 105, 105))
  crossings = [rect(130, 100, 130, 100), rect(132, 100, 132, 100)]
  zones = [as_cells(10, park), as_rectangles(0, [pond])] + crossings.map(area => as_cells(10, area))
  expect is_exactly(zones, Cell { x: 131, y: 100 }, 73, [park, pond] + crossings)
}

test "hidden strokes cost a pack no extra cells, nor rectangles if those are equal" (seed: u32) {
  (city, position) = (crowded_city(seed), Cell { x: 4, y: 4 })
  erased = model.with_hidden_erased(city, position)
  for room in [1, 2, 3, 4, 6, 9, 500] {
    (mine, theirs) = (
      pack_for(city, position, Flash { memory: 21 + 13 * room }, 3).bytes,
      pack_for(erased, position, Flash { memory: 21 + 13 * room }, 3).bytes,
    )

    expect (model.extra_ground(city, mine).cells, mine.size)
      <= (model.extra_ground(erased, theirs).cells, theirs.size)
  }
}

test "a pack has no more extra cells than joining and merging all that's drawn gives" (seed: u32) {
  (city, position) = (crowded_city(seed), Cell { x: 4, y: 4 })
  for room in [1, 2, 3, 4, 6, 9] {
    packed = pack_for(city, position, Flash { memory: 21 + 13 * room }, 3)
    rules = merge.down_to(rule.without_nested(rule.join_all(packed.plan.drawn)), room, 3)
    expect model.extra_ground(city, packed.bytes).cells
      <= model.extra_ground(city, Pack { ..packed.pack, rules }.encode()).cells
  }
}

test "hidden strokes are erased from a coverage of 5,000" {
  closed = [rect(100, 100, 109, 109), rect(110, 105, 119, 114)]
  slow = List.filled(4_998, rect(105, 106, 114, 108))
  far = samples.one_cell(160, 100, speed: 0)
  zones = [as_rectangles(0, closed), as_rectangles(10, slow), far]
  expect is_exactly(zones, Cell { x: 112, y: 102 }, 47, closed)
}

test "a coverage of 5,001 strokes is packed as drawn" {
  closed = [rect(100, 100, 109, 109), rect(110, 105, 119, 114)]
  slow = List.filled(4_999, rect(105, 106, 114, 108))
  city = City { fleet: fleet.initial, zones: [as_rectangles(0, closed), as_rectangles(10, slow)] }
  shown = choice.due(city, Cell { x: 112, y: 102 }, Flash { memory: 47 })
  expect shown.fit == :stranded and shown.extra.cells == 25
}

test "of two packs with as many extra cells and rectangles, the one that closes fewer is used" {
  closed = [
    rect(101, 102, 106, 103),
    rect(105, 101, 107, 103),
    rect(104, 100, 106, 100),
    rect(107, 102, 107, 103),
  ]

  slow = [rect(108, 100, 109, 106), rect(101, 102, 106, 104)]
  city = City { fleet: fleet.initial, zones: [as_rectangles(0, closed), as_rectangles(10, slow)] }
  shown = choice.due(city, Cell { x: 110, y: 110 }, Flash { memory: 60 })
  expect shown.extra == extra.Extra { cells: 23, closed_cells: 2 }

  listed = shown.rectangles.sorted_by(it => (it.speed, it.area.min_x))
  expect listed.map(it => it.speed) == [0, 0, 10]
  expect listed.map(it => it.area)
    == [rect(101, 102, 107, 103), rect(104, 100, 107, 103), rect(101, 100, 109, 106)]
}
