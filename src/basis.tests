import ./samples { Sketch, Spot }
import ./zone { Zone }

// Small enough that a sample city has ground outside every coverage.
type SmallReach = Int where 1 <= it <= 4

test "a basis changes with a stroke's ground in any candidate's coverage, and with no other" (
  sketches: List<Sketch>,
  at: (Spot, Spot),
  reaches: (SmallReach, SmallReach),
  box: (Spot, Spot, Spot, Spot),
) {
  var city = samples.city_of(sketches)
  city.fleet = Fleet {
    ..city.fleet,
    reach: max(reaches.0, reaches.1),
    min_reach: min(reaches.0, reaches.1),
  }

  position = Cell { x: at.0, y: at.1 }
  area = Rect {
    min_x: min(box.0, box.2),
    min_y: min(box.1, box.3),
    max_x: max(box.0, box.2),
    max_y: max(box.1, box.3),
  }

  wider = Rect { ..area, max_x: area.max_x + 1 }
  taller = Rect { ..area, max_y: area.max_y + 1 }
  moved = Rect { ..wider, min_x: area.min_x + 1 }

  coverages = city.fleet.reaches().map(reach => tiles.coverage_at(position, reach))
  for redrawn in [wider, taller, moved] {
    is_same = coverages.all(coverage => area.overlap(coverage) == redrawn.overlap(coverage))
    expect (digest_with(city, position, area) == digest_with(city, position, redrawn)) == is_same
  }
}

fn digest_with(take city: City, position: Cell, area: Rect) -> Digest {
  city.zones.push(Zone { name: "plot", speed: 0, rectangles: [area] })
  of(city, position, Flash { memory: 34 }).digest()
}

test "a stroke that crosses two coverages may grow in the corner that neither has" {
  // They're x 32 to 127 and y 64 to 159, and x 62 to 154 and y 62 to 154.
  city = City { fleet: Fleet { ..fleet.initial, min_reach: 31 }, zones: [] }
  (position, street) =
    (Cell { x: 95, y: 100 }, Rect { min_x: 120, min_y: 157, max_x: 130, max_y: 157 })
  before = digest_with(city, position, street)
  expect digest_with(city, position, Rect { ..street, max_x: 150 }) == before
  expect digest_with(city, position, Rect { ..street, max_x: 126 }) != before
}

test "a basis changes with each setting, the position, the room and the page size" {
  var chosen = Fleet { ..fleet.initial, min_reach: 4, max_extra_percent: 0 }
  var position = Cell { x: 100, y: 100 }, flash = Flash { memory: 34 }
  before = of(City { fleet: chosen, zones: [] }, position, flash).digest()
  match each(0..9) {
    0 => chosen.top_speed = 24
    1 => chosen.default_speed = 5
    2 => chosen.reach = 31
    3 => chosen.min_reach = none
    4 => chosen.max_extra_percent = none
    5 => position.x = 101
    6 => position.y = 101
    7 => flash.memory = 47
    else => flash.page_size = 17
  }

  expect of(City { fleet: chosen, zones: [] }, position, flash).digest() != before
}

// Saved check-ins hold these, so a release that changed one would outdate scooters.
test "a basis and a padded pack's id are as they were in earlier releases" {
  city = samples.two_closed_cells(min_reach: 4)
  (page_size, saved_basis, id) = each<(Int, u64, u64)>(
    (1, 0x0c69629f44a1274c, 0x8a5793918a7e553e),
    (64, 0x8f4b6b9e94d226d2, 0x0837735a23a90e52),
  )

  flash = Flash { memory: 256, page_size }
  expect of(city, samples.off_street, flash).digest() == saved_basis
  expect plan.of(city, samples.off_street, flash, 32).pack_id() == id
}
