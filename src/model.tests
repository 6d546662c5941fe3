// A plain model of what zones and packs mean, for the cities in samples.tests. It's written from
// SPEC.md and README.md, and uses the program's types but none of its functions.
import ./city { City }
import ./extra { Extra }
import ./fleet { Fleet }
import ./grid { Cell, Rect }
import ./hours { Window }
import ./samples { period, side }
import ./zone { Zone }

pub fn speed_by_zones(city: City, x: Int, y: Int, minute: Int) -> Int {
  var speed: Int = city.fleet.top_speed
  for drawn in city.zones {
    if is_on(drawn, x, y) and is_in_force(drawn.hours, minute) { speed = min(speed, drawn.speed) }
  }

  speed
}

fn is_on(drawn: Zone, x: Int, y: Int) -> Bool {
  drawn.cells.any(cell => cell.x == x and cell.y == y)
    or drawn.rectangles.any(box => box.min_x <= x <= box.max_x and box.min_y <= y <= box.max_y)
}

fn is_in_force(window: Window?, minute: Int) -> Bool {
  Window { from, until } = window else return true
  if from.minute < until.minute { return from.minute <= minute < until.minute }
  not (until.minute <= minute < from.minute)
}

fn number(stored: [u8], at: Int) -> Int { stored[at] * Int(256) + stored[at + 1] }

fn is_in_area(stored: [u8], at: Int, x: Int, y: Int) -> Bool {
  number(stored, at) <= x <= number(stored, at + 4)
    and number(stored, at + 2) <= y <= number(stored, at + 6)
}

pub fn is_covered(stored: [u8], x: Int, y: Int) -> Bool { is_in_area(stored, 9, x, y) }

pub fn speed_by_pack(stored: [u8], x: Int, y: Int, minute: Int) -> Int {
  if not is_covered(stored, x, y) { return stored[18] }
  var speed: Int = stored[17]
  for i in 0..number(stored, 19) {
    at = 21 + 13 * i
    is_due = (minute - number(stored, at + 9)).floor_mod(1_440) < number(stored, at + 11)
    if is_due and is_in_area(stored, at, x, y) { speed = min(speed, stored[at + 8]) }
  }

  speed
}

// Compares a pack's bytes with the zones, in every cell and period of a sample city.
pub fn extra_ground(city: City, stored: [u8]) -> Extra {
  var total = Extra { cells: 0, closed_cells: 0 }
  for x in 0..side {
    for y in 0..side {
      if not is_covered(stored, x, y) { continue }
      var lowered_to = List<Int>()
      for minute in 0..1_440 by period {
        given = speed_by_pack(stored, x, y, minute)
        if given < speed_by_zones(city, x, y, minute) { lowered_to.push(given) }
      }

      if not lowered_to.is_empty() { total.cells += 1 }
      if lowered_to.has(0) { total.closed_cells += 1 }
    }
  }

  total
}

fn covered_cells(stored: [u8]) -> Int {
  (number(stored, 13) - number(stored, 9) + 1) * (number(stored, 15) - number(stored, 11) + 1)
}

pub fn fit_of(city: City, stored: [u8], at: Cell) -> Text {
  for minute in 0..1_440 by period {
    is_open = speed_by_zones(city, at.x, at.y, minute) > 0
    if is_open and speed_by_pack(stored, at.x, at.y, minute) == 0 { return "stranded" }
  }

  percent = (100 * extra_ground(city, stored).cells).ceil_div(covered_cells(stored))
  if city.fleet.max_extra_percent is some(limit) and percent > limit {
    "over_limit"
  } else {
    "good"
  }
}

pub fn reaches_of(chosen: Fleet) -> List<Int> {
  lowest = chosen.min_reach else return [chosen.reach]
  halves = List.filled_by(7, times => chosen.reach >> times)
  halves.filter(half => half > lowest) + [lowest]
}

pub data Chosen { reach: Int, fit: Text, stored: List<u8> }

// `pack_in` gives the bytes for a city whose fleet has only one reach.
pub fn choose(city: City, at: Cell, pack_in: fn(City) -> List<u8>) -> Chosen {
  candidates = reaches_of(city.fleet).map(reach => {
    plain = Fleet {
      top_speed: city.fleet.top_speed,
      default_speed: city.fleet.default_speed,
      reach,
    }

    stored = pack_in(City { ..city, fleet: plain })
    Chosen { reach, fit: fit_of(city, stored, at), stored }
  })

  fit = ["good", "over_limit"].first_where(word => candidates.any(each => each.fit == word))
    else "stranded"
  best = candidates.filter(each => each.fit == fit).sorted_by(each => {
    share = F64(extra_ground(city, each.stored).cells) / F64(covered_cells(each.stored))
    (if fit == "good" { 0.0 } else { share }, -each.reach)
  })

  best[0]
}

// Each stroke that restricts something, with its ground in each candidate's coverage.
pub fn strokes_near(city: City, at: Cell) -> List<(Int, Window?, List<Rect?>)> {
  var near = List<(Int, Window?, List<Rect?>)>()
  for drawn in city.zones.filter(each => each.speed < city.fleet.top_speed) {
    dots =
      drawn.cells.map(cell => Rect { min_x: cell.x, min_y: cell.y, max_x: cell.x, max_y: cell.y })
    for box in dots + drawn.rectangles {
      parts = reaches_of(city.fleet).map(reach => covered_part(box, at, reach))
      if parts.any(each => each is not none) { near.push((drawn.speed, drawn.hours, parts)) }
    }
  }

  near
}

fn covered_part(box: Rect, at: Cell, reach: Int) -> Rect? {
  (left, top) = ((at.x / reach - 1) * reach, (at.y / reach - 1) * reach)
  (min_x, max_x) = (max(box.min_x, left), min(box.max_x, left + 3 * reach - 1))
  (min_y, max_y) = (max(box.min_y, top), min(box.max_y, top + 3 * reach - 1))
  if min_x > max_x or min_y > max_y { none } else { Rect { min_x, min_y, max_x, max_y } }
}

// A zone for each stroke in the coverage that isn't hidden there, as README.md defines that. Of
// exact copies, this keeps the last.
pub fn with_hidden_erased(city: City, at: Cell) -> City {
  var strokes = List<Zone>()
  for (speed, window, parts) in strokes_near(city, at) {
    area = parts[0] else continue
    strokes.push(Zone { name: "stroke", speed, hours: window, rectangles: [area] })
  }

  var zones = List<Zone>()
  for i, stroke in strokes {
    is_inside_one =
      strokes.any(other => other != stroke and all_hold([other], stroke, stroke.speed))
    is_copy = strokes[i + 1..].has(stroke)
    if not is_inside_one and not is_copy and not all_hold(strokes, stroke, stroke.speed - 1) {
      zones.push(stroke)
    }
  }

  City { ..city, zones }
}

// Whether the others hold each of a stroke's cells and minutes to `speed` or less.
fn all_hold(others: [Zone], stroke: Zone, speed: Int) -> Bool {
  box = stroke.rectangles[0]
  for minute in 0..1_440 by period {
    if not is_in_force(stroke.hours, minute) { continue }
    active = others.filter(other => other.speed <= speed and is_in_force(other.hours, minute))
    for x in box.min_x..=box.max_x {
      for y in box.min_y..=box.max_y {
        if not active.any(other => is_on(other, x, y)) { return false }
      }
    }
  }

  true
}

// Whether the bytes keep every restriction inside their coverage, and give the default outside it.
pub fn is_safe(city: City, stored: [u8]) -> Bool {
  for x in 0..side {
    for y in 0..side {
      for minute in 0..1_440 by period {
        given = speed_by_pack(stored, x, y, minute)
        is_right = if is_covered(stored, x, y) {
          given <= speed_by_zones(city, x, y, minute)
        } else {
          given == city.fleet.default_speed
        }

        if not is_right { return false }
      }
    }
  }

  true
}

// The bytes of the whole pages in a memory.
pub fn whole_pages(memory: Int, page_size: Int) -> Int { memory / page_size * page_size }

// A pack's bytes, then 255s to the end of the page.
pub fn padded(take stored: List<u8>, page_size: Int) -> List<u8> {
  while stored.size % page_size != 0 { stored.push(255) }
  stored
}
