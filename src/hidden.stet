// Finds the strokes that change no speed because others hide them.
part proofs/erasing

import ./day { Day }
import ./grid { Cell, Rect }
import ./group { Group, by_kind }
import ./hours { Minute }
import ./rule { Ride, Rule, any_forbids, is_zoned }
import ./sweep { Sweep, holds_zoned }

// As README.md defines it. Of exact copies, the first isn't hidden.
spec fn is_hidden(drawn: [Rule], at: Int) -> Bool {
  stroke = drawn.get(at) else return false
  is_outdone(stroke, drawn) or any i, other in drawn {
    other.includes(stroke) and (i < at or not stroke.includes(other))
  }
}

// Whether strictly slower strokes have each of this one's cells and minutes between them.
spec fn is_outdone(stroke: Rule, drawn: [Rule]) -> Bool {
  every cell: Cell {
    every minute: Minute {
      if stroke.area.has(cell) and stroke.hours.has(minute) {
        is_zoned(drawn, stroke.speed - 1, cell, minute)
      }
    }
  }
}

// The strokes that aren't hidden, in order.
pub spec fn erased(drawn: [Rule]) -> [Rule] { kept_of_first(drawn, drawn.size) }

spec fn kept_of_first(drawn: [Rule], count: Int) -> [Rule] {
  claim result.size <= max(count, 0)
  claim every stroke in result {
    any at, same in drawn { at < count and same == stroke and not is_hidden(drawn, at) }
  }

  claim every at, stroke in drawn { at >= count or is_hidden(drawn, at) or result.has(stroke) }

  if count <= 0 { return [] }
  before = kept_of_first(drawn, count - 1)
  if drawn.get(count - 1) is some(last) and not is_hidden(drawn, count - 1) {
    before + [last]
  } else {
    before
  }
}

pub fn erase(drawn: [Rule], coverage: Rect) -> List<Rule> {
  proved require every stroke in drawn { coverage.includes(stroke.area) }
  claim terminates
  claim never panics
  claim result == erased(drawn)
  claim result.size < drawn.size or result == drawn
  claim every stroke in result { drawn.has(stroke) }

  // The harm: a restriction is lost, as if two strokes were each erased for the other.
  claim every ride: Ride { any_forbids(result, ride) == any_forbids(drawn, ride) }

  var kept = List<Rule>()
  for at, is_marked in outdone(drawn, coverage) {
    invariant kept == kept_of_first(drawn, at) and (kept.size < at or kept == drawn[..at])

    if not is_marked and not is_inside_another(drawn, at) { kept.push(drawn[at]) }
  }

  proof erasing_changes_no_speed(drawn)
  kept
}

// Whether one other stroke has all of this one's ground and hours, at its speed or less.
fn is_inside_another(drawn: [Rule], at: Size) -> Bool {
  proved require at < drawn.size

  stroke = drawn[at]
  drawn[..at].any(other => other.includes(stroke))
    or drawn[at..].any(other => other.includes(stroke) and not stroke.includes(other))
}

// Which of the strokes are outdone.
fn outdone(drawn: [Rule], coverage: Rect) -> List<Bool> {
  proved require every stroke in drawn { coverage.includes(stroke.area) }
  claim terminates
  claim never panics
  claim result.size == drawn.size
  claim every at, stroke in drawn { result[at] == is_outdone(stroke, drawn) }

  groups = by_kind(drawn)
  var slower = Sweep(groups, coverage, drawn)
  var marks = List.filled(drawn.size, false)
  for done, group in groups {
    invariant slower.speed == if done == 0 { -1 } else { groups[done - 1].speed - 1 }
    invariant marks.size == drawn.size and every seen in groups[..done] {
      every at in seen.positions { marks[at] == is_outdone(drawn[at], drawn) }
    }

    slower.rise_to(group.speed - 1)
    mark_outdone(group, edit marks, slower.zoned, coverage, proof_only(drawn))
  }

  marks
}

fn mark_outdone(
  group: Group,
  edit marks: List<Bool>,
  zoned: [Day],
  coverage: Rect,
  drawn: ProofOnly<List<Rule>>,
) {
  proved require group.is_from(drawn) and marks.size == drawn.size
  proved require holds_zoned(zoned, drawn, group.speed - 1, coverage)
  proved require every area in group.areas { coverage.includes(area) }
  claim never panics
  claim marks.size == drawn.size
  claim every at, stroke in drawn {
    marks[at] == if group.positions.has(at) { is_outdone(stroke, drawn) } else { (old marks)[at] }
  }

  for done, area in group.areas {
    invariant marks.size == drawn.size and every at, stroke in drawn {
      marks[at]
        == if group.positions[..done].has(at) { is_outdone(stroke, drawn) } else { (old marks)[at] }
    }

    marks[group.positions[done]] = has_throughout(zoned, coverage, area, group.day)
  }
}

// Whether each of the area's cells has all of these minutes.
fn has_throughout(zoned: [Day], coverage: Rect, area: Rect, minutes: Day) -> Bool {
  proved require zoned.size == coverage.cells().size and coverage.includes(area)
  claim never panics
  claim result
    == every at, cell in coverage.cells() { not (area.has(cell) and minutes.exceeds(zoned[at])) }

  for y in area.min_y..area.max_y + 1 {
    for x in area.min_x..area.max_x + 1 {
      invariant every at, cell in coverage.cells() {
        not (area.has(cell) and (cell.y, cell.x) < (y, x) and minutes.exceeds(zoned[at]))
      }

      if minutes.exceeds(zoned[coverage.position_of(Cell { x, y })]) { return false }
    }
  }

  true
}
