// Measures the ground that a pack restricts beyond the zones that it was made from.
import json { Json }
import ./day { Day }
import ./fleet { Speed }
import ./grid { Rect }
import ./hours { Hours }
import ./plan { Packed }
import ./rule { Rule }
import ./tally

// `cells` are held to a lower speed than their zones ask, in at least one minute of the day.
// `closed_cells` are those of them that are closed in a minute when their zones don't close them.
pub data Extra is Json { cells: Int, closed_cells: Int }

// `by_rule` is in the order of the pack's rules. They may overlap, and `total` counts a cell once.
pub data Measured { total: Extra, by_rule: List<Extra> }

// Goes through the speeds from the slowest up. A rule restricts a cell more than the zones do if
// it has a minute in which no zone that's as slow applies there.
pub fn measure(packed: Packed) -> Measured {
  (coverage, rules) = (packed.pack.coverage, packed.pack.rules)
  strokes = by_kind(packed.plan.drawn)
  var strokes_done = 0
  var zoned = List.filled(coverage.cell_count(), day.empty())
  var is_slowed = List.filled(zoned.size, false), is_closed = List.filled(zoned.size, false)
  var by_rule = List.filled(rules.size, Extra { cells: 0, closed_cells: 0 })
  for group in by_kind(rules) {
    while strokes.get(strokes_done) is some(next) and next.speed <= group.speed {
      for cell, is_under in tally.cells_under(coverage, next.areas) {
        if is_under { zoned[cell].add(next.day) }
      }

      strokes_done += 1
    }

    var is_extra = tally.cells_under(coverage, group.areas)
    for cell in 0..zoned.size {
      is_extra[cell] = is_extra[cell] and group.day.exceeds(zoned[cell])
      if is_extra[cell] { is_slowed[cell] = true }
      if is_extra[cell] and group.speed == 0 { is_closed[cell] = true }
    }

    for at, cells in tally.marked_in(coverage, is_extra, group.areas) {
      by_rule[group.positions[at]] = Extra {
        cells,
        closed_cells: if group.speed == 0 { cells } else { 0 },
      }
    }
  }

  Measured {
    total: Extra {
      cells: is_slowed.count(is_marked => is_marked),
      closed_cells: is_closed.count(is_marked => is_marked),
    },
    by_rule,
  }
}

// Rules with the same speed and hours, and their positions in the list that they came from.
data Group { speed: Speed, day: Day, areas: List<Rect>, positions: List<Size> }

// Slowest first.
fn by_kind(rules: [Rule]) -> List<Group> {
  var groups = Map<(Speed, Hours), Group>()
  for at, next in rules {
    edit group = groups.get_or_insert_by((next.speed, next.hours), () => {
      Group { speed: next.speed, day: day.of(next.hours), areas: [], positions: [] }
    })

    group.areas.push(next.area)
    group.positions.push(at)
  }

  groups.values().sorted_by(group => group.speed)
}
