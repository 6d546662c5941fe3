// Goes through the speeds from the slowest up, keeping the minutes in which strokes hold each cell
// of a coverage to that speed or less.
import ./day { Day }
import ./grid { Cell, Rect }
import ./group { Group, are_groups_of, is_slowest_first }
import ./hours { Minute }
import ./rule { Rule, is_zoned }
import ./tally

pub type Sweep {
  pub readonly coverage: Rect,
  pub readonly drawn: [Rule],
  pub readonly speed: Int,
  pub readonly zoned: List<Day>,  // for each cell, row by row
  strokes: [Group],
  added: Size,  // how many of those are in `zoned`
}
  claim are_groups_of(@strokes, @drawn) and is_slowest_first(@strokes)
  claim every stroke in @drawn { @coverage.includes(stroke.area) }
  claim @added <= @strokes.size and holds_minutes(@zoned, @strokes[..@added], @coverage)
  claim every i in 0..@added { @strokes[i].speed <= @speed }

// It starts below the slowest speed, with no minutes in any cell.
pub fn Sweep.new(strokes: [Group], coverage: Rect, drawn: [Rule]) -> Sweep {
  proved require are_groups_of(strokes, drawn) and is_slowest_first(strokes)
  proved require every stroke in drawn { coverage.includes(stroke.area) }
  claim result.coverage == coverage and result.drawn == drawn and result.speed == -1

  zoned = List.filled(coverage.cell_count(), day.empty())
  Sweep { coverage, drawn, speed: -1, zoned, strokes, added: 0 }
}

pub fn Sweep.rise_to(edit self, speed: Int) {
  proved require @speed <= speed
  claim terminates
  claim never panics
  claim @coverage == old @coverage and @drawn == old @drawn and @speed == speed
  claim holds_zoned(@zoned, @drawn, speed, @coverage)

  @speed = speed
  while @strokes.get(@added) is some(next) and next.speed <= speed {
    invariant @added <= @strokes.size and holds_minutes(@zoned, @strokes[..@added], @coverage)

    add_minutes(edit @zoned, next, @coverage)
    @added += 1
  }

  proof zoned_so_far(@zoned, @strokes, @added, @drawn, speed, @coverage)
}

// Whether each cell has just the minutes in which a stroke holds it to `speed` or less.
pub spec fn holds_zoned(zoned: [Day], drawn: [Rule], speed: Int, coverage: Rect) -> Bool {
  zoned.size == coverage.cells().size and every at, cell in coverage.cells() {
    every minute: Minute {
      zoned[at].has(minute) == is_zoned(drawn, speed, cell, minute)
    }
  }
}

// Whether each cell has just the minutes in which one of these groups applies there.
spec fn holds_minutes(zoned: [Day], groups: [Group], coverage: Rect) -> Bool {
  zoned.size == coverage.cells().size and every at, cell in coverage.cells() {
    every minute: Minute {
      zoned[at].has(minute) == any group in groups { group.applies(cell, minute) }
    }
  }
}

proof fn zoned_so_far(
  zoned: [Day],
  strokes: [Group],
  done: Int,
  drawn: [Rule],
  speed: Int,
  coverage: Rect,
) {
  require 0 <= done <= strokes.size and holds_minutes(zoned, strokes[..done], coverage)
  require are_groups_of(strokes, drawn)
  require every i, group in strokes { (i < done) == (group.speed <= speed) }
  claim holds_zoned(zoned, drawn, speed, coverage)
}

fn add_minutes(edit zoned: List<Day>, group: Group, coverage: Rect) {
  proved require zoned.size == coverage.cells().size
  proved require every area in group.areas { coverage.includes(area) }
  claim never panics
  claim zoned.size == (old zoned).size
  claim every at, cell in coverage.cells() {
    every minute: Minute {
      zoned[at].has(minute) == ((old zoned)[at].has(minute) or group.applies(cell, minute))
    }
  }

  // A few small areas aren't worth a pass over the whole coverage.
  if group.areas.all(area => area.cell_count() <= zoned.size / group.areas.size) {
    for done, area in group.areas {
      invariant zoned.size == (old zoned).size and every i, cell in coverage.cells() {
        every minute: Minute {
          zoned[i].has(minute)
            == ((old zoned)[i].has(minute)
              or (group.day.has(minute) and any seen in group.areas[..done] { seen.has(cell) }))
        }
      }

      add_throughout(edit zoned, coverage, area, group.day)
    }

    return
  }

  for at, is_under in tally.cells_under(coverage, group.areas) {
    invariant every i, cell in coverage.cells() {
      every minute: Minute {
        zoned[i].has(minute)
          == ((old zoned)[i].has(minute) or (i < at and group.applies(cell, minute)))
      }
    }

    if is_under { zoned[at].add(group.day) }
  }
}

fn add_throughout(edit zoned: List<Day>, coverage: Rect, area: Rect, minutes: Day) {
  proved require zoned.size == coverage.cells().size and coverage.includes(area)
  claim never panics
  claim zoned.size == (old zoned).size
  claim every at, cell in coverage.cells() {
    every minute: Minute {
      zoned[at].has(minute)
        == ((old zoned)[at].has(minute) or (area.has(cell) and minutes.has(minute)))
    }
  }

  for y in area.min_y..area.max_y + 1 {
    for x in area.min_x..area.max_x + 1 {
      invariant zoned.size == (old zoned).size and every at, cell in coverage.cells() {
        spec is_done = area.has(cell) and (cell.y, cell.x) < (y, x)
        every minute: Minute {
          zoned[at].has(minute)
            == ((old zoned)[at].has(minute) or (is_done and minutes.has(minute)))
        }
      }

      zoned[coverage.position_of(Cell { x, y })].add(minutes)
    }
  }
}
