// Measures the ground that a pack restricts beyond the zones that it was made from, and finds the
// strokes that restrict none beyond slower ones.
import json { Json }
import ./day { Day }
import ./fleet { Speed }
import ./grid { Cell, Rect }
import ./hours { Hours, Minute }
import ./plan { Packed }
import ./rule { Rule }
import ./tally

// `cells` are held to a lower speed than their zones ask, in at least one minute of the day.
// `closed_cells` are those of them that are closed in a minute when their zones don't close them.
pub data Extra is Json { cells: Int, closed_cells: Int }

// `by_rule` is in the order of the pack's rules. They may overlap, and `total` counts a cell once.
pub data Measured { total: Extra, by_rule: List<Extra> }

// Whether a stroke holds the cell to `speed` or less in that minute.
pub spec fn is_zoned(drawn: [Rule], speed: Int, cell: Cell, minute: Minute) -> Bool {
  any stroke in drawn {
    stroke.speed <= speed and stroke.area.has(cell) and stroke.hours.has(minute)
  }
}

// A rule restricts a cell more than the zones do if it has a minute in which no stroke that's as
// slow applies there.
pub spec fn adds_to(imposed: Rule, drawn: [Rule], cell: Cell) -> Bool {
  imposed.area.has(cell) and any minute: Minute {
    imposed.hours.has(minute) and not is_zoned(drawn, imposed.speed, cell, minute)
  }
}

pub spec fn Extra.is_of(self, rules: [Rule], drawn: [Rule], coverage: Rect) -> Bool {
  @cells == coverage.cells().count(cell => any rule in rules { adds_to(rule, drawn, cell) })
    and @closed_cells == coverage.cells()
      .count(cell => any rule in rules { rule.speed == 0 and adds_to(rule, drawn, cell) })
}

pub fn measure(packed: Packed) -> Measured {
  spec drawn = packed.plan.drawn
  claim terminates
  claim never panics
  claim result.total.is_of(packed.pack.rules, drawn, packed.pack.coverage)
  claim result.by_rule.size == packed.pack.rules.size
  claim every at, rule in packed.pack.rules {
    result.by_rule[at].is_of([rule], drawn, packed.pack.coverage)
  }

  measure_rules(packed.pack.rules, packed.plan.drawn, packed.pack.coverage)
}

// Goes through the speeds from the slowest up, keeping the minutes in which each cell is zoned to
// that speed or less.
pub fn measure_rules(rules: [Rule], drawn: [Rule], coverage: Rect) -> Measured {
  proved require every rule in rules { coverage.includes(rule.area) }
  proved require every stroke in drawn { coverage.includes(stroke.area) }
  claim terminates
  claim never panics
  claim result.total.is_of(rules, drawn, coverage)
  claim result.by_rule.size == rules.size
  claim every at, rule in rules { result.by_rule[at].is_of([rule], drawn, coverage) }

  spec cells = coverage.cells()
  (groups, strokes) = (by_kind(rules), by_kind(drawn))
  var strokes_done = 0
  var zoned = List.filled(coverage.cell_count(), day.empty())
  var is_slowed = List.filled(zoned.size, false), is_closed = List.filled(zoned.size, false)
  var by_rule = List.filled(rules.size, Extra { cells: 0, closed_cells: 0 })
  for done, group in groups {
    invariant zoned.size == cells.size
      and is_slowed.size == cells.size
      and is_closed.size == cells.size
      and by_rule.size == rules.size
    invariant 0 <= strokes_done <= strokes.size
      and holds_minutes(zoned, strokes[..strokes_done], coverage)
    invariant every i in 0..strokes_done { done > 0 and strokes[i].speed <= groups[done - 1].speed }
    invariant every at, cell in cells {
      is_slowed[at] == any seen in groups[..done] { seen.adds_to(drawn, cell) }
    }

    invariant every at, cell in cells {
      is_closed[at] == any seen in groups[..done] { seen.speed == 0 and seen.adds_to(drawn, cell) }
    }

    invariant every seen in groups[..done] {
      every at in seen.positions { by_rule[at].is_of([rules[at]], drawn, coverage) }
    }

    while strokes.get(strokes_done) is some(next) and next.speed <= group.speed {
      invariant 0 <= strokes_done <= strokes.size
        and holds_minutes(zoned, strokes[..strokes_done], coverage)
      invariant every i in 0..strokes_done { strokes[i].speed <= group.speed }

      add_minutes(edit zoned, next, coverage)
      strokes_done += 1
    }

    proof zoned_so_far(zoned, strokes, strokes_done, drawn, group.speed, coverage)
    is_extra = group.extra_cells(zoned, coverage, proof_only(drawn))
    mark_all(edit is_slowed, is_extra)
    if group.speed == 0 { mark_all(edit is_closed, is_extra) }
    group.count_each(edit by_rule, is_extra, coverage, proof_only(rules), proof_only(drawn))
  }

  proof groups_add_the_same(groups, rules, drawn)
  prove is_slowed == cells.map(cell => any rule in rules { adds_to(rule, drawn, cell) })
  prove is_closed
    == cells.map(cell => any rule in rules { rule.speed == 0 and adds_to(rule, drawn, cell) })
  Measured {
    total: Extra {
      cells: is_slowed.count(is_marked => is_marked),
      closed_cells: is_closed.count(is_marked => is_marked),
    },
    by_rule,
  }
}

// Whether strictly slower strokes have each of this one's cells and minutes between them.
pub spec fn is_outdone(stroke: Rule, drawn: [Rule]) -> Bool {
  every cell: Cell {
    every minute: Minute {
      if stroke.area.has(cell) and stroke.hours.has(minute) {
        is_zoned(drawn, stroke.speed - 1, cell, minute)
      }
    }
  }
}

// Which of the strokes are outdone. It goes through the speeds as `measure_rules` does.
pub fn outdone(drawn: [Rule], coverage: Rect) -> List<Bool> {
  proved require every stroke in drawn { coverage.includes(stroke.area) }
  claim terminates
  claim never panics
  claim result.size == drawn.size
  claim every at, stroke in drawn { result[at] == is_outdone(stroke, drawn) }

  groups = by_kind(drawn)
  var slower = 0, zoned = List.filled(coverage.cell_count(), day.empty())
  var marks = List.filled(drawn.size, false)
  for done, group in groups {
    invariant 0 <= slower <= done and holds_minutes(zoned, groups[..slower], coverage)
    invariant every i in 0..slower { groups[i].speed < groups[done - 1].speed }
    invariant marks.size == drawn.size and every seen in groups[..done] {
      every at in seen.positions { marks[at] == is_outdone(drawn[at], drawn) }
    }

    while groups[slower].speed < group.speed {
      invariant every i in 0..slower { groups[i].speed < group.speed }

      add_minutes(edit zoned, groups[slower], coverage)
      slower += 1
    }

    proof zoned_so_far(zoned, groups, slower, drawn, group.speed - 1, coverage)
    group.mark_outdone(edit marks, zoned, coverage, proof_only(drawn))
  }

  marks
}

fn Group.mark_outdone(
  self,
  edit marks: List<Bool>,
  zoned: [Day],
  coverage: Rect,
  drawn: ProofOnly<List<Rule>>,
) {
  proved require @is_from(drawn) and marks.size == drawn.size
  proved require holds_zoned(zoned, drawn, @speed - 1, coverage)
  proved require every area in @areas { coverage.includes(area) }
  claim never panics
  claim marks.size == drawn.size
  claim every at, stroke in drawn {
    marks[at] == if @positions.has(at) { is_outdone(stroke, drawn) } else { (old marks)[at] }
  }

  for done, area in @areas {
    invariant marks.size == drawn.size and every at, stroke in drawn {
      marks[at]
        == if @positions[..done].has(at) { is_outdone(stroke, drawn) } else { (old marks)[at] }
    }

    marks[@positions[done]] = has_throughout(zoned, coverage, area, @day)
  }
}

// Whether each of the area's cells has all of these minutes.
fn has_throughout(zoned: [Day], coverage: Rect, area: Rect, minutes: Day) -> Bool {
  proved require zoned.size == coverage.cells().size and coverage.includes(area)
  claim never panics
  claim result
    == every at, cell in coverage.cells() { not (area.has(cell) and minutes.exceeds(zoned[at])) }

  for y in area.min_y..area.max_y + 1 {
    for x in area.min_x..area.max_x + 1 {
      invariant every at, cell in coverage.cells() {
        not (area.has(cell) and (cell.y, cell.x) < (y, x) and minutes.exceeds(zoned[at]))
      }

      if minutes.exceeds(zoned[coverage.position_of(Cell { x, y })]) { return false }
    }
  }

  true
}

// Whether each cell has just the minutes in which one of these groups applies there.
spec fn holds_minutes(zoned: [Day], groups: [Group], coverage: Rect) -> Bool {
  zoned.size == coverage.cells().size and every at, cell in coverage.cells() {
    every minute: Minute {
      zoned[at].has(minute) == any group in groups { group.applies(cell, minute) }
    }
  }
}

spec fn holds_zoned(zoned: [Day], drawn: [Rule], speed: Int, coverage: Rect) -> Bool {
  zoned.size == coverage.cells().size and every at, cell in coverage.cells() {
    every minute: Minute {
      zoned[at].has(minute) == is_zoned(drawn, speed, cell, minute)
    }
  }
}

proof fn zoned_so_far(
  zoned: [Day],
  strokes: [Group],
  done: Int,
  drawn: [Rule],
  speed: Int,
  coverage: Rect,
) {
  require 0 <= done <= strokes.size and holds_minutes(zoned, strokes[..done], coverage)
  require are_groups_of(strokes, drawn)
  require every i, group in strokes { (i < done) == (group.speed <= speed) }
  claim holds_zoned(zoned, drawn, speed, coverage)
}

fn add_minutes(edit zoned: List<Day>, group: Group, coverage: Rect) {
  proved require zoned.size == coverage.cells().size
  proved require every area in group.areas { coverage.includes(area) }
  claim never panics
  claim zoned.size == (old zoned).size
  claim every at, cell in coverage.cells() {
    every minute: Minute {
      zoned[at].has(minute) == ((old zoned)[at].has(minute) or group.applies(cell, minute))
    }
  }

  // A few small areas aren't worth a pass over the whole coverage.
  if group.areas.all(area => area.cell_count() <= zoned.size / group.areas.size) {
    for done, area in group.areas {
      invariant zoned.size == (old zoned).size and every i, cell in coverage.cells() {
        every minute: Minute {
          zoned[i].has(minute)
            == ((old zoned)[i].has(minute)
              or (group.day.has(minute) and any seen in group.areas[..done] { seen.has(cell) }))
        }
      }

      add_throughout(edit zoned, coverage, area, group.day)
    }

    return
  }

  for at, is_under in tally.cells_under(coverage, group.areas) {
    invariant every i, cell in coverage.cells() {
      every minute: Minute {
        zoned[i].has(minute)
          == ((old zoned)[i].has(minute) or (i < at and group.applies(cell, minute)))
      }
    }

    if is_under { zoned[at].add(group.day) }
  }
}

fn add_throughout(edit zoned: List<Day>, coverage: Rect, area: Rect, minutes: Day) {
  proved require zoned.size == coverage.cells().size and coverage.includes(area)
  claim never panics
  claim zoned.size == (old zoned).size
  claim every at, cell in coverage.cells() {
    every minute: Minute {
      zoned[at].has(minute)
        == ((old zoned)[at].has(minute) or (area.has(cell) and minutes.has(minute)))
    }
  }

  for y in area.min_y..area.max_y + 1 {
    for x in area.min_x..area.max_x + 1 {
      invariant zoned.size == (old zoned).size and every at, cell in coverage.cells() {
        spec is_done = area.has(cell) and (cell.y, cell.x) < (y, x)
        every minute: Minute {
          zoned[at].has(minute)
            == ((old zoned)[at].has(minute) or (is_done and minutes.has(minute)))
        }
      }

      zoned[coverage.position_of(Cell { x, y })].add(minutes)
    }
  }
}

fn Group.extra_cells(
  self,
  zoned: [Day],
  coverage: Rect,
  drawn: ProofOnly<List<Rule>>,
) -> List<Bool> {
  proved require holds_zoned(zoned, drawn, @speed, coverage)
  proved require every area in @areas { coverage.includes(area) }
  claim never panics
  claim result.size == coverage.cells().size
  claim every at, cell in coverage.cells() { result[at] == @adds_to(drawn, cell) }

  var is_extra = tally.cells_under(coverage, @areas)
  for at in 0..zoned.size { is_extra[at] = is_extra[at] and @day.exceeds(zoned[at]) }
  is_extra
}

fn mark_all(edit marks: List<Bool>, more: [Bool]) {
  require marks.size == more.size
  claim marks.size == more.size
  claim every at in 0..more.size { marks[at] == ((old marks)[at] or more[at]) }

  for at, is_marked in more {
    if is_marked { marks[at] = true }
  }
}

// Fills in the extra ground of each of the group's rules.
fn Group.count_each(
  self,
  edit by_rule: List<Extra>,
  is_extra: [Bool],
  coverage: Rect,
  rules: ProofOnly<List<Rule>>,
  drawn: ProofOnly<List<Rule>>,
) {
  proved require @is_from(rules) and by_rule.size == rules.size
  proved require every area in @areas { coverage.includes(area) }
  proved require is_extra.size == coverage.cells().size
    and every at, cell in coverage.cells() { is_extra[at] == @adds_to(drawn, cell) }
  claim never panics
  claim by_rule.size == rules.size
  claim every at, rule in rules {
    if @positions.has(at) {
      by_rule[at].is_of([rule], drawn, coverage)
    } else {
      by_rule[at] == (old by_rule)[at]
    }
  }

  for done, cells in tally.marked_in(coverage, is_extra, @areas) {
    invariant by_rule.size == rules.size
    invariant every at, rule in rules {
      if @positions[..done].has(at) {
        by_rule[at].is_of([rule], drawn, coverage)
      } else {
        by_rule[at] == (old by_rule)[at]
      }
    }

    spec rule = rules[@positions[done]]
    prove every cell in coverage.cells() {
      (@areas[done].has(cell) and tally.has_mark(coverage, is_extra, cell))
        == adds_to(rule, drawn, cell)
    }

    by_rule[@positions[done]] = Extra { cells, closed_cells: if @speed == 0 { cells } else { 0 } }
    prove by_rule[@positions[done]].is_of([rule], drawn, coverage)
  }
}

// Rules with the same speed and hours, and their positions in the list that they came from.
data Group { speed: Speed, day: Day, areas: List<Rect>, positions: List<Size> }

spec fn Group.applies(self, cell: Cell, minute: Minute) -> Bool {
  @day.has(minute) and any area in @areas { area.has(cell) }
}

spec fn Group.adds_to(self, drawn: [Rule], cell: Cell) -> Bool {
  (any area in @areas { area.has(cell) }) and any minute: Minute {
    @day.has(minute) and not is_zoned(drawn, @speed, cell, minute)
  }
}

spec fn Group.is_like(self, speed: Speed, active: Hours) -> Bool {
  @speed == speed and every minute: Minute { @day.has(minute) == active.has(minute) }
}

spec fn Group.is_from(self, rules: [Rule]) -> Bool {
  @areas.size == @positions.size and every i, at in @positions {
    at < rules.size and rules[at].area == @areas[i] and @is_like(rules[at].speed, rules[at].hours)
  }
}

spec fn are_groups_of(groups: [Group], rules: [Rule]) -> Bool {
  (every group in groups { group.is_from(rules) }) and every at in 0..rules.size {
    any group in groups { group.positions.has(at) }
  }
}

// Slowest first.
fn by_kind(rules: [Rule]) -> List<Group> {
  claim are_groups_of(result, rules)
  claim every j in 0..result.size {
    every i in 0..j { result[i].speed <= result[j].speed }
  }

  var groups = Map<(Speed, Hours), Group>()
  for at, next in rules {
    invariant every kind, group in groups { group.is_like(kind.0, kind.1) and group.is_from(rules) }
    invariant every i in 0..at {
      groups.get((rules[i].speed, rules[i].hours)) is some(group) and group.positions.has(i)
    }

    edit group = groups.get_or_insert_by((next.speed, next.hours), () => {
      Group { speed: next.speed, day: day.of(next.hours), areas: [], positions: [] }
    })

    group.areas.push(next.area)
    group.positions.push(at)
  }

  groups.values().sorted_by(group => group.speed)
}

proof fn groups_add_the_same(groups: [Group], rules: [Rule], drawn: [Rule]) {
  require are_groups_of(groups, rules)
  claim every cell: Cell {
    (any group in groups { group.adds_to(drawn, cell) })
      == (any rule in rules { adds_to(rule, drawn, cell) })
  }

  claim every cell: Cell {
    (any group in groups { group.speed == 0 and group.adds_to(drawn, cell) })
      == (any rule in rules { rule.speed == 0 and adds_to(rule, drawn, cell) })
  }
}
