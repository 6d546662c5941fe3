// Measures the ground that a pack restricts beyond the zones that it was made from.
import json { Json }
import ./day { Day }
import ./grid { Cell, Rect }
import ./group { Group, are_groups_of, by_kind }
import ./hours { Minute }
import ./packing { Packed }
import ./rule { Rule, is_zoned }
import ./sweep { Sweep, holds_zoned }
import ./tally

// `cells` are held to a lower speed than their zones ask, in at least one minute of the day.
// `closed_cells` are those of them that are closed in a minute when their zones don't close them.
pub data Extra is Json { cells: Int, closed_cells: Int }

// `by_rule` is in the order of the pack's rules. They may overlap, and `total` counts a cell once.
pub data Measured { total: Extra, by_rule: List<Extra> }

// A rule restricts a cell more than the zones do if it has a minute in which no stroke that's as
// slow applies there.
pub spec fn adds_to(imposed: Rule, drawn: [Rule], cell: Cell) -> Bool {
  imposed.area.has(cell) and any minute: Minute {
    imposed.hours.has(minute) and not is_zoned(drawn, imposed.speed, cell, minute)
  }
}

pub spec fn Extra.is_of(self, rules: [Rule], drawn: [Rule], coverage: Rect) -> Bool {
  @cells == coverage.cells().count(cell => any rule in rules { adds_to(rule, drawn, cell) })
    and @closed_cells == coverage.cells()
      .count(cell => any rule in rules { rule.speed == 0 and adds_to(rule, drawn, cell) })
}

pub fn measure(packed: Packed) -> Measured {
  spec drawn = packed.plan.drawn
  claim terminates
  claim never panics
  claim result.total.is_of(packed.pack.rules, drawn, packed.pack.coverage)
  claim result.by_rule.size == packed.pack.rules.size
  claim every at, rule in packed.pack.rules {
    result.by_rule[at].is_of([rule], drawn, packed.pack.coverage)
  }

  measure_rules(packed.pack.rules, packed.plan.drawn, packed.pack.coverage)
}

// Compares each group of rules with the strokes that are at least as slow.
pub fn measure_rules(rules: [Rule], drawn: [Rule], coverage: Rect) -> Measured {
  proved require every rule in rules { coverage.includes(rule.area) }
  proved require every stroke in drawn { coverage.includes(stroke.area) }
  claim terminates
  claim never panics
  claim result.total.is_of(rules, drawn, coverage)
  claim result.by_rule.size == rules.size
  claim every at, rule in rules { result.by_rule[at].is_of([rule], drawn, coverage) }

  spec cells = coverage.cells()
  (groups, strokes) = (by_kind(rules), by_kind(drawn))
  var as_slow = Sweep(strokes, coverage, drawn)
  var is_slowed = List.filled(coverage.cell_count(), false), is_closed = copy is_slowed
  var by_rule = List.filled(rules.size, Extra { cells: 0, closed_cells: 0 })
  for done, group in groups {
    invariant is_slowed.size == cells.size
      and is_closed.size == cells.size
      and by_rule.size == rules.size
    invariant as_slow.coverage == coverage and as_slow.drawn == drawn
    invariant as_slow.speed == if done == 0 { -1 } else { groups[done - 1].speed }
    invariant every at, cell in cells {
      is_slowed[at] == any seen in groups[..done] { group_adds_to(seen, drawn, cell) }
    }

    invariant every at, cell in cells {
      is_closed[at]
        == any seen in groups[..done] { seen.speed == 0 and group_adds_to(seen, drawn, cell) }
    }

    invariant every seen in groups[..done] {
      every at in seen.positions { by_rule[at].is_of([rules[at]], drawn, coverage) }
    }

    as_slow.rise_to(group.speed)
    is_extra = extra_cells_of(group, as_slow.zoned, coverage, proof_only(drawn))
    mark_all(edit is_slowed, is_extra)
    if group.speed == 0 { mark_all(edit is_closed, is_extra) }
    count_each(group, edit by_rule, is_extra, coverage, proof_only(rules), proof_only(drawn))
  }

  proof groups_add_the_same(groups, rules, drawn)
  prove is_slowed == cells.map(cell => any rule in rules { adds_to(rule, drawn, cell) })
  prove is_closed
    == cells.map(cell => any rule in rules { rule.speed == 0 and adds_to(rule, drawn, cell) })
  Measured {
    total: Extra {
      cells: is_slowed.count(is_marked => is_marked),
      closed_cells: is_closed.count(is_marked => is_marked),
    },
    by_rule,
  }
}

fn extra_cells_of(
  group: Group,
  zoned: [Day],
  coverage: Rect,
  drawn: ProofOnly<List<Rule>>,
) -> List<Bool> {
  proved require holds_zoned(zoned, drawn, group.speed, coverage)
  proved require every area in group.areas { coverage.includes(area) }
  claim never panics
  claim result.size == coverage.cells().size
  claim every at, cell in coverage.cells() { result[at] == group_adds_to(group, drawn, cell) }

  var is_extra = tally.cells_under(coverage, group.areas)
  for at in 0..zoned.size { is_extra[at] = is_extra[at] and group.day.exceeds(zoned[at]) }
  is_extra
}

fn mark_all(edit marks: List<Bool>, more: [Bool]) {
  require marks.size == more.size
  claim marks.size == more.size
  claim every at in 0..more.size { marks[at] == ((old marks)[at] or more[at]) }

  for at, is_marked in more {
    if is_marked { marks[at] = true }
  }
}

// Fills in the extra ground of each of the group's rules.
fn count_each(
  group: Group,
  edit by_rule: List<Extra>,
  is_extra: [Bool],
  coverage: Rect,
  rules: ProofOnly<List<Rule>>,
  drawn: ProofOnly<List<Rule>>,
) {
  proved require group.is_from(rules) and by_rule.size == rules.size
  proved require every area in group.areas { coverage.includes(area) }
  proved require is_extra.size == coverage.cells().size
    and every at, cell in coverage.cells() { is_extra[at] == group_adds_to(group, drawn, cell) }
  claim never panics
  claim by_rule.size == rules.size
  claim every at, rule in rules {
    if group.positions.has(at) {
      by_rule[at].is_of([rule], drawn, coverage)
    } else {
      by_rule[at] == (old by_rule)[at]
    }
  }

  for done, cells in tally.marked_in(coverage, is_extra, group.areas) {
    invariant by_rule.size == rules.size
    invariant every at, rule in rules {
      if group.positions[..done].has(at) {
        by_rule[at].is_of([rule], drawn, coverage)
      } else {
        by_rule[at] == (old by_rule)[at]
      }
    }

    spec rule = rules[group.positions[done]]
    prove every cell in coverage.cells() {
      (group.areas[done].has(cell) and tally.has_mark(coverage, is_extra, cell))
        == adds_to(rule, drawn, cell)
    }

    by_rule[group.positions[done]] = Extra {
      cells,
      closed_cells: if group.speed == 0 { cells } else { 0 },
    }

    prove by_rule[group.positions[done]].is_of([rule], drawn, coverage)
  }
}

spec fn group_adds_to(group: Group, drawn: [Rule], cell: Cell) -> Bool {
  (any area in group.areas { area.has(cell) }) and any minute: Minute {
    group.day.has(minute) and not is_zoned(drawn, group.speed, cell, minute)
  }
}

proof fn groups_add_the_same(groups: [Group], rules: [Rule], drawn: [Rule]) {
  require are_groups_of(groups, rules)
  claim every cell: Cell {
    (any group in groups { group_adds_to(group, drawn, cell) })
      == (any rule in rules { adds_to(rule, drawn, cell) })
  }

  claim every cell: Cell {
    (any group in groups { group.speed == 0 and group_adds_to(group, drawn, cell) })
      == (any rule in rules { rule.speed == 0 and adds_to(rule, drawn, cell) })
  }
}
