// Chooses a pack's rules. A hidden stroke can mislead joining and merging, but erasing it can break
// up a rectangle. So the rules are made both as drawn and with those erased, and the better win.
part proofs/hidden_strokes

import ./extra
import ./grid { Cell }
import ./hidden
import ./merge
import ./plan { Plan }
import ./rule { Ride, Rule, any_forbids, is_zoned }

// Finding the hidden strokes compares each with every other, so it's skipped beyond this many.
const max_strokes_to_erase = 5_000

pub fn best_rules(plan: Plan) -> List<Rule> {
  spec unhidden_strokes = hidden.erased(plan.drawn)
  claim terminates
  claim never panics
  claim result == simplified(plan, plan.drawn) or result == simplified(plan, unhidden_strokes)
  claim extra_cells(plan, result) <= extra_cells(plan, simplified(plan, plan.drawn))
  claim if plan.drawn.size <= 5_000 {
    is_no_worse(plan, result, simplified(plan, unhidden_strokes))
  }

  as_drawn = simplified(plan, plan.drawn)
  if plan.drawn.size > max_strokes_to_erase { return as_drawn }
  unhidden = hidden.erase(plan.drawn, plan.coverage)
  if unhidden.size == plan.drawn.size { return as_drawn }

  erased = simplified(plan, unhidden)
  if cost_of(plan, as_drawn) < cost_of(plan, erased) { as_drawn } else { erased }
}

spec fn extra_cells(plan: Plan, rules: [Rule]) -> Int {
  plan.coverage.cells().count(cell => any rule in rules { extra.adds_to(rule, plan.drawn, cell) })
}

spec fn is_no_worse(plan: Plan, rules: [Rule], others: [Rule]) -> Bool {
  (extra_cells(plan, rules), rules.size) <= (extra_cells(plan, others), others.size)
}

// Joins and merges the strokes until the plan has room for them.
fn simplified(plan: Plan, strokes: [Rule]) -> List<Rule> {
  claim terminates
  claim never panics
  claim result.size <= plan.capacity
  claim if strokes.size <= plan.capacity {
    result == rule.without_nested(rule.join_all(copy strokes))
  }

  claim if plan.bounds().admits_all(strokes) { plan.bounds().admits_all(result) }
  claim every ride: Ride {
    if any_forbids(strokes, ride) { any_forbids(result, ride) }
  }

  claim if strokes.size <= plan.capacity or result.size < plan.capacity {
    every ride: Ride { any_forbids(result, ride) == any_forbids(strokes, ride) }
  }

  joined = rule.without_nested(rule.join_all(copy strokes))
  merge.down_to(joined, plan.capacity, plan.fleet.top_speed)
}

// With room for every stroke, or room to spare, there's no extra ground to measure.
fn is_unmerged(plan: Plan, rules: [Rule]) -> Bool {
  plan.drawn.size <= plan.capacity or rules.size < plan.capacity
}

// These count in order, so each field only breaks a tie in those before it.
data Cost { extra_cells: Int, rectangles: Int, closed_extra_cells: Int }
Cost is Ordered

fn cost_of(plan: Plan, rules: [Rule]) -> Cost {
  proved require plan.bounds().admits_all(rules)
  proved require if is_unmerged(plan, rules) {
    every ride: Ride { any_forbids(rules, ride) == any_forbids(plan.drawn, ride) }
  }

  claim result.extra_cells == extra_cells(plan, rules) and result.rectangles == rules.size

  if is_unmerged(plan, rules) {
    proof same_speeds_same_extra(rules, plan.drawn, rules, plan.fleet.top_speed)
    return Cost { extra_cells: 0, rectangles: rules.size, closed_extra_cells: 0 }
  }

  added = extra.measure_rules(rules, plan.drawn, plan.coverage).total
  Cost { extra_cells: added.cells, rectangles: rules.size, closed_extra_cells: added.closed_cells }
}
