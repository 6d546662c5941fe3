// Proves that hidden strokes never make a pack worse.
part of contest

import ../fleet
import ../hours
import ../packing { Packed }

// `bare` is made for the same coverage, room and top speed as `full`, from its strokes with the
// hidden ones erased. `extra_ground_is_exact` says what the measures are.
pub proof fn hidden_strokes_cost_nothing(full: Packed, bare: Packed) {
  require full.plan.drawn.size <= 5_000 and bare.plan.drawn == hidden.erased(full.plan.drawn)
  require bare.plan.coverage == full.plan.coverage and bare.plan.capacity == full.plan.capacity
  require bare.plan.fleet.top_speed == full.plan.fleet.top_speed

  claim (extra.measure(full).total.cells, full.pack.rules.size)
    <= (extra.measure(bare).total.cells, bare.pack.rules.size)

  hidden.erasing_twice_is_once(full.plan.drawn)
  hidden.erasing_changes_no_speed(full.plan.drawn)

  // `bare` has nothing left to erase, so its rules are one of the two that `full` chose between.
  prove bare.pack.rules == simplified(bare.plan, bare.plan.drawn)
  prove bare.pack.rules == simplified(full.plan, bare.plan.drawn)
  same_speeds_same_extra(
    full.plan.drawn, bare.plan.drawn, bare.pack.rules, full.plan.fleet.top_speed,
  )
  prove extra_cells(full.plan, bare.pack.rules) == extra_cells(bare.plan, bare.pack.rules)
}

// What a rule adds to some strokes depends only on the speeds that they give.
proof fn same_speeds_same_extra(a: [Rule], b: [Rule], rules: [Rule], top_speed: fleet.Speed) {
  require every ride: Ride { any_forbids(a, ride) == any_forbids(b, ride) }
  require every rule in rules { rule.speed < top_speed }
  claim every rule in rules {
    every cell: Cell { extra.adds_to(rule, a, cell) == extra.adds_to(rule, b, cell) }
  }

  prove every rule in rules {
    every cell: Cell {
      every minute: hours.Minute {
        spec lost = Ride { cell, minute, speed: rule.speed + 1 }
        is_zoned(a, rule.speed, cell, minute) == any_forbids(a, lost)
          and is_zoned(b, rule.speed, cell, minute) == any_forbids(b, lost)
      }
    }
  }
}

// Room beyond what the strokes need makes no difference to the choice.
pub proof fn same_strokes_same_rules(a: Plan, b: Plan) {
  require a.drawn == b.drawn and a.coverage == b.coverage and a.fleet.top_speed == b.fleet.top_speed
  require min(a.capacity, a.drawn.size) == min(b.capacity, b.drawn.size)
  claim best_rules(a) == best_rules(b)
}
