// How well a pack suits the scooter that it's for.
import json { Json }
import ./day { Day }
import ./extra { Extra, adds_to }
import ./grid { Cell }
import ./hours { Minute }
import ./packing { Packed }
import ./rule { Rule, is_zoned }

// From the best to the worst.
pub type Fit =
  | good
  | over_limit  // it restricts a larger share of its coverage than the fleet accepts
  | stranded    // it closes the scooter's own cell in a minute when the zones leave that open

pub Fit is Json

// `measured` is the pack's extra ground.
pub fn of(packed: Packed, measured: Extra, position: Cell) -> Fit {
  proved require 0 <= measured.cells <= packed.pack.coverage.cell_count()
  claim (result == :stranded) == any rule in packed.pack.rules {
    rule.speed == 0 and adds_to(rule, packed.plan.drawn, position)
  }

  closed_by_zones = closed_minutes(packed.plan.drawn, position)
  if closed_minutes(packed.pack.rules, position).exceeds(closed_by_zones) { return :stranded }

  limit = packed.plan.fleet.max_extra_percent else return :good
  if measured.cells * 100 > limit * packed.pack.coverage.cell_count() { :over_limit } else { :good }
}

fn closed_minutes(rules: [Rule], cell: Cell) -> Day {
  claim every minute: Minute { result.has(minute) == is_zoned(rules, 0, cell, minute) }

  // 100,000 strokes may close one cell, but they have at most 2,000 different hours.
  closing = rules.filter(rule => rule.speed == 0 and rule.area.has(cell))
  var closed = day.empty()
  kinds = Set.of(closing.map(rule => rule.hours)).keys()
  prove every active: hours.Hours {
    kinds.has(active) == any rule in rules {
      rule.speed == 0 and rule.area.has(cell) and rule.hours == active
    }
  }

  for done, active in kinds {
    invariant every minute: Minute {
      closed.has(minute) == any seen in kinds[..done] { seen.has(minute) }
    }

    closed.add(day.of(active))
  }

  closed
}
