// Proves that the extra ground and the fit that are shown are true of the bytes, and the zones as
// drawn.
part of pack_view

// Whether the zones allow a ride in this cell, at some speed and minute, that `is_forbidden`.
spec fn is_slowed(city: City, cell: Cell, is_forbidden: fn(Ride) -> Bool) -> Bool {
  any ride: Ride {
    ride.cell == cell and city.allows(ride) and is_forbidden(ride)
  }
}

// The same for a ride at 1 km/h, which only a closed area forbids.
spec fn is_closed(city: City, cell: Cell, is_forbidden: fn(Ride) -> Bool) -> Bool {
  any ride: Ride {
    ride.cell == cell and ride.speed == 1 and city.allows(ride) and is_forbidden(ride)
  }
}

spec fn is_exact(
  counted: Extra,
  city: City,
  coverage: Rect,
  is_forbidden: fn(Ride) -> Bool,
) -> Bool {
  counted.cells == coverage.cells().count(cell => is_slowed(city, cell, is_forbidden))
    and counted.closed_cells == coverage.cells().count(cell => is_closed(city, cell, is_forbidden))
}

pub proof fn extra_ground_is_exact(
  city: City,
  position: Cell,
  flash: pack.Flash,
  reach: Reach,
  shown: PackView,
) {
  require shown == of(packing.pack_for(city, position, flash, reach), position)
  claim is_exact(
    shown.extra,
    city,
    shown.coverage,
    ride => not pack.controller_allows(shown.bytes, ride),
  )
  claim every i, listed in shown.rectangles {
    is_exact(
      listed.extra,
      city,
      shown.coverage,
      ride => pack.stored_rule_forbids(shown.bytes, 21 + 13 * i, ride),
    )
  }

  packed = packing.pack_for(city, position, flash, reach)
  (rules, drawn) = (packed.pack.rules, packed.plan.drawn)
  prove every ride: Ride {
    if shown.coverage.has(ride.cell) and city.allows(ride) {
      any_forbids(rules, ride) == not pack.controller_allows(shown.bytes, ride)
    }
  }

  from_strokes_to_zones(
    shown.extra,
    rules,
    drawn,
    city,
    shown.coverage,
    ride => not pack.controller_allows(shown.bytes, ride),
  )
  prove every i, listed in shown.rectangles {
    is_exact(
      listed.extra,
      city,
      shown.coverage,
      ride => pack.stored_rule_forbids(shown.bytes, 21 + 13 * i, ride),
    )
  } by {
    from_strokes_to_zones(
      listed.extra,
      [rules[i]],
      drawn,
      city,
      shown.coverage,
      ride => pack.stored_rule_forbids(shown.bytes, 21 + 13 * i, ride),
    )
  }
}

// `extra_ground_is_exact` says what `shown.extra` is.
pub proof fn fit_is_exact(
  city: City,
  position: Cell,
  flash: pack.Flash,
  reach: Reach,
  shown: PackView,
) {
  spec area = shown.coverage
  spec covered = (area.max_x - area.min_x + 1) * (area.max_y - area.min_y + 1)
  spec is_stranded =
    is_closed(city, position, ride => not pack.controller_allows(shown.bytes, ride))
  spec is_over =
    city.fleet.max_extra_percent is some(limit) and 100 * shown.extra.cells > limit * covered

  require shown == of(packing.pack_for(city, position, flash, reach), position)

  claim (shown.fit == :stranded) == is_stranded
  claim (shown.fit == :over_limit) == (is_over and not is_stranded)

  packed = packing.pack_for(city, position, flash, reach)
  (rules, drawn) = (packed.pack.rules, packed.plan.drawn)
  prove every ride: Ride {
    if shown.coverage.has(ride.cell) and city.allows(ride) {
      any_forbids(rules, ride) == not pack.controller_allows(shown.bytes, ride)
    }
  }

  from_strokes_to_zones(
    shown.extra,
    rules,
    drawn,
    city,
    shown.coverage,
    ride => not pack.controller_allows(shown.bytes, ride),
  )
  prove shown.coverage.cells().has(position)
}

// `measure` compares rules with strokes, and those stand for the bytes and the zones.
proof fn from_strokes_to_zones(
  counted: Extra,
  rules: [Rule],
  drawn: [Rule],
  city: City,
  coverage: Rect,
  is_forbidden: fn(Ride) -> Bool,
) {
  require counted.is_of(rules, drawn, coverage)
  require every rule in rules { rule.speed < city.fleet.top_speed }
  require every ride: Ride {
    if coverage.has(ride.cell) and ride.speed <= city.fleet.top_speed {
      any_forbids(drawn, ride) == not city.allows(ride)
    }
  }

  require every ride: Ride {
    if coverage.has(ride.cell) and city.allows(ride) {
      any_forbids(rules, ride) == is_forbidden(ride)
    }
  }

  claim every cell in coverage.cells() {
    is_closed(city, cell, is_forbidden)
      == any rule in rules { rule.speed == 0 and extra.adds_to(rule, drawn, cell) }
  }

  claim is_exact(counted, city, coverage, is_forbidden)

  // Where a rule adds to the strokes, the ride that's lost is the one just over its speed.
  prove every cell in coverage.cells() {
    every rule in rules {
      every minute: Minute {
        spec lost = Ride { cell, minute, speed: rule.speed + 1 }
        if rule.area.has(cell)
            and rule.hours.has(minute)
            and not is_zoned(drawn, rule.speed, cell, minute) {
          city.allows(lost) and is_forbidden(lost)
        }
      }
    }
  }

  prove every cell in coverage.cells() {
    is_slowed(city, cell, is_forbidden) == any rule in rules { extra.adds_to(rule, drawn, cell) }
  }
}
