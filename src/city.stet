// A fleet's settings and its zones, which are all that its packs are made from.
import ./fleet { Fleet }
import ./grid { Rect }
import ./rule { Bounds, Ride, Rule, any_forbids }
import ./zone { Zone }

pub data City { fleet: Fleet, zones: List<Zone> }

// What the managers drew and chose, before any simplification.
pub spec fn City.allows(self, ride: Ride) -> Bool {
  ride.speed <= @fleet.top_speed and not (any drawn in @zones { drawn.forbids(ride) })
}

// A rule for each stroke that restricts anything.
pub spec fn City.strokes(self) -> [Rule] { strokes_of(@zones, @fleet.top_speed) }

spec fn strokes_of(zones: [Zone], top_speed: Int) -> [Rule] {
  opaque

  zones.flat_map(drawn => if drawn.speed < top_speed { drawn.strokes() } else { [] })
}

// A rule for the part of each stroke that's inside `coverage`.
pub fn City.rules_in(self, coverage: Rect) -> List<Rule> {
  claim result == rule.cut(@strokes(), coverage)
  claim Bounds { coverage, top_speed: @fleet.top_speed }.admits_all(result)
  claim result.size <= @zones.sum(drawn => drawn.strokes_in(coverage))
  claim every ride: Ride {
    if ride.speed <= @fleet.top_speed {
      any_forbids(result, ride) == (coverage.has(ride.cell) and not @allows(ride))
    }
  }

  var drawn = List<Rule>()
  for done, next in @zones {
    // The rules so far are the strokes of the zones so far, cut to the coverage.
    invariant drawn == rule.cut(strokes_of(@zones[..done], @fleet.top_speed), coverage)
    invariant drawn.size <= @zones[..done].sum(seen => seen.strokes_in(coverage))

    // The rules so far forbid just what the zones so far do, inside the coverage.
    invariant every ride: Ride {
      if ride.speed <= @fleet.top_speed {
        any_forbids(drawn, ride)
          == (coverage.has(ride.cell) and (any seen in @zones[..done] { seen.forbids(ride) }))
      }
    }

    // A zone at or over the top speed restricts nothing, so it isn't worth any memory.
    if next.speed < @fleet.top_speed { drawn.append(next.rules_in(coverage)) }
  }

  drawn
}
