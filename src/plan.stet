// Works out what a scooter's pack would be made from, and so its id, without making it.
import ./city { City }
import ./digest
import ./fleet { Fleet, Reach }
import ./grid { Cell, Rect }
import ./pack { Flash, PackId, PageSize, byte_at, holds_area, holds_rule, number_at }
import ./rule { Bounds, Ride, Rule, any_forbids }
import ./tiles { coverage_at }

// All that one pack is made from.
pub type Plan {
  pub readonly fleet: Fleet,
  pub readonly reach: Reach,
  pub readonly coverage: Rect,
  pub readonly drawn: List<Rule>,  // the zones' strokes, cut to the coverage
  pub readonly capacity: Int,
  pub readonly page_size: PageSize,
} where capacity >= 1 and capacity <= pack.max_rules
  claim @bounds().admits_all(@drawn)

pub spec fn Plan.bounds(self) -> Bounds {
  Bounds { coverage: @coverage, top_speed: @fleet.top_speed }
}

pub fn of(city: City, position: Cell, flash: Flash, reach: Reach) -> Plan {
  claim result.fleet == city.fleet and result.reach == reach
  claim result.coverage == coverage_at(position, reach)
  claim result.capacity == flash.capacity() and result.page_size == flash.page_size
  claim result.drawn.size <= city.zones.sum(drawn => drawn.strokes_in(result.coverage))
  claim every ride: Ride {
    if ride.speed <= city.fleet.top_speed {
      any_forbids(result.drawn, ride) == (result.coverage.has(ride.cell) and not city.allows(ride))
    }
  }

  coverage = coverage_at(position, reach)
  drawn = city.rules_in(coverage)
  Plan {
    fleet: city.fleet,
    reach,
    coverage,
    drawn,
    capacity: flash.capacity(),
    page_size: flash.page_size,
  }
}

// A hash of the plan, so a pack goes out of date just when something that it's made from changes.
pub fn Plan.pack_id(self) -> PackId { digest.of(@id_source()) }

// Memory beyond what the strokes need makes no difference.
pub fn Plan.id_source(self) -> List<u8> {
  claim digest.ends_with_page_size(result, 13 + pack.rule_size * @drawn.size, @page_size)
  claim byte_at(result, 0) == @fleet.top_speed and byte_at(result, 1) == @fleet.default_speed
  claim number_at(result, 2) == min(@capacity, @drawn.size) and holds_area(result, 4, @coverage)
  claim every i, stroke in @drawn { holds_rule(result, 13 + pack.rule_size * i, stroke) }

  var source: List<u8> = [u8(@fleet.top_speed), u8(@fleet.default_speed)]
  source.put_be16(u16(min(@capacity, @drawn.size)))
  pack.put_area(edit source, @coverage)
  source.push(digest.version)
  pack.put_rules(edit source, @drawn)
  digest.put_page_size(edit source, @page_size)
  source
}

pub fn Plan.collides_with(self, other: Plan) -> Bool {
  digest.collide(@id_source(), other.id_source())
}
