// Decides which pack a scooter should have.
import ./city { City }
import ./digest
import ./contest
import ./fleet { Fleet, Reach }
import ./grid { Cell, Rect }
import ./pack {
  Flash, Pack, PackId, PageSize, byte_at, controller_allows, holds_area, holds_rule, number_at,
}
import ./rule { Bounds, Ride, Rule, any_forbids }
import ./tiles { coverage_at }

// All that one pack is made from. It's quick to work out, and gives the pack's id with no merging.
pub type Plan {
  pub readonly fleet: Fleet,
  pub readonly reach: Reach,
  pub readonly coverage: Rect,
  pub readonly drawn: List<Rule>,  // the zones' strokes, cut to the coverage
  pub readonly capacity: Int,
  pub readonly page_size: PageSize,
} where capacity >= 1 and capacity <= pack.max_rules
  claim Bounds { coverage: @coverage, top_speed: @fleet.top_speed }.admits_all(@drawn)

pub spec fn Plan.bounds(self) -> Bounds {
  Bounds { coverage: @coverage, top_speed: @fleet.top_speed }
}

pub fn of(city: City, position: Cell, flash: Flash, reach: Reach) -> Plan {
  claim result.fleet == city.fleet and result.reach == reach
  claim result.coverage == coverage_at(position, reach)
  claim result.capacity == flash.capacity() and result.page_size == flash.page_size
  claim result.drawn.size <= city.zones.sum(drawn => drawn.strokes_in(result.coverage))
  claim every ride: Ride {
    if ride.speed <= city.fleet.top_speed {
      any_forbids(result.drawn, ride) == (result.coverage.has(ride.cell) and not city.allows(ride))
    }
  }

  coverage = coverage_at(position, reach)
  drawn = city.rules_in(coverage)
  Plan {
    fleet: city.fleet,
    reach,
    coverage,
    drawn,
    capacity: flash.capacity(),
    page_size: flash.page_size,
  }
}

// A hash of the plan, so a pack goes out of date just when something that it's made from changes.
pub fn Plan.pack_id(self) -> PackId { digest.of(@id_source()) }

// Memory beyond what the strokes need makes no difference.
fn Plan.id_source(self) -> List<u8> {
  claim digest.ends_with_page_size(result, 13 + pack.rule_size * @drawn.size, @page_size)
  claim byte_at(result, 0) == @fleet.top_speed and byte_at(result, 1) == @fleet.default_speed
  claim number_at(result, 2) == min(@capacity, @drawn.size) and holds_area(result, 4, @coverage)
  claim every i, stroke in @drawn { holds_rule(result, 13 + pack.rule_size * i, stroke) }

  var source: List<u8> = [u8(@fleet.top_speed), u8(@fleet.default_speed)]
  source.put_be16(u16(min(@capacity, @drawn.size)))
  pack.put_area(edit source, @coverage)
  source.push(digest.version)
  pack.put_rules(edit source, @drawn)
  digest.put_page_size(edit source, @page_size)
  source
}

pub fn Plan.collides_with(self, other: Plan) -> Bool {
  digest.collide(@id_source(), other.id_source())
}

fn Plan.pack(self) -> Pack {
  claim terminates
  claim never panics
  claim result.rules == contest.best_rules(self)
  claim result.id == @pack_id() and result.coverage == @coverage
  claim result.top_speed == @fleet.top_speed and result.default_speed == @fleet.default_speed
  claim result.rules.size <= @capacity and result.page_size == @page_size
  claim @bounds().admits_all(result.rules)
  claim every ride: Ride {
    if any_forbids(@drawn, ride) { any_forbids(result.rules, ride) }
  }

  claim if @drawn.size <= @capacity {
    every ride: Ride { any_forbids(result.rules, ride) == any_forbids(@drawn, ride) }
  }

  Pack {
    id: @pack_id(),
    coverage: @coverage,
    top_speed: @fleet.top_speed,
    default_speed: @fleet.default_speed,
    rules: contest.best_rules(self),
    page_size: @page_size,
  }
}

// To a proof, this is none if making the pack runs out of memory, so a Packed says that it didn't.
fn Plan.finished_pack(self) -> Pack? { @pack() }

// A pack, with what it was made from and the bytes to send.
pub type Packed { pub readonly plan: Plan, pub readonly pack: Pack, pub readonly bytes: List<u8> }
  claim @plan.finished_pack() == @pack and @bytes == @pack.encode()
  claim @pack.coverage == @plan.coverage and @pack.page_size == @plan.page_size
  claim @plan.bounds().admits_all(@pack.rules)

// Whatever zones, positions and memory two packs were made for, if they have one id then they have
// the same bytes, and came from the same strokes.
pub proof fn same_id_same_pack(a: Packed, b: Packed) {
  require pack.id_text(a.pack.id) == pack.id_text(b.pack.id) and not a.plan.collides_with(b.plan)
  claim a.bytes == b.bytes and a.pack == b.pack and a.plan.drawn == b.plan.drawn

  // With no collision, the same bytes were hashed, and they have every stroke.
  prove a.plan.pack_id() == b.plan.pack_id()
  prove a.plan.id_source() == b.plan.id_source()
  prove every i in 0..a.plan.drawn.size { a.plan.drawn[i] == b.plan.drawn[i] }

  contest.same_strokes_same_rules(a.plan, b.plan)
}

// Every pack comes from here, so these claims reach from the zones as they were drawn to the bytes
// that a controller reads.
pub fn pack_for(city: City, position: Cell, flash: Flash, reach: Reach) -> Packed {
  spec coverage = coverage_at(position, reach)
  spec nearby = city.zones.sum(drawn => drawn.strokes_in(coverage))

  // There's always a pack.
  claim terminates
  claim never panics

  claim result.plan == of(city, position, flash, reach)
  claim result.bytes.size <= flash.memory and result.bytes.size % flash.page_size == 0

  // No restriction is lost inside the coverage, and outside it the default speed applies.
  claim every ride: Ride {
    if coverage.has(ride.cell) {
      if controller_allows(result.bytes, ride) { city.allows(ride) }
    } else {
      controller_allows(result.bytes, ride) == (ride.speed <= city.fleet.default_speed)
    }
  }

  // With room for every stroke nearby, nothing extra is restricted.
  claim if nearby <= 65_535 and pack.padded_size(nearby, flash.page_size) <= flash.memory {
    every ride: Ride {
      if coverage.has(ride.cell) and city.allows(ride) { controller_allows(result.bytes, ride) }
    }
  }

  // The harms, from a pedestrian's side. However little memory a scooter has, it's never over the
  // top speed, and it can't move in a cell close to it that's always closed.
  claim every ride: Ride {
    if controller_allows(result.bytes, ride) { ride.speed <= city.fleet.top_speed }
  }

  claim every ride: Ride {
    every drawn in city.zones {
      if drawn.speed == 0
          and drawn.hours is none
          and drawn.cells.has(ride.cell)
          and (ride.cell.x - position.x).abs() <= reach
          and (ride.cell.y - position.y).abs() <= reach
          and ride.speed > 0 {
        not controller_allows(result.bytes, ride)
      }
    }
  }

  planned = of(city, position, flash, reach)
  made = planned.pack()
  Packed { plan: planned, pack: made, bytes: made.encode() }
}
