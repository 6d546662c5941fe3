// Makes the pack that a plan describes, with the bytes to send.
import ./city { City }
import ./contest
import ./fleet { Reach }
import ./grid { Cell }
import ./pack { Flash, Pack, controller_allows }
import ./plan { Plan }
import ./rule { Ride, any_forbids }
import ./tiles { coverage_at }

// A pack, with what it was made from and the bytes to send.
pub type Packed { pub readonly plan: Plan, pub readonly pack: Pack, pub readonly bytes: List<u8> }
  claim finished_pack(@plan) == @pack and @bytes == @pack.encode()
  claim @pack.coverage == @plan.coverage and @pack.page_size == @plan.page_size
  claim @plan.bounds().admits_all(@pack.rules)

// Every pack comes from here, so these claims reach from the zones as they were drawn to the bytes
// that a controller reads.
pub fn pack_for(city: City, position: Cell, flash: Flash, reach: Reach) -> Packed {
  spec coverage = coverage_at(position, reach)
  spec nearby = city.zones.sum(drawn => drawn.strokes_in(coverage))

  // There's always a pack.
  claim terminates
  claim never panics

  claim result.plan == plan.of(city, position, flash, reach)
  claim result.bytes.size <= flash.memory and result.bytes.size % flash.page_size == 0

  // No restriction is lost inside the coverage, and outside it the default speed applies.
  claim every ride: Ride {
    if coverage.has(ride.cell) {
      if controller_allows(result.bytes, ride) { city.allows(ride) }
    } else {
      controller_allows(result.bytes, ride) == (ride.speed <= city.fleet.default_speed)
    }
  }

  // With room for every stroke nearby, nothing extra is restricted.
  claim if nearby <= 65_535 and pack.padded_size(nearby, flash.page_size) <= flash.memory {
    every ride: Ride {
      if coverage.has(ride.cell) and city.allows(ride) { controller_allows(result.bytes, ride) }
    }
  }

  // The harms, from a pedestrian's side. However little memory a scooter has, it's never over the
  // top speed, and it can't move in a cell close to it that's always closed.
  claim every ride: Ride {
    if controller_allows(result.bytes, ride) { ride.speed <= city.fleet.top_speed }
  }

  claim every ride: Ride {
    every drawn in city.zones {
      if drawn.speed == 0
          and drawn.hours is none
          and drawn.cells.has(ride.cell)
          and (ride.cell.x - position.x).abs() <= reach
          and (ride.cell.y - position.y).abs() <= reach
          and ride.speed > 0 {
        not controller_allows(result.bytes, ride)
      }
    }
  }

  planned = plan.of(city, position, flash, reach)
  made = pack_of(planned)
  Packed { plan: planned, pack: made, bytes: made.encode() }
}

fn pack_of(planned: Plan) -> Pack {
  claim terminates
  claim never panics
  claim result.rules == contest.best_rules(planned)
  claim result.id == planned.pack_id() and result.coverage == planned.coverage
  claim result.top_speed == planned.fleet.top_speed
    and result.default_speed == planned.fleet.default_speed
  claim result.rules.size <= planned.capacity and result.page_size == planned.page_size
  claim planned.bounds().admits_all(result.rules)
  claim every ride: Ride {
    if any_forbids(planned.drawn, ride) { any_forbids(result.rules, ride) }
  }

  claim if planned.drawn.size <= planned.capacity {
    every ride: Ride {
      any_forbids(result.rules, ride) == any_forbids(planned.drawn, ride)
    }
  }

  Pack {
    id: planned.pack_id(),
    coverage: planned.coverage,
    top_speed: planned.fleet.top_speed,
    default_speed: planned.fleet.default_speed,
    rules: contest.best_rules(planned),
    page_size: planned.page_size,
  }
}

// To a proof, this is none if making the pack runs out of memory, so a Packed says that it didn't.
fn finished_pack(planned: Plan) -> Pack? { pack_of(planned) }

// Whatever zones, positions and memory two packs were made for, if they have one id then they have
// the same bytes, and came from the same strokes.
pub proof fn same_id_same_pack(a: Packed, b: Packed) {
  require pack.id_text(a.pack.id) == pack.id_text(b.pack.id) and not a.plan.collides_with(b.plan)
  claim a.bytes == b.bytes and a.pack == b.pack and a.plan.drawn == b.plan.drawn

  // With no collision, the same bytes were hashed, and they have every stroke.
  prove a.plan.pack_id() == b.plan.pack_id()
  prove a.plan.id_source() == b.plan.id_source()
  prove every i in 0..a.plan.drawn.size { a.plan.drawn[i] == b.plan.drawn[i] }

  contest.same_strokes_same_rules(a.plan, b.plan)
}
