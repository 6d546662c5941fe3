// Chooses a scooter's pack from those of each reach that its fleet allows.
part proofs/choice_order

import ./city { City }
import ./fleet { Reach }
import ./grid { Cell }
import ./pack { Flash }
import ./pack_view { PackView }
import ./packing
import ./rule { Ride }
import ./tiles

pub fn candidate(city: City, position: Cell, flash: Flash, reach: Reach) -> PackView {
  claim terminates
  claim never panics
  claim result.reach == reach and result.coverage == tiles.coverage_at(position, reach)

  // The harm: it lets a scooter ride faster than the zones do.
  claim every ride: Ride {
    if result.coverage.has(ride.cell) and pack.controller_allows(result.bytes, ride) {
      city.allows(ride)
    }
  }

  pack_view.of(packing.pack_for(city, position, flash, reach), position)
}

// Whether `a` is to be chosen before `b`.
pub spec fn comes_before(a: PackView, b: PackView) -> Bool {
  opaque

  // Each share, times both coverages.
  share_of_a = a.extra.cells * b.coverage.cell_count()
  share_of_b = b.extra.cells * a.coverage.cell_count()
  match (a.fit, b.fit) {
    (:good, :good) => a.reach > b.reach
    (:over_limit, :over_limit) | (:stranded, :stranded) =>
      share_of_a < share_of_b or (share_of_a == share_of_b and a.reach > b.reach)
    (:good, _) | (_, :stranded) => true
    else => false
  }
}

// The pack that a scooter should carry. Saved check-ins stand for this choice, so raise
// `digest.version` if it ever comes out differently.
pub fn due(city: City, position: Cell, flash: Flash) -> PackView {
  spec all_reaches = city.fleet.reaches()
  claim terminates
  claim never panics
  claim all_reaches.has(result.reach) and result == candidate(city, position, flash, result.reach)
  claim if city.fleet.min_reach is none { result.reach == city.fleet.reach }
  claim every reach in all_reaches {
    if candidate(city, position, flash, reach) returns other {
      reach == result.reach or comes_before(result, other)
    }
  }

  // It makes each candidate down to the first good one.
  claim every reach in all_reaches {
    if reach >= result.reach or result.fit != :good {
      candidate(city, position, flash, reach) returns _
    }
  }

  // The harms: a rider is stranded, or a pack is over the limit, when there was a way round it.
  claim every reach in all_reaches {
    if candidate(city, position, flash, reach) returns other {
      (result.fit != :stranded or other.fit == :stranded)
        and (result.fit == :good or other.fit != :good)
    }
  }

  reaches = city.fleet.reaches()
  var best = candidate(city, position, flash, reaches[0])
  spec var tried: List<PackView> = [best]
  for done in 1..reaches.size {
    invariant tried.size == done and tried.has(best)
    invariant every i in 0..done {
      candidate(city, position, flash, reaches[i]) returns _
        and tried[i] == candidate(city, position, flash, reaches[i])
    }

    invariant every i in 0..done { tried[i].reach == reaches[i] }
    invariant every other in tried { other == best or comes_before(best, other) }

    if best.fit == :good { break }
    smaller = candidate(city, position, flash, reaches[done])
    spec tried = tried + [smaller]
    if improves_on(smaller, best) {
      proof is_an_order(smaller, best)
      best = smaller
    }
  }

  prove every i in 0..reaches.size {
    i < tried.size or (best.fit == :good and reaches[i] < best.reach)
  }

  best
}

fn improves_on(next: PackView, best: PackView) -> Bool {
  proved require next.reach < best.reach and best.fit != :good
  claim if result { comes_before(next, best) } else { comes_before(best, next) }

  if next.fit != best.fit { return next.fit == :good or best.fit == :stranded }
  i128(next.extra.cells) * best.coverage.cell_count()
    < i128(best.extra.cells) * next.coverage.cell_count()
}
