// Chooses a scooter's pack from those of each reach that its fleet allows.
import ./fleet { Reach }
import ./grid { Cell }
import ./pack { Memory }
import ./pack_view { PackView }
import ./plan { City }

pub fn candidate(city: City, position: Cell, memory: Memory, reach: Reach) -> PackView {
  pack_view.of(city.pack_for(position, memory, reach), position)
}

// Whether `a` is to be chosen before `b`.
spec fn comes_before(a: PackView, b: PackView) -> Bool {
  // Each share, times both coverages.
  share_of_a = a.extra.cells * b.coverage.cell_count()
  share_of_b = b.extra.cells * a.coverage.cell_count()
  match (a.fit, b.fit) {
    (:good, :good) => a.reach > b.reach
    (:over_limit, :over_limit) | (:stranded, :stranded) =>
      share_of_a < share_of_b or (share_of_a == share_of_b and a.reach > b.reach)
    (:good, _) | (_, :stranded) => true
    else => false
  }
}

// The pack that a scooter should carry. Saved check-ins stand for this choice, so raise
// `plan.id_version` if it ever comes out differently.
pub fn due(city: City, position: Cell, memory: Memory) -> PackView {
  spec all_reaches = city.fleet.reaches()
  claim terminates
  claim never panics
  claim all_reaches.has(result.reach) and result == candidate(city, position, memory, result.reach)
  claim every reach in all_reaches {
    reach == result.reach or comes_before(result, candidate(city, position, memory, reach))
  }

  // The harms: a rider is stranded, or a pack is over the limit, when there was a way round it.
  claim every reach in all_reaches {
    other = candidate(city, position, memory, reach)
    (result.fit != :stranded or other.fit == :stranded)
      and (result.fit == :good or other.fit != :good)
  }

  reaches = city.fleet.reaches()
  var best = candidate(city, position, memory, reaches[0])
  for reach in reaches[1..] {
    if best.fit == :good { break }
    smaller = candidate(city, position, memory, reach)
    if improves_on(smaller, best) { best = smaller }
  }

  best
}

fn improves_on(next: PackView, best: PackView) -> Bool {
  if next.fit != best.fit { return next.fit == :good or best.fit == :stranded }
  i128(next.extra.cells) * best.coverage.cell_count()
    < i128(best.extra.cells) * next.coverage.cell_count()
}
