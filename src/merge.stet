// Merges rules until they fit. Any merge keeps every restriction, so the costs and the search here
// only decide how much extra ground is restricted.
import ./fleet { Speed }
import ./rule { Bounds, Ride, Rule, any_forbids }

// Returns at most `capacity` rules that forbid all that `rules` do. It merges no more than it must.
pub fn down_to(take rules: List<Rule>, capacity: Int, top_speed: Speed) -> List<Rule> {
  require capacity >= 1
  claim terminates
  claim never panics
  claim result.size == min((old rules).size, capacity)
  claim every ride: Ride {
    if any_forbids(old rules, ride) { any_forbids(result, ride) }
  }

  claim if (old rules).size <= capacity { result == old rules }
  claim every bounds: Bounds {
    if bounds.admits_all(old rules) { bounds.admits_all(result) }
  }

  while rules.size > capacity {
    decreases rules.size

    // A long list loses a share of its excess in each round, and the last merges, which matter
    // most, are chosen one at a time.
    rules.sort_by_int(z_order)
    count = (rules.size - capacity).ceil_div(4)
    rules = merge_pairs(rules, cheapest_pairs(rules, count, top_speed), top_speed)
  }

  rules
}

// Stopping a rider is worse than slowing one, so a closed cell counts this many times over.
const closure_weight = 10

fn severity(speed: Speed, top_speed: Speed) -> Int {
  if speed == 0 { top_speed * closure_weight } else { max(top_speed - speed, 0) }
}

// How much riding a rule takes away, over all of its cells and minutes.
fn burden(imposed: Rule, top_speed: Speed) -> Int {
  imposed.area.cell_count() * imposed.hours.length * severity(imposed.speed, top_speed)
}

// How much more riding the merged rule takes away than the two do.
fn cost(a: Rule, b: Rule, top_speed: Speed) -> Int {
  counted_twice = match a.area.overlap(b.area) {
    none => 0
    some(both) =>
      both.cell_count() * a.hours.overlap(b.hours) * severity(max(a.speed, b.speed), top_speed)
  }

  burden(a.merged(b), top_speed) - (burden(a, top_speed) + burden(b, top_speed) - counted_twice)
}

// Interleaves the bits of a rule's center, so that nearby rules tend to sort near each other.
fn z_order(placed: Rule) -> Int {
  (x, y) =
    ((placed.area.min_x + placed.area.max_x) / 2, (placed.area.min_y + placed.area.max_y) / 2)
  var code = 0
  for bit in reverse 0..16 { code = code * 4 + ((y >> bit) & 1) * 2 + ((x >> bit) & 1) }
  code
}

// Two positions in a list of rules.
data Pair { keeper: Size, absorbed: Size, cost: Int }

// Whether the pair is of two different rules in this list, and has their cost.
spec fn Pair.is_from(self, rules: [Rule], top_speed: Speed) -> Bool {
  @keeper < rules.size
    and @absorbed < rules.size
    and @keeper != @absorbed
    and @cost == cost(rules[@keeper], rules[@absorbed], top_speed)
}

// A rule's partner is sought among this many that follow it, so a short list is searched in full.
const search_window = 48

// Finds the cheapest partner for each rule, and returns the `count` cheapest of those pairs.
fn cheapest_pairs(rules: [Rule], count: Size, top_speed: Speed) -> List<Pair> {
  proved require rules.size >= 2
  claim result.size == min(count, rules.size - 1)
  claim every pair in result { pair.is_from(rules, top_speed) }

  var pairs = List<Pair>()
  for at in 0..rules.size - 1 {
    later = rules[at + 1..].first_items(search_window)
    offset = later.find_min_by(other => cost(rules[at], other, top_speed))
      else panic("a rule follows this one")
    partner = at + 1 + offset

    // The heavier rule keeps its place, so that it can absorb several others in one round.
    is_heavier = burden(rules[at], top_speed) >= burden(rules[partner], top_speed)
    (keeper, absorbed) = if is_heavier { (at, partner) } else { (partner, at) }
    pairs.push(Pair { keeper, absorbed, cost: cost(rules[keeper], rules[absorbed], top_speed) })
  }

  pairs.sort_by_int(pair => pair.cost)
  pairs.truncate(count)
  pairs
}

// Merges each pair, unless an earlier merge has taken one of its rules or made it cost more.
fn merge_pairs(rules: [Rule], pairs: [Pair], top_speed: Speed) -> List<Rule> {
  proved require not pairs.is_empty() and every pair in pairs { pair.is_from(rules, top_speed) }

  // Nothing comes before the first pair, so every round merges at least that one.
  claim rules.size - pairs.size <= result.size < rules.size
  claim every bounds: Bounds {
    if bounds.admits_all(rules) { bounds.admits_all(result) }
  }

  claim every ride: Ride {
    if any_forbids(rules, ride) { any_forbids(result, ride) }
  }

  var slots = rules.map(each => some(each))
  for done, pair in pairs {
    invariant every bounds: Bounds {
      if bounds.admits_all(rules) {
        every slot in slots { slot is not some(held) or bounds.admits(held) }
      }
    }

    invariant if done == 0 {
      every at in 0..rules.size { slots[at] == some(rules[at]) }
    }

    invariant rules.size - done
      <= slots.count(slot => slot is not none)
      <= rules.size - min(done, 1)
    invariant every ride: Ride {
      if any_forbids(rules, ride) {
        any slot in slots { slot is some(held) and held.forbids(ride) }
      }
    }

    (some(keeper), some(absorbed)) = (slots[pair.keeper], slots[pair.absorbed]) else continue
    if cost(keeper, absorbed, top_speed) > pair.cost { continue }
    slots[pair.absorbed] = none
    slots[pair.keeper] = keeper.merged(absorbed)
  }

  slots.filter_map(slot => slot)
}
