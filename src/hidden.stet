// Finds the strokes that change no speed because others hide them.
part proofs/erasing

import ./extra
import ./grid { Rect }
import ./rule { Ride, Rule, any_forbids }

// As README.md defines it. Of exact copies, the first isn't hidden.
spec fn is_hidden(drawn: [Rule], at: Int) -> Bool {
  stroke = drawn.get(at) else return false
  extra.is_outdone(stroke, drawn) or any i, other in drawn {
    other.includes(stroke) and (i < at or not stroke.includes(other))
  }
}

// The strokes that aren't hidden, in order.
pub spec fn erased(drawn: [Rule]) -> [Rule] { kept_of_first(drawn, drawn.size) }

spec fn kept_of_first(drawn: [Rule], count: Int) -> [Rule] {
  claim result.size <= max(count, 0)
  claim every stroke in result {
    any at, same in drawn { at < count and same == stroke and not is_hidden(drawn, at) }
  }

  claim every at, stroke in drawn { at >= count or is_hidden(drawn, at) or result.has(stroke) }

  if count <= 0 { return [] }
  before = kept_of_first(drawn, count - 1)
  if drawn.get(count - 1) is some(last) and not is_hidden(drawn, count - 1) {
    before + [last]
  } else {
    before
  }
}

pub fn erase(drawn: [Rule], coverage: Rect) -> List<Rule> {
  proved require every stroke in drawn { coverage.includes(stroke.area) }
  claim terminates
  claim never panics
  claim result == erased(drawn)
  claim result.size < drawn.size or result == drawn
  claim every stroke in result { drawn.has(stroke) }

  // The harm: a restriction is lost, as if two strokes were each erased for the other.
  claim every ride: Ride { any_forbids(result, ride) == any_forbids(drawn, ride) }

  var kept = List<Rule>()
  for at, is_outdone in extra.outdone(drawn, coverage) {
    invariant kept == kept_of_first(drawn, at) and (kept.size < at or kept == drawn[..at])

    if not is_outdone and not is_inside_another(drawn, at) { kept.push(drawn[at]) }
  }

  proof erasing_changes_no_speed(drawn)
  kept
}

// Whether one other stroke has all of this one's ground and hours, at its speed or less.
fn is_inside_another(drawn: [Rule], at: Size) -> Bool {
  proved require at < drawn.size

  stroke = drawn[at]
  drawn[..at].any(other => other.includes(stroke))
    or drawn[at..].any(other => other.includes(stroke) and not stroke.includes(other))
}
