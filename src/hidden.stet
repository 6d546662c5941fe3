// Finds the strokes that change no speed because others hide them. README.md defines those.
import ./extra
import ./grid { Rect }
import ./rule { Rule }

// Whether one other stroke has all of this one's ground and hours, at its speed or less. Of exact
// copies, that's true of all but the first.
fn is_inside_another(drawn: [Rule], at: Size) -> Bool {
  proved require at < drawn.size

  stroke = drawn[at]
  drawn[..at].any(other => other.hides(stroke))
    or drawn[at..].any(other => other.hides(stroke) and not stroke.hides(other))
}

// The strokes that aren't hidden, in order.
pub fn erase(drawn: [Rule], coverage: Rect) -> List<Rule> {
  proved require every stroke in drawn { coverage.includes(stroke.area) }

  var kept = List<Rule>()
  for at, is_under_slower in extra.outdone(drawn, coverage) {
    if not is_under_slower and not is_inside_another(drawn, at) { kept.push(drawn[at]) }
  }

  kept
}
