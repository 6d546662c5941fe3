// Proves that erasing the hidden strokes changes no speed, and leaves none that's hidden.
part of hidden

pub proof fn erasing_changes_no_speed(drawn: [Rule]) {
  claim every ride: Ride { any_forbids(erased(drawn), ride) == any_forbids(drawn, ride) }

  prove every ride: Ride {
    every at, stroke in drawn {
      if stroke.forbids(ride) { any_forbids(erased(drawn), ride) }
    }
  } by {
    stays_forbidden(drawn, at, ride)
  }
}

// Whatever hides a stroke is slower, or else larger, or else an earlier copy. So following them
// ends at one that's kept.
proof fn stays_forbidden(drawn: [Rule], at: Int, ride: Ride) {
  require 0 <= at < drawn.size and drawn[at].forbids(ride)
  claim any_forbids(erased(drawn), ride)
  decreases (drawn[at].speed, room_to_grow(drawn[at]), at)

  stroke = drawn[at]
  if drawn.find_where(other => other.speed < stroke.speed and other.forbids(ride)) is some(i) {
    stays_forbidden(drawn, i, ride)
  } else if drawn.find_where(other => other.includes(stroke) and not stroke.includes(other))
      is some(i) {
    stays_forbidden(drawn, i, ride)
  } else if drawn[..at].find_where(other => other.includes(stroke)) is some(i) {
    stays_forbidden(drawn, i, ride)
  }
}

spec fn room_to_grow(stroke: Rule) -> Int {
  2 * 65_536 + 1_440 - stroke.area.width() - stroke.area.height() - stroke.hours.length
}

pub proof fn erasing_twice_is_once(drawn: [Rule]) {
  claim erased(erased(drawn)) == erased(drawn)

  kept = erased(drawn)
  none_includes_another(drawn, drawn.size)
  prove every stroke in kept { not is_outdone(stroke, kept) }
  all_are_kept(kept, kept.size)
}

proof fn none_includes_another(drawn: [Rule], count: Int) {
  spec kept = kept_of_first(drawn, count)
  claim every i, one in kept {
    every j, other in kept { i == j or not one.includes(other) }
  }

  if count > 0 { none_includes_another(drawn, count - 1) }
}

proof fn all_are_kept(drawn: [Rule], count: Int) {
  require 0 <= count <= drawn.size and every at in 0..drawn.size { not is_hidden(drawn, at) }
  claim kept_of_first(drawn, count) == drawn[..count]

  if count > 0 { all_are_kept(drawn, count - 1) }
}
