// The part of each day in which a restriction applies, by the city's own clock.
import json { Json }
import time

pub const minutes_per_day = 1_440

// Counted from midnight.
pub type Minute = Int where 0 <= it < minutes_per_day

pub type Length = Int where 1 <= it <= minutes_per_day

// `length` minutes from `start`, which may run past midnight.
pub data Hours { start: Minute, length: Length }

pub const all_day = Hours { start: 0, length: minutes_per_day }

// How many minutes pass from `start` until the clock shows `minute`.
fn wait_between(start: Minute, minute: Minute) -> Minute {
  if start <= minute { minute - start } else { minute + minutes_per_day - start }
}

pub fn Hours.has(self, minute: Minute) -> Bool {
  claim result == (@start <= minute < @start + @length or minute + 1_440 < @start + @length)

  wait_between(@start, minute) < @length
}

pub fn Hours.includes(self, other: Hours) -> Bool {
  claim result == every minute: Minute { @has(minute) or not other.has(minute) }

  // If a minute is missed, then so is the first of `other`, or the first after these hours.
  prove if @has(other.start) and not other.has((@start + @length) % minutes_per_day) {
    @length_to_include(other) == @length
  }

  @length == minutes_per_day or @length_to_include(other) == @length
}

// The shortest hours that include both.
pub fn Hours.around(self, other: Hours) -> Hours {
  claim every minute: Minute {
    if @has(minute) or other.has(minute) { result.has(minute) }
  }

  (mine, theirs) = (@length_to_include(other), other.length_to_include(self))
  if min(mine, theirs) >= minutes_per_day { return all_day }
  if mine <= theirs {
    Hours { start: @start, length: mine }
  } else {
    Hours { start: other.start, length: theirs }
  }
}

// How long these hours would have to go on to include all of `other`.
fn Hours.length_to_include(self, other: Hours) -> Int {
  max(@length, wait_between(@start, other.start) + other.length)
}

// How many minutes of the day are in both.
pub fn Hours.overlap(self, other: Hours) -> Int {
  // Counting from our start, `other` runs from `offset` to `end`, and may wrap round to our start.
  offset = wait_between(@start, other.start)
  end = offset + other.length
  max(min(@length, end) - offset, 0) + max(min(@length, end - minutes_per_day), 0)
}

// A minute as people write it, such as "07:30".
pub data ClockTime { minute: Minute }

pub ClockTime is Shown {
  fn text(self) -> Text { "{(@minute / 60).zero_pad(2)}:{(@minute % 60).zero_pad(2)}" }
}

pub ClockTime is FromText {
  misfit = "must be a time from 00:00 to 23:59"

  fn read(text: Str) -> ClockTime? {
    if text.size != "HH:MM".size { return none }
    parsed = try time.TimeOfDay.parse(text)
    ClockTime { minute: parsed.hour * 60 + parsed.minute }
  }
}

// Hours as people write them. `from` is included and `until` isn't. Equal times could mean always
// or never, so they're refused, and all day is written as no Window at all.
pub data Window { from: ClockTime, until: ClockTime }
  where from != until, "from and until must differ; leave out the hours for all day"

pub Window is Json

pub fn of_window(window: Window?) -> Hours {
  claim every minute: Minute { result.has(minute) == is_during(window, minute) }

  Window { from, until } = window else return all_day
  Hours { start: from.minute, length: wait_between(from.minute, until.minute) }
}

pub spec fn is_during(window: Window?, minute: Minute) -> Bool {
  Window { from, until } = window else return true
  if from.minute < until.minute {
    from.minute <= minute < until.minute
  } else {
    from.minute <= minute or minute < until.minute
  }
}

pub fn Hours.window(self) -> Window? {
  claim every minute: Minute { @has(minute) == is_during(result, minute) }

  if @length == minutes_per_day { return none }
  until = (@start + @length) % minutes_per_day
  Window { from: ClockTime { minute: @start }, until: ClockTime { minute: until } }
}
