fn between(from: Str, until: Str) -> Hours {
  of_window(json.decode<Window>(json.object().put("from", from).put("until", until).finish()))
}

fn minutes_where(is_counted: fn(Minute) -> Bool) -> Int {
  var count = 0
  for minute in 0..minutes_per_day {
    if is_counted(minute) { count += 1 }
  }

  count
}

test "hours include their start and not their end, even past midnight" {
  night = between("22:00", "06:00")
  expect night.has(22 * 60) and night.has(0) and night.has(6 * 60 - 1)
  expect not night.has(22 * 60 - 1) and not night.has(6 * 60)
  expect json.encode(night.window()) == `{"from":"22:00","until":"06:00"}`
}

test "a time that isn't HH:MM, or is the same as the start, is refused" {
  until = each("08:00", "24:00", "9:00", "09:60", "09:00:30", "")
  expect between("08:00", until) fails json.Error { .. }
}

test "two spans are joined across the shorter gap" {
  expect between("07:00", "09:00").around(between("15:00", "16:00")) == between("07:00", "16:00")
  expect between("01:00", "02:00").around(between("22:00", "23:00")) == between("22:00", "02:00")
  expect between("06:00", "18:00").around(between("18:00", "06:00")) == all_day
}

test "the overlap is the number of minutes in both" (a: Hours, b: Hours) {
  expect a.overlap(b) == minutes_where(minute => a.has(minute) and b.has(minute))
}

test "hours include others just when they have all of their minutes" (a: Hours, b: Hours) {
  expect a.includes(b) == (minutes_where(minute => a.has(minute) and b.has(minute)) == b.length)
}

test "every time reads back as it's written" (time_of_day: ClockTime) {
  expect ClockTime.read("{time_of_day}") == time_of_day
}
