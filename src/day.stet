// Any set of a day's minutes.
import ./hours { Hours, Minute }

const words_per_day = (hours.minutes_per_day + 63) / 64

// A bit for each minute, and a few spare ones that stay clear.
pub type Day { words: [u64; words_per_day] }
  claim @words[words_per_day - 1] >> (hours.minutes_per_day % 64) == 0

pub spec fn Day.has(self, minute: Minute) -> Bool { has_bit(@words[minute / 64], minute % 64) }

pub fn empty() -> Day {
  claim every minute: Minute { not result.has(minute) }

  Day { words: [0; words_per_day] }
}

pub fn of(active: Hours) -> Day {
  claim every minute: Minute { result.has(minute) == active.has(minute) }

  var words: [u64; words_per_day] = [0; words_per_day]
  for minute in 0..hours.minutes_per_day {
    invariant every other: Minute {
      has_bit(words[other / 64], other % 64) == (other < minute and active.has(other))
    }

    if active.has(minute) { words[minute / 64] |= u64(1) << (minute % 64) }
  }

  Day { words }
}

pub fn Day.add(edit self, other: Day) {
  claim every minute: Minute {
    @has(minute) == ((old self).has(minute) or other.has(minute))
  }

  for word in 0..words_per_day { @words[word] |= other.words[word] }
}

// Whether this has a minute that `other` lacks.
pub fn Day.exceeds(self, other: Day) -> Bool {
  claim result == any minute: Minute { @has(minute) and not other.has(minute) }

  var more: u64 = 0
  for word in 0..words_per_day {
    invariant (more == 0) == every i in 0..word { (@words[i] & ~other.words[i]) == 0 }

    more |= @words[word] & ~other.words[word]
  }

  prove every i in 0..words_per_day {
    if (@words[i] & ~other.words[i]) != 0 {
      any minute: Minute { @has(minute) and not other.has(minute) }
    }
  } by {
    // The word's lowest bit is such a minute, since the spare bits are clear.
    bit = (@words[i] & ~other.words[i]).trailing_zeros()
    prove 64 * i + bit < hours.minutes_per_day
  }

  more != 0
}
