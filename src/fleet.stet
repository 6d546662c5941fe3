// What a fleet's manager chooses for all of its scooters.
import json

// In km/h.
pub type Speed = Int where 0 <= it <= 255

// How many cells a pack covers, at least, on every side of the scooter.
pub type Reach = Int where 1 <= it <= 64

pub type Percent = Int where 0 <= it <= 100

pub data Fleet {
  top_speed: Speed,      // the limit inside a pack's coverage, where no zone applies
  default_speed: Speed,  // the cautious limit outside a pack's coverage
  reach: Reach,
  min_reach: Reach? = none,            // how far a pack may shrink to suit its scooter
  max_extra_percent: Percent? = none,  // of a good pack's coverage
}
  where default_speed <= top_speed, "default_speed can't be over top_speed",
    (min_reach else reach) <= reach, "min_reach can't be over reach"

pub Fleet is json.Json

// A fleet has these until its manager chooses others.
pub const initial = Fleet { top_speed: 25, default_speed: 6, reach: 32 }

pub fn Fleet.smallest_reach(self) -> Reach { @min_reach else @reach }

// The reaches to try for a scooter, from the largest down.
pub fn Fleet.reaches(self) -> List<Reach> {
  spec floor = @min_reach else @reach
  claim terminates
  claim result.first() == @reach and result.last() == floor
  claim every i in 1..result.size {
    result[i - 1] > floor and result[i] == max(result[i - 1] / 2, floor)
  }

  claim every reach in result { floor <= reach <= @reach }
  claim result.strictly_sorted((a, b) => a > b)

  var reach: Reach = @reach, reaches: List<Reach> = [reach]
  while reach > @smallest_reach() {
    decreases reach

    reach = max(reach / 2, @smallest_reach())
    reaches.push(reach)
  }

  reaches
}
