// What a fleet's manager chooses for all of its scooters.
import json

// In km/h.
pub type Speed = Int where 0 <= it <= 255

// How many cells a pack covers, at least, on every side of the scooter.
pub type Reach = Int where 1 <= it <= 64

pub type Percent = Int where 0 <= it <= 100

pub data Fleet {
  top_speed: Speed,      // the limit inside a pack's coverage, where no zone applies
  default_speed: Speed,  // the cautious limit outside a pack's coverage
  reach: Reach,
  max_extra_percent: Percent? = none,  // of a good pack's coverage
} where default_speed <= top_speed, "default_speed can't be over top_speed"

pub Fleet is json.Json

// A fleet has these until its manager chooses others.
pub const initial = Fleet { top_speed: 25, default_speed: 6, reach: 32 }
