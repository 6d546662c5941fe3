// Slow zones and closed areas, as a manager draws them.
part proofs/cut_strokes

import json { Json }
import ./fleet { Speed }
import ./grid { Cell, Rect }
import ./hours { Window }
import ./rule { Ride, Rule, any_forbids }

pub type Name = Text where 1 <= it.size <= 200

// A zone's shape is all of its cells and rectangles together, which are called its strokes. They
// may overlap, and needn't touch. A speed of 0 closes the area.
pub data Zone {
  name: Name,
  speed: Speed,
  hours: Window? = none,
  cells: List<Cell> = [],
  rectangles: List<Rect> = [],
} where 1 <= cells.size + rectangles.size <= 10_000, "a zone needs 1 to 10,000 cells and rectangles"

pub Zone is Json

pub fn Zone.stroke_count(self) -> Size { @cells.size + @rectangles.size }

// What the manager meant by the zone. Packs are proved against this.
pub spec fn Zone.forbids(self, ride: Ride) -> Bool {
  (@cells.has(ride.cell) or (any area in @rectangles { area.has(ride.cell) }))
    and hours.is_during(@hours, ride.minute)
    and ride.speed > @speed
}

// A rule for each stroke.
pub spec fn Zone.strokes(self) -> [Rule] {
  opaque

  (@cells.map(cell => cell.rect()) + @rectangles).map(area => Rule {
    area,
    speed: @speed,
    hours: hours.of_window(@hours),
  })
}

// How many strokes reach into `coverage`.
pub spec fn Zone.strokes_in(self, coverage: Rect) -> Int {
  @cells.count(cell => coverage.has(cell))
    + @rectangles.count(area => area.overlap(coverage) is not none)
}

// A rule for the part of each stroke that's inside `coverage`.
pub fn Zone.rules_in(self, coverage: Rect) -> List<Rule> {
  claim result == rule.cut(@strokes(), coverage)
  claim result.size == @strokes_in(coverage)
  claim every rule in result { coverage.includes(rule.area) and rule.speed == @speed }
  claim every ride: Ride {
    any_forbids(result, ride) == (coverage.has(ride.cell) and @forbids(ride))
  }

  in_force = hours.of_window(@hours)
  areas = @cells.filter_map(cell => cell.rect().overlap(coverage))
    + @rectangles.filter_map(area => area.overlap(coverage))

  proof cut_strokes(@cells, @rectangles, @speed, in_force, coverage)
  areas.map(area => Rule { area, speed: @speed, hours: in_force })
}
