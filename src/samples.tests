// Builds the zones and the small cities that tests use.
import random
import ./city { City }
import ./fleet { Fleet, Reach }
import ./grid { Cell, Coordinate, Rect }
import ./hours { ClockTime, Window }
import ./zone { Zone }

// A sample's cells and times are few, so that its zones often touch and overlap.
pub const side = 12
pub const period = 240  // minutes

pub type Spot = Int where 0 <= it < side
pub type Period = Int where 0 <= it < 6
pub type Pace = Int where 0 <= it <= 4  // the top speed is 3

pub data Sketch {
  speed: Pace,
  from: Period,
  until: Period,
  cell: (Spot, Spot),
  boxes: List<(Spot, Spot, Spot, Spot)>,
}

pub fn city_of(sketches: [Sketch]) -> City {
  City { fleet: Fleet { top_speed: 3, default_speed: 1, reach: 3 }, zones: sketches.map(zone_of) }
}

pub fn zone_of(sketch: Sketch) -> Zone {
  from = ClockTime { minute: sketch.from * period }
  until = ClockTime { minute: sketch.until * period }
  Zone {
    name: "sample",
    speed: sketch.speed,
    hours: if from == until { none } else { Window { from, until } },
    cells: [Cell { x: sketch.cell.0, y: sketch.cell.1 }],
    rectangles: sketch.boxes.map(((a, b, c, d)) => {
      Rect { min_x: min(a, c), min_y: min(b, d), max_x: max(a, c), max_y: max(b, d) }
    }),
  }
}

pub fn one_cell(x: Int, y: Int, speed: Int) -> Zone {
  Zone { name: "cell", speed, cells: [Cell { x, y }] }
}

// With room for one rectangle, these become one, which closes the street between them.
pub fn two_closed_cells(min_reach: Reach? = none) -> City {
  City {
    fleet: Fleet { ..fleet.initial, min_reach },
    zones: [one_cell(100, 100, speed: 0), one_cell(120, 100, speed: 0)],
  }
}

// Halfway between those two cells, and one cell to the side of that.
pub const on_street = Cell { x: 110, y: 100 }
pub const off_street = Cell { x: 110, y: 101 }

pub fn rect(min_x: Coordinate, min_y: Coordinate, max_x: Coordinate, max_y: Coordinate) -> Rect {
  Rect { min_x, min_y, max_x, max_y }
}

pub fn as_rectangles(speed: Int, rectangles: [Rect], active: hours.Hours = hours.all_day) -> Zone {
  Zone { name: "plot", speed, hours: active.window(), rectangles: copy rectangles }
}

pub fn as_cells(speed: Int, area: Rect) -> Zone {
  cells = List.filled_by(area.cell_count(), at => {
    Cell { x: area.min_x + at % area.width(), y: area.min_y + at / area.width() }
  })

  Zone { name: "cells", speed, cells }
}

// Up to 8 cells a side.
pub fn plot_inside(edit rng: random.Rng, outer: Rect) -> Rect {
  (x, y) = (outer.min_x + rng.below(outer.width()), outer.min_y + rng.below(outer.height()))
  (max_x, max_y) = (min(x + rng.below(8), outer.max_x), min(y + rng.below(8), outer.max_y))
  Rect { min_x: x, min_y: y, max_x, max_y }
}

// Small plots that often touch and overlap. Some are drawn as cells, and some stick out of the
// coverage.
pub fn crowded_city(seed: u32) -> City {
  var rng = random.new(seed), city = city_of([])
  for _ in 0..2 + rng.below(10) {
    (area, speed) = (plot_inside(edit rng, rect(0, 0, 9, 9)), rng.below(3))
    var drawn = if rng.below(3) == 0 { as_cells(speed, area) } else { as_rectangles(speed, [area]) }
    if rng.below(3) == 0 {
      (start, length) = (period * rng.below(6), period * (1 + rng.below(5)))
      drawn.hours = hours.Hours { start, length }.window()
    }

    city.zones.push(drawn)
  }

  city
}
