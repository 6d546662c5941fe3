// Slow zones and closed areas, as a manager draws them.
import json { Json }
import ./fleet { Speed }
import ./grid { Cell, Rect }
import ./hours { Window }

pub type Name = Text where 1 <= it.size <= 200

// A zone's shape is all of its cells and rectangles together, which are called its strokes. They
// may overlap, and needn't touch. A speed of 0 closes the area.
pub data Zone {
  name: Name,
  speed: Speed,
  hours: Window? = none,
  cells: List<Cell> = [],
  rectangles: List<Rect> = [],
} where 1 <= cells.size + rectangles.size <= 10_000, "a zone needs 1 to 10,000 cells and rectangles"

pub Zone is Json

pub fn Zone.stroke_count(self) -> Size { @cells.size + @rectangles.size }
