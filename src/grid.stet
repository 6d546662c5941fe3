// The city's grid of square cells.
import json { Json }

pub const last_coordinate = 65_535

pub type Coordinate = Int where 0 <= it <= last_coordinate

pub data Cell { x: Coordinate, y: Coordinate }
pub Cell is Json

// A rectangle of cells, including those on all four of its edges.
pub data Rect { min_x: Coordinate, min_y: Coordinate, max_x: Coordinate, max_y: Coordinate }
  where min_x <= max_x and min_y <= max_y, "a minimum can't be over its maximum"

pub Rect is Json

pub fn Cell.rect(self) -> Rect { Rect { min_x: @x, min_y: @y, max_x: @x, max_y: @y } }

pub fn Rect.has(self, cell: Cell) -> Bool {
  @min_x <= cell.x <= @max_x and @min_y <= cell.y <= @max_y
}

pub fn Rect.includes(self, other: Rect) -> Bool {
  claim result
    == (@min_x <= other.min_x
      and other.max_x <= @max_x
      and @min_y <= other.min_y
      and other.max_y <= @max_y)

  // A pack asks this millions of times, and four separate tests would often be mispredicted.
  across = max(@min_x - other.min_x, other.max_x - @max_x)
  down = max(@min_y - other.min_y, other.max_y - @max_y)
  max(across, down) <= 0
}

pub fn Rect.width(self) -> Int { @max_x - @min_x + 1 }
pub fn Rect.height(self) -> Int { @max_y - @min_y + 1 }
pub fn Rect.cell_count(self) -> Int { @width() * @height() }

// Each of its cells once, row by row.
pub spec fn Rect.cells(self) -> [Cell] {
  opaque

  claim result.size == @cell_count()
  claim every at, cell in result { @has(cell) and @position_of(cell) == at }
  claim every cell: Cell {
    if @has(cell) { result.get(@position_of(cell)) == cell }
  }

  range_list(0, @cell_count())
    .map(at => Cell { x: @min_x + at % @width(), y: @min_y + at / @width() })
}

pub fn Rect.position_of(self, cell: Cell) -> Int {
  (cell.y - @min_y) * @width() + (cell.x - @min_x)
}

// The smallest rectangle around both.
pub fn Rect.around(self, other: Rect) -> Rect {
  claim every cell: Cell {
    if @has(cell) or other.has(cell) { result.has(cell) }
  }

  Rect {
    min_x: min(@min_x, other.min_x),
    min_y: min(@min_y, other.min_y),
    max_x: max(@max_x, other.max_x),
    max_y: max(@max_y, other.max_y),
  }
}

// The cells that are in both, or none if there are none.
pub fn Rect.overlap(self, other: Rect) -> Rect? {
  claim every cell: Cell {
    (@has(cell) and other.has(cell)) == (result is some(both) and both.has(cell))
  }

  (min_x, max_x) = (max(@min_x, other.min_x), min(@max_x, other.max_x))
  (min_y, max_y) = (max(@min_y, other.min_y), min(@max_y, other.max_y))
  if min_x <= max_x and min_y <= max_y { Rect { min_x, min_y, max_x, max_y } } else { none }
}
