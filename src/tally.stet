// Counts cells under many rectangles in one pass over a pack's coverage, however much they overlap.
// A list with an item for each cell of the coverage goes row by row.
import ./grid { Cell, Rect }

// A number for each corner of the coverage's cells. Corner (0, 0) is the first of the first cell.
type Corners { width: Side, height: Side, numbers: List<Int> }
  claim @numbers.size == (@width + 1) * (@height + 1)

type Side = Int where 1 <= it <= grid.last_coordinate + 1

spec fn Corners.has(self, x: Int, y: Int) -> Bool { 0 <= x <= @width and 0 <= y <= @height }

spec fn Corners.at(self, x: Int, y: Int) -> Int {
  opaque

  claim @has(x, y) or result == 0

  if @has(x, y) { @numbers[y * (@width + 1) + x] } else { 0 }
}

fn Corners.new(coverage: Rect) -> Corners {
  claim result.width == coverage.width() and result.height == coverage.height()
  claim every x: Int {
    every y: Int { result.at(x, y) == 0 }
  }

  (width, height) = (coverage.width(), coverage.height())
  Corners { width, height, numbers: List.filled((width + 1) * (height + 1), 0) }
}

fn Corners.get(self, x: Int, y: Int) -> Int {
  proved require @has(x, y)
  claim never panics
  claim result == @at(x, y)

  @numbers[y * (@width + 1) + x]
}

fn Corners.set(edit self, x: Int, y: Int, number: Int) {
  proved require @has(x, y)
  claim never panics
  claim @width == old @width and @height == old @height
  claim every i: Int {
    every j: Int {
      @at(i, j) == if i == x and j == y { number } else { (old self).at(i, j) }
    }
  }

  @numbers[y * (@width + 1) + x] = number
}

// What a proof expects each corner to add up to, by row and then by column.
spec type Totals { rows: List<List<Int>> }

spec fn Totals.at(self, x: Int, y: Int) -> Int {
  opaque

  claim if x < 0 or y < 0 { result == 0 }

  row = @rows.get(y) else return 0
  row.get(x) else 0
}

spec fn Corners.totals_by(self, total: fn(Int, Int) -> Int) -> Totals {
  claim every y in 0..=@height {
    every x in 0..=@width { result.at(x, y) == total(x, y) }
  }

  Totals {
    rows: range_list(0, @height + 1).map(y => range_list(0, @width + 1).map(x => total(x, y))),
  }
}

// The number that a corner needs for it to reach its total, if the corners before it reach theirs.
spec fn Totals.step(self, x: Int, y: Int) -> Int {
  @at(x, y) - @at(x - 1, y) - @at(x, y - 1) + @at(x - 1, y - 1)
}

// Replaces each number with the sum of those that aren't further along either axis.
fn Corners.accumulate(edit self, totals: ProofOnly<Totals>) {
  proved require every y in 0..=@height {
    every x in 0..=@width {
      @at(x, y) == totals.step(x, y) and 0 <= totals.at(x, y) <= 1 << 56
    }
  }

  claim never panics
  claim @width == old @width and @height == old @height
  claim every y in 0..=@height {
    every x in 0..=@width { @at(x, y) == totals.at(x, y) }
  }

  for y in 0..@height + 1 {
    var row_sum = 0
    for x in 0..@width + 1 {
      invariant row_sum == totals.at(x - 1, y) - totals.at(x - 1, y - 1)
      invariant every j in 0..=@height {
        every i in 0..=@width {
          @at(i, j)
            == if j < y or (j == y and i < x) { totals.at(i, j) } else { (old self).at(i, j) }
        }
      }

      row_sum += @get(x, y)
      @set(x, y, row_sum + if y == 0 { 0 } else { @get(x, y - 1) })
    }
  }
}

// The corners at an area's edges.
data Edges { left: Int, top: Int, right: Int, bottom: Int }

fn edges_of(area: Rect, coverage: Rect) -> Edges {
  (left, top) = (area.min_x - coverage.min_x, area.min_y - coverage.min_y)
  Edges { left, top, right: left + area.width(), bottom: top + area.height() }
}

// How many of the areas have the cell that starts at this corner.
spec fn depth(coverage: Rect, areas: [Rect], x: Int, y: Int) -> Int {
  areas.count(
    area => area.min_x <= coverage.min_x + x <= area.max_x
      and area.min_y <= coverage.min_y + y <= area.max_y
  )
}

// Whether each cell is in any of the areas.
pub fn cells_under(coverage: Rect, areas: [Rect]) -> List<Bool> {
  proved require every area in areas { coverage.includes(area) }
  claim never panics
  claim result.size == coverage.cells().size
  claim every at, cell in coverage.cells() {
    result[at] == any area in areas { area.has(cell) }
  }

  var depths = Corners(coverage)
  for done, area in areas {
    invariant every y in 0..=depths.height {
      every x in 0..=depths.width {
        spec seen = areas[..done]
        depths.at(x, y)
          == depth(coverage, seen, x, y)
            - depth(coverage, seen, x - 1, y)
            - depth(coverage, seen, x, y - 1)
            + depth(coverage, seen, x - 1, y - 1)
      }
    }

    Edges { left, top, right, bottom } = edges_of(area, coverage)
    depths.set(left, top, depths.get(left, top) + 1)
    depths.set(right, top, depths.get(right, top) - 1)
    depths.set(left, bottom, depths.get(left, bottom) - 1)
    depths.set(right, bottom, depths.get(right, bottom) + 1)
  }

  depths.accumulate(proof_only(depths.totals_by((x, y) => depth(coverage, areas, x, y))))
  var is_under = List<Bool>()
  for y in 0..depths.height {
    for x in 0..depths.width {
      invariant every at in 0..is_under.size {
        is_under[at] == any area in areas { area.has(coverage.cells()[at]) }
      }

      spec cell = Cell { x: coverage.min_x + x, y: coverage.min_y + y }
      prove coverage.position_of(cell) == is_under.size
      is_under.push(depths.get(x, y) > 0)
    }
  }

  is_under
}

pub spec fn has_mark(coverage: Rect, is_marked: [Bool], cell: Cell) -> Bool {
  is_marked.get(coverage.position_of(cell)) == true
}

// How many marked cells are before this corner along both axes.
spec fn marked_before(coverage: Rect, is_marked: [Bool], x: Int, y: Int) -> Int {
  coverage.cells().count(
    cell => cell.x < coverage.min_x + x
      and cell.y < coverage.min_y + y
      and has_mark(coverage, is_marked, cell)
  )
}

proof fn one_cell(coverage: Rect, is_marked: [Bool], x: Int, y: Int) {
  require is_marked.size == coverage.cells().size
  require 0 <= x <= coverage.width() and 0 <= y <= coverage.height()
  claim marked_before(coverage, is_marked, x, y)
      - marked_before(coverage, is_marked, x - 1, y)
      - marked_before(coverage, is_marked, x, y - 1)
      + marked_before(coverage, is_marked, x - 1, y - 1)
    == Int(x > 0 and y > 0 and is_marked.get((y - 1) * coverage.width() + (x - 1)) == true)

  if x > 0 and y > 0 {
    last = Cell { x: coverage.min_x + x - 1, y: coverage.min_y + y - 1 }
    four_corners(coverage, is_marked, last.rect())
    count_differs_at(
      coverage.cells(),
      coverage.position_of(last),
      cell => last.rect().has(cell) and has_mark(coverage, is_marked, cell),
      _ => false,
    )
  }
}

proof fn four_corners(coverage: Rect, is_marked: [Bool], area: Rect) {
  spec edges = edges_of(area, coverage)
  claim coverage.cells().count(cell => area.has(cell) and has_mark(coverage, is_marked, cell))
    == marked_before(coverage, is_marked, edges.right, edges.bottom)
      - marked_before(coverage, is_marked, edges.left, edges.bottom)
      - marked_before(coverage, is_marked, edges.right, edges.top)
      + marked_before(coverage, is_marked, edges.left, edges.top)
}

// How many marked cells each of the areas has.
pub fn marked_in(coverage: Rect, is_marked: [Bool], areas: [Rect]) -> List<Int> {
  proved require is_marked.size == coverage.cells().size
  proved require every area in areas { coverage.includes(area) }
  claim never panics
  claim result.size == areas.size
  claim every at, area in areas {
    result[at]
      == coverage.cells().count(cell => area.has(cell) and has_mark(coverage, is_marked, cell))
  }

  var sums = Corners(coverage)
  width = coverage.width()
  for y in 0..coverage.height() {
    invariant every j in 0..=sums.height {
      every i in 0..=width {
        sums.at(i, j)
          == Int(0 < i and 0 < j <= y and is_marked.get((j - 1) * width + (i - 1)) == true)
      }
    }

    for x in 0..width {
      invariant every j in 0..=sums.height {
        every i in 0..=width {
          sums.at(i, j) == Int(
            0 < i
              and 0 < j
              and (j <= y or (j == y + 1 and i <= x))
              and is_marked.get((j - 1) * width + (i - 1)) == true
          )
        }
      }

      if is_marked[y * width + x] { sums.set(x + 1, y + 1, 1) }
    }
  }

  spec totals = sums.totals_by((x, y) => marked_before(coverage, is_marked, x, y))
  prove every y in 0..=sums.height {
    every x in 0..=width { sums.at(x, y) == totals.step(x, y) }
  } by {
    one_cell(coverage, is_marked, x, y)
  }

  sums.accumulate(proof_only(totals))
  areas.map(area => {
    Edges { left, top, right, bottom } = edges_of(area, coverage)
    proof four_corners(coverage, is_marked, area)
    sums.get(right, bottom) - sums.get(left, bottom) - sums.get(right, top) + sums.get(left, top)
  })
}
