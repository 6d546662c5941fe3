// Counts cells under many rectangles in one pass over a pack's coverage, however much they overlap.
// A list with an item for each cell of the coverage goes row by row.
import ./grid { Rect }

// A number for each corner of the coverage's cells.
type Corners { coverage: Rect, numbers: List<Int> }

fn Corners.new(coverage: Rect) -> Corners {
  Corners { coverage, numbers: List.filled((coverage.width() + 1) * (coverage.height() + 1), 0) }
}

fn Corners.stride(self) -> Int { @coverage.width() + 1 }

// The positions of an area's four corners, each with its sign in a sum over that area.
fn Corners.of(self, area: Rect) -> [(Int, Int); 4] {
  first = (area.min_y - @coverage.min_y) * @stride() + (area.min_x - @coverage.min_x)
  below = first + area.height() * @stride()
  [(first, 1), (first + area.width(), -1), (below, -1), (below + area.width(), 1)]
}

// Replaces each number with the sum of those that aren't further along either axis.
fn Corners.accumulate(edit self) {
  stride = @stride()
  for y in 0..=@coverage.height() {
    var row_sum = 0
    for at in y * stride..(y + 1) * stride {
      row_sum += @numbers[at]
      @numbers[at] = row_sum + if y == 0 { 0 } else { @numbers[at - stride] }
    }
  }
}

// Whether each cell is in any of the areas, which have to be inside the coverage.
pub fn cells_under(coverage: Rect, areas: [Rect]) -> List<Bool> {
  var depths = Corners(coverage)
  for area in areas {
    for (at, sign) in depths.of(area) { depths.numbers[at] += sign }
  }

  depths.accumulate()
  var is_under = List<Bool>()
  for y in 0..coverage.height() {
    for x in 0..coverage.width() { is_under.push(depths.numbers[y * depths.stride() + x] > 0) }
  }

  is_under
}

// How many marked cells each of the areas has.
pub fn marked_in(coverage: Rect, is_marked: [Bool], areas: [Rect]) -> List<Int> {
  var sums = Corners(coverage)
  stride = sums.stride()
  for y in 0..coverage.height() {
    for x in 0..coverage.width() {
      if is_marked[y * coverage.width() + x] { sums.numbers[(y + 1) * stride + x + 1] = 1 }
    }
  }

  sums.accumulate()
  areas.map(area => sums.of(area).sum(((at, sign)) => sign * sums.numbers[at]))
}
