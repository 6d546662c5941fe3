test "coverage is three tiles a side, up to the grid's edges" {
  expect coverage_at(Cell { x: 100, y: 100 }, 32)
    == Rect { min_x: 64, min_y: 64, max_x: 159, max_y: 159 }
  expect coverage_at(Cell { x: 0, y: 65_535 }, 10)
    == Rect { min_x: 0, min_y: 65_520, max_x: 19, max_y: 65_535 }
}
