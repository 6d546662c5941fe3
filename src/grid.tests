const wide = Rect { min_x: 2, min_y: 3, max_x: 5, max_y: 4 }
const tall = Rect { min_x: 5, min_y: 0, max_x: 6, max_y: 9 }

test "a rectangle includes its edges" {
  expect wide.cell_count() == 8
  expect wide.has(Cell { x: 2, y: 3 }) and wide.has(Cell { x: 5, y: 4 })
  expect not wide.has(Cell { x: 1, y: 3 }) and not wide.has(Cell { x: 5, y: 5 })
}

test "the rectangle around two is no larger than it has to be" {
  expect wide.around(tall) == Rect { min_x: 2, min_y: 0, max_x: 6, max_y: 9 }
}

test "rectangles overlap only if they share a cell" {
  expect wide.overlap(tall) == Rect { min_x: 5, min_y: 3, max_x: 5, max_y: 4 }
  expect wide.overlap(Cell { x: 6, y: 3 }.rect()) is none
}
