test "a zone's strokes are cut to the coverage, and those outside it are left out" {
  park = Zone {
    name: "park",
    speed: 8,
    cells: [Cell { x: 10, y: 10 }, Cell { x: 9, y: 10 }],
    rectangles: [Rect { min_x: 15, min_y: 0, max_x: 900, max_y: 12 }],
  }

  rules = park.rules_in(Rect { min_x: 10, min_y: 10, max_x: 19, max_y: 19 })
  expect rules.all(found => found.speed == 8 and found.hours == hours.all_day)
  expect rules.map(found => found.area)
    == [Cell { x: 10, y: 10 }.rect(), Rect { min_x: 15, min_y: 10, max_x: 19, max_y: 12 }]
}
