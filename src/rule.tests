import ./grid { Coordinate }

fn block(min_x: Coordinate, min_y: Coordinate, max_x: Coordinate, max_y: Coordinate) -> Rule {
  Rule { area: Rect { min_x, min_y, max_x, max_y }, speed: 10, hours: hours.all_day }
}

fn dot(x: Coordinate, y: Coordinate) -> Rule { block(x, y, x, y) }

test "cells that were drawn one by one, in any order or twice, become one rectangle" {
  cells = [dot(2, 1), dot(0, 0), dot(1, 1), dot(2, 0), dot(0, 1), dot(1, 0), dot(1, 1)]
  expect join_all(cells) == [block(0, 0, 2, 1)]
}

test "an L becomes two rectangles" {
  expect join_all([dot(0, 0), dot(0, 1), dot(0, 2), dot(1, 2)])
    == [block(0, 0, 0, 1), block(0, 2, 1, 2)]
}

test "cells aren't joined across a gap, or with other speeds or hours" {
  mornings = Hours { start: 360, length: 360 }
  other = each(
    dot(2, 0),
    dot(1, 1),
    Rule { ..dot(1, 0), speed: 5 },
    Rule { ..dot(1, 0), hours: mornings },
  )
  expect join_all([dot(0, 0), other]).size == 2
}

test "a merge has the ground and hours of both, at the lower speed" {
  morning = Rule { ..dot(0, 0), hours: Hours { start: 420, length: 60 } }
  noon = Rule { ..dot(3, 2), speed: 0, hours: Hours { start: 720, length: 60 } }
  expect morning.merged(noon)
    == Rule { ..block(0, 0, 3, 2), speed: 0, hours: Hours { start: 420, length: 360 } }
}
