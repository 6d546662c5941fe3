import ./grid { Coordinate, Rect }
import ./hours { Hours }

fn strip(min_x: Coordinate, max_x: Coordinate, speed: Speed) -> Rule {
  Rule { area: Rect { min_x, min_y: 0, max_x, max_y: 0 }, speed, hours: hours.all_day }
}

fn merged(take rules: List<Rule>, capacity: Int) -> List<Rule> {
  down_to(rules, capacity, 25).sorted_by(each => (each.area.min_x, each.speed))
}

test "the closest rules are merged, and no more of them than is necessary" {
  rules: List<Rule> = [strip(0, 1, 10), strip(40, 41, 10), strip(3, 4, 10), strip(20, 21, 10)]
  expect merged(rules, 3) == [strip(0, 4, 10), strip(20, 21, 10), strip(40, 41, 10)]
  expect merged(rules, 1) == [strip(0, 41, 10)]
}

test "a rule that a stricter one includes is the first to go" {
  expect merged([strip(0, 50, 5), strip(40, 41, 10), strip(43, 44, 0)], 2)
    == [strip(0, 50, 5), strip(43, 44, 0)]
}

test "slowing several cells is better than closing one" {
  rules: List<Rule> = [strip(0, 0, 0), strip(2, 2, 0), strip(20, 20, 10), strip(26, 26, 10)]
  expect merged(rules, 3) == [strip(0, 0, 0), strip(2, 2, 0), strip(20, 26, 10)]
}

test "rules with the same hours are merged before closer ones with other hours" {
  (morning, evening) = (Hours { start: 420, length: 60 }, Hours { start: 1_080, length: 60 })
  rules: List<Rule> = [
    Rule { ..strip(0, 1, 10), hours: morning },
    Rule { ..strip(2, 3, 10), hours: evening },
    Rule { ..strip(8, 9, 10), hours: morning },
  ]

  expect merged(rules, 2) == [Rule { ..strip(0, 9, 10), hours: morning }, rules[1]]
}

test "a long list falls into its clusters" {
  var rules = List<Rule>()
  for start in [0, 5_000, 9_000] {
    for i in 0..300 { rules.push(strip(start + 2 * i, start + 2 * i, 10)) }
  }

  expect merged(rules, 3) == [strip(0, 598, 10), strip(5_000, 5_598, 10), strip(9_000, 9_598, 10)]
}

test "merging ends with all of the room in use" (rules: List<Rule>, spare: u8, top_speed: Speed) {
  capacity = 1 + spare % 8
  expect down_to(rules, capacity, top_speed).size == min(rules.size, capacity)
}
