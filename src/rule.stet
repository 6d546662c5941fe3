// A rule is the one shape that a controller can hold: a rectangle, with a speed limit and hours.
import ./fleet { Speed }
import ./grid { Cell, Rect }
import ./hours { Hours, Minute }

pub data Rule { area: Rect, speed: Speed, hours: Hours }

// Going at some speed, in some cell, at some time of day. The claims are about which are allowed.
pub data Ride { cell: Cell, minute: Minute, speed: Speed }

pub spec fn Rule.forbids(self, ride: Ride) -> Bool {
  @area.has(ride.cell) and @hours.has(ride.minute) and ride.speed > @speed
}

pub spec fn any_forbids(rules: [Rule], ride: Ride) -> Bool {
  any rule in rules { rule.forbids(ride) }
}

// Whether a stroke holds the cell to `speed` or less in that minute.
pub spec fn is_zoned(drawn: [Rule], speed: Int, cell: Cell, minute: Minute) -> Bool {
  any stroke in drawn {
    stroke.speed <= speed and stroke.area.has(cell) and stroke.hours.has(minute)
  }
}

// The part of each rule that's inside `coverage`, in order.
pub spec fn cut(rules: [Rule], coverage: Rect) -> [Rule] {
  opaque

  rules.filter_map(whole => whole.cut_to(coverage))
}

pub spec fn Rule.cut_to(self, coverage: Rect) -> Rule? {
  Rule { ..self, area: try @area.overlap(coverage) }
}

// A pack's rules have to stay inside its coverage, and under its top speed.
pub data Bounds { coverage: Rect, top_speed: Speed }

pub spec fn Bounds.admits(self, rule: Rule) -> Bool {
  @coverage.includes(rule.area) and rule.speed < @top_speed
}

pub spec fn Bounds.admits_all(self, rules: [Rule]) -> Bool {
  every rule in rules { @admits(rule) }
}

// The mildest single rule that keeps both.
pub fn Rule.merged(self, other: Rule) -> Rule {
  claim every ride: Ride {
    if @forbids(ride) or other.forbids(ride) { result.forbids(ride) }
  }

  Rule {
    area: @area.around(other.area),
    speed: min(@speed, other.speed),
    hours: @hours.around(other.hours),
  }
}

type Direction = across | down

// The single rule that forbids just what these two do, if `other` continues this one's rectangle
// with the same speed and hours.
fn Rule.joined(self, other: Rule, direction: Direction) -> Rule? {
  claim if result is some(both) {
    every ride: Ride {
      both.forbids(ride) == (@forbids(ride) or other.forbids(ride))
    }
  }

  if @speed != other.speed or @hours != other.hours { return none }
  (a, b) = (@area, other.area)
  are_in_line = match direction {
    :across => (a.min_y, a.max_y) == (b.min_y, b.max_y) and a.min_x <= b.min_x <= a.max_x + 1
    :down => (a.min_x, a.max_x) == (b.min_x, b.max_x) and a.min_y <= b.min_y <= a.max_y + 1
  }

  if are_in_line { Rule { ..self, area: a.around(b) } } else { none }
}

// Joins cells into rows and rows into blocks, which restricts no extra ground.
pub fn join_all(take rules: List<Rule>) -> List<Rule> {
  claim result.size <= (old rules).size
  claim every ride: Ride { any_forbids(result, ride) == any_forbids(old rules, ride) }
  claim every bounds: Bounds {
    if bounds.admits_all(old rules) { bounds.admits_all(result) }
  }

  rules.sort_by(rule => (rule.kind(), rule.area.min_y, rule.area.max_y, rule.area.min_x))
  var rows = join_neighbors(rules, :across)
  rows.sort_by(rule => (rule.kind(), rule.area.min_x, rule.area.max_x, rule.area.min_y))
  join_neighbors(rows, :down)
}

// Sorts rules with the same speed and hours next to each other.
fn Rule.kind(self) -> (Int, Int, Int) { (@speed, @hours.start, @hours.length) }

fn join_neighbors(rules: [Rule], direction: Direction) -> List<Rule> {
  claim result.size <= rules.size
  claim every ride: Ride { any_forbids(result, ride) == any_forbids(rules, ride) }
  claim every bounds: Bounds {
    if bounds.admits_all(rules) { bounds.admits_all(result) }
  }

  var kept = List<Rule>()
  for rule in rules {
    if kept.last() is some(last) and last.joined(rule, direction) is some(both) {
      kept[kept.size - 1] = both
    } else {
      kept.push(rule)
    }
  }

  kept
}

// Whether this rule has all of the other's ground and hours, at its speed or less.
pub fn Rule.includes(self, other: Rule) -> Bool {
  claim if result {
    every ride: Ride {
      if other.forbids(ride) { @forbids(ride) }
    }
  }

  @area.includes(other.area) and @speed <= other.speed and @hours.includes(other.hours)
}

// A rule is compared with at most this many, which keeps a pack of 100,000 strokes quick.
const max_outer_rules = 256

// Leaves out each rule that one of the largest includes, which changes no speed anywhere. This is
// for rules that have been joined, however many there are. Hidden strokes are another matter, and
// hidden.stet erases those before joining.
pub fn without_nested(take rules: List<Rule>) -> List<Rule> {
  claim result.size <= (old rules).size
  claim every ride: Ride { any_forbids(result, ride) == any_forbids(old rules, ride) }
  claim every bounds: Bounds {
    if bounds.admits_all(old rules) { bounds.admits_all(result) }
  }

  // A rule comes before those that it includes.
  rules.sort_by(rule => (-rule.area.cell_count(), rule.speed, -rule.hours.length))
  var kept = List<Rule>()
  for done, rule in rules {
    invariant every ride: Ride { any_forbids(kept, ride) == any_forbids(rules[..done], ride) }

    if not kept.first_items(max_outer_rules).any(larger => larger.includes(rule)) {
      kept.push(rule)
    }
  }

  kept
}
