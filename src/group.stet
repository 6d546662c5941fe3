// Gathers rules that have the same speed and hours, so that one pass can cover their cells.
import ./day { Day }
import ./fleet { Speed }
import ./grid { Cell, Rect }
import ./hours { Hours, Minute }
import ./rule { Rule }

// Rules with the same speed and hours, and their positions in the list that they came from.
pub data Group { speed: Speed, day: Day, areas: List<Rect>, positions: List<Size> }

pub spec fn Group.applies(self, cell: Cell, minute: Minute) -> Bool {
  @day.has(minute) and any area in @areas { area.has(cell) }
}

spec fn Group.is_like(self, speed: Speed, active: Hours) -> Bool {
  @speed == speed and every minute: Minute { @day.has(minute) == active.has(minute) }
}

pub spec fn Group.is_from(self, rules: [Rule]) -> Bool {
  @areas.size == @positions.size and every i, at in @positions {
    at < rules.size and rules[at].area == @areas[i] and @is_like(rules[at].speed, rules[at].hours)
  }
}

pub spec fn are_groups_of(groups: [Group], rules: [Rule]) -> Bool {
  (every group in groups { group.is_from(rules) }) and every at in 0..rules.size {
    any group in groups { group.positions.has(at) }
  }
}

pub spec fn is_slowest_first(groups: [Group]) -> Bool {
  every j in 0..groups.size {
    every i in 0..j { groups[i].speed <= groups[j].speed }
  }
}

pub fn by_kind(rules: [Rule]) -> List<Group> {
  claim are_groups_of(result, rules) and is_slowest_first(result)

  var groups = Map<(Speed, Hours), Group>()
  for at, next in rules {
    invariant every kind, group in groups { group.is_like(kind.0, kind.1) and group.is_from(rules) }
    invariant every i in 0..at {
      groups.get((rules[i].speed, rules[i].hours)) is some(group) and group.positions.has(i)
    }

    edit group = groups.get_or_insert_by((next.speed, next.hours), () => {
      Group { speed: next.speed, day: day.of(next.hours), areas: [], positions: [] }
    })

    group.areas.push(next.area)
    group.positions.push(at)
  }

  groups.values().sorted_by(group => group.speed)
}
