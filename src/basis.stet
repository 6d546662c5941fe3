// Tells whether a scooter's pack would be chosen as it was before, without making any pack.
part proofs/same_basis

import ./choice
import ./city { City }
import ./digest { Digest }
import ./fleet { Fleet, Reach }
import ./grid { Cell, Rect }
import ./pack { Flash, PageSize, byte_at, holds_rule, number_at }
import ./plan
import ./rule { Rule }
import ./tiles

// All that a scooter's pack and its fit are worked out from. A pack's id leaves out the position
// and the limit, so it can't stand for this.
pub data Basis {
  fleet: Fleet,
  position: Cell,
  capacity: Int,
  page_size: PageSize,
  drawn: List<Rule>,
} where 1 <= capacity <= pack.max_rules

pub fn of(city: City, position: Cell, flash: Flash) -> Basis {
  // Half a reach covers nothing that the whole doesn't, so only the last candidate can stick out of
  // the first. That saves a pass over the zones for each of the others.
  first = tiles.coverage_at(position, city.fleet.reach)
  last = tiles.coverage_at(position, city.fleet.smallest_reach())
  var drawn = city.rules_in(first.around(last))
  if not first.includes(last) {
    drawn = drawn.filter_map(stroke => trimmed(stroke, first, last))
  }

  Basis {
    fleet: city.fleet,
    position,
    capacity: flash.capacity(),
    page_size: flash.page_size,
    drawn,
  }
}

// The least that has all of a stroke's ground in either coverage, so that an edit outside both
// makes no difference.
fn trimmed(stroke: Rule, first: Rect, last: Rect) -> Rule? {
  area = match (stroke.area.overlap(first), stroke.area.overlap(last)) {
    (some(a), some(b)) => a.around(b)
    (a, b) => try (a else b)
  }

  Rule { ..stroke, area }
}

pub fn Basis.digest(self) -> Digest { digest.of(@source()) }

// No setting that's optional has this value.
const unset = 255

fn Basis.source(self) -> List<u8> {
  claim digest.ends_with_page_size(result, 12 + pack.rule_size * @drawn.size, @page_size)
  claim byte_at(result, 1) == @fleet.top_speed and byte_at(result, 2) == @fleet.default_speed
  claim byte_at(result, 3) == @fleet.reach and byte_at(result, 4) == (@fleet.min_reach else unset)
  claim byte_at(result, 5) == (@fleet.max_extra_percent else unset)
  claim number_at(result, 6) == @position.x and number_at(result, 8) == @position.y
  claim number_at(result, 10) == @capacity
  claim every i, stroke in @drawn { holds_rule(result, 12 + pack.rule_size * i, stroke) }

  // A new setting won't compile until it's listed here.
  Fleet { top_speed, default_speed, reach, min_reach, max_extra_percent } = @fleet
  var source: List<u8> = [digest.version, u8(top_speed), u8(default_speed), u8(reach)]
  source.push(u8(min_reach else unset))
  source.push(u8(max_extra_percent else unset))
  source.put_be16(u16(@position.x))
  source.put_be16(u16(@position.y))
  source.put_be16(u16(@capacity))
  pack.put_rules(edit source, @drawn)
  digest.put_page_size(edit source, @page_size)
  source
}

pub fn Basis.collides_with(self, other: Basis) -> Bool { digest.collide(@source(), other.source()) }
