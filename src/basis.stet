// Tells whether a scooter's pack would be chosen as it was before, without making any pack.
import sha256
import ./fleet { Fleet }
import ./grid { Cell }
import ./pack { Memory }
import ./plan { City }
import ./rule { Rule }

// All that a scooter's pack and its fit are worked out from. A pack's id leaves out the position
// and the limit, so it can't stand for this.
pub data Basis { fleet: Fleet, position: Cell, capacity: Int, drawn: List<Rule> }
  where 1 <= capacity <= pack.max_rules

pub type Digest = u64

pub fn of(city: City, position: Cell, memory: Memory) -> Basis {
  drawn = city.rules_in(plan.coverage_at(position, city.fleet.reach))
  Basis { fleet: city.fleet, position, capacity: pack.capacity(memory), drawn }
}

pub fn Basis.digest(self) -> Digest {
  sha256.sha256(@source()).be64(0) else panic("a digest has 32 bytes")
}

// No setting that's optional has this value.
const unset = 255

fn Basis.source(self) -> List<u8> {
  // A new setting won't compile until it's listed here.
  Fleet { top_speed, default_speed, reach, max_extra_percent } = @fleet
  var source: List<u8> = [plan.id_version, u8(top_speed), u8(default_speed), u8(reach)]
  source.push(u8(max_extra_percent else unset))
  source.put_be16(u16(@position.x))
  source.put_be16(u16(@position.y))
  source.put_be16(u16(@capacity))
  pack.put_rules(edit source, @drawn)
  source
}

// As for two plans, no proof can rule this out, and its chance is 1 in 2^64.
pub fn Basis.collides_with(self, other: Basis) -> Bool {
  (mine, theirs) = (@source(), other.source())
  mine != theirs and sha256.sha256(mine).be64(0) == sha256.sha256(theirs).be64(0)
}
