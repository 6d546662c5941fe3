// What's known of each scooter.
import json { Json }
import server/store
import ./basis { Basis }
import ./choice
import ./city { City }
import ./digest { Digest }
import ./extra { Extra }
import ./fit { Fit }
import ./fleet { Reach }
import ./grid { Cell }
import ./pack { Flash, Memory, PageSize, has_room, unpaged }
import ./packing { Packed }
import ./plan

// Such as its serial number.
pub type Name = Text where 1 <= it.size <= 200

// A controller may come with a pack that this service never made, so any short text is accepted.
pub type ReportedPack = Text where it.size <= 64

// What a scooter says of itself. `pack` is the id of the one that it carries, if it has one.
pub data Report {
  position: Cell,
  memory: Memory,
  pack: ReportedPack? = none,
  page_size: PageSize? = none,
}
  where has_room(memory, page_size else unpaged),
    "memory needs at least 34 bytes in whole pages of page_size"

pub Report is Json

// What would be a Report, but for its lack of room. The two can't share a list of fields without
// changing what's saved or what a 400 says, so scooter.tests doesn't compile if their lists differ.
pub data CrampedReport {
  position: Cell,
  memory: Int,
  pack: ReportedPack? = none,
  page_size: PageSize? = none,
} where memory >= 0 and not has_room(memory, page_size else unpaged)

pub CrampedReport is Json

pub data CheckIn {
  at: Moment,  // when it arrived
  report: Report,
  offered: Text,  // the id of the pack that the scooter was told to carry
  extra: Extra,   // how much that pack restricts beyond the zones

  // A check-in from before packs had a fit has none of these.
  reach: Reach? = none,
  fit: Fit? = none,
  basis: Digest? = none,
}

pub CheckIn is Json { skip basis }
pub CheckIn is store.Row

pub data Scooter {
  name: Name,
  last_check_in: CheckIn? = none,
  refused_at: Moment? = none,  // when its latest check-in arrived, if that had no room for a pack
}

pub fn Report.flash(self) -> Flash {
  claim result.memory == @memory and result.page_size == (@page_size else 1)

  Flash { memory: @memory, page_size: @page_size else unpaged }
}

pub fn Report.basis(self, city: City) -> Basis { basis.of(city, @position, @flash()) }

// Whether a check-in has its report's basis in this city, and the id, extra ground, reach and fit
// of the pack that's due there.
pub fn CheckIn.is_true_of(self, city: City) -> Bool {
  due = choice.due(city, @report.position, @report.flash())
  @basis == @report.basis(city).digest()
    and @offered == due.id
    and @extra == due.extra
    and @reach == due.reach
    and @fit == due.fit
}

// Whether the pack that was offered is known to be due still, which is told without making any.
// With `min_reach`, that takes all of the candidates to be as they were.
fn CheckIn.still_stands(self, city: City) -> Bool {
  if city.fleet.min_reach is not none { return @basis == @report.basis(city).digest() }
  @offered
    == pack.id_text(plan.of(city, @report.position, @report.flash(), city.fleet.reach).pack_id())
}

// Whether the scooter reported the id of this pack, which may have been made for other zones, or
// for another place or memory.
pub spec fn Report.carries(self, made: Packed) -> Bool { @pack == pack.id_text(made.pack.id) }

pub type Status =
  | current   // it reported the pack that's due
  | sent      // it was sent that pack, but hasn't reported it yet
  | outdated  // its zones or settings have changed since it checked in, or it has been refused
  | never_seen

pub Status is Json

pub fn Scooter.status(self, city: City) -> Status {
  claim (result == :never_seen) == (@last_check_in is none)
  claim if @last_check_in is some(last) {
    due = plan.of(city, last.report.position, last.report.flash(), city.fleet.reach)
    stands = if @refused_at is not none {
      false
    } else if city.fleet.min_reach is none {
      last.offered == pack.id_text(due.pack_id())
    } else {
      last.basis == basis.of(city, last.report.position, last.report.flash()).digest()
    }

    (result == :current) == (stands and last.report.pack == last.offered)
      and (result == :sent) == (stands and last.report.pack != last.offered)
      and (result == :outdated) == not stands
  }

  // The harm: nobody goes looking for a scooter that can get no pack.
  claim if @refused_at is not none { result != :current }

  last = @last_check_in else return :never_seen
  if @refused_at is not none { return :outdated }

  // This goes by the pack that was offered, and not the one that was reported. A scooter may have
  // installed an edit that was then undone, so its old pack is due again but it no longer has it.
  if not last.still_stands(city) { return :outdated }
  if last.report.pack == last.offered { :current } else { :sent }
}

// A scooter that's shown as current has the very bytes that are due, unless the hash collides.
// `earlier` is the city as it was at its last check-in.
pub proof fn current_means_due_bytes(
  known: Scooter,
  last: CheckIn,
  earlier: City,
  city: City,
  carried: Packed,
) {
  spec chosen = choice.due(city, last.report.position, last.report.flash())
  spec due = packing.pack_for(city, last.report.position, last.report.flash(), chosen.reach)

  require known.last_check_in == last and last.report.carries(carried)
  require known.status(city) == :current and not carried.plan.collides_with(due.plan)
  require if city.fleet.min_reach is not none and last.basis is not none {
    last.is_true_of(earlier)
      and not last.report.basis(earlier).collides_with(last.report.basis(city))
  }

  claim carried.bytes == chosen.bytes

  if city.fleet.min_reach is not none {
    (position, flash) = (last.report.position, last.report.flash())
    basis.same_digest_same_choice(earlier, position, flash, city, position, flash)
  }

  packing.same_id_same_pack(carried, due)
}
