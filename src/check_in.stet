// The one route that scooters call.
import error
import json { Json }
import server/http { Later, Request, Response, SignedIn }
import server/private_rows { Private }
import server/verbs { Verbs }
import ./access { Viewer }
import ./city { City }
import ./digest { Digest }
import ./fit { Fit }
import ./fleet { Reach }
import ./pack_view { PackView }
import ./packing { Packed }
import ./rule { Ride }
import ./scooter { CheckIn, CrampedReport, Report, Scooter }
import ./state { State, database, key_prefix }
import ./basis
import ./choice
import ./pack
import ./turns

pub fn add_routes(edit router: http.Router<Text>) {
  router.with(http.Options { caller_kinds: ["team_key"] }, group => {
    // allow(mass-assignment): a Report has only what a scooter says of itself
    group.write("POST /check-in", check_in)
  })
}

// `pack` is left out if the scooter already has the pack that `pack_id` names.
pub data Answer is Json { pack_id: Text, reach: Reach, fit: Fit, pack: PackView? }

// Also returns what's to be saved. A check-in that changes nothing doesn't choose again, and makes
// no pack unless it has to be sent one.
fn answer(city: City, report: Report, previous: CheckIn?, at: Moment) -> (Answer, CheckIn) {
  claim terminates
  claim never panics
  claim result.1.at == at and result.1.report == report
  claim result.1.offered == result.0.pack_id
    and result.1.reach == result.0.reach
    and result.1.fit == result.0.fit
  claim (result.0.pack is none) == (report.pack == result.0.pack_id)
  claim if result.0.pack is some(sent) {
    sent == choice.candidate(city, report.position, report.flash(), result.0.reach)
      and sent.id == result.0.pack_id
      and sent.fit == result.0.fit
  }

  // The harms: a controller is sent a pack that it has no room for, or that ends inside a page.
  claim if result.0.pack is some(sent) {
    sent.bytes.size <= report.memory
      and (report.page_size is not some(page) or sent.bytes.size % page == 0)
      and (report.page_size is not none or sent.bytes.size == 21 + 13 * sent.rectangles.size)
  }

  // With the same basis as last time, the same pack would be chosen.
  digest = report.basis(city).digest()
  if previous is some(last)
      and last.basis == digest
      and (last.reach, last.fit) is (some(reach), some(fit)) {
    if report.pack == last.offered {
      reply = Answer { pack_id: last.offered, reach, fit, pack: none }
      return (reply, CheckIn { ..last, at, report })
    }

    return offer(choice.candidate(city, report.position, report.flash(), reach), report, digest, at)
  }

  offer(choice.due(city, report.position, report.flash()), report, digest, at)
}

fn offer(take made: PackView, report: Report, digest: Digest, at: Moment) -> (Answer, CheckIn) {
  (id, reach, fit) = (copy made.id, made.reach, made.fit)
  saved = CheckIn { at, report, offered: id, extra: made.extra, reach, fit, basis: digest }
  (Answer { pack_id: id, reach, fit, pack: if report.pack == id { none } else { made } }, saved)
}

// A first check-in is saved with the id, extra ground, reach and fit of the pack that's due. So is
// each one after it, even if those are reused, unless the hash collides. `earlier` is the city as
// it was at the one before.
pub proof fn saved_is_exact(
  city: City,
  report: Report,
  previous: CheckIn?,
  at: Moment,
  earlier: City,
) {
  require if previous is some(last) and last.basis is not none {
    last.is_true_of(earlier) and not last.report.basis(earlier).collides_with(report.basis(city))
  }

  claim answer(city, report, previous, at).1.is_true_of(city)

  if previous is some(last) and last.basis == report.basis(city).digest() {
    basis.same_digest_same_choice(
      earlier,
      last.report.position,
      last.report.flash(),
      city,
      report.position,
      report.flash(),
    )
  }
}

// A scooter that's sent nothing has the very bytes that are due, unless the hash collides.
pub proof fn unsent_means_due_bytes(
  city: City,
  report: Report,
  previous: CheckIn?,
  at: Moment,
  carried: Packed,
) {
  spec chosen = choice.due(city, report.position, report.flash())
  spec due = packing.pack_for(city, report.position, report.flash(), chosen.reach)
  spec answered = answer(city, report, previous, at)

  require answered.0.pack is none and answered.1.is_true_of(city)
  require report.carries(carried) and not carried.plan.collides_with(due.plan)

  claim carried.bytes == chosen.bytes

  packing.same_id_same_pack(carried, due)
}

// The pack is made before the change, so that merging doesn't hold up other writers. If a zone is
// edited in between, the scooter is listed as outdated, just as if the edit had come a moment
// later.
fn check_in(
  caller: SignedIn<Text>,
  request: Request,
  cramped: Later<CrampedReport>,
  body: Later<Report>,
) -> Response {
  // It's answered from the rows of the fleet that its key belongs to, and saved in its own row. A
  // refusal is saved for a lack of room and nothing else.
  claim before answer_from(_, viewer, id, asked, _) { was_sent(asked) and is_caller(viewer, id) }
  claim before record(_, viewer, id, outcome, _) {
    is_caller(viewer, id) and match outcome {
      :answered(saved) => was_sent(saved.report)
        and any answer_from returned made { saved == made.1 }
      :no_room(_) => Later<CrampedReport>.read returned _
    }
  }

  claim before http.json_of<Answer>(_, sent) {
    any answer_from returned made { sent == made.0 }
  }

  // The scooter gets that very answer, and only if its check-in was recorded.
  claim if succeeds {
    any record(outcome: saved) returned _ { saved is :answered(_) }
      and any http.json_of<Answer> returned made { identical(made, result) }
  }

  // A refusal for lack of room is always saved, unless saving fails.
  claim after Later<Report>.read(_) failed _ { Later<CrampedReport>.read called }
  claim after Later<CrampedReport>.read(_) returned _ {
    any save(outcome: saved) returned _ { saved is :no_room(_) }
      or any save(outcome: saved) failed { saved is :no_room(_) }
  }

  // A quick check-in can overtake a slow one, so they're put in order by when they arrived.
  arrived = Clock.now()
  (viewer, id) = access.scooter_calling(database.members(), caller)
  report = body.read() catch refusal {
    if lacks_only_room(cramped) { save(caller, viewer, id, :no_room(arrived)) }
    fail refusal
  }

  (reply, made) = turns.read(request, state => answer_from(state, viewer, id, report, arrived))
  save(caller, viewer, id, :answered(made))
  http.json_of(200, reply)
}

// Reading a Report gives the 400 to send, but doesn't tell whether room was the only fault. So a
// body that's refused is read again, as a CrampedReport.
fn lacks_only_room(cramped: Later<CrampedReport>) -> Bool {
  _ = cramped.read() catch _ { return false }
  true
}

// What's saved of a check-in. One that's refused for any other reason changes nothing.
type Outcome = answered(CheckIn) | no_room(arrived: Moment)

// Saving needs no turn, since it doesn't read the zones.
fn save(caller: SignedIn<Text>, viewer: Viewer, id: Str, outcome: Outcome) {
  claim if succeeds { record(outcome: outcome) returned _ }
  claim before record(_, owner, scooter_id, saved, _) {
    owner.fleet_id() == viewer.fleet_id() and scooter_id == id and saved == outcome
  }

  // `database.write` would give a retry the first answer, which may lack a zone that's been drawn
  // since. It does no harm to save a check-in twice.
  database.change(caller, (state, tx) => {
    if tx.user_id != "{key_prefix}{id}" { panic("a change is made for its caller") }

    // `tx.now` won't do, since it stands still when the clock is set back a little.
    record(edit state, viewer, id, outcome, Clock.now())
  })
}

spec fn was_sent(report: Report) -> Bool {
  any Later<Report>.read returned sent { sent == report }
}

spec fn is_caller(viewer: Viewer, id: Str) -> Bool {
  any access.scooter_calling returned found {
    found.0.fleet_id() == viewer.fleet_id() and found.1 == id
  }
}

pub fn answer_from(
  state: State,
  viewer: Viewer,
  id: Str,
  report: Report,
  at: Moment,
) -> (Answer, CheckIn) {
  claim fails == not state.scooters.has((viewer.fleet_id(), id))
  claim if fails { fails error.Error { status: 401, .. } }
  claim if succeeds {
    result == answer(viewer.city(state), report, viewer.scooter(state, id).last_check_in, at)
  }

  // The harm: a pack lets a scooter near a saved zone ride faster than that zone says.
  claim if succeeds and result.0.pack is some(sent) {
    every zone_id: Text {
      every ride: Ride {
        if viewer.saved_zone(state, zone_id) is some(drawn)
            and drawn.forbids(ride)
            and sent.coverage.has(ride.cell) {
          not pack.controller_allows(sent.bytes, ride)
        }
      }
    }
  }

  previous = calling_scooter(state, viewer, id).last_check_in
  answer(viewer.city(state), report, previous, at)
}

// It may have been retired since its key was checked, and is then refused as any retired one is.
fn calling_scooter(state: State, viewer: Viewer, id: Str) -> Scooter {
  if not state.scooters.has((viewer.fleet_id(), id)) { fail access.key_revoked() }
  viewer.scooter(state, id)
}

fn record(edit state: State, viewer: Viewer, id: Str, outcome: Outcome, now: Moment) {
  claim fails == not (old state).scooters.has((viewer.fleet_id(), id))

  // An answer is saved unless a later one has been, and it removes a refusal unless that came
  // later.
  claim if succeeds and outcome is :answered(last_check_in) {
    (was, kept) = (viewer.scooter(old state, id), viewer.scooter(state, id))
    if was.last_check_in is some(other) and last_check_in.at < other.at <= now {
      kept == was
    } else if was.refused_at is some(refused) and last_check_in.at < refused <= now {
      kept == Scooter { ..was, last_check_in }
    } else {
      kept == Scooter { ..was, last_check_in, refused_at: none }
    }
  }

  // A refusal is saved unless a later answer or refusal has been.
  claim if succeeds and outcome is :no_room(at) {
    (was, kept) = (viewer.scooter(old state, id), viewer.scooter(state, id))
    if was.last_check_in is some(other) and at < other.at <= now {
      kept == was
    } else if was.refused_at is some(refused) and at < refused <= now {
      kept == was
    } else {
      kept == Scooter { ..was, refused_at: at }
    }
  }

  claim state.scooters.differs_only_at(old state.scooters, (viewer.fleet_id(), id))

  var known = calling_scooter(state, viewer, id)
  arrived = match outcome {
    :answered(made) => made.at
    :no_room(at) => at
  }

  if is_later(known.last_check_in?.at, arrived, now) { return }
  has_later_refusal = is_later(known.refused_at, arrived, now)
  match outcome {
    :answered(made) => {
      known.last_check_in = made
      if not has_later_refusal { known.refused_at = none }
    }
    :no_room(_) => {
      if has_later_refusal { return }
      known.refused_at = arrived
    }
  }

  state.scooters.put((viewer.fleet_id(), id), Private(viewer.fleet_id(), known))
}

// Whether a saved time is that of a check-in which arrived after `at`. One that's still to come
// isn't, but is from before the clock was set back.
fn is_later(saved: Moment?, at: Moment, now: Moment) -> Bool {
  saved is some(other) and at < other <= now
}
