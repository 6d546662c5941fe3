// The one route that scooters call.
import json { Json }
import server/http { Request, Response, SignedIn }
import server/private_rows { Private }
import server/verbs { Verbs }
import ./access
import ./extra { Extra }
import ./pack_view { PackView }
import ./plan { City, Packed }
import ./scooter { CheckIn, Report, Scooter }
import ./state { database }

pub fn add_routes(edit router: http.Router<Text>) {
  router.with(http.Options { caller_kinds: ["team_key"] }, group => {
    // allow(mass-assignment): a Report has only what a scooter says of itself
    group.write("POST /check-in", check_in)
  })
}

// `pack` is left out if the scooter already has the pack that `pack_id` names.
data Answer is Json { pack_id: Text, pack: PackView? }

// Also returns the pack's extra ground. Most check-ins change nothing, and those make no pack.
fn answer(city: City, report: Report, previous: CheckIn?) -> (Answer, Extra) {
  claim result.0.pack_id == report.due_pack(city)
  claim match result.0.pack {
    none => report.pack == result.0.pack_id
    some(sent) => sent.bytes == city.pack_for(report.position, report.memory).bytes
  }

  pack_id = report.due_pack(city)
  has_it = report.pack == pack_id
  if has_it and previous is some(last) and last.offered == pack_id {
    return (Answer { pack_id, pack: none }, last.extra)
  }

  made = pack_view.of(city.pack_for(report.position, report.memory))
  (Answer { pack_id, pack: if has_it { none } else { made } }, made.extra)
}

// A scooter that's sent nothing has the very bytes that are due, unless the hash collides.
pub proof fn unsent_means_due_bytes(
  city: City,
  report: Report,
  previous: CheckIn?,
  carried: Packed,
) {
  spec due = city.pack_for(report.position, report.memory)

  require answer(city, report, previous).0.pack is none
  require report.carries(carried) and not carried.plan.collides_with(due.plan)

  claim carried.bytes == due.bytes

  plan.same_id_same_pack(carried, due)
}

// The pack is made before the change, so that merging doesn't hold up other writers. If a zone is
// edited in between, the scooter is listed as outdated, just as if the edit had come a moment
// later.
fn check_in(caller: SignedIn<Text>, request: Request, report: Report) -> Response {
  (viewer, id) = access.scooter_calling(database.members(), caller)
  (reply, extra) = database.read(request, state => {
    answer(viewer.city(state), report, viewer.scooter(state, id).last_check_in)
  })

  database.write(request, caller, (state, tx) => {
    last_check_in = CheckIn { at: tx.now, report, offered: reply.pack_id, extra }
    updated = Scooter { ..viewer.scooter(state, id), last_check_in }
    state.scooters.put((viewer.fleet_id(), id), Private(viewer.fleet_id(), updated))
    http.json_of(200, reply)
  })
}
