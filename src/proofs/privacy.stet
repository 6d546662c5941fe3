// Proves that other fleets' rows make no difference to a reply, or to a refusal. Nothing calls it.
import error
import /src/access { Viewer }
import /src/check_in { Answer }
import /src/fleet { Fleet }
import /src/pack_routes { Trial }
import /src/pack_view { PackView }
import /src/scooter { CheckIn, Report }
import /src/scooter_routes { ScooterView }
import /src/state { State }
import /src/zone { Zone }

// Each route that reads a fleet's rows, but for the two lists. Add a case for a new one.
pub type Asked =
  | fleet
  | zone(Text)
  | scooter(Text)
  | due_pack(Text)
  | preview(Trial)
  | check_in(Text, Report, Moment)

type Outcome =
  | fleet(Fleet)
  | zone(Zone)
  | scooter(ScooterView)
  | pack(PackView)
  | answer((Answer, CheckIn))
  | refused(error.Error)

fn reply_to(state: State, viewer: Viewer, asked: Asked) -> Outcome {
  match asked {
    :fleet => :fleet(viewer.fleet(state))
    :zone(id) => :zone(viewer.zone(state, id))
    :scooter(id) => :scooter(scooter_routes.view_of(state, viewer, id))
    :due_pack(id) => :pack(pack_routes.due_pack(state, viewer, id))
    :preview(trial) => :pack(pack_routes.trial_pack(state, viewer, trial))
    :check_in(id, report, at) => :answer(check_in.answer_from(state, viewer, id, report, at))
  }
}

fn outcome_of(state: State, viewer: Viewer, asked: Asked) -> Outcome {
  reply_to(state, viewer, asked) catch refusal { :refused(refusal) }
}

spec fn have_same_rows(a: State, b: State, fleet_id: Str) -> Bool {
  identical(a.fleets.row(fleet_id), b.fleets.row(fleet_id)) and every id: Text {
    identical(a.zones.row((fleet_id, id)), b.zones.row((fleet_id, id)))
      and identical(a.scooters.row((fleet_id, id)), b.scooters.row((fleet_id, id)))
  }
}

// The two states may differ in any way, outside the viewer's own fleet.
pub fn other_fleets_change_no_reply(
  a: State,
  b: State,
  viewer: Viewer,
  asked: Asked,
) -> ProofOnly<Bool> fails nothing {
  proved require have_same_rows(a, b, viewer.fleet_id())
  claim result

  proof same_members_sorted(viewer.zone_ids(a), viewer.zone_ids(b), (x, y) => x < y)
  (city_a, city_b) = (viewer.city(a), viewer.city(b))
  prove city_a.zones == city_b.zones
  prove identical(city_a, city_b)
  (first, second) = (outcome_of(a, viewer, asked), outcome_of(b, viewer, asked))
  proof_only(identical(first, second))
}
