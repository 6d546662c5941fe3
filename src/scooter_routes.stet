// The routes by which a manager keeps track of a fleet's scooters.
part proofs/following_next

import error
import json { Json }
import server/api_keys
import server/auth
import server/http { Created, Reply, Request, Response, SignedIn }
import server/private_rows { Private }
import server/verbs { Verbs }
import ./access { Viewer }
import ./city { City }
import ./fit { Fit }
import ./paging { Paging }
import ./scooter { CheckIn, Name, Scooter, Status }
import ./state { database, State }
import ./turns

const max_scooters = 10_000

pub fn add_routes(edit router: http.Router<Text>) {
  router.write("POST /scooters", register)
  router.read("GET /scooters", list)
  router.read("GET /scooters/:id", show)
  router.write("DELETE /scooters/:id", retire)
}

data NewScooter is Json { name: Name }

pub data ScooterView is Json {
  id: Text,
  name: Text,
  status: Status,
  last_check_in: CheckIn?,
  refused_at: Moment?,
}

fn view(id: Str, known: Scooter, status: Status) -> ScooterView {
  ScooterView {
    id,
    name: known.name,
    status,
    last_check_in: known.last_check_in,
    refused_at: known.refused_at,
  }
}

// Each scooter gets one key, which belongs to its fleet, and takes that key's id as its own. The
// key can only check in, so making one doesn't ask for the manager's password.
fn register(caller: SignedIn<Text>, request: Request, new: NewScooter) -> Response {
  token = auth.new_token()
  database.write(request, caller, (state, tx) => {
    fleet_id = copy tx.user_id
    if state.scooters.count_under(fleet_id) >= max_scooters {
      fail error.conflict("a fleet may have {max_scooters} scooters", code: "too_many_scooters")
    }

    key = api_keys.add(edit tx, caller, "scooter", token, :team(fleet_id), max_keys: max_scooters)
    added = Scooter { name: new.name }
    state.scooters.insert((fleet_id, key.id), Private(fleet_id, added))
    Created(view(key.id, added, :never_seen)).respond().with_token("key", token)
  })
}

data Scooters is Json { scooters: List<ScooterView>, next: Text? }

// `outdated=true` keeps every scooter that isn't known to carry the right pack, and `fit`
// those whose last check-in had that fit.
data Filter is http.Query { outdated: Bool? = none, fit: Fit? = none }

fn Filter.keeps(self, known: Scooter, status: Status) -> Bool {
  (@outdated is none or @outdated == (status != :current))
    and (@fit is none or (known.last_check_in is some(last) and last.fit == @fit))
}

// Each status takes a pass over the fleet's strokes, so a filter that few scooters match could
// keep one request busy for most of a minute. A page ends early after this many.
const max_examined = 1_000

fn list(caller: SignedIn<Text>, request: Request, wanted: Paging, filter: Filter) -> Scooters {
  turns.read(request, state => page_of(state, access.viewer_for(caller), wanted, filter))
}

// Whether this is how a scooter of the viewer's fleet should be shown now, and it passes the
// filter.
spec fn is_match(
  shown: ScooterView,
  state: State,
  viewer: Viewer,
  city: City,
  filter: Filter,
) -> Bool {
  viewer.saved_scooter(state, shown.id) is some(known)
    and shown.name == known.name
    and shown.last_check_in == known.last_check_in
    and shown.refused_at == known.refused_at
    and shown.status == known.status(city)
    and filter.keeps(known, shown.status)
}

// The cursor is the id of the last scooter that was examined.
fn page_of(state: State, viewer: Viewer, wanted: Paging, filter: Filter) -> Scooters {
  spec city_now = viewer.city(state)

  // A page has just the matching scooters after `from`, up to and including `next`, in order.
  claim every shown in result.scooters {
    is_match(shown, state, viewer, city_now, filter)
      and wanted.from < shown.id
      and (result.next is not some(last) or shown.id <= last)
  }

  claim every id: Text {
    if viewer.saved_scooter(state, id) is some(known)
        and filter.keeps(known, known.status(city_now))
        and wanted.from < id
        and (result.next is not some(last) or id <= last) {
      any shown in result.scooters { shown.id == id }
    }
  }

  claim every j in 0..result.scooters.size {
    every i in 0..j { result.scooters[i].id < result.scooters[j].id }
  }

  claim result.scooters.size <= wanted.limit

  // Even an empty page moves on, by at least one scooter.
  claim if result.next is some(last) {
    wanted.from < last and viewer.saved_scooter(state, last) is not none
  }

  (fleet_id, city) = (viewer.fleet_id(), viewer.city(state))
  var scooters = List<ScooterView>(), examined = 0, cursor = copy wanted.from
  for row in state.scooters.all().under(fleet_id).after((fleet_id, wanted.from)) {
    invariant 0 <= scooters.size <= examined <= max_examined and scooters.size <= wanted.limit
    invariant if examined == 0 {
      cursor == wanted.from
    } else {
      wanted.from < cursor and viewer.saved_scooter(state, cursor) is not none
    }

    invariant every id: Text {
      _rest.rows_left().has((fleet_id, id))
        == (state.scooters.row((fleet_id, id)) is not none and cursor < id)
    }

    invariant every shown in scooters {
      is_match(shown, state, viewer, city, filter) and wanted.from < shown.id and shown.id <= cursor
    }

    invariant every id: Text {
      if viewer.saved_scooter(state, id) is some(known)
          and filter.keeps(known, known.status(city))
          and wanted.from < id
          and id <= cursor {
        any shown in scooters { shown.id == id }
      }
    }

    invariant every j in 0..scooters.size {
      every i in 0..j { scooters[i].id < scooters[j].id }
    }

    if scooters.size == wanted.limit or examined == max_examined {
      return Scooters { scooters, next: cursor }
    }

    (id, known) = (row.key().1, copy viewer.open(row.value()))
    prove row.key().0 == fleet_id
    prove identical(state.scooters.row(row.key()), some(row.value()))
    prove viewer.saved_scooter(state, id) == known
    prove cursor < id
    status = known.status(city)
    if filter.keeps(known, status) { scooters.push(view(id, known, status)) }
    examined += 1
    cursor = id
  }

  Scooters { scooters, next: none }
}

fn show(caller: SignedIn<Text>, request: Request, id: Str) -> ScooterView {
  turns.read(request, state => view_of(state, access.viewer_for(caller), id))
}

pub fn view_of(state: State, viewer: Viewer, id: Str) -> ScooterView {
  claim fails == not state.scooters.has((viewer.fleet_id(), id))
  claim if succeeds {
    result.id == id and is_match(result, state, viewer, viewer.city(state), Filter {})
  }

  known = viewer.scooter(state, id)
  view(id, known, known.status(viewer.city(state)))
}

fn retire(caller: SignedIn<Text>, request: Request, id: Str) -> Response {
  database.write(request, caller, (state, tx) => {
    fleet_id = copy tx.user_id
    if not state.scooters.has((fleet_id, id)) { fail error.not_found() }
    state.scooters.remove((fleet_id, id))
    api_keys.revoke(edit tx, :team(fleet_id), id)
    http.empty(204)
  })
}
