// The routes by which a manager keeps track of a fleet's scooters.
import error
import json { Json }
import server/api_keys
import server/auth
import server/http { Created, Reply, Request, Response, SignedIn }
import server/private_rows { Private }
import server/verbs { Verbs }
import ./access { Viewer }
import ./paging { Paging }
import ./scooter { CheckIn, Name, Scooter, Status }
import ./state { database, State }

const max_scooters = 10_000

pub fn add_routes(edit router: http.Router<Text>) {
  router.write("POST /scooters", register)
  router.read("GET /scooters", list)
  router.read("GET /scooters/:id", show)
  router.write("DELETE /scooters/:id", retire)
}

data NewScooter is Json { name: Name }
data ScooterView is Json { id: Text, name: Text, status: Status, last_check_in: CheckIn? }

fn view(id: Str, known: Scooter, status: Status) -> ScooterView {
  ScooterView { id, name: known.name, status, last_check_in: known.last_check_in }
}

// Each scooter gets one key, which belongs to its fleet, and takes that key's id as its own. The
// key can only check in, so making one doesn't ask for the manager's password.
fn register(caller: SignedIn<Text>, request: Request, new: NewScooter) -> Response {
  token = auth.new_token()
  database.write(request, caller, (state, tx) => {
    fleet_id = copy tx.user_id
    if state.scooters.count_under(fleet_id) >= max_scooters {
      fail error.conflict("a fleet may have {max_scooters} scooters", code: "too_many_scooters")
    }

    key = api_keys.add(edit tx, caller, "scooter", token, :team(fleet_id), max_keys: max_scooters)
    added = Scooter { name: new.name }
    state.scooters.insert((fleet_id, key.id), Private(fleet_id, added))
    Created(view(key.id, added, :never_seen)).respond().with_token("key", token)
  })
}

data Scooters is Json { scooters: List<ScooterView>, next: Text? }

// `outdated=true` keeps every scooter that isn't known to carry the right pack.
data Filter is http.Query { outdated: Bool? = none }

fn Filter.keeps(self, status: Status) -> Bool {
  @outdated is none or @outdated == (status != :current)
}

// Each status takes a pass over the fleet's strokes, so a filter that few scooters match could
// keep one request busy for most of a minute. A page ends early after this many.
const max_examined = 1_000

fn list(caller: SignedIn<Text>, request: Request, wanted: Paging, filter: Filter) -> Scooters {
  database.read(request, state => page_of(state, access.viewer_for(caller), wanted, filter))
}

// The cursor is the id of the last scooter that was examined.
fn page_of(state: State, viewer: Viewer, wanted: Paging, filter: Filter) -> Scooters {
  (fleet_id, city) = (viewer.fleet_id(), viewer.city(state))
  var scooters = List<ScooterView>(), examined = 0, cursor = copy wanted.from
  for row in state.scooters.all().under(fleet_id).after((fleet_id, wanted.from)) {
    if scooters.size == wanted.limit or examined == max_examined {
      return Scooters { scooters, next: cursor }
    }

    (id, known) = (row.key().1, copy viewer.open(row.value()))
    status = known.status(city)
    if filter.keeps(status) { scooters.push(view(id, known, status)) }
    examined += 1
    cursor = id
  }

  Scooters { scooters, next: none }
}

fn show(caller: SignedIn<Text>, request: Request, id: Str) -> ScooterView {
  database.read(request, state => {
    viewer = access.viewer_for(caller)
    known = viewer.scooter(state, id)
    view(id, known, known.status(viewer.city(state)))
  })
}

fn retire(caller: SignedIn<Text>, request: Request, id: Str) -> Response {
  database.write(request, caller, (state, tx) => {
    fleet_id = copy tx.user_id
    if not state.scooters.has((fleet_id, id)) { fail error.not_found() }
    state.scooters.remove((fleet_id, id))
    api_keys.revoke(edit tx, :team(fleet_id), id)
    http.empty(204)
  })
}
