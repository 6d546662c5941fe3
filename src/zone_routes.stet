// The routes by which a manager draws a fleet's zones.
import error
import json { Json }
import server/http { Created, Reply, Request, Response, SignedIn }
import server/private_rows { Private }
import server/verbs { Verbs }
import ./access
import ./fleet { Speed }
import ./hours { Window }
import ./paging { Paging }
import ./state { database }
import ./zone { Zone }

pub fn add_routes(edit router: http.Router<Text>) {
  router.read("GET /zones", list)
  router.read("GET /zones/:id", show)
  router.write("DELETE /zones/:id", delete)

  // This has room for a zone's 10,000 strokes, even if they're indented.
  router.with(http.Options { max_body: 2 << 20 }, group => {
    // allow(mass-assignment): the manager chooses all of a zone
    group.write("POST /zones", create)

    // allow(mass-assignment): the manager chooses all of a zone
    group.write("PUT /zones/:id", replace_zone)
  })
}

// A zone without its shape, which can be large.
data Summary is Json { id: Text, name: Text, speed: Speed, hours: Window?, strokes: Int }

fn summary(id: Str, drawn: Zone) -> Summary {
  Summary {
    id,
    name: drawn.name,
    speed: drawn.speed,
    hours: drawn.hours,
    strokes: drawn.stroke_count(),
  }
}

data Zones is Json { zones: List<Summary>, next: Text? }

fn list(caller: SignedIn<Text>, request: Request, wanted: Paging) -> Zones {
  database.read(request, state => {
    viewer = access.viewer_for(caller)
    rows = state.zones.all().under(viewer.fleet_id())
    page = rows.page(wanted.from, wanted.limit, ((_, id), row) => summary(id, viewer.open(row)))
    Zones { zones: page.items, next: page.next }
  })
}

fn show(caller: SignedIn<Text>, request: Request, id: Str) -> Zone {
  database.read(request, state => access.viewer_for(caller).zone(state, id))
}

fn create(caller: SignedIn<Text>, request: Request, drawn: Zone) -> Response {
  database.write(request, caller, (state, tx) => {
    id = tx.new_id()
    state.zones.insert((tx.user_id, id), Private(tx.user_id, drawn))
    Created(summary(id, drawn)).respond()
  })
}

fn replace_zone(caller: SignedIn<Text>, request: Request, id: Str, drawn: Zone) -> Response {
  database.write(request, caller, (state, tx) => {
    if not state.zones.has((tx.user_id, id)) { fail error.not_found() }
    state.zones.put((tx.user_id, id), Private(tx.user_id, drawn))
    http.json_of(200, summary(id, drawn))
  })
}

fn delete(caller: SignedIn<Text>, request: Request, id: Str) -> Response {
  database.write(request, caller, (state, tx) => {
    if not state.zones.has((tx.user_id, id)) { fail error.not_found() }
    state.zones.remove((tx.user_id, id))
    http.empty(204)
  })
}
