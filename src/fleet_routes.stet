// The routes for a fleet's settings.
import server/http { Request, Response, SignedIn }
import server/private_rows { Private }
import server/verbs { Verbs }
import ./access
import ./fleet { Fleet }
import ./state { database }

pub fn add_routes(edit router: http.Router<Text>) {
  router.read("GET /fleet", show)

  // allow(mass-assignment): the manager chooses every setting
  router.write("PUT /fleet", change)
}

fn show(caller: SignedIn<Text>, request: Request) -> Fleet {
  database.read(request, state => access.viewer_for(caller).fleet(state))
}

fn change(caller: SignedIn<Text>, request: Request, chosen: Fleet) -> Response {
  database.write(request, caller, (state, tx) => {
    state.fleets.put(tx.user_id, Private(tx.user_id, chosen))
    http.json_of(200, chosen)
  })
}
