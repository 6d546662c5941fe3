// The routes by which a manager sees what a pack's simplifications cost.
import error
import server/http { Request, SignedIn }
import server/verbs { Verbs }
import ./access
import ./grid { Cell, Coordinate }
import ./pack { Memory }
import ./pack_view { PackView }
import ./state { database }

pub fn add_routes(edit router: http.Router<Text>) {
  router.read("GET /preview", preview)
  router.read("GET /scooters/:id/pack", show_due)
}

data Trial is http.Query { x: Coordinate, y: Coordinate, memory: Memory }

// The pack that a scooter would get here, with this much memory.
fn preview(caller: SignedIn<Text>, request: Request, trial: Trial) -> PackView {
  database.read(request, state => {
    city = access.viewer_for(caller).city(state)
    pack_view.of(city.pack_for(Cell { x: trial.x, y: trial.y }, trial.memory))
  })
}

// The pack that a scooter should carry now, which isn't the one that it has if it's outdated.
fn show_due(caller: SignedIn<Text>, request: Request, id: Str) -> PackView {
  database.read(request, state => {
    viewer = access.viewer_for(caller)
    last = viewer.scooter(state, id).last_check_in
      else fail error.conflict("this scooter hasn't checked in yet", code: "never_seen")

    pack_view.of(viewer.city(state).pack_for(last.report.position, last.report.memory))
  })
}
