// The routes by which a manager sees what a pack's simplifications cost.
import error
import server/http { Request, SignedIn }
import server/verbs { Verbs }
import ./access { Viewer }
import ./choice
import ./grid { Cell, Coordinate }
import ./pack { Flash, Memory, PageSize, has_room, unpaged }
import ./pack_view { PackView }
import ./state { database, State }
import ./turns

pub fn add_routes(edit router: http.Router<Text>) {
  router.read("GET /preview", preview)
  router.read("GET /scooters/:id/pack", show_due)
}

pub data Trial { x: Coordinate, y: Coordinate, memory: Memory, page_size: PageSize = unpaged }
  where has_room(memory, page_size), "needs at least 34 bytes of memory in whole pages"

pub Trial is http.Query

fn preview(caller: SignedIn<Text>, request: Request, trial: Trial) -> PackView {
  turns.read(request, state => trial_pack(state, access.viewer_for(caller), trial))
}

// The pack that a scooter would get here, with this memory and page size.
pub fn trial_pack(state: State, viewer: Viewer, trial: Trial) -> PackView {
  flash = Flash { memory: trial.memory, page_size: trial.page_size }
  choice.due(viewer.city(state), Cell { x: trial.x, y: trial.y }, flash)
}

fn show_due(caller: SignedIn<Text>, request: Request, id: Str) -> PackView {
  turns.read(request, state => due_pack(state, access.viewer_for(caller), id))
}

// The pack that a scooter should carry now, which isn't the one that it has if it's outdated.
pub fn due_pack(state: State, viewer: Viewer, id: Str) -> PackView {
  last = viewer.scooter(state, id).last_check_in
    else fail error.conflict("this scooter hasn't checked in yet", code: "never_seen")

  choice.due(viewer.city(state), last.report.position, last.report.flash())
}
