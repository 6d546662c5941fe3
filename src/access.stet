// Who may see what. Handlers look inside rows only through a Viewer.
//
// Each account is one fleet's manager, so a fleet's id is its manager's.

import error
import server/http
import server/private_rows { Private, Reader }
import ./fleet { Fleet }
import ./scooter { Scooter }
import ./state { State }

// Someone who may read one fleet's rows.
pub check Viewer { reader: Reader }

pub fn viewer_for(caller: http.SignedIn<Text>) -> Viewer {
  claim result.reader.owner == caller.id

  Viewer { reader: private_rows.read_as(caller.id) }
}

pub fn Viewer.fleet_id(self) -> Str { @reader.owner }

// Opens a row that was found under the viewer's fleet.
pub fn Viewer.open<T>(self, stored: Private<T>) -> read T {
  stored.read(@reader) else panic("a row belongs to the fleet that it's kept under")
}

pub fn Viewer.fleet(self, state: State) -> Fleet {
  stored = state.fleets.get(@fleet_id()) else return fleet.initial
  @open(stored)
}

// Another fleet's scooter gets 404, as if it didn't exist.
pub fn Viewer.scooter(self, state: State, id: Str) -> Scooter {
  @open(error.found(state.scooters.get((@fleet_id(), id))))
}
