// Who may see what. Handlers look inside rows only through a Viewer.
//
// Each account is one fleet's manager, so a fleet's id is its manager's.

import error
import server/api_keys
import server/http
import server/members
import server/private_rows { Private, Reader }
import ./fleet { Fleet }
import ./plan { City }
import ./scooter { Scooter }
import ./state { State, key_prefix }

// Someone who may read one fleet's rows.
pub check Viewer { reader: Reader }

pub fn viewer_for(caller: http.SignedIn<Text>) -> Viewer {
  claim result.reader.owner == caller.id

  Viewer { reader: private_rows.read_as(caller.id) }
}

// Returns a Viewer for the fleet of the scooter whose key was sent, and that scooter's id.
pub fn scooter_calling(all: members.Members, caller: http.SignedIn<Text>) -> (Viewer, Text) {
  claim if succeeds { api_keys.team_of(all, caller) == result.0.reader.owner }

  fleet_id = api_keys.team_of(all, caller) else fail error.new(401, code: "key_revoked")
  id = caller.id.strip_prefix(key_prefix) else panic("a team's key signs in as a key")
  (Viewer { reader: private_rows.read_as(fleet_id) }, id)
}

pub fn Viewer.fleet_id(self) -> Str { @reader.owner }

// Opens a row that was found under the viewer's fleet.
pub fn Viewer.open<T>(self, stored: Private<T>) -> read T {
  stored.read(@reader) else panic("a row belongs to the fleet that it's kept under")
}

pub fn Viewer.fleet(self, state: State) -> Fleet {
  stored = state.fleets.get(@fleet_id()) else return fleet.initial
  @open(stored)
}

// The zones are in the order of their ids, so the same zones always give the same pack.
pub fn Viewer.city(self, state: State) -> City {
  zones = state.zones.all().under(@fleet_id()).map(row => copy @open(row.value()))
  City { fleet: @fleet(state), zones }
}

// Another fleet's scooter gets 404, as if it didn't exist.
pub fn Viewer.scooter(self, state: State, id: Str) -> Scooter {
  @open(error.found(state.scooters.get((@fleet_id(), id))))
}
