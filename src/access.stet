// Who may see what. Handlers look inside rows only through a Viewer.
//
// Each account is one fleet's manager, so a fleet's id is its manager's.

import error
import server/api_keys
import server/http
import server/members
import server/private_rows { Private, Reader }
import ./fleet { Fleet }
import ./plan { City }
import ./scooter { Scooter }
import ./state { State, key_prefix }
import ./zone { Zone }

// Someone who may read one fleet's rows.
pub check Viewer { reader: Reader }

pub fn viewer_for(caller: http.SignedIn<Text>) -> Viewer {
  claim result.reader.owner == caller.id

  Viewer { reader: private_rows.read_as(caller.id) }
}

// Returns a Viewer for the fleet of the scooter whose key was sent, and that scooter's id.
pub fn scooter_calling(all: members.Members, caller: http.SignedIn<Text>) -> (Viewer, Text) {
  claim if succeeds { api_keys.team_of(all, caller) == result.0.reader.owner }
  claim if succeeds { caller.id == key_prefix + result.1 }

  fleet_id = api_keys.team_of(all, caller) else fail error.new(401, code: "key_revoked")
  id = caller.id.strip_prefix(key_prefix) else panic("a team's key signs in as a key")
  (Viewer { reader: private_rows.read_as(fleet_id) }, id)
}

pub fn Viewer.fleet_id(self) -> Str { @reader.owner }

// Opens a row that was found under the viewer's fleet.
pub fn Viewer.open<T>(self, stored: Private<T>) -> read T {
  claim stored.read(@reader) is some(row) and identical(row, result)

  stored.read(@reader) else panic("a row belongs to the fleet that it's kept under")
}

pub fn Viewer.fleet(self, state: State) -> Fleet {
  claim match state.fleets.row(@fleet_id()) {
    none => result == fleet.initial
    some(stored) => stored.read(@reader) == result
  }

  stored = state.fleets.get(@fleet_id()) else return fleet.initial
  @open(stored)
}

// The zone that the viewer's fleet has saved under this id.
pub spec fn Viewer.saved_zone(self, state: State, id: Str) -> Zone? {
  (try state.zones.row((@reader.owner, id))).read(@reader)
}

// The zones are in the order of their ids, so the same zones always give the same pack.
pub fn Viewer.city(self, state: State) -> City {
  claim result.fleet == @fleet(state)

  // It has every zone that the fleet has saved, and no other.
  claim every id: Text {
    if state.zones.row((@reader.owner, id)) is not none {
      @saved_zone(state, id) is some(drawn) and result.zones.has(drawn)
    }
  }

  claim every drawn in result.zones {
    any id: Text { @saved_zone(state, id) == drawn }
  }

  var zones = List<Zone>()
  for row in state.zones.all().under(@fleet_id()) {
    invariant every id: Text {
      if state.zones.row((@reader.owner, id)) is not none
          and not _rest.rows_left().has((@reader.owner, id)) {
        @saved_zone(state, id) is some(drawn) and zones.has(drawn)
      }
    }

    invariant every drawn in zones {
      any id: Text { @saved_zone(state, id) == drawn }
    }

    drawn = @open(row.value())
    prove row.key().0 == @reader.owner
    prove identical(state.zones.row(row.key()), some(row.value()))
    prove @saved_zone(state, row.key().1) == drawn
    zones.push(drawn)
  }

  City { fleet: @fleet(state), zones }
}

// The scooter that the viewer's fleet has saved under this id.
pub spec fn Viewer.saved_scooter(self, state: State, id: Str) -> Scooter? {
  (try state.scooters.row((@reader.owner, id))).read(@reader)
}

// Another fleet's scooter gets 404, as if it didn't exist.
pub fn Viewer.scooter(self, state: State, id: Str) -> Scooter {
  claim fails == (state.scooters.row((@reader.owner, id)) is none)
  claim if succeeds { @saved_scooter(state, id) == result }

  @open(error.found(state.scooters.get((@fleet_id(), id))))
}
