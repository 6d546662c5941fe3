// Who may see what. Handlers look inside rows only through a Viewer.
//
// Each account is one fleet's manager, so a fleet's id is its manager's.

import error
import server/api_keys
import server/http
import server/members
import server/private_rows { Private, Reader }
import ./city { City }
import ./fleet { Fleet }
import ./scooter { Scooter }
import ./state { State, key_prefix }
import ./zone { Zone }

// Someone who may read one fleet's rows.
pub check Viewer { reader: Reader }

pub fn viewer_for(caller: http.SignedIn<Text>) -> Viewer {
  claim result.reader.owner == caller.id

  Viewer { reader: private_rows.read_as(caller.id) }
}

pub fn key_revoked() -> error.Error { error.new(401, code: "key_revoked") }

// Returns a Viewer for the fleet of the scooter whose key was sent, and that scooter's id.
pub fn scooter_calling(all: members.Members, caller: http.SignedIn<Text>) -> (Viewer, Text) {
  claim if succeeds { api_keys.team_of(all, caller) == result.0.reader.owner }
  claim if succeeds { caller.id == key_prefix + result.1 }

  fleet_id = api_keys.team_of(all, caller) else fail key_revoked()
  id = caller.id.strip_prefix(key_prefix) else panic("a team's key signs in as a key")
  (Viewer { reader: private_rows.read_as(fleet_id) }, id)
}

pub fn Viewer.fleet_id(self) -> Str { @reader.owner }

// Opens a row that was found under the viewer's fleet.
pub fn Viewer.open<T>(self, stored: Private<T>) -> read T {
  claim stored.read(@reader) is some(row) and identical(row, result)

  stored.read(@reader) else panic("a row belongs to the fleet that it's kept under")
}

pub fn Viewer.fleet(self, state: State) -> Fleet {
  claim match state.fleets.row(@fleet_id()) {
    none => result == fleet.initial
    some(stored) => stored.read(@reader) == result
  }

  stored = state.fleets.get(@fleet_id()) else return fleet.initial
  @open(stored)
}

// The zone that the viewer's fleet has saved under this id.
pub spec fn Viewer.saved_zone(self, state: State, id: Str) -> Zone? {
  (try state.zones.row((@reader.owner, id))).read(@reader)
}

// The ids of the fleet's zones, in order.
pub spec fn Viewer.zone_ids(self, state: State) -> [Text] {
  opaque

  claim result.strictly_sorted((a, b) => a < b)
  claim every id: Text {
    result.has(id) == (state.zones.row((@reader.owner, id)) is not none)
  }

  state.zones.entries().filter(entry => entry.0.0 == @reader.owner).map(entry => entry.0.1)
}

// The zones are in the order of their ids, so the same zones always give the same pack.
pub fn Viewer.city(self, state: State) -> City {
  claim result.fleet == @fleet(state)

  // It has every zone that the fleet has saved, and no other.
  claim every id: Text {
    if state.zones.row((@reader.owner, id)) is not none {
      @saved_zone(state, id) is some(drawn) and result.zones.has(drawn)
    }
  }

  claim every drawn in result.zones {
    any id: Text { @saved_zone(state, id) == drawn }
  }

  claim result.zones.size == @zone_ids(state).size
  claim every i, id in @zone_ids(state) { @saved_zone(state, id) == result.zones[i] }

  var zones = List<Zone>()
  spec var ids = List<Text>()
  for row in state.zones.all().under(@fleet_id()) {
    invariant every id: Text {
      ids.has(id)
        == (state.zones.row((@reader.owner, id)) is not none
          and not _rest.rows_left().has((@reader.owner, id)))
    }

    invariant every seen in ids {
      every id: Text {
        if _rest.rows_left().has((@reader.owner, id)) { seen < id }
      }
    }

    invariant ids.strictly_sorted((a, b) => a < b)
    invariant zones.size == ids.size and every i, id in ids { @saved_zone(state, id) == zones[i] }

    drawn = @open(row.value())
    prove row.key().0 == @reader.owner
    prove identical(state.zones.row(row.key()), some(row.value()))
    prove @saved_zone(state, row.key().1) == drawn
    zones.push(drawn)
    spec ids = ids + [row.key().1]
  }

  proof same_members_sorted(ids, @zone_ids(state), (a, b) => a < b)
  City { fleet: @fleet(state), zones }
}

// Another fleet's zone gets 404, as if it didn't exist.
pub fn Viewer.zone(self, state: State, id: Str) -> Zone {
  copy @open(error.found(state.zones.get((@fleet_id(), id))))
}

// The scooter that the viewer's fleet has saved under this id.
pub spec fn Viewer.saved_scooter(self, state: State, id: Str) -> Scooter? {
  (try state.scooters.row((@reader.owner, id))).read(@reader)
}

// Another fleet's scooter gets 404, as if it didn't exist.
pub fn Viewer.scooter(self, state: State, id: Str) -> Scooter {
  claim fails == (state.scooters.row((@reader.owner, id)) is none)
  claim if succeeds { @saved_scooter(state, id) == result }

  @open(error.found(state.scooters.get((@fleet_id(), id))))
}
