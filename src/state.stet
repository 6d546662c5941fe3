// The stored data, and the rules that every change to it follows.
import server/api_keys
import server/private_rows { Private }
import server/saved_state { Tx }
import server/store
import ./fleet { Fleet }
import ./scooter { Scooter }
import ./zone { Zone }

pub data ZoneIndexes { strokes: store.Index<Text> }  // by fleet

pub ZoneIndexes is store.Indexes<(Text, Text), Private<Zone>> {
  fn add_keys(edit self, key: (Text, Text), row: Private<Zone>) {
    @strokes.add_amount(key.0, row.read_for_index(@strokes).stroke_count())
  }
}

// Each key begins with a fleet's id, and that fleet owns the row.
pub type State {
  pub fleets: store.Table<Text, Private<Fleet>> = store.Table(),
  pub zones: store.Table<(Text, Text), Private<Zone>, store.InMemory, ZoneIndexes> = store.Table(),
  pub scooters: store.Table<(Text, Text), Private<Scooter>> = store.Table(),
}

pub State is store.Tables

pub const database = saved_state.Database<State>.new()

// A scooter signs in as this, followed by its id.
pub const key_prefix = "key:"

// Deletes a removed manager's fleet. The library calls it as that manager.
pub fn State.remove_member(edit self, edit tx: Tx, _member_id: Str) {
  // A new table won't compile until it's listed here.
  State { fleets: _, zones: _, scooters: _ } = self
  @fleets.remove(tx.user_id)
  _ = @zones.remove_range(:under(tx.user_id))
  _ = @scooters.remove_range(:under(tx.user_id))
  api_keys.revoke_team_keys(edit tx, copy tx.user_id)
}

pub State is saved_state.Stored {
  keeps_members = true

  fn rules(before: State, after: State, edit tx: Tx) {
    State { fleets, zones, scooters } = after  // A new table won't compile until it's listed here.

    own_settings = fleets.all_changes(before.fleets, (fleet_id, _, row) => {
      fleet_id == tx.user_id and is_owned_by(row, fleet_id)
    })

    kept_own_settings = tx.keeps_rule("only its manager changes a fleet's settings", own_settings)
    proved require kept_own_settings

    own_zones = zones.all_changes(before.zones, ((fleet_id, _), _, row) => {
      fleet_id == tx.user_id and is_owned_by(row, fleet_id)
    })

    kept_own_zones = tx.keeps_rule("only its manager changes a fleet's zones", own_zones)
    proved require kept_own_zones

    own_scooters = scooters.all_changes(before.scooters, ((fleet_id, id), old_row, row) => {
      is_check_in = tx.user_id == "{key_prefix}{id}" and old_row is not none and row is not none
      (fleet_id == tx.user_id or is_check_in) and is_owned_by(row, fleet_id)
    })

    kept_own_scooters =
      tx.keeps_rule("a scooter is changed only by its manager or itself", own_scooters)
    proved require kept_own_scooters

    // Every check-in looks through its fleet's strokes, so these bound its work too.
    tx.guard_rule(
      "a fleet's zones are within its quota",
      zones.count_under(tx.user_id) <= 2_000
        and zones.sum_by(it => it.strokes, tx.user_id) <= 100_000,
      message: "A fleet may have 2,000 zones, with 100,000 cells and rectangles in all.",
    )
  }
}

// A removed row is none.
fn is_owned_by<T>(row: Private<T>?, fleet_id: Str) -> Bool {
  row is not some(kept) or kept.owner == fleet_id
}
