// The stored data, and the rules that every change to it follows.
import server/private_rows { Private }
import server/saved_state { Tx }
import server/store
import ./fleet { Fleet }

// Each key begins with a fleet's id, and that fleet owns the row.
pub type State { pub fleets: store.Table<Text, Private<Fleet>> = store.Table() }
pub State is store.Tables

pub const database = saved_state.Database<State>.new()

// Deletes a removed manager's fleet. The library calls it as that manager.
pub fn State.remove_member(edit self, edit tx: Tx, _member_id: Str) {
  State { fleets: _ } = self  // A new table won't compile until it's listed here.
  @fleets.remove(tx.user_id)
}

pub State is saved_state.Stored {
  keeps_members = true

  fn rules(before: State, after: State, edit tx: Tx) {
    State { fleets } = after  // A new table won't compile until it's listed here.

    own_settings = fleets.all_changes(before.fleets, (fleet_id, _, row) => {
      fleet_id == tx.user_id and is_owned_by(row, fleet_id)
    })

    tx.guard_rule("only its manager changes a fleet's settings", own_settings)
  }
}

// A removed row is none.
fn is_owned_by<T>(row: Private<T>?, fleet_id: Str) -> Bool {
  row is not some(kept) or kept.owner == fleet_id
}
