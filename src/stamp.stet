import server/saved_state { Tx }
import ./state { State }

// Who did something, and when. `by` is their account's id. `renames` is how often that had been
// renamed, which says exactly which name it had, where the times might be equal or out of order.
pub data Stamp { by: Text, at: Moment, renames: Size = 0 }

pub fn Stamp.new(db: State, tx: Tx) -> Stamp {
  Stamp { by: tx.user_id, at: tx.now, renames: db.renames.read(tx.user_id, it => it.size) else 0 }
}
