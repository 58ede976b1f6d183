import server/saved_state { Tx }

// Who did something, and when. `by` is their account's id.
pub data Stamp { by: Text, at: Moment }

pub fn Stamp.new(tx: Tx) -> Stamp { Stamp { by: tx.user_id, at: tx.now } }
