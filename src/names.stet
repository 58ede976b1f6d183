// The name that each account had when it did something.
import ./stamp { Stamp }
import ./state { State }

// This is how every screen says who did something.
pub fn who_did(db: State, stamp: Stamp) -> Text { name_then(db, stamp) else "" }

fn name_then(db: State, stamp: Stamp) -> Text? { db.names.get(stamp.by) }

// Whatever an account has done so far goes on showing the same name, for as long as it has one.
pub spec fn hides_nobody(before: State, after: State) -> Bool {
  every stamp: Stamp {
    if before.names.has(stamp.by) and after.names.has(stamp.by) {
      name_then(after, stamp) == name_then(before, stamp)
    }
  }
}
