// The name that each account had when it did something.
import server/saved_state { Tx }
import ./stamp { Stamp }
import ./state { State, UserName }

pub data Rename { from: UserName, to: UserName, stamp: Stamp }

// This is how every screen says who did something.
pub fn who_did(db: State, stamp: Stamp) -> Text {
  (then, now) = (name_then(db, stamp) else "", db.names.get(stamp.by) else "")
  if then == now { then } else { "{then} (now {now})" }
}

fn name_then(db: State, stamp: Stamp) -> Text? {
  next_rename = db.renames.read(stamp.by, renames => copy renames.get(stamp.renames)?.from)
  if next_rename is some(some(name)) { name } else { db.names.get(stamp.by) }
}

// Names an account. If it had another name, that goes on record as a rename.
pub fn set(edit db: State, tx: Tx, id: Text, name: UserName) {
  if db.names.get(id) is some(from) and from != name {
    rename = Rename { from, to: name, stamp: Stamp(db, tx) }
    db.renames.put(id, (db.renames.get(id) else []) + [rename])
  }

  db.names.put(id, name)
}

// What an account does starts out with the name that it has at that moment.
pub proof fn starts_with_their_name(db: State, tx: Tx) {
  claim name_then(db, Stamp(db, tx)) == db.names.row(tx.user_id)
}

// Whatever an account has done so far goes on showing the same name, for as long as it has one.
pub spec fn hides_nobody(before: State, after: State) -> Bool {
  every stamp: Stamp {
    renames = before.renames.row(stamp.by)?.size else 0
    if before.names.has(stamp.by) and after.names.has(stamp.by) and stamp.renames <= renames {
      name_then(after, stamp) == name_then(before, stamp)
    }
  }
}
