// Dismissing many roster concerns in one go, as after a paste while trips were open.
import calls
import server/backend { Tx, User }
import server/private_rows { Private }
import ../share/trip_terms { Reason }
import ./access
import ./concern { ConcernKey, Ruling }
import ./concerns
import ./stamp { Stamp }
import ./state { State }

// `waiting` counts the roster concerns that are left, including any in the caller's own case.
pub data Tally { dismissed: Int, waiting: Int }

// The page sends the id of each concern that's ticked, so one that it didn't show stays waiting. So
// does one of another kind, or in the caller's own case, even if it's sent.
export mutation dismiss(
  user: User,
  edit db: State,
  edit tx: Tx,
  ticked: List<Text>,
  reason: Reason,
) -> Tally {
  access.permit(tx.role, :supervise)
  if ticked.is_empty() { fail calls.invalid("Tick at least one concern.") }

  ids = Set.of(ticked)
  waiting = waiting_roster_concerns(db, user)
  due = waiting.filter(key => {
    ids.has(key.2) and not access.is_party_to(db, tx.user_id, key.0, key.1)
  })

  ruling = Ruling { finding: :not_passed_over, reason, stamp: Stamp(tx) }
  for key in due { db.rulings.put(key, Private(key.1, ruling)) }
  Tally { dismissed: due.size, waiting: waiting.size - due.size }
}

fn waiting_roster_concerns(db: State, user: User) -> List<ConcernKey> {
  concerns.waiting(db).filter(key => {
    stored = db.concerns.get(key) else panic("a concern is never deleted")
    access.concern_row(db, user, stored).cause.is_roster_concern()
  })
}
