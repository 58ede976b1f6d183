// Dismissing many roster concerns in one go, as after a paste while trips were open.
import calls
import server/backend { Tx, User }
import server/private_rows { Private }
import ../share/trip_terms { Reason }
import ./access
import ./concern { ConcernKey, Ruling }
import ./concern_rules
import ./concerns
import ./roles { Role }
import ./stamp { Stamp }
import ./state { State }

// `waiting` counts the roster concerns that are left, including any in the caller's own case.
pub data Tally { dismissed: Int, waiting: Int }

// The page sends the id of each concern that's ticked, so one that it didn't show stays waiting. So
// does one of another kind, or in the caller's own case, even if it's sent.
export mutation dismiss(
  user: User,
  edit db: State,
  edit tx: Tx,
  ticked: List<Text>,
  reason: Reason,
) -> Tally {
  // It never touches a concern that wasn't ticked, or one of any other kind.
  claim every key: ConcernKey {
    if not ticked.has(key.2) or concern_rules.cause_at(old db, key) != :rostered_while_open {
      identical(db.rulings.row(key), (old db).rulings.row(key))
    }
  }

  // Each ticked one that's waiting gets the ruling, unless it's the caller's own case.
  spec dismissal = Ruling { finding: :not_passed_over, reason, stamp: Stamp(old db, old tx) }
  claim if succeeds {
    every key: ConcernKey {
      if ticked.has(key.2)
          and concern_rules.cause_at(old db, key) == :rostered_while_open
          and (old db).rulings.row(key) is none
          and not access.is_party_to(old db, tx.user_id, key.0, key.1) {
        identical(db.rulings.row(key), some(Private(key.1, dismissal)))
      }
    }
  }

  claim if user.role == tx.role {
    succeeds == (tx.role >= Role.supervisor.rank() and not ticked.is_empty())
  }

  access.permit(tx.role, :supervise)
  if ticked.is_empty() { fail calls.invalid("Tick at least one concern.") }

  ids = Set.of(ticked)
  waiting = waiting_roster_concerns(db, user)
  due = waiting.filter(key => {
    ids.has(key.2) and not access.is_party_to(db, tx.user_id, key.0, key.1)
  })

  ruling = Ruling { finding: :not_passed_over, reason, stamp: Stamp(db, tx) }
  for done, key in due {
    invariant every other: ConcernKey {
      if due[..done].has(other) {
        identical(db.rulings.row(other), some(Private(other.1, ruling)))
      } else {
        identical(db.rulings.row(other), (old db).rulings.row(other))
      }
    }

    db.rulings.put(key, Private(key.1, ruling))
  }

  Tally { dismissed: due.size, waiting: waiting.size - due.size }
}

fn waiting_roster_concerns(db: State, user: User) -> List<ConcernKey> {
  claim if succeeds {
    every key: ConcernKey {
      result.has(key)
        == (concern_rules.cause_at(db, key) == :rostered_while_open and db.rulings.row(key) is none)
    }
  }

  waiting = concerns.waiting(db)
  var found = List<ConcernKey>()
  for done, key in waiting {
    invariant every other: ConcernKey {
      found.has(other)
        == (waiting[..done].has(other)
          and concern_rules.cause_at(db, other) == :rostered_while_open)
    }

    if concerns.get(db, user, key).cause.is_roster_concern() { found.push(key) }
  }

  found
}
