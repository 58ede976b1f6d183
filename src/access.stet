// Who may do what. Queries and mutations ask these functions, and don't test the user themselves.
import calls
import server/backend { Tx, User }
import server/private_rows { Private }
import ../share/crew_terms { Phone, Record }
import ../share/roster_terms { Kind }
import ./crew_member { CrewMember }
import ./roles { Role }
import ./roster_entry { RosterEntry }
import ./state { State }
import ./trip { Trip }

pub type Permission = work_the_desk | supervise

pub fn may(rank: Int, permission: Permission) -> Bool {
  match permission {
    :work_the_desk => rank >= Role.scheduler.rank()
    :supervise => rank >= Role.supervisor.rank()
  }
}

// A query passes `user.role`. A mutation passes `tx.role`, which is what the store's rules see.
pub fn permit(rank: Int, permission: Permission) {
  if may(rank, permission) { return }
  fail calls.forbidden(match permission {
    :work_the_desk => "Only the crew desk can do that."
    :supervise => "Only a supervisor can do that."
  })
}

pub fn crew_member(db: State, rank: Int, id: Str, permission: Permission) -> CrewMember {
  permit(rank, permission)
  db.crew.get(id) else fail calls.not_found("There's no such crew member.")
}

pub fn phone(db: State, rank: Int, crew_id: Str) -> Phone {
  claim if succeeds { rank >= Role.scheduler.rank() }

  permit(rank, :work_the_desk)
  stored = db.phones.get(crew_id) else panic("every crew member has a phone")
  stored.read(private_rows.read_as(crew_id)) else panic("a phone is saved under its owner")
}

pub fn trip(db: State, rank: Int, id: Str) -> Trip {
  permit(rank, :work_the_desk)
  db.trips.get(id) else fail calls.not_found("There's no such trip.")
}

pub fn is_account_of(db: State, account_id: Str, crew_id: Str) -> Bool {
  db.crew_accounts.get(account_id) == crew_id
}

// Lets in the desk, and the crew member themselves.
fn permit_about(db: State, account_id: Str, rank: Int, crew_id: Str) {
  if not may(rank, :work_the_desk) and not is_account_of(db, account_id, crew_id) {
    fail calls.forbidden("That's another crew member's record.")
  }
}

pub fn own_record(db: State, user: User, crew_id: Str) -> Record {
  permit_about(db, user.id, user.role, crew_id)
  db.crew.get(crew_id)?.record else fail calls.not_found("There's no such crew member.")
}

// Gives each entry with its id.
pub fn roster(db: State, user: User, crew_id: Text) -> List<(Text, RosterEntry)> {
  claim if succeeds {
    every (_, entry) in result {
      user.role >= Role.scheduler.rank() or db.crew_accounts.row(user.id) == entry.crew_id
    }
  }

  permit_about(db, user.id, user.role, crew_id)
  db.entries.all_by(it => it.ends).under(crew_id).to_list()
}

pub fn may_add(db: State, account_id: Str, rank: Int, crew_id: Str, kind: Kind) -> Bool {
  may(rank, :supervise) or (kind is :away and is_account_of(db, account_id, crew_id))
}

pub fn may_withdraw(db: State, account_id: Str, rank: Int, entry: RosterEntry) -> Bool {
  may(rank, :supervise)
    or (entry.is_own and may_add(db, account_id, rank, entry.crew_id, entry.span.kind))
}

pub fn entry_to_withdraw(db: State, tx: Tx, id: Str) -> RosterEntry {
  if db.entries.get(id) is some(entry) {
    if may_withdraw(db, tx.user_id, tx.role, entry) { return entry }
    if may(tx.role, :work_the_desk) or is_account_of(db, tx.user_id, entry.crew_id) {
      fail calls.forbidden("Only a supervisor can do that.")
    }
  }

  fail calls.not_found("There's no such entry.")
}

// Opens a concern or a ruling.
pub fn concern_row<T: Copy + Owned>(db: State, user: User, stored: Private<T>) -> T {
  claim if succeeds {
    user.role >= Role.scheduler.rank() or db.crew_accounts.row(user.id) == stored.owner
  }

  permit_about(db, user.id, user.role, stored.owner)
  stored.read(private_rows.read_as(stored.owner)) else panic("that's its owner")
}

// Says whether an account is that of a trip's winner, or of the person that a concern is for.
pub fn is_party_to(db: State, account_id: Str, trip_id: Str, crew_id: Str) -> Bool {
  own_id = db.crew_accounts.get(account_id) else return false
  own_id == crew_id or db.trips.read(trip_id, trip => trip.award?.winner.id == own_id) == true
}

// The desk can record anyone's complaint, but a crew member can only question a trip that they see.
pub fn trip_to_question(db: State, tx: Tx, trip_id: Str, crew_id: Str) -> Trip {
  permit_about(db, tx.user_id, tx.role, crew_id)
  if not db.crew.has(crew_id) { fail calls.not_found("There's no such crew member.") }
  if db.trips.get(trip_id) is some(found)
      and (may(tx.role, :work_the_desk) or db.involves(trip_id, found, crew_id)) {
    return found
  }

  fail calls.not_found("There's no such trip.")
}
