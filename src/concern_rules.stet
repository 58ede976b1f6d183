// The rules in `State.rules` for concerns and rulings. They look inside private rows, so
// main.stet lets nothing else call them.
import server/private_rows { Private }
import server/saved_state { Tx }
import ../share/concern_terms { Cause }
import ./access
import ./concern { Concern, ConcernKey }
import ./doubt
import ./stamp { Stamp }
import ./state { State }

pub fn check(before: State, after: State, edit tx: Tx, stamp: Stamp) {
  concerns_stay =
    tx.keeps_rule("a concern or a ruling is never changed", keeps_old_ones(before, after))
  proved require concerns_stay

  concerns_fit = tx.keeps_rule(
    "a concern is about an award that went to someone else",
    are_about_lost_trips(before, after),
  )
  proved require concerns_fit

  raised_by_right = tx.keeps_rule(
    "a concern is raised by someone who may, in their own name",
    are_raised_by_right(before, after, stamp, tx.role),
  )
  proved require raised_by_right

  questioned_once = tx.keeps_rule(
    "each person questions an award once, and the desk once for them",
    repeats_no_complaint(before, after),
  )
  proved require questioned_once

  rulings_fit = tx.keeps_rule(
    "a ruling answers a concern, in its maker's name",
    rulings_answer_concerns(before, after, stamp),
  )
  proved require rulings_fit

  impartial = tx.keeps_rule(
    "nobody rules on an award that they won, or on their own concern",
    rulings_are_impartial(before, after, stamp.by),
  )
  proved require impartial
}

fn keeps_old_ones(before: State, after: State) -> Bool {
  after.concerns.all_old_rows(before.concerns, _ => false)
    and after.rulings.all_old_rows(before.rulings, _ => false)
}

fn are_about_lost_trips(before: State, after: State) -> Bool {
  after.concerns.all_changes(before.concerns, (key, _, _) => {
    (trip_id, crew_id, _) = key
    after.crew.has(crew_id)
      and after.trips.read(
        trip_id,
        trip => trip.award is some(award) and award.winner.id != crew_id,
      ) == true
  })
}

// `stamp` and `rank` are those of whoever made the change.
fn are_raised_by_right(before: State, after: State, stamp: Stamp, rank: Int) -> Bool {
  after.concerns.all_changes(before.concerns, (key, _, stored) => {
    (trip_id, crew_id, _) = key
    raised = opened(key, stored) else return false
    raised.stamp == stamp and match raised.cause {
      :complaint(_) =>
        access.may(rank, :work_the_desk) or is_their_own(before, stamp.by, trip_id, crew_id)
      :changed_while_open | :rostered_while_open => access.may(rank, :work_the_desk)
      :corrected | :corrected_but_rostered | :winner_ineligible | :mistaken_entry =>
        access.may(rank, :supervise)
    }
  })
}

// Says whether an account is this crew member's, and the trip is one that they can see.
fn is_their_own(db: State, account_id: Str, trip_id: Str, crew_id: Str) -> Bool {
  db.crew_accounts.get(account_id) == crew_id
    and db.trips.get(trip_id) is some(trip)
    and db.involves(trip_id, trip, crew_id)
}

fn repeats_no_complaint(before: State, after: State) -> Bool {
  claim if (any stamp: Stamp { doubt.adds_no_complaint(before, after, stamp) }) { result }

  after.concerns.all_changes(before.concerns, (key, _, stored) => {
    kind = complaint_kind(after, key, stored) else return true
    after.concerns.all().under((key.0, key.1)).keys().all(other => {
      other == key or complaint_kind(after, other, after.concerns.get(other)) != kind
    })
  })
}

// This is their account, they can see a trip that went to someone else, and they haven't questioned
// it from any account of theirs.
pub spec fn is_yet_to_be_heard(db: State, account_id: Text, trip_id: Text, crew_id: Text) -> Bool {
  db.crew.row(crew_id) is not none
    and is_their_own(db, account_id, trip_id, crew_id)
    and db.trips.row(trip_id)?.award is some(award)
    and award.winner.id != crew_id
    and every key: ConcernKey {
      if key.0 == trip_id and key.1 == crew_id and db.concerns.row(key) is some(stored) {
        opened(key, stored) is some(raised)
          and (raised.cause is not :complaint(_)
            or db.crew_accounts.row(raised.stamp.by) != crew_id)
      }
    }
}

pub spec fn cause_at(db: State, key: ConcernKey) -> Cause? {
  stored = db.concerns.row(key) else return none
  stored.read(private_rows.read_as(stored.owner))?.cause
}

pub spec fn complaint_at(db: State, key: ConcernKey) -> Bool? {
  complaint_kind(db, key, db.concerns.row(key))
}

// Returns whether a complaint came from an account of the person that it's for, or none if the
// concern isn't a complaint.
fn complaint_kind(db: State, key: ConcernKey, stored: Private<Concern>?) -> Bool? {
  raised = try opened(key, stored)
  if raised.cause is not :complaint(_) { return none }
  db.crew_accounts.get(raised.stamp.by) == key.1
}

fn rulings_answer_concerns(before: State, after: State, stamp: Stamp) -> Bool {
  after.rulings.all_changes(before.rulings, (key, _, stored) => {
    before.concerns.has(key) and opened(key, stored)?.stamp == stamp
  })
}

fn rulings_are_impartial(before: State, after: State, account_id: Str) -> Bool {
  judge = before.crew_accounts.get(account_id) else return true
  after.rulings.all_changes(before.rulings, (key, _, _) => {
    (trip_id, crew_id, _) = key
    judge != crew_id and after.trips.read(trip_id, trip => trip.award?.winner.id == judge) != true
  })
}

// Returns none unless the row belongs to the crew member in its key.
fn opened<T: Copy + Owned>(key: ConcernKey, stored: Private<T>?) -> T? {
  row = try stored
  copy try row.read(private_rows.read_as(key.1))
}
