// The crew list, which supervisors keep and schedulers read.
import calls { Edit }
import time
import server/backend { Tx, User }
import server/private_rows { Private }
import ../share/crew_terms { Phone, Record }
import ./access
import ./audit/correction
import ./concern { ConcernKey, Miss }
import ./concerns
import ./crew_member { Revision }
import ./doubt
import ./stamp { Stamp }
import ./state { State }

pub data Details { record: Record, phone: Phone }

// `rank` counts from 1 within their position. Someone who has left has none.
pub data Listed { key id: Text, rank: Int?, record: Record, phone: Text }

// Gives each position in turn, with its most senior member first.
export query list(user: User, db: State) -> List<Listed> {
  access.permit(user.role, :work_the_desk)
  var everyone = db.crew.all().map(row => (row.key(), row.read(member => copy member.record)))
  everyone.sort_by(((_, record)) => {
    (record.availability is :left, Int(record.position), record.seniority())
  })

  var listed = List<Listed>(), counts = Map<Int, Int>()
  for (id, record) in everyone {
    edit count = counts.get_or_insert(Int(record.position), 0)
    count += 1
    rank = if record.availability is :left { none } else { some(count) }
    listed.push(Listed { id, rank, record, phone: access.phone(db, user.role, id) })
  }

  listed
}

export query details(user: User, db: State, id: Text) -> Details {
  Details {
    record: access.crew_member(db, user.role, id, :work_the_desk).record,
    phone: access.phone(db, user.role, id),
  }
}

// `true_since` is for someone who should have been on the list from an earlier day.
export mutation add(
  edit db: State,
  edit tx: Tx,
  details: Details,
  true_since: time.Date? = none,
) -> Text {
  access.permit(tx.role, :supervise)
  id = tx.new_id()
  revision = Revision { record: details.record, stamp: Stamp(db, tx), true_since }
  save(edit db, edit tx, id, revision, details.phone)
  id
}

// `true_since` is for an edit that mends a mistake. It backdates what the edit changes, or with
// `is_whole` the whole record.
export mutation update(
  edit db: State,
  edit tx: Tx,
  id: Text,
  change: Edit<Details>,
  true_since: time.Date? = none,
  is_whole: Bool = false,
) -> Details {
  // A save is on record with the day and the reach that it was given, unless it asked for nothing.
  spec asks_to_backdate = true_since is not none or is_whole
  claim if succeeds
      and (asks_to_backdate or not identical(db.crew.row(id), (old db).crew.row(id))) {
    db.crew.row(id) is some(member)
      and crew_member.is_revised((old db).crew.row(id), member, Stamp(db, tx))
      and member.history.last()?.true_since == true_since
      and member.backdates_whole_record(member.history.size - 1) == is_whole
  }

  claim if succeeds and is_whole { true_since is not none }

  record = access.crew_member(db, tx.role, id, :supervise).record
  saved = Details { record, phone: access.phone(db, tx.role, id) }
  var details = change.over(saved)
  if details.record.is_same_as(saved.record) { details.record = saved.record }
  if is_whole and true_since is none {
    fail calls.invalid(
      "Say since when the whole record has been true, or untick the box.",
      field: "true_since",
    )
  }

  if details == saved and not is_whole {
    if true_since is none { return saved }
    fail calls.invalid(
      "This changes nothing, so there's nothing to backdate. If it's a correction, it may have been saved already, so check their history.",
      field: "true_since",
    )
  }

  has_new_phone = details.phone != saved.phone
  revision = Revision {
    record: details.record,
    stamp: Stamp(db, tx),
    true_since,
    has_new_phone,
    is_whole,
  }

  save(edit db, edit tx, id, revision, details.phone)
  details
}

// A backdated revision also raises a concern for each award that it newly shows to have missed
// someone, or to have gone to someone who wasn't eligible.
fn save(edit db: State, edit tx: Tx, id: Text, revision: Revision, phone: Phone) {
  claim if succeeds { doubt.flags_the_missed(old db, db, Stamp(db, tx)) }
  claim if succeeds { doubt.flags_the_runners_up(old db, db, Stamp(db, tx)) }
  claim if succeeds { doubt.flags_the_displaced(old db, db, Stamp(db, tx)) }
  claim if succeeds { doubt.adds_no_complaint(old db, db, Stamp(db, tx)) }

  // The rest is what the other rules' proofs need.
  claim identical(db, State { ..old db, crew: db.crew, phones: db.phones, concerns: db.concerns })
  claim Stamp(db, tx) == Stamp(old db, old tx) and tx.role == (old tx).role
  claim db.crew.differs_only_at((old db).crew, id)
  claim if succeeds {
    crew_member.is_revised((old db).crew.row(id), db.crew.row(id), revision.stamp)
  }

  claim if succeeds { db.crew.row(id)?.record == revision.record }
  claim if succeeds { db.crew.row(id)?.history.last() == revision }
  claim if succeeds { revision.record.hired.year >= earliest_hire_year }

  claim every key: ConcernKey {
    identical(db.concerns.row(key), (old db).concerns.row(key))
      or db.crew.row(key.1) is not none
        and db.trips.row(key.0)?.award is some(award)
        and award.winner.id != key.1
  }

  check_record(db, id, revision.record, tx.now)
  if revision.true_since is some(day) and day > time.date(tx.now) {
    fail calls.invalid("A correction can't begin in the future.", field: "true_since")
  }

  flags = correction.add_revision(edit db, id, revision)
  spec revised = db
  db.phones.put(id, Private(id, phone))
  concerns.raise(edit db, edit tx, flags)
  prove every miss: Miss {
    doubt.comes_to_light(old db, db, miss) == doubt.comes_to_light(old db, revised, miss)
      and doubt.has_lost_out(old db, db, miss) == doubt.has_lost_out(old db, revised, miss)
  }
}

// An earlier one is a slip, and would put that person ahead of everyone.
pub const earliest_hire_year = 1950

pub fn check_record(db: State, id: Str, record: Record, now: Moment) {
  claim if succeeds { record.hired.year >= earliest_hire_year }

  if db.crew.find(it => it.number, record.number) is some((other_id, other)) and other_id != id {
    fail calls.invalid("{other.record.name} already has employee number {record.number}.")
  }

  if record.hired > time.date(now) { fail calls.invalid("The hire date can't be in the future.") }
  if record.hired.year < earliest_hire_year {
    fail calls.invalid("The hire date can't be before {earliest_hire_year}. Check the year.")
  }

  for held in record.qualifications {
    if not db.fleet.has(held.aircraft) {
      fail calls.invalid("The {held.aircraft} isn't in the fleet, so take that qualification off.")
    }

    if record.qualifications.count(other => other.aircraft == held.aircraft) > 1 {
      fail calls.invalid("The {held.aircraft} qualification is listed twice.")
    }
  }
}
