// Each crew member's roster, which says when they're on duty or away.
import calls
import time
import server/backend { Tx, User }
import ../share/roster_terms { Kind, Span, longest_span_days }
import ./access
import ./audit/mistaken_entry
import ./concerns
import ./doubt
import ./names
import ./roster_entry { RosterEntry, Withdrawal }
import ./stamp { Stamp }
import ./state { State }

pub data Signed { by: Text, at: Moment }

pub data ShownEntry {
  key id: Text,
  span: Span,
  is_over: Bool,
  added: Signed,
  withdrawn: Signed?,
  is_mistake: Bool,
  may_withdraw: Bool,
}

// `may_add` has the kinds of entry that the reader may add.
pub data Roster { entries: List<ShownEntry>, may_add: List<Kind>, may_mark_mistakes: Bool }

// Those that are current or coming are first, with the soonest at the top. The rest are latest
// first.
pub fn of_person(db: State, user: User, crew_id: Text, now: Moment) -> Roster {
  entries = access.roster(db, user, crew_id).map(((id, entry)) => ShownEntry {
    id,
    span: entry.span,
    is_over: entry.span.ends <= now,
    added: signed(db, entry.added),
    withdrawn: entry.withdrawal.map(it => signed(db, it.stamp)),
    is_mistake: entry.withdrawal?.is_mistake == true,
    may_withdraw: entry.stands() and access.may_withdraw(db, user.id, user.role, entry),
  })

  Roster {
    entries: entries.sorted_by(it => {
      from_now = it.span.starts - now
      if it.is_over or it.withdrawn is not none { (1, -from_now) } else { (0, from_now) }
    }),
    may_add: Kind.all.filter(kind => access.may_add(db, user.id, user.role, crew_id, kind)),
    may_mark_mistakes: access.may(user.role, :supervise),
  }
}

fn signed(db: State, stamp: Stamp) -> Signed {
  Signed { by: names.who_did(db, stamp), at: stamp.at }
}

// The times are in UTC.
pub data NewEntry {
  kind: Kind,
  start_day: time.Date,
  start_time: time.TimeOfDay,
  end_day: time.Date,
  end_time: time.TimeOfDay,
}

export mutation add(edit db: State, edit tx: Tx, crew_id: Text, form: NewEntry) -> Text {
  if not access.may_add(db, tx.user_id, tx.role, crew_id, form.kind) {
    fail calls.forbidden("Only a supervisor can do that.")
  }

  if not db.crew.has(crew_id) { fail calls.not_found("There's no such crew member.") }
  span = span_from(form)
  if not access.may(tx.role, :supervise)
      and db.plans_held_by(crew_id, span.starts).first_where(plan => span.overlaps(plan))
        is some(held) {
    fail calls.invalid("That overlaps trip {held.number}, which you hold. Ring the desk.")
  }

  insert_all(edit db, edit tx, [(crew_id, span)])[0]
}

// Makes a new version of the rosters, with an entry for each crew id and span. Returns their ids.
pub fn insert_all(edit db: State, edit tx: Tx, rows: [(Text, Span)]) -> List<Text> {
  db.roster_version += 1
  var ids = List<Text>()
  for (crew_id, span) in rows {
    id = tx.new_id()
    db.entries.insert(id, RosterEntry {
      crew_id,
      span,
      added: Stamp(db, tx),
      version: db.roster_version,
      is_own: access.is_account_of(db, tx.user_id, crew_id),
    })

    ids.push(id)
  }

  ids
}

pub fn span_from(form: NewEntry) -> Span {
  if [form.start_time, form.end_time].any(it => it.second != 0 or it.ms != 0) {
    fail calls.invalid("Give the times to the minute.")
  }

  (starts, ends) = (form.start_day.at(form.start_time), form.end_day.at(form.end_time))
  if ends <= starts {
    fail calls.invalid("The end has to be after the start.", field: "end_time")
  }

  if ends - starts > 24h * longest_span_days {
    fail calls.invalid("An entry can't last over {longest_span_days} days.", field: "end_day")
  }

  Span { kind: form.kind, starts, ends }
}

// Only a mistake affects earlier awards.
export mutation withdraw(edit db: State, edit tx: Tx, id: Text, is_mistake: Bool = false) {
  claim if succeeds { doubt.flags_the_mistaken(old db, db, id, Stamp(db, tx)) }
  claim if succeeds { db.entries.row(id)?.withdrawal?.is_mistake == is_mistake }
  claim if not is_mistake { identical(db.concerns, (old db).concerns) }

  entry = access.entry_to_withdraw(db, tx, id)
  if is_mistake { access.permit(tx.role, :supervise) }
  if not entry.stands() { fail calls.invalid("This entry has already been withdrawn.") }
  db.roster_version += 1
  withdrawal = Withdrawal { stamp: Stamp(db, tx), version: db.roster_version, is_mistake }
  db.entries.put(id, RosterEntry { ..entry, withdrawal })
  if is_mistake {
    concerns.raise(edit db, edit tx, mistaken_entry.missed_by_mistake(db, entry))
  }
}
