// All that the desk sees of one trip.
import server/backend { Now, User }
import ../share/call_terms { Choice, Line, Step }
import ../share/concern_terms { Verdict }
import ../share/trip_terms { Plan, Status }
import ../share/utc
import ../share/wording
import ./access
import ./call_order
import ./calling { Turn }
import ./concerns
import ./lineup
import ./names
import ./stamp { Stamp }
import ./state { State }
import ./trip { Trip }

pub data Row { key id: Text, line: Line, phone: Text, turn: Turn, choices: List<Choice> }

// The call list of a trip that's still open. `dropped` has those who came off it after being rung.
// `own_calls` counts the calls that the reader has logged, and `other_calls` the rest.
pub data Calling {
  step: Step,
  rows: List<Row>,
  dropped: List<Row>,
  reply_minutes: Int,
  own_calls: Int,
  other_calls: Int,
}

// The top of the call list, as it stood when the trip was awarded.
pub data Awarded {
  winner: Line,
  skipped: List<Line>,
  at: Moment,
  by: Text,
  concerns: List<concerns.Shown>,
  verdict: Verdict,
  may_rule: Bool,
}

pub data Event { at: Moment, by: Text, what: Text, note: Text = "" }

// `log` is newest first. `now` is the server's time, so that a wrong clock on the scheduler's
// computer can't mislead them.
pub data Sheet {
  id: Text,
  plan: Plan,
  status: Status,
  calling: Calling?,
  award: Awarded?,
  log: List<Event>,
  now: Moment,
}

export query get(user: User, db: State, now: Now, id: Text) -> Sheet {
  trip = access.trip(db, user.role, id)
  status = trip.status(now)
  Sheet {
    id,
    plan: trip.plan,
    status,
    calling: if status is :open { some(calling_for(db, user, id, trip, now)) } else { none },
    award: awarded(db, user, id, trip),
    log: log_of(db, trip),
    now,
  }
}

fn calling_for(db: State, user: User, trip_id: Str, trip: Trip, now: Moment) -> Calling {
  lines = lineup.call_list(db, trip, now)
  step = call_order.next_step(lines)
  own_calls = trip.calls.count(call => call.stamp.by == user.id)
  Calling {
    step,
    rows: rows_of(db, user, trip_id, trip, lines, step),
    dropped: rows_of(db, user, trip_id, trip, lineup.dropped(db, trip, now), step),
    reply_minutes: db.reply_minutes,
    own_calls,
    other_calls: trip.calls.size - own_calls,
  }
}

fn rows_of(
  db: State,
  user: User,
  trip_id: Str,
  trip: Trip,
  lines: [Line],
  step: Step,
) -> List<Row> {
  lines.map(line => Row {
    id: line.id,
    line,
    phone: access.phone(db, user.role, line.id),
    turn: calling.turn_of(trip_id, trip, line.id),
    choices: calling.choices(trip, line.id, step),
  })
}

fn awarded(db: State, user: User, trip_id: Str, trip: Trip) -> Awarded? {
  award = try trip.award
  raised = concerns.on_trip(db, user, trip_id)
  Awarded {
    winner: award.winner,
    skipped: award.skipped,
    at: award.stamp.at,
    by: names.who_did(db, award.stamp),
    concerns: raised,
    verdict: concerns.verdict_of(raised),
    may_rule: access.may(user.role, :supervise),
  }
}

fn log_of(db: State, trip: Trip) -> List<Event> {
  var events: List<Event> = [event(db, trip.opened, "Trip opened", note: opening_note(trip))]
  for call in trip.calls {
    what = "{db.crew_name(call.crew_id)}: {wording.outcome(call.outcome, call.stamp.at)}"
    events.push(event(db, call.stamp, what, note: call.note))
  }

  if trip.award is some(award) {
    events.push(event(db, award.stamp, "Awarded to {award.winner.name}"))
  }

  if trip.cancellation is some(canceled) {
    events.push(event(db, canceled.stamp, "Trip canceled", note: canceled.reason))
  }

  events.reversed()
}

// This explains a doubt about an edit that's older than the trip.
fn opening_note(trip: Trip) -> Text {
  since = trip.first_opened else return ""
  "It replaces a canceled trip, so it counts as open since {utc.full(since)}."
}

fn event(db: State, stamp: Stamp, what: Str, note: Str = "") -> Event {
  Event { at: stamp.at, by: names.who_did(db, stamp), what, note }
}
