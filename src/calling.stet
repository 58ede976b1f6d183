// Logging what happened on the phone.
import calls { Seen }
import server/backend { Tx }
import ../share/call_terms { Choice, Line, Outcome, Step }
import ../share/trip_terms { Note }
import ../share/utc
import ../share/wording
import ./access
import ./call_order
import ./proper_order
import ./lineup
import ./names
import ./stamp { Stamp }
import ./state { State }
import ./trip { Call, Trip }

// One person's place on one trip, as the scheduler saw it. The count tells them if a colleague has
// logged a call for the same person meanwhile.
pub data Turn { trip_id: Text, crew_id: Text, calls_logged: Int }

pub fn turn_of(trip_id: Str, trip: Trip, crew_id: Str) -> Turn {
  Turn { trip_id, crew_id, calls_logged: trip.calls.count(call => call.crew_id == crew_id) }
}

// What may be logged for someone now. The page offers just these. Once they've been rung, their
// answer is taken even if they're no longer eligible, since the audit goes by it.
pub fn choices(trip: Trip, crew_id: Text, step: Step) -> List<Choice> {
  claim result.is_empty()
    == not (proper_order.has_been_rung(trip.calls, crew_id) or step == :ring(crew_id))

  match trip.calls.last_where(call => call.crew_id == crew_id)?.outcome else :reset {
    :reset if step == :ring(crew_id) => [:message, :declined, :accepted]
    :reset => []
    :message(_) => [:declined, :accepted, :reset]
    :declined => [:accepted, :reset]
    :accepted => [:declined, :reset]
  }
}

// The choice is sent as `entry`, a name that callers rely on. Any other entry is a roster's.
export mutation log(edit db: State, edit tx: Tx, seen: Seen<Turn>, entry: Choice, note: Note = "") {
  Turn { trip_id, crew_id, .. } = seen.value
  var trip = access.trip(db, tx.role, trip_id)
  check_open(db, trip, tx.now)
  lines = lineup.call_list(db, trip, tx.now)
  line = line_of(lines + lineup.dropped(db, trip, tx.now), crew_id)
  seen.check_unchanged(
    turn_of(trip_id, trip, crew_id),
    message: "Someone else has just logged a call for {line.name}. Check it, and then try again.",
  )

  step = call_order.next_step(lines)
  if not choices(trip, crew_id, step).has(entry) {
    fail calls.invalid(why_not(line, step, lines, tx.now))
  }

  if entry is :reset and note.is_blank() {
    fail calls.invalid("Say what the mistake was.", field: "note")
  }

  outcome = outcome_of(entry, reply_by: tx.now + 1m * db.reply_minutes)
  trip.calls.push(Call {
    crew_id,
    outcome,
    note,
    stamp: Stamp(db, tx),
    roster_version: db.roster_version,
  })

  db.trips.put(trip_id, trip)
}

table outcome_of(choice: Choice, reply_by: Moment) -> Outcome {
  :message  | _ => :message(reply_by)
  :declined | _ => :declined
  :accepted | _ => :accepted
  :reset    | _ => :reset
}

pub fn line_of(lines: [Line], crew_id: Str) -> Line {
  lines.first_where(line => line.id == crew_id)
    else fail calls.invalid("That person isn't on this trip's call list.")
}

pub fn check_open(db: State, trip: Trip, now: Moment) {
  if trip.cancellation is not none { fail calls.invalid("This trip has been canceled.") }
  if trip.award is some(award) {
    by = names.who_did(db, award.stamp)
    fail calls.invalid("This trip has already been awarded to {award.winner.name}, by {by}.")
  }

  if now >= trip.plan.starts {
    fail calls.invalid("It's too late, since this trip reported at {utc.soon(trip.plan.starts)}.")
  }
}

fn why_not(line: Line, step: Step, lines: [Line], now: Moment) -> Text {
  match line.standing {
    :to_ring => "It isn't {line.name}'s turn. {wording.step(step, lines, now)}."
    :barred(bar) => "{line.name} isn't eligible for this trip. {wording.bar(bar)}."
    else => "That's already been logged for {line.name}."
  }
}
