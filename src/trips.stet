// Opening a trip, and canceling one. A trip can't be edited, since people have answered for the
// details that they were given.
import calls { Seen }
import time
import server/backend { Tx, User }
import ../share/codes { Code }
import ../share/crew_terms { Position }
import ../share/trip_terms { Note, Plan, Reason, RestHours, Route, Status }
import ../share/utc
import ./access
import ./doubt
import ./stamp { Stamp }
import ./state { State }
import ./trip { Cancellation, Trip, is_same_trip }

// The times are in UTC.
pub data NewTrip {
  number: Code,
  route: Route,
  aircraft: Text,
  position: Position,
  start_day: time.Date,
  start_time: time.TimeOfDay,
  end_day: time.Date,
  end_time: time.TimeOfDay,
  note: Note = "",
}

// A longer one is a slip in the date, and would keep its crew member off every other trip.
const longest_trip_days = 31

export mutation open(edit db: State, edit tx: Tx, form: NewTrip) -> Text {
  access.permit(tx.role, :work_the_desk)
  if not db.fleet.has(form.aircraft) {
    fail calls.invalid("That aircraft isn't in the fleet.", field: "aircraft")
  }

  var trip = Trip {
    plan: plan_from(form, db.rest_hours, tx.now),
    opened: Stamp(db, tx),
    roster_version: db.roster_version,
  }

  clashes = db.trips_overlapping(trip.plan)
  if clashes.first_where(((_, other)) => trip.is_same_seat(other)) is some((_, other)) {
    fail calls.invalid(
      "That trip is already on the desk, reporting {utc.soon(other.plan.starts)}. For a second seat, add a suffix such as -B.",
      field: "number",
    )
  }

  if last_canceled(trip.plan, clashes) is some((replaced_id, replaced)) {
    prove doubt.is_replaced(db, replaced_id, trip.plan)
    if replaced.award is none {
      trip.first_opened = replaced.edits_count_from()
      trip.roster_version = replaced.roster_version
    }
  }

  id = tx.new_id()
  db.trips.insert(id, trip)
  id
}

// If two were canceled in the same millisecond, the ids say which was opened later.
fn last_canceled(plan: Plan, clashes: [(Text, Trip)]) -> (Text, Trip)? {
  clashes
    .filter(((_, other)) => other.cancellation is not none and is_same_trip(plan, other.plan))
    .max_by(((id, other)) => ((other.cancellation else never).stamp.at, copy id))
}

fn plan_from(form: NewTrip, rest_hours: RestHours, now: Moment) -> Plan {
  NewTrip { route, aircraft, position, note, .. } = form
  (starts, ends) = (form.start_day.at(form.start_time), form.end_day.at(form.end_time))
  if starts <= now {
    fail calls.invalid("That time has passed. It's now {utc.soon(now)}.", field: "start_time")
  }

  if ends <= starts {
    fail calls.invalid("The release has to be after the report time.", field: "end_time")
  }

  if ends - starts > 24h * longest_trip_days {
    fail calls.invalid("A trip can't last over {longest_trip_days} days.", field: "end_day")
  }

  Plan {
    number: codes.tidy(form.number),
    route,
    aircraft,
    position,
    starts,
    ends,
    note,
    rest_hours,
  }
}

// Gives the details that the form for a new trip starts from, when it's to replace an earlier one.
export query like(user: User, db: State, id: Text?) -> Plan? {
  access.permit(user.role, :work_the_desk)
  access.trip(db, user.role, try id).plan
}

// The status is here so that nobody cancels a trip without knowing that it's just been awarded.
pub data ToCancel { id: Text, status: Status }

export mutation cancel(edit db: State, edit tx: Tx, seen: Seen<ToCancel>, reason: Reason) {
  id = seen.value.id
  var trip = access.trip(db, tx.role, id)
  if trip.cancellation is not none { fail calls.invalid("This trip has already been canceled.") }
  if trip.plan.ends <= tx.now {
    fail calls.invalid("This trip is over, so it can't be canceled.")
  }

  seen.check_unchanged(ToCancel { id, status: trip.status(tx.now) })
  trip.cancellation = Cancellation { reason, stamp: Stamp(db, tx) }
  db.trips.put(id, trip)
}
