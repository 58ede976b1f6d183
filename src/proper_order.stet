// What the brief means by a fair award, said as plainly as it can be. The store checks each award
// against this. Keep it apart from call_order.stet, so that one slip can't change both.
import time
import ../share/crew_terms { Record }
import ../share/trip_terms { Plan }
import ./state { State }
import ./trip { Call, Trip }

pub fn allows_award(db: State, trip: Trip, crew_id: Str, now: Moment) -> Bool {
  winner = db.crew.get(crew_id) else return false
  now < trip.plan.starts
    and is_fit_for(winner.record, trip.plan)
    and has_accepted(trip.calls, crew_id)
    and eligible_seniors(db, trip.plan, winner.record).all(id => has_had_turn(trip.calls, id, now))
}

pub fn allows_call(db: State, trip: Trip, call: Call) -> Bool {
  if call.outcome is :message(reply_by) and reply_by != call.stamp.at + 1m * db.reply_minutes {
    return false
  }

  member = db.crew.get(call.crew_id) else return false
  has_been_rung(trip.calls, call.crew_id)
    or eligible_seniors(db, trip.plan, member.record).all(id => has_been_rung(trip.calls, id))
}

spec fn is_eligible_senior(db: State, plan: Plan, junior: Record, id: Text) -> Bool {
  db.crew.row(id) is some(member)
    and is_senior(member.record, junior)
    and is_fit_for(member.record, plan)
    and not db.is_booked(id, plan)
}

// Returns their ids.
pub fn eligible_seniors(db: State, plan: Plan, junior: Record) -> List<Text> {
  claim every id in result { is_eligible_senior(db, plan, junior, id) }
  claim every id: Text {
    if is_eligible_senior(db, plan, junior, id) { result.has(id) }
  }

  clashes = db.trips_overlapping(plan)
  db.crew.all().keys().filter(id => {
    db.crew.get(id) is some(member)
      and is_senior(member.record, junior)
      and is_fit_for(member.record, plan)
      and not clashes.any(((_, other)) => other.is_held_by(id))
  })
}

pub fn is_double_booked(db: State, id: Str, trip: Trip) -> Bool {
  award = trip.award else return false
  trip.cancellation is none and db.trips_overlapping(trip.plan)
    .any(((other_id, other)) => { other_id != id and other.is_held_by(award.winner.id) })
}

pub fn has_twin(db: State, id: Str, trip: Trip) -> Bool {
  db.trips_overlapping(trip.plan)
    .any(((other_id, other)) => { other_id != id and trip.is_same_seat(other) })
}

pub fn is_senior(one: Record, other: Record) -> Bool {
  (hired, other_hired) = (one.hired.day_number(), other.hired.day_number())
  hired < other_hired or (hired == other_hired and one.number < other.number)
}

// To be eligible, they also have to be free of any trip that overlaps this one.
pub fn is_fit_for(record: Record, plan: Plan) -> Bool {
  record.position == plan.position
    and record.availability is :volunteering
    and record.qualifications.first_where(it => it.aircraft == plan.aircraft) is some(held)
    and (held.valid_through else time.date(plan.ends)) >= time.date(plan.ends)
}

pub fn has_been_rung(calls: [Call], crew_id: Str) -> Bool {
  calls.last_where(call => call.crew_id == crew_id) is some(latest) and latest.outcome is not :reset
}

// Says whether they have declined, or used up their reply time. Only their latest call counts.
pub fn has_had_turn(calls: [Call], crew_id: Str, now: Moment) -> Bool {
  latest = calls.last_where(call => call.crew_id == crew_id) else return false
  latest.outcome is :declined or (latest.outcome is :message(reply_by) and reply_by <= now)
}

pub fn has_accepted(calls: [Call], crew_id: Str) -> Bool {
  calls.last_where(call => call.crew_id == crew_id) is some(latest) and latest.outcome is :accepted
}
