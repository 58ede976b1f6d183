// What the brief means by a fair award, said as plainly as it can be. The store checks each award
// against this. Keep it apart from call_order.stet, so that one slip can't change both.
import time
import ../share/crew_terms { Record }
import ../share/roster_terms { Span }
import ../share/trip_terms { Plan, rested_by }
import ./state { State }
import ./trip { Call, Trip }

pub fn allows_award(db: State, trip: Trip, crew_id: Str, now: Moment) -> Bool {
  winner = db.crew.get(crew_id) else return false
  now < trip.plan.starts
    and is_fit_for(winner.record, trip.plan)
    and has_accepted(trip.calls, crew_id)
    and eligible_seniors(db, trip.plan, winner.record).all(id => has_had_turn(trip.calls, id, now))
}

pub fn allows_call(db: State, trip: Trip, call: Call) -> Bool {
  if call.outcome is :message(reply_by) and reply_by != call.stamp.at + 1m * db.reply_minutes {
    return false
  }

  member = db.crew.get(call.crew_id) else return false
  has_been_rung(trip.calls, call.crew_id)
    or eligible_seniors(db, trip.plan, member.record).all(id => has_been_rung(trip.calls, id))
}

spec fn is_eligible_senior(db: State, plan: Plan, junior: Record, id: Text) -> Bool {
  db.crew.row(id) is some(member)
    and is_senior(member.record, junior)
    and is_fit_for(member.record, plan)
    and not is_ruled_out(db, id, plan)
}

// Returns their ids.
pub fn eligible_seniors(db: State, plan: Plan, junior: Record) -> List<Text> {
  claim every id in result { is_eligible_senior(db, plan, junior, id) }
  claim every id: Text {
    if is_eligible_senior(db, plan, junior, id) { result.has(id) }
  }

  db.crew.all().keys().filter(id => {
    db.crew.get(id) is some(member)
      and is_senior(member.record, junior)
      and is_fit_for(member.record, plan)
      and is_free(db, id, plan)
  })
}

pub spec fn is_ruled_out(db: State, id: Text, plan: Plan) -> Bool {
  is_booked(db, id, plan) or is_rostered(db, id, plan)
}

pub spec fn is_booked(db: State, id: Text, plan: Plan) -> Bool {
  any held: Plan { db.holds(id, held) and are_too_close(held, plan) }
}

pub spec fn is_rostered(db: State, id: Text, plan: Plan) -> Bool {
  any span: Span { db.has_standing(id, span) and rules_out(span, plan) }
}

pub fn is_free(db: State, id: Text, plan: Plan) -> Bool {
  claim result == not is_ruled_out(db, id, plan)

  since = rested_by(plan.starts)
  not db.plans_held_by(id, since).any(held => are_too_close(held, plan))
    and not db.standing_spans(id, since).any(span => rules_out(span, plan))
}

// The same, for a trip that they've just been awarded.
pub fn is_free_apart_from_it(db: State, id: Text, plan: Plan) -> Bool {
  claim result
    == (not is_rostered(db, id, plan) and every held: Plan {
      if db.holds(id, held) and held != plan { not are_too_close(held, plan) }
    })

  since = rested_by(plan.starts)
  not db.plans_held_by(id, since).any(held => held != plan and are_too_close(held, plan))
    and not db.standing_spans(id, since).any(span => rules_out(span, plan))
}

// Whoever passes that test is never in two places at once, and gets all the rest that each trip
// promises. This doesn't go by the two definitions below, so that a slip in them would show.
pub proof fn the_free_are_rested(db: State, id: Text, plan: Plan) {
  require is_free_apart_from_it(db, id, plan)
  claim every span: Span {
    if db.has_standing(id, span) {
      time_between = max(plan.starts - span.ends, span.starts - plan.ends)
      time_between >= 0h and (span.kind is :away or time_between >= 1h * plan.rest_hours)
    }
  }

  claim every held: Plan {
    if db.holds(id, held) and held != plan {
      time_between = max(plan.starts - held.ends, held.starts - plan.ends)
      time_between >= 1h * plan.rest_hours and time_between >= 1h * held.rest_hours
    }
  }
}

// An entry rules out a trip if it overlaps it, or for a Duty, the rest on either side of it.
pub fn rules_out(span: Span, plan: Plan) -> Bool {
  rest = if span.kind is :duty { 1h * plan.rest_hours } else { 0h }
  span.starts < plan.ends + rest and plan.starts - rest < span.ends
}

// Between two trips, the longer of their rests applies.
pub fn are_too_close(one: Plan, other: Plan) -> Bool {
  rest = 1h * max(one.rest_hours, other.rest_hours)
  one.starts < other.ends + rest and other.starts < one.ends + rest
}

pub fn is_double_booked(db: State, id: Str, trip: Trip) -> Bool {
  award = trip.award else return false
  trip.cancellation is none and db.trips_overlapping(trip.plan)
    .any(((other_id, other)) => { other_id != id and other.is_held_by(award.winner.id) })
}

pub fn has_twin(db: State, id: Str, trip: Trip) -> Bool {
  db.trips_overlapping(trip.plan)
    .any(((other_id, other)) => { other_id != id and trip.is_same_seat(other) })
}

pub fn is_senior(one: Record, other: Record) -> Bool {
  (hired, other_hired) = (one.hired.day_number(), other.hired.day_number())
  hired < other_hired or (hired == other_hired and one.number < other.number)
}

// To be eligible, they also have to be free.
pub fn is_fit_for(record: Record, plan: Plan) -> Bool {
  record.position == plan.position
    and record.availability is :volunteering
    and record.qualifications.first_where(it => it.aircraft == plan.aircraft) is some(held)
    and (held.valid_through else time.date(plan.ends)) >= time.date(plan.ends)
}

pub fn has_been_rung(calls: [Call], crew_id: Str) -> Bool {
  calls.last_where(call => call.crew_id == crew_id) is some(latest) and latest.outcome is not :reset
}

// Says whether they have declined, or used up their reply time. Only their latest call counts.
pub fn has_had_turn(calls: [Call], crew_id: Str, now: Moment) -> Bool {
  latest = calls.last_where(call => call.crew_id == crew_id) else return false
  latest.outcome is :declined or (latest.outcome is :message(reply_by) and reply_by <= now)
}

pub fn has_accepted(calls: [Call], crew_id: Str) -> Bool {
  calls.last_where(call => call.crew_id == crew_id) is some(latest) and latest.outcome is :accepted
}
