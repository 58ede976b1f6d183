// Feeds call_order.stet from what's saved.
import ../share/call_terms { Line }
import ../share/trip_terms { Plan }
import ./call_order { Candidate }
import ./proper_order
import ./state { State }
import ./trip { Trip }

pub fn call_list(db: State, trip: Trip, now: Moment) -> List<Line> {
  // Each line tells the truth about its crew member, and nobody who could fly the trip is left out.
  claim every line in result { is_true_of(line, db, trip, now) }
  claim every id: Text {
    if db.crew.row(id) is some(member) and proper_order.is_fit_for(member.record, trip.plan) {
      any line in result { line.id == id }
    }
  }

  call_order.call_list(candidates(db, trip.plan), trip.plan, trip.calls, now)
}

pub spec fn is_true_of(line: Line, db: State, trip: Trip, now: Moment) -> Bool {
  member = db.crew.row(line.id) else return false
  is_eligible =
    proper_order.is_fit_for(member.record, trip.plan) and not db.is_booked(line.id, trip.plan)
  line.seniority() == member.record.seniority()
    and (line.standing is :barred(_)) == not is_eligible
    and if is_eligible {
      (line.standing is :to_ring) == not proper_order.has_been_rung(trip.calls, line.id)
        and (line.standing is :accepted(_)) == proper_order.has_accepted(trip.calls, line.id)
        and line.standing.holds_place() == not proper_order.has_had_turn(trip.calls, line.id, now)
    }
}

fn candidates(db: State, plan: Plan) -> List<Candidate> {
  claim every it in result {
    db.crew.row(it.id)?.record == it.record
      and (it.booked_on is not none) == db.is_booked(it.id, plan)
  }

  claim every id: Text {
    if db.crew.row(id) is not none {
      any it in result { it.id == id }
    }
  }

  clashes = db.trips_overlapping(plan)
  db.crew.all().to_list().map(((id, member)) => Candidate {
    id,
    record: member.record,
    booked_on: clashes.first_where(((_, other)) => other.is_held_by(id))?.1.plan.number,
  })
}
