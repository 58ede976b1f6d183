// Feeds call_order.stet from what's saved.
import ../share/call_terms { Line }
import ../share/trip_terms { Plan }
import ./call_order { Candidate }
import ./state { State }
import ./trip { Trip }

pub fn call_list(db: State, trip: Trip, now: Moment) -> List<Line> {
  call_order.call_list(candidates(db, trip.plan), trip.plan, trip.calls, now)
}

fn candidates(db: State, plan: Plan) -> List<Candidate> {
  clashes = db.trips_overlapping(plan)
  db.crew.all().to_list().map(((id, member)) => Candidate {
    id,
    record: member.record,
    booked_on: clashes.first_where(((_, other)) => other.is_held_by(id))?.1.plan.number,
  })
}
