// Feeds call_order.stet from what's saved.
import ../share/call_terms { Line }
import ./call_order { Candidate }
import ./state { State }
import ./trip { Trip }

pub fn call_list(db: State, trip: Trip, now: Moment) -> List<Line> {
  candidates =
    db.crew.all().to_list().map(((id, member)) => Candidate { id, record: member.record })
  call_order.call_list(candidates, trip.plan, trip.calls, now)
}
