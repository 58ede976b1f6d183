// Feeds call_order.stet from what's saved.
import ../share/call_terms { Line }
import ../share/trip_terms { Plan }
import ./call_order { Candidate }
import ./evidence
import ./proper_order
import ./state { State }
import ./trip { Trip }

pub fn call_list(db: State, trip: Trip, now: Moment) -> List<Line> {
  // Each line tells the truth about its crew member.
  claim every line in result { is_true_of(line, db, trip, now) }
  claim every line in result {
    evidence.is_true_line(line, db, trip, db.trips_overlapping(trip.plan), now)
  }

  // Everyone who works in the trip's position is there once, by seniority, and nobody else is.
  claim every id: Text {
    (db.crew.row(id) is some(member) and evidence.is_listed(member.record, trip.plan))
      == any line in result { line.id == id }
  }

  claim evidence.is_ranked(result)

  call_order.call_list(candidates(db, trip.plan), trip.plan, trip.calls, now)
}

// Those who were rung for a trip, and have since left the airline or moved to another position.
pub fn dropped(db: State, trip: Trip, now: Moment) -> List<Line> {
  claim every line in result {
    db.crew.row(line.id) is not none and proper_order.has_been_rung(trip.calls, line.id)
  }

  var lines = List<Line>()
  for id in Set.of(trip.calls.map(call => copy call.crew_id)) {
    invariant every line in lines {
      db.crew.row(line.id) is not none and proper_order.has_been_rung(trip.calls, line.id)
    }

    record = db.crew.get(id)?.record else panic("crew are never deleted")
    if not evidence.is_listed(record, trip.plan) and proper_order.has_been_rung(trip.calls, id) {
      lines.push(call_order.line(Candidate { id, record }, trip.plan, trip.calls, now))
    }
  }

  lines
}

pub spec fn is_true_of(line: Line, db: State, trip: Trip, now: Moment) -> Bool {
  member = db.crew.row(line.id) else return false
  is_eligible =
    proper_order.is_fit_for(member.record, trip.plan) and not db.is_booked(line.id, trip.plan)
  line.seniority() == member.record.seniority()
    and (line.standing is :barred(_)) == not is_eligible
    and if is_eligible {
      (line.standing is :to_ring) == not proper_order.has_been_rung(trip.calls, line.id)
        and (line.standing is :accepted(_)) == proper_order.has_accepted(trip.calls, line.id)
        and line.standing.holds_place() == not proper_order.has_had_turn(trip.calls, line.id, now)
    }
}

fn candidates(db: State, plan: Plan) -> List<Candidate> {
  claim every it in result {
    db.crew.row(it.id)?.record == it.record
      and (it.booked_on is not none) == db.is_booked(it.id, plan)
  }

  claim every id: Text {
    if db.crew.row(id) is not none {
      any it in result { it.id == id }
    }
  }

  claim result.all_distinct(it => it.id)
  claim every it in result {
    if it.booked_on is some(number) {
      db.trips_overlapping(plan)
        .any(((_, other)) => other.is_held_by(it.id) and other.plan.number == number)
    }
  }

  clashes = db.trips_overlapping(plan)
  db.crew.all().to_list().map(((id, member)) => Candidate {
    id,
    record: member.record,
    booked_on: clashes.first_where(((_, other)) => other.is_held_by(id))?.1.plan.number,
  })
}
