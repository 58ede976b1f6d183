// An award always follows the crew list as it stands, so someone can only be passed over if the
// list, or a logged call, is wrong. This finds the awards that a change to the list throws in
// doubt.
import ../share/crew_terms { Record }
import ../share/trip_terms { Plan }
import ./concern { Miss }
import ./proper_order
import ./state { State }
import ./trip { Award, Trip }

// Returns those who would have come before the winner on some version of the crew list since the
// trip was opened.
pub fn displaced_while_open(db: State, trip_id: Text, trip: Trip) -> List<Miss> {
  claim every miss in result {
    miss.trip_id == trip_id
      and db.crew.row(miss.crew_id) is not none
      and trip.award?.winner.id != miss.crew_id
  }

  award = trip.award else return []
  winner = db.crew.get(award.winner.id) else panic("crew are never deleted")
  winners_records = winner.records_since(trip.opened.at)
  clashes = db.trips_overlapping(trip.plan)
  db.crew.all().to_list().filter_map(((id, member)) => {
    is_displaced = member.records_since(trip.opened.at).any(record => {
      winners_records.any(winners => was_owed(trip, id, record, winners))
    }) and not clashes.any(((_, other)) => other.is_held_by(id))

    if is_displaced { some(Miss { trip_id, crew_id: id }) } else { none }
  })
}

// Goes over the awards since a moment again, knowing all that's now known about one crew member.
// They may have been passed over, or have been awarded a trip ahead of someone who was senior.
pub fn misses_involving(db: State, crew_id: Text, since: Moment) -> List<Miss> {
  claim every miss in result {
    db.crew.row(miss.crew_id) is not none
      and db.trips.row(miss.trip_id)?.award is some(award)
      and award.winner.id != miss.crew_id
  }

  trips = db.trips_ending_after(since)
  crew = db.crew.all().to_map()
  var misses = List<Miss>()
  for (trip_id, trip) in trips {
    award = trip.award else continue
    if award.stamp.at < since { continue }
    winners = crew.get(award.winner.id)?.true_record_at(award.stamp.at) else continue
    suspects: List<Text> = if award.winner.id == crew_id { crew.keys() } else { [crew_id] }
    for id in suspects {
      record = crew.get(id)?.true_record_at(award.stamp.at) else continue
      if was_owed(trip, id, record, winners) and not was_booked(id, trip.plan, award, trips) {
        misses.push(Miss { trip_id, crew_id: id })
      }
    }
  }

  misses
}

// Says whether the award should have waited for someone who was free, had these been their record
// and the winner's.
fn was_owed(trip: Trip, id: Text, record: Record, winners: Record) -> Bool {
  award = trip.award else return false
  id != award.winner.id
    and proper_order.is_senior(record, winners)
    and proper_order.is_fit_for(record, trip.plan)
    and not proper_order.has_had_turn(trip.calls, id, award.stamp.at)
}

// Equal stamps don't say which award came first, so then only the award's own list is believed.
fn was_booked(id: Text, plan: Plan, award: Award, trips: [(Text, Trip)]) -> Bool {
  award.skipped.any(line => line.id == id and line.standing is :barred(:booked(_)))
    or trips.any(((_, other)) => other.plan.overlaps(plan) and was_held(other, id, award.stamp.at))
}

fn was_held(trip: Trip, id: Text, moment: Moment) -> Bool {
  award = trip.award else return false
  if trip.cancellation is some(canceled) and canceled.stamp.at <= moment { return false }
  award.winner.id == id and award.stamp.at < moment
}
