// An award always follows the crew list as it stands, so someone can only be passed over if the
// list, or a logged call, is wrong. This finds the awards that a change to the list throws in
// doubt.
import ../share/crew_terms { Record }
import ../share/trip_terms { Plan }
import ./concern { Miss }
import ./proper_order
import ./state { State }
import ./trip { Trip }

// Returns those who would have come before the winner on some version of the crew list since the
// trip was opened.
pub fn displaced_while_open(db: State, trip_id: Text, trip: Trip) -> List<Miss> {
  claim every miss in result {
    miss.trip_id == trip_id
      and db.crew.row(miss.crew_id) is not none
      and trip.award?.winner.id != miss.crew_id
  }

  award = trip.award else return []
  winner = db.crew.get(award.winner.id) else panic("crew are never deleted")
  winners_records = winner.records_since(trip.opened.at)
  bookings = bookings_in(db.trips_overlapping(trip.plan))
  db.crew.all().to_list().filter_map(((id, member)) => {
    is_displaced = member.records_since(trip.opened.at).any(record => {
      winners_records.any(winners => was_owed(trip, id, record, winners, bookings))
    })

    if is_displaced { some(Miss { trip_id, crew_id: id }) } else { none }
  })
}

// Goes over the awards since a moment again, knowing all that's now known about one crew member.
// They may have been passed over, or have been awarded a trip ahead of someone who was senior.
pub fn misses_involving(db: State, crew_id: Text, since: Moment) -> List<Miss> {
  claim every miss in result {
    db.crew.row(miss.crew_id) is not none
      and db.trips.row(miss.trip_id)?.award is some(award)
      and award.winner.id != miss.crew_id
  }

  trips = db.trips_ending_after(since)
  (crew, bookings) = (db.crew.all().to_map(), bookings_in(trips))
  var misses = List<Miss>()
  for (trip_id, trip) in trips {
    award = trip.award else continue
    if award.stamp.at < since { continue }
    winners = crew.get(award.winner.id)?.true_record_at(award.stamp.at) else continue
    suspects: List<Text> = if award.winner.id == crew_id { crew.keys() } else { [crew_id] }
    for id in suspects {
      record = crew.get(id)?.true_record_at(award.stamp.at) else continue
      if was_owed(trip, id, record, winners, bookings) {
        misses.push(Miss { trip_id, crew_id: id })
      }
    }
  }

  misses
}

// Says whether the award should have waited for someone, had these been their record and the
// winner's.
fn was_owed(trip: Trip, id: Text, record: Record, winners: Record, bookings: [Booking]) -> Bool {
  award = trip.award else return false
  id != award.winner.id
    and proper_order.is_senior(record, winners)
    and proper_order.is_fit_for(record, trip.plan)
    and not proper_order.has_had_turn(trip.calls, id, award.stamp.at)
    and not bookings.any(it => it.crew_id == id and it.stood_in_the_way(trip.plan, award.stamp.at))
}

// Someone held this trip from its award until it was canceled, if it was.
data Booking { crew_id: Text, plan: Plan, from: Moment, until: Moment? }

fn Booking.stood_in_the_way(self, plan: Plan, moment: Moment) -> Bool {
  @plan.overlaps(plan) and @from <= moment and not (@until is some(canceled) and canceled <= moment)
}

fn bookings_in(trips: [(Text, Trip)]) -> List<Booking> {
  trips.filter_map(((_, trip)) => trip.award.map(award => Booking {
    crew_id: award.winner.id,
    plan: trip.plan,
    from: award.stamp.at,
    until: trip.cancellation?.stamp.at,
  }))
}
