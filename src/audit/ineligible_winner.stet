// Who lost out, when a correction shows that a trip's winner wasn't eligible for it.
// `doubt.flags_the_runners_up` is its definition, and correction.stet calls it.
import ../concern { Miss }
import ../doubt
import ../proper_order
import ../state { State }
import ../trip { Award, Trip }
import ./excuses { was_booked, was_rostered_at_award }
import ./turns { had_fair_turn }

// Returns the trips that someone has been awarded since a moment, and turns out not to have been
// eligible for.
pub fn wrongly_won(db: State, crew_id: Text, since: Moment) -> List<Text> {
  claim every trip_id: Text {
    result.has(trip_id)
      == (db.trips.row(trip_id)?.award?.winner.id == crew_id
        and doubt.is_awarded_since(db, trip_id, since)
        and doubt.has_ineligible_winner(db, trip_id))
  }

  db.trips.all_with_key(it => it.winner, crew_id).keys().filter(id => is_wrongly_won(db, id, since))
}

fn is_wrongly_won(db: State, trip_id: Text, since: Moment) -> Bool {
  claim result
    == (doubt.is_awarded_since(db, trip_id, since) and doubt.has_ineligible_winner(db, trip_id))

  db.trips.read(trip_id, trip => {
    award = trip.award else return false
    since <= award.stamp.at < trip.plan.starts
      and db.crew.get(award.winner.id)?.true_record_at_win(trip.plan, award.stamp.at)
        is some(record)
      and not proper_order.is_fit_for(record, trip.plan)
  }) == true
}

// Returns the most senior person who could have had each trip in place of its winner.
pub fn runners_up(db: State, trip_ids: [Text]) -> List<Miss> {
  claim every miss: Miss {
    result.has(miss)
      == (trip_ids.has(miss.trip_id) and doubt.is_runner_up(db, miss.trip_id, miss.crew_id))
  }

  trip_ids.filter_map(trip_id => runner_up(db, trip_id))
}

fn runner_up(db: State, trip_id: Text) -> Miss? {
  claim every miss: Miss {
    (result == miss) == (miss.trip_id == trip_id and doubt.is_runner_up(db, trip_id, miss.crew_id))
  }

  trip = try db.trips.get(trip_id)
  award = try trip.award
  queue = db.crew.all().keys().filter_map(id => place_in_queue(db, trip, id)).sorted()
  prove every id: Text {
    if place_in_queue(db, trip, id) is some(place) { queue.has(place) }
  }

  prove every place in queue { place_in_queue(db, trip, place.1) == place }

  // Finding out who was free is the slow part, so it stops at the first who was.
  first = try queue.first_where(place => was_free(db, trip, award, place.1))
  prove every place in queue {
    doubt.was_booked(db, trip, award, place.1)
      or doubt.was_rostered_at_award(db, trip, award, place.1)
      or first <= place
  }

  prove doubt.contender(db, trip, first.1)?.seniority() == first.0
  prove every id: Text {
    if doubt.contender(db, trip, id) is some(record) { first <= (record.seniority(), id) }
  }

  prove doubt.is_runner_up(db, trip_id, first.1)
  prove every id: Text {
    if doubt.is_runner_up(db, trip_id, id) { id == first.1 }
  }

  Miss { trip_id, crew_id: first.1 }
}

// Returns a key to sort them by, if only the winner, their roster or another trip kept them from
// this one.
fn place_in_queue(db: State, trip: Trip, id: Text) -> ((Int, Int), Text)? {
  award = try trip.award
  record = try db.crew.get(id)?.true_record_at(award.stamp.at)
  if id == award.winner.id or not proper_order.is_fit_for(record, trip.plan) { return none }
  if had_fair_turn(db, trip, award, id) { return none }
  (record.seniority(), id)
}

fn was_free(db: State, trip: Trip, award: Award, id: Text) -> Bool {
  not was_rostered_at_award(db, trip, award, id) and not was_booked(db, trip, award, id)
}
