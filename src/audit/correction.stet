// Whom a correction flags: those that an earlier award newly turns out to have missed, once a crew
// record has been backdated. `doubt.flags_the_missed` is its definition.
import ../concern { Miss }
import ../doubt
import ../state { State }
import ../trip { Trip }
import ./excuses { was_excused, was_rostered_at_award }
import ./turns { comes_first, was_cut_short_by_entry }

// Goes over the awards since a moment again, knowing all that's now known about one crew member.
// They may have been passed over, or have been awarded a trip ahead of someone who was senior.
pub fn misses_involving(db: State, crew_id: Text, since: Moment) -> List<Miss> {
  claim every miss: Miss {
    result.has(miss) == doubt.is_miss_involving(db, miss, crew_id, since)
  }

  trip_ids = db.trip_ids_ending_after(since)
  var misses = List<Miss>()
  for done, trip_id in trip_ids {
    invariant every miss in misses { doubt.is_miss_involving(db, miss, crew_id, since) }
    invariant every i in 0..done {
      every miss: Miss {
        if miss.trip_id == trip_ids[i] and doubt.is_miss_involving(db, miss, crew_id, since) {
          misses.has(miss)
        }
      }
    }

    trip = db.trip(trip_id)
    award = trip.award else continue
    if not (since <= award.stamp.at < trip.plan.starts) { continue }
    suspects: List<Text> = if award.winner.id == crew_id { db.crew.all().keys() } else { [crew_id] }
    found = missed_among(db, trip_id, trip, suspects)
    prove every miss: Miss {
      if miss.trip_id == trip_id and doubt.is_miss_involving(db, miss, crew_id, since) {
        suspects.has(miss.crew_id) and found.has(miss)
      }
    }

    misses.append(found)
  }

  misses
}

fn missed_among(db: State, trip_id: Text, trip: Trip, suspects: [Text]) -> List<Miss> {
  proved require db.trips.row(trip_id) == trip
  claim every miss in result {
    miss.trip_id == trip_id
      and suspects.has(miss.crew_id)
      and doubt.is_missed(db, trip_id, miss.crew_id)
  }

  claim every id in suspects {
    if doubt.is_missed(db, trip_id, id) { result.has(Miss { trip_id, crew_id: id }) }
  }

  var misses = List<Miss>()
  for done, id in suspects {
    invariant every miss in misses {
      miss.trip_id == trip_id
        and suspects.has(miss.crew_id)
        and doubt.is_missed(db, trip_id, miss.crew_id)
    }

    invariant every i in 0..done {
      if doubt.is_missed(db, trip_id, suspects[i]) {
        misses.has(Miss { trip_id, crew_id: suspects[i] })
      }
    }

    if is_missed(db, trip_id, trip, id) { misses.push(Miss { trip_id, crew_id: id }) }
  }

  misses
}

fn is_missed(db: State, trip_id: Text, trip: Trip, id: Text) -> Bool {
  proved require db.trips.row(trip_id) == trip
  claim result == doubt.is_missed(db, trip_id, id)

  award = trip.award else return false
  record = db.crew.get(id)?.true_record_at(award.stamp.at) else return false
  winners = db.crew.get(award.winner.id)?.true_record_at(award.stamp.at) else return false
  comes_first(db, trip, id, record, winners) and not was_excused(db, trip, award, id)
}

// Says whether any entry ruled them out at the award, or a late one did in their reply time.
pub fn was_rostered_at_award_or_in_reply_time(db: State, miss: Miss) -> Bool {
  claim result == doubt.was_rostered_at_award_or_in_reply_time(db, miss.trip_id, miss.crew_id)

  db.trips.read(miss.trip_id, trip => {
    award = trip.award else return false
    was_rostered_at_award(db, trip, award, miss.crew_id)
      or was_cut_short_by_entry(db, trip, award, miss.crew_id)
  }) == true
}
