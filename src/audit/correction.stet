// Whom a correction flags: those that an earlier award newly turns out to have missed, once a crew
// record has been backdated. `doubt.flags_the_missed` is its definition.
import ../../share/concern_terms { Cause }
import ../concern { Flag, Miss }
import ../crew_member { CrewMember, Revision }
import ../doubt
import ../state { State }
import ../trip { Trip }
import ./excuses { was_excused, was_rostered_at_award }
import ./ineligible_winner
import ./turns { comes_first, was_cut_short_by_entry }

// Adds a revision to someone's record, and returns the flags that it calls for. The row is saved
// here since only what's new is flagged, so the awards are judged both before that and after.
pub fn add_revision(edit db: State, id: Text, revision: Revision) -> List<Flag> {
  claim every flag: Flag {
    result.has(flag)
      == if doubt.has_lost_out(old db, db, flag.miss) {
        flag.cause is :winner_ineligible
      } else {
        doubt.comes_to_light(old db, db, flag.miss) and flag.cause == cause_of_miss(db, flag.miss)
      }
  }

  claim every flag in result { is_lost_trip(db, flag.miss) }
  claim db.crew.differs_only_at((old db).crew, id)
  claim crew_member.is_revised((old db).crew.row(id), db.crew.row(id), revision.stamp)
  claim db.crew.row(id)?.record == revision.record
  claim db.crew.row(id)?.history.last() == revision

  since = revision.true_since?.start_of_day() else {
    put_revision(edit db, id, revision)
    return []
  }

  known_misses = Set.of(misses_involving(db, id, since))
  known_wins = Set.of(ineligible_winner.wrongly_won(db, id, since))
  put_revision(edit db, id, revision)

  // A miss can be known and not yet raised, if an edit's stamp was no later than the award's.
  // One that an entry still explains is only raised so that the entry doesn't go unnoticed.
  missed = misses_involving(db, id, since).filter(miss => {
    db.concerns.count_under((miss.trip_id, miss.crew_id)) == 0
      or not (known_misses.has(miss) or was_rostered_at_award_or_in_reply_time(db, miss))
  })

  new_wins = ineligible_winner.wrongly_won(db, id, since).filter(it => not known_wins.has(it))
  runners_up = ineligible_winner.runners_up(db, new_wins)
  prove every miss: Miss { missed.has(miss) == doubt.comes_to_light(old db, db, miss) }
  prove every miss: Miss { runners_up.has(miss) == doubt.has_lost_out(old db, db, miss) }
  prove every miss in missed { is_lost_trip(db, miss) }
  prove every miss in runners_up { is_lost_trip(db, miss) }
  flag_each_once(db, missed, runners_up)
}

fn put_revision(edit db: State, id: Text, revision: Revision) {
  var history = db.crew.get(id)?.history else []
  history.push(revision)
  db.crew.put(id, CrewMember { record: revision.record, history })
}

// Someone who is in both lists is only flagged as a runner-up.
fn flag_each_once(db: State, missed: [Miss], runners_up: [Miss]) -> List<Flag> {
  claim every flag: Flag {
    result.has(flag)
      == if runners_up.has(flag.miss) {
        flag.cause is :winner_ineligible
      } else {
        missed.has(flag.miss) and flag.cause == cause_of_miss(db, flag.miss)
      }
  }

  flagged = Set.of(runners_up)
  runners_up.map(miss => Flag { miss, cause: :winner_ineligible })
    + missed.filter(miss => not flagged.has(miss)).map(miss => {
      is_rostered = was_rostered_at_award_or_in_reply_time(db, miss)
      Flag { miss, cause: if is_rostered { :corrected_but_rostered } else { :corrected } }
    })
}

spec fn cause_of_miss(db: State, miss: Miss) -> Cause {
  is_rostered = doubt.was_rostered_at_award_or_in_reply_time(db, miss.trip_id, miss.crew_id)
  if is_rostered { :corrected_but_rostered } else { :corrected }
}

spec fn is_lost_trip(db: State, miss: Miss) -> Bool {
  db.crew.row(miss.crew_id) is not none
    and db.trips.row(miss.trip_id)?.award is some(award)
    and award.winner.id != miss.crew_id
}

// Goes over the awards since a moment again, knowing all that's now known about one crew member.
// They may have been passed over, or have been awarded a trip ahead of someone who was senior.
fn misses_involving(db: State, crew_id: Text, since: Moment) -> List<Miss> {
  claim every miss: Miss {
    result.has(miss) == doubt.is_miss_involving(db, miss, crew_id, since)
  }

  trip_ids = db.trip_ids_ending_after(since)
  var misses = List<Miss>()
  for done, trip_id in trip_ids {
    invariant every miss in misses { doubt.is_miss_involving(db, miss, crew_id, since) }
    invariant every i in 0..done {
      every miss: Miss {
        if miss.trip_id == trip_ids[i] and doubt.is_miss_involving(db, miss, crew_id, since) {
          misses.has(miss)
        }
      }
    }

    trip = db.trip(trip_id)
    award = trip.award else continue
    if not (since <= award.stamp.at < trip.plan.starts) { continue }
    suspects: List<Text> = if award.winner.id == crew_id { db.crew.all().keys() } else { [crew_id] }
    found = missed_among(db, trip_id, trip, suspects)
    prove every miss: Miss {
      if miss.trip_id == trip_id and doubt.is_miss_involving(db, miss, crew_id, since) {
        suspects.has(miss.crew_id) and found.has(miss)
      }
    }

    misses.append(found)
  }

  misses
}

fn missed_among(db: State, trip_id: Text, trip: Trip, suspects: [Text]) -> List<Miss> {
  proved require db.trips.row(trip_id) == trip
  claim every miss in result {
    miss.trip_id == trip_id
      and suspects.has(miss.crew_id)
      and doubt.is_missed(db, trip_id, miss.crew_id)
  }

  claim every id in suspects {
    if doubt.is_missed(db, trip_id, id) { result.has(Miss { trip_id, crew_id: id }) }
  }

  var misses = List<Miss>()
  for done, id in suspects {
    invariant every miss in misses {
      miss.trip_id == trip_id
        and suspects.has(miss.crew_id)
        and doubt.is_missed(db, trip_id, miss.crew_id)
    }

    invariant every i in 0..done {
      if doubt.is_missed(db, trip_id, suspects[i]) {
        misses.has(Miss { trip_id, crew_id: suspects[i] })
      }
    }

    if is_missed(db, trip_id, trip, id) { misses.push(Miss { trip_id, crew_id: id }) }
  }

  misses
}

fn is_missed(db: State, trip_id: Text, trip: Trip, id: Text) -> Bool {
  proved require db.trips.row(trip_id) == trip
  claim result == doubt.is_missed(db, trip_id, id)

  award = trip.award else return false
  record = db.crew.get(id)?.true_record_at(award.stamp.at) else return false
  winners = db.crew.get(award.winner.id)?.true_record_at(award.stamp.at) else return false
  comes_first(db, trip, id, record, winners) and not was_excused(db, trip, award, id)
}

// Says whether any entry ruled them out at the award, or a late one did in their reply time.
fn was_rostered_at_award_or_in_reply_time(db: State, miss: Miss) -> Bool {
  claim result == doubt.was_rostered_at_award_or_in_reply_time(db, miss.trip_id, miss.crew_id)

  db.trips.read(miss.trip_id, trip => {
    award = trip.award else return false
    was_rostered_at_award(db, trip, award, miss.crew_id)
      or was_cut_short_by_entry(db, trip, award, miss.crew_id)
  }) == true
}
