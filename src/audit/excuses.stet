// Whether someone's roster, or a trip that they held, explains why an award skipped them. All of
// the audit's jobs ask this.
import ../../share/trip_terms { rested_by }
import ../doubt
import ../proper_order
import ../roster_entry { RosterEntry }
import ../state { State }
import ../trip { Award, Trip }

pub fn was_excused(db: State, trip: Trip, award: Award, id: Text) -> Bool {
  claim result == doubt.was_excused(db, trip, award, id)

  db.any_entry(id, rested_by(trip.plan.starts), entry => {
    rules_out_at_award(entry, trip, award) and is_good_reason(entry, trip)
  }) or was_booked(db, trip, award, id)
}

// Says whether an entry is their own, or was there before the trip counted as open. Any other entry
// is a late one.
pub fn is_good_reason(entry: RosterEntry, trip: Trip) -> Bool {
  claim result == doubt.is_good_reason(entry, trip)

  entry.version <= trip.roster_version or entry.is_own
}

pub fn was_rostered_at_award(db: State, trip: Trip, award: Award, id: Text) -> Bool {
  claim result == doubt.was_rostered_at_award(db, trip, award, id)

  db.any_entry(id, rested_by(trip.plan.starts), entry => rules_out_at_award(entry, trip, award))
}

// Says whether an entry stood at the award and ruled the trip out, unless it was a mistake.
pub fn rules_out_at_award(entry: RosterEntry, trip: Trip, award: Award) -> Bool {
  claim result == doubt.rules_out_at_award(entry, trip, award)

  if entry.version > award.roster_version { return false }
  if entry.withdrawal is some(withdrawal)
      and (withdrawal.is_mistake or withdrawal.version <= award.roster_version) {
    return false
  }

  proper_order.rules_out(entry.span, trip.plan)
}

// Equal stamps don't say which award came first, so then only the award's own list is believed.
pub fn was_booked(db: State, trip: Trip, award: Award, id: Text) -> Bool {
  claim result == doubt.was_booked(db, trip, award, id)

  award.skipped.any(line => line.id == id and line.standing is :barred(:booked(_) | :near_trip(_)))
    or db.trips.all_with_key(it => it.winner, id).keys().any(other_id => {
      db.trips.read(
        other_id,
        other => proper_order.are_too_close(other.plan, trip.plan)
          and was_held(other, id, award.stamp.at),
      ) == true
    })
}

fn was_held(trip: Trip, id: Text, moment: Moment) -> Bool {
  award = trip.award else return false
  if trip.cancellation is some(canceled) and canceled.stamp.at <= moment { return false }
  award.winner.id == id and award.stamp.at < moment
}
