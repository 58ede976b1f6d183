// Whom withdrawing an entry as a mistake flags: its crew member, for each award that it no longer
// explains. `doubt.flags_the_mistaken` is its definition.
import ../../share/trip_terms { rested_by }
import ../concern { Flag, Miss }
import ../doubt
import ../roster_entry { RosterEntry }
import ../state { State }
import ../trip { Trip }
import ./excuses { is_good_reason, rules_out_at_award, was_excused, was_rostered_at_award }
import ./turns { comes_first }

// Flags the awards that turn out to have missed someone, now that `db` has their entry as a
// mistake. `entry` is as it was while it stood.
pub fn missed_by_mistake(db: State, entry: RosterEntry) -> List<Flag> {
  claim every flag: Flag {
    result.has(flag)
      == (flag.cause is :mistaken_entry
        and flag.miss.crew_id == entry.crew_id
        and db.trips.row(flag.miss.trip_id) is some(trip)
        and doubt.is_exposed(db, trip, entry))
  }

  db.trip_ids_ending_after(rested_by(entry.span.starts))
    .filter(trip_id => db.trips.read(trip_id, trip => is_exposed(db, trip, entry)) == true)
    .map(trip_id => Flag { miss: Miss { trip_id, crew_id: entry.crew_id }, cause: :mistaken_entry })
}

fn is_exposed(db: State, trip: Trip, entry: RosterEntry) -> Bool {
  claim result == doubt.is_exposed(db, trip, entry)

  award = trip.award else return false
  (id, from, at) = (copy entry.crew_id, trip.edits_count_from(), award.stamp.at)
  if not rules_out_at_award(entry, trip, award) or was_excused(db, trip, award, id) { return false }
  member = db.crew.get(id) else return false
  winner = db.crew.get(award.winner.id) else return false
  if not is_good_reason(entry, trip) {
    record = member.true_record_at(at) else return false
    winners = winner.true_record_at(at) else return false
    return comes_first(db, trip, id, record, winners)
      and not was_rostered_at_award(db, trip, award, id)
  }

  // This excused any change that was made while the trip was open, so those count now.
  any i in 0..member.history.size {
    member.true_revision(i, from, at) is some(record) and any j in 0..winner.history.size {
      winner.true_revision(j, from, at) is some(winners)
        and comes_first(db, trip, id, record, winners)
    }
  }
}
