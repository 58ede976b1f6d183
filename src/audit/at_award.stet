// Whom an award flags as it's made: those who lost their turn to a change while the trip was open.
// `doubt.flags_the_displaced` is its definition.
import ../../share/concern_terms { Cause }
import ../../share/trip_terms { rested_by }
import ../concern { Flag, Miss }
import ../crew_member { CrewMember }
import ../doubt
import ../proper_order
import ../state { State }
import ../trip { Trip }
import ./excuses { is_good_reason }
import ./turns { comes_first, was_cut_short_by_entry }

// Flags those who would have come before the winner, going by any record that either has had since
// edits began to count against the trip, and without the entries that others have added since.
pub fn displaced_while_open(db: State, trip_id: Text, trip: Trip) -> List<Flag> {
  claim every flag in result {
    flag.miss.trip_id == trip_id and doubt.displacement(db, trip, flag.miss.crew_id) == flag.cause
  }

  claim every id: Text {
    if doubt.displacement(db, trip, id) is some(cause) {
      result.has(Flag { miss: Miss { trip_id, crew_id: id }, cause })
    }
  }

  award = trip.award else return []
  winner = db.read_crew(award.winner.id, member => copy member)
  db.crew.all().keys().filter_map(id => {
    some(Flag {
      miss: Miss { trip_id, crew_id: id },
      cause: try displacement(db, trip, id, winner),
    })
  })
}

fn displacement(db: State, trip: Trip, id: Text, winner: CrewMember) -> Cause? {
  proved require trip.award is some(award) and db.crew.row(award.winner.id) == winner
  claim result == doubt.displacement(db, trip, id)

  (made, member) = (try trip.award, try db.crew.get(id))
  if not ever_comes_first(db, trip, id, member, winner) { return none }
  since = rested_by(trip.plan.starts)
  if db.plans_held_by(id, since).any(held => proper_order.are_too_close(held, trip.plan)) {
    return none
  }

  clashes = db.entries_of(id, since)
    .filter(it => it.stands() and proper_order.rules_out(it.span, trip.plan))
  if clashes.any(entry => is_good_reason(entry, trip)) { return none }
  if clashes.is_empty() and not was_cut_short_by_entry(db, trip, made, id) {
    :changed_while_open
  } else {
    :rostered_while_open
  }
}

fn ever_comes_first(
  db: State,
  trip: Trip,
  id: Text,
  member: CrewMember,
  winner: CrewMember,
) -> Bool {
  claim result == any i in 0..member.history.size {
    member.is_in_force_since(i, trip.edits_count_from()) and any j in 0..winner.history.size {
      winner.is_in_force_since(j, trip.edits_count_from())
        and doubt.comes_first(db, trip, id, member.history[i].record, winner.history[j].record)
    }
  }

  (first, winners_first) =
    (member.first_in_force(trip.edits_count_from()), winner.first_in_force(trip.edits_count_from()))
  any i in first..member.history.size {
    any j in winners_first..winner.history.size {
      comes_first(db, trip, id, member.history[i].record, winner.history[j].record)
    }
  }
}
