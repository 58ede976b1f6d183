// Whether someone was owed a turn at a trip, and had a fair one. All of the audit's jobs ask this.
import ../../share/crew_terms { Record }
import ../../share/trip_terms { rested_by }
import ../doubt
import ../proper_order
import ../roster_entry { RosterEntry }
import ../state { State }
import ../trip { Award, Call, Trip }
import ./excuses { is_good_reason }

// Says whether the award should have waited for someone who was free, had these been their record
// and the winner's.
pub fn comes_first(db: State, trip: Trip, id: Text, record: Record, winners: Record) -> Bool {
  claim result == doubt.comes_first(db, trip, id, record, winners)

  award = trip.award else return false
  id != award.winner.id
    and proper_order.is_senior(record, winners)
    and proper_order.is_fit_for(record, trip.plan)
    and not had_fair_turn(db, trip, award, id)
}

// Someone whose page said "Skipped" had no reason to ring back, so their running out of time lets
// the award go ahead, but doesn't clear it.
pub fn had_fair_turn(db: State, trip: Trip, award: Award, id: Text) -> Bool {
  claim result == doubt.had_fair_turn(db, trip, award, id)

  proper_order.has_had_turn(trip.calls, id, award.stamp.at)
    and not was_cut_short_by_edit(db, trip, id)
    and not was_cut_short_by_entry(db, trip, award, id)
}

fn was_cut_short_by_edit(db: State, trip: Trip, id: Text) -> Bool {
  claim result == doubt.was_cut_short_by_edit(db, trip, id)

  (message, reply_by) = unanswered_message(trip, id) else return false
  db.crew.read(id, member => {
    history = member.history
    any i in member.first_in_force(trip.edits_count_from()) + 1..history.size {
      is_undone_by_then = history.get(i + 1) is some(next) and next.stamp.at <= message.stamp.at
      history[i].stamp.at < reply_by
        and not is_undone_by_then
        and not proper_order.is_fit_for(history[i].record, trip.plan)
    }
  }) == true
}

pub fn was_cut_short_by_entry(db: State, trip: Trip, award: Award, id: Text) -> Bool {
  claim result == doubt.was_cut_short_by_entry(db, trip, award, id)

  (message, reply_by) = unanswered_message(trip, id) else return false
  db.any_entry(id, rested_by(trip.plan.starts), entry => {
    not is_good_reason(entry, trip)
      and entry.version <= award.roster_version
      and entry.added.at < reply_by
      and not was_withdrawn_before(entry, message)
      and proper_order.rules_out(entry.span, trip.plan)
  })
}

// Returns their latest call and its deadline, if it's a message.
fn unanswered_message(trip: Trip, id: Text) -> (Call, Moment)? {
  latest = try trip.calls.last_where(call => call.crew_id == id)
  :message(reply_by) = latest.outcome else return none
  (latest, reply_by)
}

fn was_withdrawn_before(entry: RosterEntry, call: Call) -> Bool {
  claim result == doubt.was_withdrawn_before(entry, call)

  withdrawal = entry.withdrawal else return false
  version = call.roster_version else return withdrawal.stamp.at <= call.stamp.at
  withdrawal.version <= version
}
