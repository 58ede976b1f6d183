// An award always follows the crew list and the rosters as they stand, so someone can only be
// passed over if one of those, or a logged call, is wrong. This finds the awards that a change to
// them throws in doubt.
import ../share/concern_terms { Cause }
import ../share/crew_terms { Record }
import ../share/trip_terms { rested_by }
import ./concern { Flag, Miss }
import ./crew_member { CrewMember }
import ./doubt
import ./proper_order
import ./roster_entry { RosterEntry }
import ./state { State }
import ./trip { Award, Call, Trip }

// Flags those who would have come before the winner, going by any record that either has had since
// edits began to count against the trip, and without the entries that others have added since.
pub fn displaced_while_open(db: State, trip_id: Text, trip: Trip) -> List<Flag> {
  claim every flag in result {
    flag.miss.trip_id == trip_id and doubt.displacement(db, trip, flag.miss.crew_id) == flag.cause
  }

  claim every id: Text {
    if doubt.displacement(db, trip, id) is some(cause) {
      result.has(Flag { miss: Miss { trip_id, crew_id: id }, cause })
    }
  }

  award = trip.award else return []
  winner = db.crew.get(award.winner.id) else panic("crew are never deleted")
  db.crew.all().keys().filter_map(id => {
    some(Flag {
      miss: Miss { trip_id, crew_id: id },
      cause: try displacement(db, trip, id, winner),
    })
  })
}

fn displacement(db: State, trip: Trip, id: Text, winner: CrewMember) -> Cause? {
  proved require trip.award is some(award) and db.crew.row(award.winner.id) == winner
  claim result == doubt.displacement(db, trip, id)

  (made, member) = (try trip.award, try db.crew.get(id))
  if not ever_comes_first(db, trip, id, member, winner) { return none }
  since = rested_by(trip.plan.starts)
  if db.plans_held_by(id, since).any(held => proper_order.are_too_close(held, trip.plan)) {
    return none
  }

  clashes = db.entries_of(id, since)
    .filter(it => it.stands() and proper_order.rules_out(it.span, trip.plan))
  if clashes.any(entry => is_good_reason(entry, trip)) { return none }
  if clashes.is_empty() and not was_cut_short_by_entry(db, trip, made, id) {
    :changed_while_open
  } else {
    :rostered_while_open
  }
}

// Says whether an entry is their own, or was there before the trip counted as open. Any other entry
// is a late one.
fn is_good_reason(entry: RosterEntry, trip: Trip) -> Bool {
  claim result == doubt.is_good_reason(entry, trip)

  entry.version <= trip.roster_version or entry.is_own
}

fn ever_comes_first(
  db: State,
  trip: Trip,
  id: Text,
  member: CrewMember,
  winner: CrewMember,
) -> Bool {
  claim result == any i in 0..member.history.size {
    member.is_in_force_since(i, trip.edits_count_from()) and any j in 0..winner.history.size {
      winner.is_in_force_since(j, trip.edits_count_from())
        and doubt.comes_first(db, trip, id, member.history[i].record, winner.history[j].record)
    }
  }

  (first, winners_first) =
    (member.first_in_force(trip.edits_count_from()), winner.first_in_force(trip.edits_count_from()))
  any i in first..member.history.size {
    any j in winners_first..winner.history.size {
      comes_first(db, trip, id, member.history[i].record, winner.history[j].record)
    }
  }
}

// Goes over the awards since a moment again, knowing all that's now known about one crew member.
// They may have been passed over, or have been awarded a trip ahead of someone who was senior.
pub fn misses_involving(db: State, crew_id: Text, since: Moment) -> List<Miss> {
  claim every miss: Miss {
    result.has(miss) == doubt.is_miss_involving(db, miss, crew_id, since)
  }

  trip_ids = db.trip_ids_ending_after(since)
  var misses = List<Miss>()
  for done, trip_id in trip_ids {
    invariant every miss in misses { doubt.is_miss_involving(db, miss, crew_id, since) }
    invariant every i in 0..done {
      every miss: Miss {
        if miss.trip_id == trip_ids[i] and doubt.is_miss_involving(db, miss, crew_id, since) {
          misses.has(miss)
        }
      }
    }

    trip = db.trip(trip_id)
    award = trip.award else continue
    if not (since <= award.stamp.at < trip.plan.starts) { continue }
    suspects: List<Text> = if award.winner.id == crew_id { db.crew.all().keys() } else { [crew_id] }
    found = missed_among(db, trip_id, trip, suspects)
    prove every miss: Miss {
      if miss.trip_id == trip_id and doubt.is_miss_involving(db, miss, crew_id, since) {
        suspects.has(miss.crew_id) and found.has(miss)
      }
    }

    misses.append(found)
  }

  misses
}

fn missed_among(db: State, trip_id: Text, trip: Trip, suspects: [Text]) -> List<Miss> {
  proved require db.trips.row(trip_id) == trip
  claim every miss in result {
    miss.trip_id == trip_id
      and suspects.has(miss.crew_id)
      and doubt.is_missed(db, trip_id, miss.crew_id)
  }

  claim every id in suspects {
    if doubt.is_missed(db, trip_id, id) { result.has(Miss { trip_id, crew_id: id }) }
  }

  var misses = List<Miss>()
  for done, id in suspects {
    invariant every miss in misses {
      miss.trip_id == trip_id
        and suspects.has(miss.crew_id)
        and doubt.is_missed(db, trip_id, miss.crew_id)
    }

    invariant every i in 0..done {
      if doubt.is_missed(db, trip_id, suspects[i]) {
        misses.has(Miss { trip_id, crew_id: suspects[i] })
      }
    }

    if is_missed(db, trip_id, trip, id) { misses.push(Miss { trip_id, crew_id: id }) }
  }

  misses
}

fn is_missed(db: State, trip_id: Text, trip: Trip, id: Text) -> Bool {
  proved require db.trips.row(trip_id) == trip
  claim result == doubt.is_missed(db, trip_id, id)

  award = trip.award else return false
  record = db.crew.get(id)?.true_record_at(award.stamp.at) else return false
  winners = db.crew.get(award.winner.id)?.true_record_at(award.stamp.at) else return false
  comes_first(db, trip, id, record, winners) and not was_excused(db, trip, award, id)
}

// Says whether the award should have waited for someone who was free, had these been their record
// and the winner's.
fn comes_first(db: State, trip: Trip, id: Text, record: Record, winners: Record) -> Bool {
  claim result == doubt.comes_first(db, trip, id, record, winners)

  award = trip.award else return false
  id != award.winner.id
    and proper_order.is_senior(record, winners)
    and proper_order.is_fit_for(record, trip.plan)
    and not had_fair_turn(db, trip, award, id)
}

// Someone whose page said "Skipped" had no reason to ring back, so their running out of time lets
// the award go ahead, but doesn't clear it.
fn had_fair_turn(db: State, trip: Trip, award: Award, id: Text) -> Bool {
  claim result == doubt.had_fair_turn(db, trip, award, id)

  proper_order.has_had_turn(trip.calls, id, award.stamp.at)
    and not was_cut_short_by_edit(db, trip, id)
    and not was_cut_short_by_entry(db, trip, award, id)
}

fn was_cut_short_by_edit(db: State, trip: Trip, id: Text) -> Bool {
  claim result == doubt.was_cut_short_by_edit(db, trip, id)

  (message, reply_by) = unanswered_message(trip, id) else return false
  db.crew.read(id, member => {
    history = member.history
    any i in member.first_in_force(trip.edits_count_from()) + 1..history.size {
      is_undone_by_then = history.get(i + 1) is some(next) and next.stamp.at <= message.stamp.at
      history[i].stamp.at < reply_by
        and not is_undone_by_then
        and not proper_order.is_fit_for(history[i].record, trip.plan)
    }
  }) == true
}

fn was_cut_short_by_entry(db: State, trip: Trip, award: Award, id: Text) -> Bool {
  claim result == doubt.was_cut_short_by_entry(db, trip, award, id)

  (message, reply_by) = unanswered_message(trip, id) else return false
  db.any_entry(id, rested_by(trip.plan.starts), entry => {
    not is_good_reason(entry, trip)
      and entry.version <= award.roster_version
      and entry.added.at < reply_by
      and not was_withdrawn_before(entry, message)
      and proper_order.rules_out(entry.span, trip.plan)
  })
}

// Returns their latest call and its deadline, if it's a message.
fn unanswered_message(trip: Trip, id: Text) -> (Call, Moment)? {
  latest = try trip.calls.last_where(call => call.crew_id == id)
  :message(reply_by) = latest.outcome else return none
  (latest, reply_by)
}

fn was_withdrawn_before(entry: RosterEntry, call: Call) -> Bool {
  claim result == doubt.was_withdrawn_before(entry, call)

  withdrawal = entry.withdrawal else return false
  version = call.roster_version else return withdrawal.stamp.at <= call.stamp.at
  withdrawal.version <= version
}

// Flags the awards that turn out to have missed someone, now that `db` has their entry as a
// mistake. `entry` is as it was while it stood.
pub fn missed_by_mistake(db: State, entry: RosterEntry) -> List<Flag> {
  claim every flag: Flag {
    result.has(flag)
      == (flag.cause is :mistaken_entry
        and flag.miss.crew_id == entry.crew_id
        and db.trips.row(flag.miss.trip_id) is some(trip)
        and doubt.is_exposed(db, trip, entry))
  }

  db.trip_ids_ending_after(rested_by(entry.span.starts))
    .filter(trip_id => db.trips.read(trip_id, trip => is_exposed(db, trip, entry)) == true)
    .map(trip_id => Flag { miss: Miss { trip_id, crew_id: entry.crew_id }, cause: :mistaken_entry })
}

fn is_exposed(db: State, trip: Trip, entry: RosterEntry) -> Bool {
  claim result == doubt.is_exposed(db, trip, entry)

  award = trip.award else return false
  (id, from, at) = (copy entry.crew_id, trip.edits_count_from(), award.stamp.at)
  if not rules_out_at_award(entry, trip, award) or was_excused(db, trip, award, id) { return false }
  member = db.crew.get(id) else return false
  winner = db.crew.get(award.winner.id) else return false
  if not is_good_reason(entry, trip) {
    record = member.true_record_at(at) else return false
    winners = winner.true_record_at(at) else return false
    return comes_first(db, trip, id, record, winners)
      and not was_rostered_at_award(db, trip, award, id)
  }

  // This excused any change that was made while the trip was open, so those count now.
  any i in 0..member.history.size {
    member.true_revision(i, from, at) is some(record) and any j in 0..winner.history.size {
      winner.true_revision(j, from, at) is some(winners)
        and comes_first(db, trip, id, record, winners)
    }
  }
}

// Returns the trips that someone has been awarded since a moment, and turns out not to have been
// eligible for.
pub fn wrongly_won(db: State, crew_id: Text, since: Moment) -> List<Text> {
  claim every trip_id: Text {
    result.has(trip_id)
      == (db.trips.row(trip_id)?.award?.winner.id == crew_id
        and doubt.is_awarded_since(db, trip_id, since)
        and doubt.has_ineligible_winner(db, trip_id))
  }

  db.trips.all_with_key(it => it.winner, crew_id).keys().filter(id => is_wrongly_won(db, id, since))
}

fn is_wrongly_won(db: State, trip_id: Text, since: Moment) -> Bool {
  claim result
    == (doubt.is_awarded_since(db, trip_id, since) and doubt.has_ineligible_winner(db, trip_id))

  db.trips.read(trip_id, trip => {
    award = trip.award else return false
    since <= award.stamp.at < trip.plan.starts
      and db.crew.get(award.winner.id)?.true_record_at_win(trip.plan, award.stamp.at)
        is some(record)
      and not proper_order.is_fit_for(record, trip.plan)
  }) == true
}

// Returns the most senior person who could have had each trip in place of its winner.
pub fn runners_up(db: State, trip_ids: [Text]) -> List<Miss> {
  claim every miss: Miss {
    result.has(miss)
      == (trip_ids.has(miss.trip_id) and doubt.is_runner_up(db, miss.trip_id, miss.crew_id))
  }

  trip_ids.filter_map(trip_id => runner_up(db, trip_id))
}

fn runner_up(db: State, trip_id: Text) -> Miss? {
  claim every miss: Miss {
    (result == miss) == (miss.trip_id == trip_id and doubt.is_runner_up(db, trip_id, miss.crew_id))
  }

  trip = try db.trips.get(trip_id)
  award = try trip.award
  queue = db.crew.all().keys().filter_map(id => place_in_queue(db, trip, id)).sorted()
  prove every id: Text {
    if place_in_queue(db, trip, id) is some(place) { queue.has(place) }
  }

  prove every place in queue { place_in_queue(db, trip, place.1) == place }

  // Finding out who was free is the slow part, so it stops at the first who was.
  first = try queue.first_where(place => was_free(db, trip, award, place.1))
  prove every place in queue {
    doubt.was_booked(db, trip, award, place.1)
      or doubt.was_rostered_at_award(db, trip, award, place.1)
      or first <= place
  }

  prove doubt.contender(db, trip, first.1)?.seniority() == first.0
  prove every id: Text {
    if doubt.contender(db, trip, id) is some(record) { first <= (record.seniority(), id) }
  }

  prove doubt.is_runner_up(db, trip_id, first.1)
  prove every id: Text {
    if doubt.is_runner_up(db, trip_id, id) { id == first.1 }
  }

  Miss { trip_id, crew_id: first.1 }
}

// Returns a key to sort them by, if only the winner, their roster or another trip kept them from
// this one.
fn place_in_queue(db: State, trip: Trip, id: Text) -> ((Int, Int), Text)? {
  award = try trip.award
  record = try db.crew.get(id)?.true_record_at(award.stamp.at)
  if id == award.winner.id or not proper_order.is_fit_for(record, trip.plan) { return none }
  if had_fair_turn(db, trip, award, id) { return none }
  (record.seniority(), id)
}

fn was_free(db: State, trip: Trip, award: Award, id: Text) -> Bool {
  not was_rostered_at_award(db, trip, award, id) and not was_booked(db, trip, award, id)
}

fn was_excused(db: State, trip: Trip, award: Award, id: Text) -> Bool {
  claim result == doubt.was_excused(db, trip, award, id)

  db.any_entry(id, rested_by(trip.plan.starts), entry => {
    rules_out_at_award(entry, trip, award) and is_good_reason(entry, trip)
  }) or was_booked(db, trip, award, id)
}

// Says whether any entry ruled them out at the award, or a late one did in their reply time.
pub fn was_rostered_at_award_or_in_reply_time(db: State, miss: Miss) -> Bool {
  claim result == doubt.was_rostered_at_award_or_in_reply_time(db, miss.trip_id, miss.crew_id)

  db.trips.read(miss.trip_id, trip => {
    award = trip.award else return false
    was_rostered_at_award(db, trip, award, miss.crew_id)
      or was_cut_short_by_entry(db, trip, award, miss.crew_id)
  }) == true
}

fn was_rostered_at_award(db: State, trip: Trip, award: Award, id: Text) -> Bool {
  claim result == doubt.was_rostered_at_award(db, trip, award, id)

  db.any_entry(id, rested_by(trip.plan.starts), entry => rules_out_at_award(entry, trip, award))
}

// Says whether an entry stood at the award and ruled the trip out, unless it was a mistake.
fn rules_out_at_award(entry: RosterEntry, trip: Trip, award: Award) -> Bool {
  claim result == doubt.rules_out_at_award(entry, trip, award)

  if entry.version > award.roster_version { return false }
  if entry.withdrawal is some(withdrawal)
      and (withdrawal.is_mistake or withdrawal.version <= award.roster_version) {
    return false
  }

  proper_order.rules_out(entry.span, trip.plan)
}

// Equal stamps don't say which award came first, so then only the award's own list is believed.
fn was_booked(db: State, trip: Trip, award: Award, id: Text) -> Bool {
  claim result == doubt.was_booked(db, trip, award, id)

  award.skipped.any(line => line.id == id and line.standing is :barred(:booked(_) | :near_trip(_)))
    or db.trips.all_with_key(it => it.winner, id).keys().any(other_id => {
      db.trips.read(
        other_id,
        other => proper_order.are_too_close(other.plan, trip.plan)
          and was_held(other, id, award.stamp.at),
      ) == true
    })
}

fn was_held(trip: Trip, id: Text, moment: Moment) -> Bool {
  award = trip.award else return false
  if trip.cancellation is some(canceled) and canceled.stamp.at <= moment { return false }
  award.winner.id == id and award.stamp.at < moment
}
