// Which awards a change to the crew list or a roster throws in doubt. Only proofs use this. Keep it
// apart from src/audit, which finds them, so that one slip can't change both. Where a function
// there has the name of one here, it's proved to give the same answer.
import server/private_rows { Private }
import ../share/concern_terms { Cause }
import ../share/crew_terms { Record }
import ../share/trip_terms { Plan }
import ./concern { Concern, ConcernKey, Flag, Miss }
import ./crew_member { CrewMember }
import ./proper_order
import ./roster_entry { RosterEntry }
import ./stamp { Stamp }
import ./state { State }
import ./trip { Award, Call, Trip }

// ---- Turns, for src/audit/turns.stet ----

// With these as their record and the winner's, the award would have had to wait for them, unless
// their roster or another trip ruled them out.
pub spec fn comes_first(db: State, trip: Trip, id: Text, record: Record, winners: Record) -> Bool {
  trip.award is some(award)
    and id != award.winner.id
    and proper_order.is_senior(record, winners)
    and proper_order.is_fit_for(record, trip.plan)
    and not had_fair_turn(db, trip, award, id)
}

// They declined, or had the whole of their reply time without being ruled out by anyone else.
pub spec fn had_fair_turn(db: State, trip: Trip, award: Award, id: Text) -> Bool {
  proper_order.has_had_turn(trip.calls, id, award.stamp.at)
    and not was_cut_short_by_edit(db, trip, id)
    and not was_cut_short_by_entry(db, trip, award, id)
}

// At some moment of their reply time, an edit from while the trip was open ruled them out. This
// goes by what their record said then, and not by corrections, since that's what their page showed.
pub spec fn was_cut_short_by_edit(db: State, trip: Trip, id: Text) -> Bool {
  member = db.crew.row(id) else return false
  call = trip.calls.last_where(it => it.crew_id == id) else return false
  call.outcome is :message(reply_by) and any i in 1..member.history.size {
    member.is_in_force_since(i - 1, trip.edits_count_from())
      and not proper_order.is_fit_for(member.history[i].record, trip.plan)
      and member.history[i].stamp.at < reply_by
      and (i + 1 == member.history.size or member.history[i + 1].stamp.at > call.stamp.at)
  }
}

// The same for someone else's entry, even one that has turned out to be a mistake.
pub spec fn was_cut_short_by_entry(db: State, trip: Trip, award: Award, id: Text) -> Bool {
  call = trip.calls.last_where(it => it.crew_id == id) else return false
  call.outcome is :message(reply_by) and any entry: RosterEntry {
    db.has_entry(id, entry)
      and not is_good_reason(entry, trip)
      and proper_order.rules_out(entry.span, trip.plan)
      and entry.version <= award.roster_version
      and entry.added.at < reply_by
      and not was_withdrawn_before(entry, call)
  }
}

pub spec fn was_withdrawn_before(entry: RosterEntry, call: Call) -> Bool {
  withdrawal = entry.withdrawal else return false
  if call.roster_version is some(version) {
    withdrawal.version <= version
  } else {
    withdrawal.stamp.at <= call.stamp.at
  }
}

// ---- Excuses, for src/audit/excuses.stet ----

// There was a good reason to skip them.
pub spec fn was_excused(db: State, trip: Trip, award: Award, id: Text) -> Bool {
  was_booked(db, trip, award, id) or any entry: RosterEntry {
    db.has_entry(id, entry)
      and rules_out_at_award(entry, trip, award)
      and is_good_reason(entry, trip)
  }
}

// They added it themselves, or it was there before the trip began to count as open.
pub spec fn is_good_reason(entry: RosterEntry, trip: Trip) -> Bool {
  entry.is_own or entry.version <= trip.roster_version
}

pub spec fn was_rostered_at_award(db: State, trip: Trip, award: Award, id: Text) -> Bool {
  any entry: RosterEntry {
    db.has_entry(id, entry) and rules_out_at_award(entry, trip, award)
  }
}

// An entry stood at the award, ruled them out of the trip, and hasn't turned out to be a mistake.
pub spec fn rules_out_at_award(entry: RosterEntry, trip: Trip, award: Award) -> Bool {
  entry.version <= award.roster_version
    and not (entry.withdrawal is some(withdrawal)
      and (withdrawal.is_mistake or withdrawal.version <= award.roster_version))
    and proper_order.rules_out(entry.span, trip.plan)
}

pub spec fn was_booked(db: State, trip: Trip, award: Award, id: Text) -> Bool {
  (any line in award.skipped {
    line.id == id and line.standing is :barred(:booked(_) | :near_trip(_))
  })
    or any other_id: Text {
      db.trips.row(other_id) is some(other)
        and proper_order.are_too_close(other.plan, trip.plan)
        and other.award is some(held)
        and held.winner.id == id
        and held.stamp.at < award.stamp.at
        and not (other.cancellation is some(canceled) and canceled.stamp.at <= award.stamp.at)
    }
}

// ---- At an award, for src/audit/at_award.stet ----

// A change that awards a trip flags each person who was displaced, and nothing else flags them so.
// The concern is about their roster if that rules them out, or did in their reply time, and
// otherwise about the crew list.
pub spec fn flags_the_displaced(before: State, after: State, stamp: Stamp) -> Bool {
  every miss: Miss {
    cause = cause_at_award(before, after, miss)
    is_raised(before, after, miss, Concern { cause: :changed_while_open, stamp })
        == (cause == :changed_while_open)
      and is_raised(before, after, miss, Concern { cause: :rostered_while_open, stamp })
        == (cause == :rostered_while_open)
  }
}

spec fn cause_at_award(before: State, after: State, miss: Miss) -> Cause? {
  if before.trips.row(miss.trip_id)?.award is not none { return none }
  trip = after.trips.row(miss.trip_id) else return none
  displacement(before, trip, miss.crew_id)
}

pub spec fn displacement(db: State, trip: Trip, id: Text) -> Cause? {
  opaque

  claim if result is some(cause) {
    cause is :changed_while_open | :rostered_while_open
      and db.crew.row(id) is not none
      and trip.award is some(award)
      and award.winner.id != id
  }

  made = trip.award else return none
  if not is_displaced(db, trip, id) { return none }
  if proper_order.is_rostered(db, id, trip.plan) or was_cut_short_by_entry(db, trip, made, id) {
    :rostered_while_open
  } else {
    :changed_while_open
  }
}

// They would have come first, but for some of the edits and entries that count against the trip.
// `trip` has its award, and `db` is as it was just before that.
pub spec fn is_displaced(db: State, trip: Trip, id: Text) -> Bool {
  award = trip.award else return false
  (some(member), some(winner)) = (db.crew.row(id), db.crew.row(award.winner.id)) else return false
  not is_excused(db, trip, id) and any i in 0..member.history.size {
    member.is_in_force_since(i, trip.edits_count_from()) and any j in 0..winner.history.size {
      winner.is_in_force_since(j, trip.edits_count_from())
        and comes_first(db, trip, id, member.history[i].record, winner.history[j].record)
    }
  }
}

// There's a good reason to skip them, as things stand.
pub spec fn is_excused(db: State, trip: Trip, id: Text) -> Bool {
  proper_order.is_booked(db, id, trip.plan) or any entry: RosterEntry {
    db.has_entry(id, entry)
      and entry.stands()
      and proper_order.rules_out(entry.span, trip.plan)
      and is_good_reason(entry, trip)
  }
}

// The desk isn't accused for nothing. If an award was in order, neither person's record was edited
// since edits began to count against it, and nobody else added to their roster, it doesn't flag
// them.
pub proof fn no_edit_no_doubt(db: State, trip: Trip, id: Text) {
  require trip.award is some(award)
    and proper_order.allows_award(db, trip, award.winner.id, award.stamp.at)
    and is_settled_by(db.crew.row(award.winner.id), trip.edits_count_from())
  require is_settled_by(db.crew.row(id), trip.edits_count_from())
  require every entry: RosterEntry {
    if db.has_entry(id, entry) { is_good_reason(entry, trip) }
  }

  claim not is_displaced(db, trip, id)
}

pub spec fn is_settled_by(row: CrewMember?, moment: Moment) -> Bool {
  row is some(member)
    and member.history.last() is some(latest)
    and latest.record == member.record
    and latest.stamp.at < moment
}

// An entry never costs someone their turn unnoticed. `without` is the desk as it would be if nobody
// else had added to their roster since the trip opened. If it would have had to wait for them, the
// award flags them.
pub proof fn no_turn_is_lost_unnoticed(db: State, without: State, trip: Trip, id: Text) {
  require identical(without, State { ..db, entries: without.entries })
  require every entry: RosterEntry {
    without.has_entry(id, entry)
      == (db.has_entry(id, entry) and (entry.is_own or entry.version <= trip.roster_version))
  }

  require trip.award is some(award)
    and db.crew.row(award.winner.id) is some(winner)
    and db.crew.row(id) is some(member)
    and winner.history.last()?.record == winner.record
    and member.history.last()?.record == member.record
    and proper_order.eligible_seniors(without, trip.plan, winner.record).has(id)
    and not proper_order.has_had_turn(trip.calls, id, award.stamp.at)

  claim is_displaced(db, trip, id)
}

// Nor does ruling them out during their reply time, however briefly. Say that the award would have
// had to wait for them, had they still to be rung. If their page said "Skipped" at some moment of
// that time, for an entry or an edit that wasn't their own doing, the award flags them.
pub proof fn no_reply_time_is_lost_unnoticed(db: State, trip: Trip, id: Text, moment: Moment) {
  require is_displaced(db, Trip { ..trip, calls: [] }, id)
  require trip.award is some(award)
    and db.crew.row(id) is some(member)
    and trip.calls.last_where(it => it.crew_id == id) is some(call)
    and call.outcome is :message(reply_by)
    and call.stamp.at <= moment < reply_by
    and (is_edited_out_at(member, trip, moment) or any entry: RosterEntry {
      db.has_entry(id, entry)
        and not entry.is_own
        and trip.roster_version < entry.version <= award.roster_version
        and proper_order.rules_out(entry.span, trip.plan)
        and entry.added.at <= moment
        and not (entry.withdrawal is some(withdrawal)
          and (withdrawal.stamp.at <= moment
            or call.roster_version is some(version) and withdrawal.version <= version))
    })

  claim is_displaced(db, trip, id)
}

spec fn is_edited_out_at(member: CrewMember, trip: Trip, moment: Moment) -> Bool {
  member.history.find_last_where(it => it.stamp.at <= moment) is some(i)
    and i > member.first_in_force(trip.edits_count_from())
    and not proper_order.is_fit_for(member.history[i].record, trip.plan)
}

// ---- After a correction, for src/audit/correction.stet ----

// Backdating someone's record, or the winner's, flags each miss that comes to light. Nothing else
// flags one as corrected, and nobody is flagged both here and as a runner-up.
pub spec fn flags_the_missed(before: State, after: State, stamp: Stamp) -> Bool {
  every miss: Miss {
    is_due = comes_to_light(before, after, miss) and not has_lost_out(before, after, miss)
    is_rostered = was_rostered_at_award_or_in_reply_time(after, miss.trip_id, miss.crew_id)
    is_raised(before, after, miss, Concern { cause: :corrected, stamp })
        == (is_due and not is_rostered)
      and is_raised(before, after, miss, Concern { cause: :corrected_but_rostered, stamp })
        == (is_due and is_rostered)
      and not is_raised(before, after, miss, Concern { cause: :mistaken_entry, stamp })
  }
}

pub spec fn comes_to_light(before: State, after: State, miss: Miss) -> Bool {
  trip = after.trips.row(miss.trip_id) else return false
  award = trip.award else return false
  (is_backdated(before.crew.row(miss.crew_id), after.crew.row(miss.crew_id), award)
      or is_backdated(before.crew.row(award.winner.id), after.crew.row(award.winner.id), award))
    and award.stamp.at < trip.plan.starts
    and is_missed(after, miss.trip_id, miss.crew_id)
    and (before.concerns.count_under((miss.trip_id, miss.crew_id)) == 0
      or not (is_missed(before, miss.trip_id, miss.crew_id)
        or was_rostered_at_award_or_in_reply_time(after, miss.trip_id, miss.crew_id)))
}

// Their row has just been given a revision that reaches back to this award.
spec fn is_backdated(earlier: CrewMember?, later: CrewMember?, award: Award) -> Bool {
  member = later else return false
  day = member.history.last()?.true_since else return false
  not identical(earlier, later) and day.start_of_day() <= award.stamp.at
}

pub spec fn is_miss_involving(db: State, miss: Miss, crew_id: Text, since: Moment) -> Bool {
  is_missed(db, miss.trip_id, miss.crew_id)
    and is_awarded_since(db, miss.trip_id, since)
    and (miss.crew_id == crew_id or db.trips.row(miss.trip_id)?.award?.winner.id == crew_id)
}

// The trip was awarded at this moment or later. Every award is made before its report time.
pub spec fn is_awarded_since(db: State, trip_id: Text, since: Moment) -> Bool {
  db.trips.row(trip_id) is some(trip)
    and trip.award is some(award)
    and since <= award.stamp.at < trip.plan.starts
}

// Going by all that's now known of that time, the award should have waited for them, unless someone
// else had added to their roster while it was open.
pub spec fn is_missed(db: State, trip_id: Text, id: Text) -> Bool {
  opaque

  trip = db.trips.row(trip_id) else return false
  award = trip.award else return false
  record = db.crew.row(id)?.true_record_at(award.stamp.at) else return false
  winners = db.crew.row(award.winner.id)?.true_record_at(award.stamp.at) else return false
  comes_first(db, trip, id, record, winners) and not was_excused(db, trip, award, id)
}

pub spec fn was_rostered_at_award_or_in_reply_time(db: State, trip_id: Text, id: Text) -> Bool {
  db.trips.row(trip_id) is some(trip)
    and trip.award is some(award)
    and (was_rostered_at_award(db, trip, award, id) or was_cut_short_by_entry(db, trip, award, id))
}

// ---- An ineligible winner, for src/audit/ineligible_winner.stet ----

// Backdating that newly shows a winner not to have been eligible flags the runner-up, and nothing
// else flags anyone so.
pub spec fn flags_the_runners_up(before: State, after: State, stamp: Stamp) -> Bool {
  every miss: Miss {
    is_raised(before, after, miss, Concern { cause: :winner_ineligible, stamp })
      == has_lost_out(before, after, miss)
  }
}

pub spec fn has_lost_out(before: State, after: State, miss: Miss) -> Bool {
  trip = after.trips.row(miss.trip_id) else return false
  award = trip.award else return false
  is_backdated(before.crew.row(award.winner.id), after.crew.row(award.winner.id), award)
    and award.stamp.at < trip.plan.starts
    and has_ineligible_winner(after, miss.trip_id)
    and not has_ineligible_winner(before, miss.trip_id)
    and is_runner_up(after, miss.trip_id, miss.crew_id)
}

// Going by all that the crew list now says of that time, its winner wasn't eligible.
pub spec fn has_ineligible_winner(db: State, trip_id: Text) -> Bool {
  opaque

  trip = db.trips.row(trip_id) else return false
  award = trip.award else return false
  db.crew.row(award.winner.id)?.true_record_at_win(trip.plan, award.stamp.at) is some(record)
    and not proper_order.is_fit_for(record, trip.plan)
}

// They're the most senior of those who could have had the trip in place of its winner. Backdating
// can give two people the same hire date and number, and then their ids decide.
pub spec fn is_runner_up(db: State, trip_id: Text, id: Text) -> Bool {
  opaque

  trip = db.trips.row(trip_id) else return false
  record = contender(db, trip, id) else return false
  every other_id: Text {
    if contender(db, trip, other_id) is some(other) {
      proper_order.is_senior(record, other)
        or (not proper_order.is_senior(other, record) and id <= other_id)
    }
  }
}

// Their record at the award, if they were eligible and hadn't had a fair turn.
pub spec fn contender(db: State, trip: Trip, id: Text) -> Record? {
  award = trip.award else return none
  record = db.crew.row(id)?.true_record_at(award.stamp.at) else return none
  could_have_had_it = id != award.winner.id
    and proper_order.is_fit_for(record, trip.plan)
    and not was_booked(db, trip, award, id)
    and not was_rostered_at_award(db, trip, award, id)
    and not had_fair_turn(db, trip, award, id)
  if could_have_had_it { some(record) } else { none }
}

// ---- After a mistaken entry, for src/audit/mistaken_entry.stet ----

// Withdrawing an entry as a mistake flags its crew member for each award that this exposes, and
// withdrawing one flags nothing else.
pub spec fn flags_the_mistaken(before: State, after: State, entry_id: Text, stamp: Stamp) -> Bool {
  entry = before.entries.row(entry_id) else return false
  every miss: Miss {
    every cause: Cause {
      is_raised(before, after, miss, Concern { cause, stamp })
        == (cause is :mistaken_entry
          and after.entries.row(entry_id)?.withdrawal?.is_mistake == true
          and miss.crew_id == entry.crew_id
          and after.trips.row(miss.trip_id) is some(trip)
          and is_exposed(after, trip, entry))
    }
  }
}

// `entry` is as it was while it stood, and `db` has it as a mistake. If it was the last good reason
// to skip them, the award is judged as it would have been without it. If it was late, the award was
// judged so already, and all that's new is if nothing at all ruled them out.
pub spec fn is_exposed(db: State, trip: Trip, entry: RosterEntry) -> Bool {
  award = trip.award else return false
  (id, from, at) = (entry.crew_id, trip.edits_count_from(), award.stamp.at)
  (some(member), some(winner)) = (db.crew.row(id), db.crew.row(award.winner.id)) else return false
  rules_out_at_award(entry, trip, award)
    and not was_excused(db, trip, award, id)
    and if is_good_reason(entry, trip) {
      any i in 0..member.history.size {
        any j in 0..winner.history.size {
          member.true_revision(i, from, at) is some(record)
            and winner.true_revision(j, from, at) is some(winners)
            and comes_first(db, trip, id, record, winners)
        }
      }
    } else {
      not was_rostered_at_award(db, trip, award, id)
        and member.true_record_at(at) is some(record)
        and winner.true_record_at(at) is some(winners)
        and comes_first(db, trip, id, record, winners)
    }
}

// ---- When a trip counts as open from, for `trips.open` ----

// Edits and entries count against a new trip from when they did for the one that it replaces,
// unless that was awarded. Otherwise they count from its opening.
pub spec fn carries_edits_over(before: State, after: State) -> Bool {
  every id: Text {
    if before.trips.row(id) is none and after.trips.row(id) is some(trip) {
      counts_from_the_right_time(before, trip)
    }
  }
}

spec fn counts_from_the_right_time(db: State, trip: Trip) -> Bool {
  if every id: Text { canceled_at(db, id, trip.plan) is none } {
    return counts_from(trip) == (trip.opened.at, db.roster_version)
  }

  any id: Text {
    is_replaced(db, id, trip.plan)
      and db.trips.row(id) is some(replaced)
      and counts_from(trip)
        == if replaced.award is none {
          counts_from(replaced)
        } else {
          (trip.opened.at, db.roster_version)
        }
  }
}

spec fn counts_from(trip: Trip) -> (Moment, Int) { (trip.edits_count_from(), trip.roster_version) }

pub spec fn is_replaced(db: State, id: Text, plan: Plan) -> Bool {
  canceled_at(db, id, plan) is some(latest) and every other_id: Text {
    if canceled_at(db, other_id, plan) is some(at) { at <= latest }
  }
}

// When a trip was canceled, if it has this plan's number and position, and overlaps it.
spec fn canceled_at(db: State, id: Text, plan: Plan) -> Moment? {
  trip = db.trips.row(id) else return none
  if trip.plan.number != plan.number or trip.plan.position != plan.position { return none }
  if trip.plan.overlaps(plan) { trip.cancellation?.stamp.at } else { none }
}

// ---- What it is to raise a concern, for `concerns.raise` ----

pub spec fn is_raised(before: State, after: State, miss: Miss, raised: Concern) -> Bool {
  any key: ConcernKey {
    key.0 == miss.trip_id and key.1 == miss.crew_id and is_added(before, after, key, raised)
  }
}

pub spec fn is_added(before: State, after: State, key: ConcernKey, raised: Concern) -> Bool {
  before.concerns.row(key) is none
    and identical(after.concerns.row(key), some(Private(key.1, raised)))
}

pub spec fn adds_only(before: State, after: State, flags: [Flag], stamp: Stamp) -> Bool {
  every key: ConcernKey {
    identical(after.concerns.row(key), before.concerns.row(key)) or any flag in flags {
      flag.miss == Miss { trip_id: key.0, crew_id: key.1 }
        and is_added(before, after, key, Concern { cause: flag.cause, stamp })
    }
  }
}

pub spec fn adds_no_complaint(before: State, after: State, stamp: Stamp) -> Bool {
  every key: ConcernKey {
    identical(after.concerns.row(key), before.concerns.row(key)) or any cause: Cause {
      cause is not :complaint(_) and is_added(before, after, key, Concern { cause, stamp })
    }
  }
}
