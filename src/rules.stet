// The tests behind `State.rules`. Each compares the state before a change with the state after it.
import server/members { Members }
import ./access
import ./crew_member
import ./evidence
import ./names { Rename }
import ./proper_order
import ./stamp { Stamp }
import ./state { State }
import ./trip

// Says whether a change leaves alone all that only a supervisor may change.
pub fn leaves_lists_alone(before: State, after: State) -> Bool {
  after.names.all_changes(before.names, (_, _, _) => false)
    and after.renames.all_changes(before.renames, (_, _, _) => false)
    and after.inviters.all_changes(before.inviters, (_, _, _) => false)
    and after.fleet.all_changes(before.fleet, (_, _, _) => false)
    and after.crew.all_changes(before.crew, (_, _, _) => false)
    and after.crew_accounts.all_changes(before.crew_accounts, (_, _, _) => false)
    and after.phones.all_changes(before.phones, (_, _, _) => false)
    and after.rulings.all_changes(before.rulings, (_, _, _) => false)
    and after.reply_minutes == before.reply_minutes
    and after.rest_hours == before.rest_hours
}

// A name only changes along with a true record of that, and those records never change otherwise.
pub fn keeps_renames(before: State, after: State, stamp: Stamp) -> Bool {
  after.renames.all_changes(before.renames, (id, _, _) => is_renamed(before, after, id, stamp))
    and after.names.all_changes(before.names, (id, earlier, later) => {
      earlier is none or later is none or earlier == later or is_renamed(before, after, id, stamp)
    })
}

fn is_renamed(before: State, after: State, id: Text, stamp: Stamp) -> Bool {
  (some(from), some(to)) = (before.names.get(id), after.names.get(id)) else return false
  after.renames.get(id) == (before.renames.get(id) else []) + [Rename { from, to, stamp }]
}

pub fn leaves_no_stray_invitation(after: State, accounts: Members) -> Bool {
  after.inviters.all().to_list().all(((id, inviter)) => {
    if accounts.get(id)?.invited != true { return true }
    accounts.get(inviter) is some(sender)
      and access.may(sender.role, :supervise)
      and not sender.disabled
  })
}

pub fn leaves_trips_alone(before: State, after: State) -> Bool {
  after.trips.all_changes(before.trips, (_, _, _) => false)
}

pub fn keeps_crew_history(before: State, after: State, stamp: Stamp) -> Bool {
  after.crew.all_changes(before.crew, (_, earlier, later) => {
    crew_member.is_revised(earlier, later, stamp)
  })
}

// This isn't a `where` on the record, since older rows that break it still have to open.
pub fn saves_no_early_hire(before: State, after: State) -> Bool {
  after.crew.all_changes(before.crew, (_, _, later) => {
    not (later is some(member) and member.record.hired.year < 1950)
  })
}

pub fn keeps_trip_history(before: State, after: State, stamp: Stamp) -> Bool {
  after.trips.all_changes(before.trips, (_, earlier, later) => {
    trip.is_continued(earlier, later, stamp)
  })
}

pub fn opens_no_twin(before: State, after: State) -> Bool {
  after.trips.all_changes(before.trips, (id, earlier, later) => {
    (none, some(opened)) = (earlier, later) else return true
    not proper_order.has_twin(after, id, opened)
  })
}

pub fn opens_with_the_rest(before: State, after: State) -> Bool {
  after.trips.all_changes(before.trips, (_, earlier, later) => {
    earlier is not none or later?.plan.rest_hours == before.rest_hours
  })
}

pub fn calls_in_order(before: State, after: State) -> Bool {
  after.trips.all_changes(before.trips, (_, earlier, later) => {
    (some(was), some(changed)) = (earlier, later) else return true
    if changed.calls.size == was.calls.size { return true }
    changed.calls.last() is some(call)
      and call.roster_version == before.roster_version
      and proper_order.allows_call(before, was, call)
  })
}

pub fn awards_once(before: State, after: State) -> Bool {
  after.trips.all_changes(before.trips, (_, earlier, later) => {
    earlier?.award is none or later?.award == earlier?.award
  })
}

pub fn awards_in_order(before: State, after: State, now: Moment) -> Bool {
  after.trips.all_changes(before.trips, (_, earlier, later) => {
    (some(was), some(award)) = (earlier, later?.award) else return true
    if was.award is not none { return true }

    // It's judged by the calls, the crew list and the rosters before the change, so those have to
    // stay.
    later?.calls == was.calls
      and after.crew.all_changes(before.crew, (_, _, _) => false)
      and after.entries.all_changes(before.entries, (_, _, _) => false)
      and proper_order.allows_award(before, was, award.winner.id, now)
  })
}

// This goes by what's saved afterwards, so it also covers two awards in one change.
pub fn awards_only_to_the_free(before: State, after: State) -> Bool {
  after.trips.all_changes(before.trips, (_, earlier, later) => {
    (none, some(trip)) = (earlier?.award, later) else return true
    award = trip.award else return true
    proper_order.is_free_apart_from_it(after, award.winner.id, trip.plan)
  })
}

pub fn saves_true_evidence(before: State, after: State) -> Bool {
  after.trips.all_changes(before.trips, (_, earlier, later) => {
    (some(was), some(award)) = (earlier, later?.award) else return true
    was.award is not none or evidence.is_true(before, was, award)
  })
}

pub fn books_nobody_twice(before: State, after: State) -> Bool {
  after.trips.all_changes(before.trips, (id, _, later) => {
    not (later is some(changed) and proper_order.is_double_booked(after, id, changed))
  })
}
