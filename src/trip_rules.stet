// The rules in `State.rules` for trips, calls and awards.
import server/saved_state { Tx }
import ./evidence
import ./proper_order
import ./stamp { Stamp }
import ./state { State }
import ./trip

pub fn check(before: State, after: State, edit tx: Tx, stamp: Stamp) {
  awarded_once = tx.keeps_rule("a trip is never awarded twice", awards_once(before, after))
  proved require awarded_once

  awarded_in_order = tx.keeps_rule(
    "nobody eligible and senior is passed over",
    awards_in_order(before, after, tx.now),
  )
  proved require awarded_in_order

  no_overlaps =
    tx.keeps_rule("nobody holds two trips that overlap", books_nobody_twice(before, after))
  proved require no_overlaps

  winner_is_free = tx.keeps_rule(
    "nobody is awarded a trip that clashes with their roster or their rest",
    awards_only_to_the_free(before, after),
  )
  proved require winner_is_free

  true_evidence = tx.keeps_rule(
    "an award lists every senior person, with the true reason",
    saves_true_evidence(before, after),
  )
  proved require true_evidence

  trip_history =
    tx.keeps_rule("a trip's record is never rewritten", keeps_trip_history(before, after, stamp))
  proved require trip_history

  called_in_order = tx.keeps_rule(
    "people are rung in order, and given their whole reply time",
    calls_in_order(before, after),
  )
  proved require called_in_order

  no_twins = tx.keeps_rule("the same trip is never on the desk twice", opens_no_twin(before, after))
  proved require no_twins

  rest_as_set =
    tx.keeps_rule("a trip is opened with the rest that's set", opens_with_the_rest(before, after))
  proved require rest_as_set
}

fn awards_once(before: State, after: State) -> Bool {
  after.trips.all_changes(before.trips, (_, earlier, later) => {
    earlier?.award is none or later?.award == earlier?.award
  })
}

fn awards_in_order(before: State, after: State, now: Moment) -> Bool {
  after.trips.all_changes(before.trips, (_, earlier, later) => {
    (some(was), some(award)) = (earlier, later?.award) else return true
    if was.award is not none { return true }

    // It's judged by the calls, the crew list and the rosters before the change, so those have to
    // stay.
    later?.calls == was.calls
      and after.crew.all_changes(before.crew, (_, _, _) => false)
      and after.entries.all_changes(before.entries, (_, _, _) => false)
      and proper_order.allows_award(before, was, award.winner.id, now)
  })
}

fn books_nobody_twice(before: State, after: State) -> Bool {
  after.trips.all_changes(before.trips, (id, _, later) => {
    not (later is some(changed) and proper_order.is_double_booked(after, id, changed))
  })
}

// This goes by what's saved afterwards, so it also covers two awards in one change.
fn awards_only_to_the_free(before: State, after: State) -> Bool {
  after.trips.all_changes(before.trips, (_, earlier, later) => {
    (none, some(trip)) = (earlier?.award, later) else return true
    award = trip.award else return true
    proper_order.is_free_apart_from_it(after, award.winner.id, trip.plan)
  })
}

fn saves_true_evidence(before: State, after: State) -> Bool {
  after.trips.all_changes(before.trips, (_, earlier, later) => {
    (some(was), some(award)) = (earlier, later?.award) else return true
    was.award is not none or evidence.is_true(before, was, award)
  })
}

fn keeps_trip_history(before: State, after: State, stamp: Stamp) -> Bool {
  after.trips.all_changes(before.trips, (_, earlier, later) => {
    trip.is_continued(earlier, later, stamp)
  })
}

fn calls_in_order(before: State, after: State) -> Bool {
  after.trips.all_changes(before.trips, (_, earlier, later) => {
    (some(was), some(changed)) = (earlier, later) else return true
    if changed.calls.size == was.calls.size { return true }
    changed.calls.last() is some(call)
      and call.roster_version == before.roster_version
      and proper_order.allows_call(before, was, call)
  })
}

fn opens_no_twin(before: State, after: State) -> Bool {
  after.trips.all_changes(before.trips, (id, earlier, later) => {
    (none, some(opened)) = (earlier, later) else return true
    not proper_order.has_twin(after, id, opened)
  })
}

fn opens_with_the_rest(before: State, after: State) -> Bool {
  after.trips.all_changes(before.trips, (_, earlier, later) => {
    earlier is not none or later?.plan.rest_hours == before.rest_hours
  })
}
