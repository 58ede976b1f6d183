// These tests break each rule on purpose. The mutations never do, so nothing else would notice if a
// rule were weakened or removed.
import ../share/call_terms { Line, Outcome, Standing }
import ../share/crew_terms { Record }
import ../share/trip_terms { Plan, RestHours }
import ./roster_entry { RosterEntry }
import ./trip { Cancellation, Trip }
import ./testing/forged {
  broken_by, crew_row, entry_row, force_award, force_call, force_entry, line_for, stamp, trip_row,
  two_captains,
}
import ./testing/samples { day, noon }

test "a trip's record is never rewritten" {
  var before = State {}
  open = trip_row("101", 6, 9)
  canceled = Trip { ..open, cancellation: Cancellation { reason: "Weather", stamp: stamp() } }
  before.trips.put("open", open)
  before.trips.put("canceled", canceled)
  rule = "a trip's record is never rewritten"
  expect broken_by(:scheduler, before, db => db.trips.put("open", canceled)) is none
  expect broken_by(:supervisor, before, db => db.trips.put("open", trip_row("101", 6, 10))) == rule
  expect broken_by(:supervisor, before, db => db.trips.put("canceled", open)) == rule
  expect broken_by(:supervisor, before, db => db.trips.remove("open")) == rule
  expect broken_by(:supervisor, before, db => db.trips.put("open", Trip {
    ..open,
    first_opened: noon + 1h,
  })) == rule

  expect broken_by(:supervisor, before, db => db.trips.put("open", Trip {
    ..open,
    roster_version: 1,
  })) == rule
}

test "a trip is opened with the rest that's set, and keeps it" {
  var before = State { rest_hours: 10 }, trip = trip_row("101", 6, 9)
  expect broken_by(:scheduler, before, db => db.trips.put("a", trip))
    == "a trip is opened with the rest that's set"
  trip.plan.rest_hours = 10
  expect broken_by(:scheduler, before, db => db.trips.put("a", trip)) is none
  before.trips.put("a", trip)
  expect broken_by(:supervisor, before, db => db.trips.put("a", trip_row("101", 6, 9)))
    == "a trip's record is never rewritten"
}

test "the same trip is never on the desk twice" {
  var before = State {}
  before.trips.put("a", trip_row("101", 6, 9))
  expect broken_by(:scheduler, before, db => db.trips.put("b", trip_row("101", 9, 12))) is none
  expect broken_by(:scheduler, before, db => db.trips.put("b", trip_row("101", 8, 12)))
    == "the same trip is never on the desk twice"
}

test "people are rung in order, and given their whole reply time" {
  var before = two_captains()
  rule = "people are rung in order, and given their whole reply time"
  expect broken_by(:scheduler, before, db => force_call(edit db, "bo", :accepted)) == rule
  expect broken_by(:scheduler, before, db => force_call(edit db, "ann", :message(noon + 14m)))
    == rule
  expect broken_by(:scheduler, before, db => {
    force_call(edit db, "ann", :message(noon + 15m))
    _ = db.trips.update("a", trip => { trip.calls[0].roster_version = 1 })
  }) == rule

  force_call(edit before, "ann", :message(noon + 15m))
  expect broken_by(:scheduler, before, db => force_call(edit db, "bo", :accepted)) is none
}

test "the call log only grows, and only while the trip is open" {
  var before = two_captains()
  force_call(edit before, "ann", :accepted)
  before.trips.put("gone", trip_row("102", 0, 3))
  rule = "a trip's record is never rewritten"
  expect broken_by(
    :supervisor,
    before,
    db => force_call(edit db, "ann", :declined, trip_id: "gone"),
  ) == rule
  expect broken_by(:supervisor, before, db => db.trips.put("a", trip_row("101", 6, 9))) == rule
  expect broken_by(:supervisor, before, db => {
    _ = db.trips.update("a", trip => { trip.calls[0].outcome = :declined })
  }) == rule
}

fn rule_against_awarding_bo(anns_call: Outcome, bos_call: Outcome = :accepted) -> Text? {
  var before = two_captains()
  force_call(edit before, "ann", anns_call)
  force_call(edit before, "bo", bos_call)
  ann = line_for(
    before,
    "ann",
    if anns_call is :message(by) { :timed_out(noon, by) } else { :declined(noon) },
  )
  broken_by(:supervisor, before, db => force_award(edit db, "bo", skipped: [ann]))
}

test "nobody eligible and senior is passed over" {
  rule = "nobody eligible and senior is passed over"
  expect rule_against_awarding_bo(:declined) is none
  expect rule_against_awarding_bo(:message(noon)) is none
  expect rule_against_awarding_bo(:message(noon + 1ms)) == rule
  expect rule_against_awarding_bo(:accepted) == rule
  expect rule_against_awarding_bo(:reset) == rule
  expect rule_against_awarding_bo(:declined, bos_call: :declined) == rule
}

test "an award can't be saved along with a call, an entry or a record that would have stopped it" {
  var before = two_captains()
  force_call(edit before, "ann", :accepted)
  rule = "nobody eligible and senior is passed over"
  expect broken_by(:supervisor, before, db => force_award(edit db, "ann")) is none
  expect broken_by(:supervisor, before, db => {
    force_call(edit db, "ann", :declined)
    force_award(edit db, "ann")
  }) == rule

  expect broken_by(:supervisor, before, db => {
    force_entry(edit db, entry_row(:away, 20, 30))
    force_award(edit db, "ann")
  }) == rule

  expect broken_by(:supervisor, before, db => {
    db.crew.put("zed", crew_row("Zed", 900, "1999-01-01"))
    force_award(edit db, "ann")
  }) == rule
}

const true_evidence = "an award lists every senior person, with the true reason"

fn rule_against_skipping(before: State, skipped: [Line]) -> Text? {
  broken_by(:scheduler, before, db => force_award(edit db, "bo", skipped: skipped))
}

fn force_edit(edit db: State, crew_id: Str, make_edit: fn(edit Record)) {
  expect db.crew.update(crew_id, member => make_edit(edit member.record))
}

test "an award's list has each senior person once, in order, and nobody else" {
  var db = two_captains()
  db.crew.put("al", crew_row("Al", 199, "2001-06-01"))
  db.crew.put("cy", crew_row("Cy", 101, "2010-06-01"))
  db.crew.put("gone", crew_row("Gus", 1, "1990-06-01"))
  force_edit(edit db, "gone", record => { record.availability = :left })
  for id in ["al", "ann", "cy"] { force_call(edit db, id, :declined) }
  force_call(edit db, "bo", :accepted)
  [al, ann, cy] = ["al", "ann", "cy"].map(id => line_for(db, id, :declined(noon))) else never
  expect rule_against_skipping(db, [al, ann]) is none

  wrong_lists: List<List<Line>> = [
    [],
    [al],
    [ann, al],
    [al, ann, ann],
    [al, ann, cy],
    [al, ann, Line { ..ann, id: "nobody" }],
    [line_for(db, "gone", :barred(:unavailable(:left))), al, ann],
    [al, Line { ..ann, name: "Amy" }],
    [al, Line { ..ann, number: 201 }],
    [al, Line { ..ann, hired: day("2001-06-02") }],
  ]

  for skipped in wrong_lists { expect rule_against_skipping(db, skipped) == true_evidence }
}

fn with_rest(trip: Trip, rest_hours: RestHours) -> Trip {
  Trip { ..trip, plan: Plan { ..trip.plan, rest_hours } }
}

// Makes it true that Ann can be skipped for this reason, and for no other.
fn give_ann_reason(edit db: State, reason: Standing) {
  match reason {
    :declined(_) => force_call(edit db, "ann", :declined)
    :timed_out(_, until) => force_call(edit db, "ann", :message(until))
    :barred(:unavailable(status)) => force_edit(edit db, "ann", it => { it.availability = status })
    :barred(:not_qualified) => force_edit(edit db, "ann", it => it.qualifications.clear())
    :barred(:qualification_ends(last_day)) =>
      force_edit(edit db, "ann", it => { it.qualifications[0].valid_through = last_day })
    :barred(:booked(number)) => {
      db.trips.put("held", trip_row(number, 8, 12))
      force_award(edit db, "ann", trip_id: "held")
    }
    :barred(:near_trip(number)) => {
      db.trips.put("held", with_rest(trip_row(number, 10, 12), 2))
      force_award(edit db, "ann", trip_id: "held")
    }
    :barred(:rostered(span) | :near_duty(span)) => {
      db.trips.put("a", with_rest(db.trip("a"), 2))
      force_entry(edit db, RosterEntry { ..entry_row(:duty, 0, 1), span })
    }
    else => panic("that's no reason to skip her")
  }
}

test "an award's list gives the true reason for a skip, and no other" {
  reasons: List<Standing> = [
    :declined(noon),
    :timed_out(noon, noon),
    :timed_out(noon, noon - 1m),
    :barred(:unavailable(:on_leave)),
    :barred(:unavailable(:not_volunteering)),
    :barred(:not_qualified),
    :barred(:qualification_ends(day("2027-02-27"))),
    :barred(:qualification_ends(day("2027-02-28"))),
    :barred(:booked("202")),
    :barred(:booked("303")),
    :barred(:near_trip("202")),
    :barred(:near_trip("303")),
    :barred(:rostered(entry_row(:duty, 8, 12).span)),
    :barred(:rostered(entry_row(:away, 8, 12).span)),
    :barred(:near_duty(entry_row(:duty, 10, 12).span)),
  ]
  never_true: List<Standing> = [
    :to_ring,
    :waiting(noon),
    :accepted(noon),
    :declined(noon - 1m),
    :timed_out(noon - 1m, noon),
    :barred(:other_position),
    :barred(:near_duty(entry_row(:duty, 8, 12).span)),
    :barred(:rostered(entry_row(:duty, 10, 12).span)),
    :barred(:unavailable(:volunteering)),
  ]

  for truth in reasons {
    var db = two_captains()
    give_ann_reason(edit db, truth)
    force_call(edit db, "bo", :accepted)
    for given in reasons + never_true {
      broken = rule_against_skipping(db, [line_for(db, "ann", given)])
      if given == truth { expect broken is none } else { expect broken == true_evidence }
    }
  }
}

test "an award says truly when its winner accepted" {
  var before = two_captains()
  force_call(edit before, "ann", :accepted)
  expect before.trips.update("a", trip => { trip.calls[0].stamp.at = noon - 1m })
  expect broken_by(:scheduler, before, db => force_award(edit db, "ann")) == true_evidence
}

test "an award says truly which entries stood" {
  var before = two_captains()
  force_call(edit before, "ann", :accepted)
  force_entry(edit before, entry_row(:away, 20, 30))
  expect broken_by(:scheduler, before, db => {
    force_award(edit db, "ann")
    _ = db.trips.update("a", trip => {
      if edit trip.award is some(award) { award.roster_version = 0 }
    })
  }) == true_evidence
}

test "a trip is never awarded twice" {
  var before = two_captains()
  force_award(edit before, "ann")
  expect broken_by(:supervisor, before, db => force_award(edit db, "bo"))
    == "a trip is never awarded twice"
}

test "nobody holds two trips that overlap" {
  var before = two_captains()
  before.trips.put("overlapping", trip_row("202", 8, 12))
  before.trips.put("later", trip_row("303", 9, 12))
  for trip_id in ["a", "overlapping", "later"] {
    force_call(edit before, "ann", :accepted, trip_id: trip_id)
  }

  rule = "nobody holds two trips that overlap"
  expect broken_by(:supervisor, before, db => {
    force_award(edit db, "ann")
    force_award(edit db, "ann", trip_id: "overlapping")
  }) == rule

  force_award(edit before, "ann")
  expect broken_by(:supervisor, before, db => force_award(edit db, "ann", trip_id: "overlapping"))
    == rule
  expect broken_by(:supervisor, before, db => force_award(edit db, "ann", trip_id: "later")) is none
}

test "nobody is awarded a trip that clashes with their roster or their rest" {
  var before = two_captains()
  before.trips.put("later", with_rest(trip_row("202", 11, 12), 3))
  for trip_id in ["a", "later"] { force_call(edit before, "ann", :accepted, trip_id: trip_id) }
  rule = "nobody is awarded a trip that clashes with their roster or their rest"
  expect broken_by(:scheduler, before, db => {
    force_award(edit db, "ann")
    force_award(edit db, "ann", trip_id: "later")
  }) == rule

  force_entry(edit before, each(entry_row(:duty, 14, 16), entry_row(:away, 11, 16)))
  expect broken_by(:scheduler, before, db => force_award(edit db, "ann")) is none
  expect broken_by(:scheduler, before, db => force_award(edit db, "ann", trip_id: "later")) == rule
}
