// These tests break each rule in `State.rules` on purpose. The mutations never do, so nothing else
// would notice if a rule were weakened or removed.
import calls { Edit }
import ../share/call_terms { Line, Outcome, Standing }
import ../share/concern_terms { Finding }
import ../share/crew_terms { Record }
import ../share/trip_terms { Plan }
import ./crew
import ./crew_member { Revision }
import ./trip { Cancellation }
import ./testing/forged {
  broken_by, crew_row, entry_row, force_award, force_call, force_entry, line_for, stamp, trip_row,
  two_captains,
}
import ./testing/samples { day, noon, volunteer }

test "only a supervisor names someone else" {
  expect broken_by(:supervisor, State {}, db => db.names.put("ann", "Ann")) is none
  expect broken_by(:scheduler, State {}, db => db.names.put("ann", "Ann"))
    == "only a supervisor keeps the lists"
}

fn force_rename(
  edit db: State,
  rename: Rename = Rename { from: "Sam", to: "Vera", stamp: stamp() },
) {
  db.names.put("sam", "Vera")
  db.renames.put("sam", [rename])
}

test "every rename is kept on record" {
  var before = State {}
  before.names.put("sam", "Sam")
  rule = "every rename is kept on record"
  expect broken_by(:supervisor, before, db => db.names.put("sam", "Vera")) == rule
  true_one = Rename { from: "Sam", to: "Vera", stamp: stamp() }
  for forged in [
    Rename { ..true_one, from: "Bo" },
    Rename { ..true_one, to: "Bo" },
    Rename { ..true_one, stamp: Stamp { ..stamp(), by: "bo" } },
    Rename { ..true_one, stamp: Stamp { ..stamp(), renames: 1 } },
  ] {
    expect broken_by(:supervisor, before, db => force_rename(edit db, forged)) == rule
  }

  force_rename(edit before)
  expect broken_by(:supervisor, before, db => db.renames.remove("sam")) == rule
}

test "what's saved after a rename can't carry the name from before it" {
  var before = State {}
  force_rename(edit before)
  for renames in 0..3 {
    trip = Trip { ..trip_row("101", 6, 9), opened: Stamp { ..stamp(), renames } }
    expect (broken_by(:scheduler, before, db => db.trips.put("a", trip)) is none) == (renames == 1)
  }
}

test "only a supervisor can set, change or remove their own name" {
  var named = State {}
  named.names.put("sam", "Sam")
  (role, rule) = (each(Role.crew, Role.scheduler), "only a supervisor keeps the lists")
  expect broken_by(:supervisor, named, db => force_rename(edit db)) is none
  expect broken_by(role, named, db => force_rename(edit db)) == rule
  expect broken_by(role, named, db => db.names.remove("sam")) == rule
  expect broken_by(role, State {}, db => db.names.put("sam", "Vera")) == rule
}

test "no invitation outlives its sender's time as a supervisor, if its sender is known" {
  var db = State {}, tx = saved_state.fake_tx("sam", noon, Role.supervisor.rank())
  [vic, guest] = ["vic@example.com", "guest@example.com"].map(
    name => members.add_account(edit tx, name, members.no_password(), database).id
  ) else never
  (role, is_disabled, is_known) = (Role.all[each(0..3)], each(false, true), each(false, true))
  members.set_role(edit tx, vic, role.rank(), members.allowed_by_app(), database)
  if is_disabled {
    members.disable(edit tx, vic, members.allowed_by_app(), database)
  }

  if is_known { db.inviters.put(guest, vic) }
  saved_state.run_rules(db, db, edit tx)
  if is_known and (is_disabled or role is not :supervisor) {
    expect tx.broken_rule.map(error => "{error.text()}")
      == "no invitation outlives its sender's time as a supervisor"
  } else {
    expect tx.broken_rule is none
  }
}

fn ruling(finding: Finding) -> Private<Ruling> {
  Private("ann", Ruling { finding, reason: "Checked", stamp: stamp() })
}

fn add_to_a_list(edit db: State, list: Str) {
  match list {
    "fleet" => db.fleet.put("A320", stamp())
    "reply time" => db.reply_minutes = 1
    "rest" => db.rest_hours = 1
    "rulings" => db.rulings.put(("a", "ann", "1"), ruling(:passed_over))
    "accounts" => db.crew_accounts.put("sam", "ann")
    "inviters" => db.inviters.put("ann", "sam")
    "phones" => db.phones.put("ann", Private<Phone>("ann", "555 0100"))
    else => db.crew.put("ann", crew_row("Ann", 100, "2001-06-01"))
  }
}

test "only a supervisor keeps the lists" {
  list = each("fleet", "accounts", "inviters", "phones", "reply time", "rest", "rulings", "crew")
  var before = State {}
  before.concerns.put(("a", "ann", "1"), Private("ann", Concern {
    cause: :corrected,
    stamp: stamp(),
  }))

  expect broken_by(:supervisor, before, db => add_to_a_list(edit db, list)) is none
  expect broken_by(:scheduler, before, db => add_to_a_list(edit db, list))
    == "only a supervisor keeps the lists"
}

test "every change to a crew record is kept" {
  var before = State {}, ann = crew_row("Ann", 100, "2001-06-01")
  before.crew.put("ann", ann)
  rule = "every change to a crew record is kept"
  expect broken_by(:supervisor, before, db => db.crew.remove("ann")) == rule

  ann.record.availability = :on_leave
  expect broken_by(:supervisor, before, db => db.crew.put("ann", ann)) == rule
  ann.history.push(Revision { record: ann.record, stamp: Stamp { by: "someone else", at: noon } })
  expect broken_by(:supervisor, before, db => db.crew.put("ann", ann)) == rule
  ann.history[1].stamp = stamp()
  expect broken_by(:supervisor, before, db => db.crew.put("ann", ann)) is none
  _ = ann.history.remove(0)
  expect broken_by(:supervisor, before, db => db.crew.put("ann", ann)) == rule
}

test "no hire date before 1950 is saved, but one that's already there can stay or be corrected" {
  var before = State {}
  before.crew.put("ann", crew_row("Ann", 100, "0009-05-17"))
  expect broken_by(:supervisor, before, db => db.crew.put("bo", crew_row("Bo", 200, "1950-01-01")))
    is none
  expect broken_by(:supervisor, before, db => db.crew.put("bo", crew_row("Bo", 200, "1949-12-31")))
    == "no hire date before 1950 is saved"

  change = Edit.of(volunteer("Ann", 100, "0009-05-17"), volunteer("Ann", 100, "2009-05-17"))
  before.fleet.put("A320", stamp())
  before.phones.put("ann", Private<Phone>("ann", "555 0100"))
  var after = copy before, tx = saved_state.fake_tx("sam", noon, Role.supervisor.rank())
  _ = crew.update(edit after, edit tx, "ann", change, day("2009-05-17"))
  saved_state.run_rules(before, after, edit tx)
  expect tx.broken_rule is none and after.crew.get("ann")?.record.hired == day("2009-05-17")
}

test "only the desk changes a trip" {
  expect broken_by(:scheduler, State {}, db => db.trips.put("a", trip_row("101", 6, 9))) is none
  expect broken_by(:crew, State {}, db => db.trips.put("a", trip_row("101", 6, 9)))
    == "only the desk changes a trip"
}

test "a trip's record is never rewritten" {
  var before = State {}
  open = trip_row("101", 6, 9)
  canceled = Trip { ..open, cancellation: Cancellation { reason: "Weather", stamp: stamp() } }
  before.trips.put("open", open)
  before.trips.put("canceled", canceled)
  rule = "a trip's record is never rewritten"
  expect broken_by(:scheduler, before, db => db.trips.put("open", canceled)) is none
  expect broken_by(:supervisor, before, db => db.trips.put("open", trip_row("101", 6, 10))) == rule
  expect broken_by(:supervisor, before, db => db.trips.put("canceled", open)) == rule
  expect broken_by(:supervisor, before, db => db.trips.remove("open")) == rule
  expect broken_by(:supervisor, before, db => db.trips.put("open", Trip {
    ..open,
    first_opened: noon + 1h,
  })) == rule

  expect broken_by(:supervisor, before, db => db.trips.put("open", Trip {
    ..open,
    roster_version: 1,
  })) == rule
}

test "a trip is opened with the rest that's set, and keeps it" {
  var before = State { rest_hours: 10 }, trip = trip_row("101", 6, 9)
  expect broken_by(:scheduler, before, db => db.trips.put("a", trip))
    == "a trip is opened with the rest that's set"
  trip.plan.rest_hours = 10
  expect broken_by(:scheduler, before, db => db.trips.put("a", trip)) is none
  before.trips.put("a", trip)
  expect broken_by(:supervisor, before, db => db.trips.put("a", trip_row("101", 6, 9)))
    == "a trip's record is never rewritten"
}

test "the same trip is never on the desk twice" {
  var before = State {}
  before.trips.put("a", trip_row("101", 6, 9))
  expect broken_by(:scheduler, before, db => db.trips.put("b", trip_row("101", 9, 12))) is none
  expect broken_by(:scheduler, before, db => db.trips.put("b", trip_row("101", 8, 12)))
    == "the same trip is never on the desk twice"
}

test "people are rung in order, and given their whole reply time" {
  var before = two_captains()
  rule = "people are rung in order, and given their whole reply time"
  expect broken_by(:scheduler, before, db => force_call(edit db, "bo", :accepted)) == rule
  expect broken_by(:scheduler, before, db => force_call(edit db, "ann", :message(noon + 14m)))
    == rule
  expect broken_by(:scheduler, before, db => {
    force_call(edit db, "ann", :message(noon + 15m))
    _ = db.trips.update("a", trip => { trip.calls[0].roster_version = 1 })
  }) == rule

  force_call(edit before, "ann", :message(noon + 15m))
  expect broken_by(:scheduler, before, db => force_call(edit db, "bo", :accepted)) is none
}

test "the call log only grows, and only while the trip is open" {
  var before = two_captains()
  force_call(edit before, "ann", :accepted)
  before.trips.put("gone", trip_row("102", 0, 3))
  rule = "a trip's record is never rewritten"
  expect broken_by(
    :supervisor,
    before,
    db => force_call(edit db, "ann", :declined, trip_id: "gone"),
  ) == rule
  expect broken_by(:supervisor, before, db => db.trips.put("a", trip_row("101", 6, 9))) == rule
  expect broken_by(:supervisor, before, db => {
    _ = db.trips.update("a", trip => { trip.calls[0].outcome = :declined })
  }) == rule
}

fn rule_against_awarding_bo(anns_call: Outcome, bos_call: Outcome = :accepted) -> Text? {
  var before = two_captains()
  force_call(edit before, "ann", anns_call)
  force_call(edit before, "bo", bos_call)
  ann = line_for(
    before,
    "ann",
    if anns_call is :message(by) { :timed_out(noon, by) } else { :declined(noon) },
  )
  broken_by(:supervisor, before, db => force_award(edit db, "bo", skipped: [ann]))
}

test "nobody eligible and senior is passed over" {
  rule = "nobody eligible and senior is passed over"
  expect rule_against_awarding_bo(:declined) is none
  expect rule_against_awarding_bo(:message(noon)) is none
  expect rule_against_awarding_bo(:message(noon + 1ms)) == rule
  expect rule_against_awarding_bo(:accepted) == rule
  expect rule_against_awarding_bo(:reset) == rule
  expect rule_against_awarding_bo(:declined, bos_call: :declined) == rule
}

test "an award can't be saved along with a call, an entry or a record that would have stopped it" {
  var before = two_captains()
  force_call(edit before, "ann", :accepted)
  rule = "nobody eligible and senior is passed over"
  expect broken_by(:supervisor, before, db => force_award(edit db, "ann")) is none
  expect broken_by(:supervisor, before, db => {
    force_call(edit db, "ann", :declined)
    force_award(edit db, "ann")
  }) == rule

  expect broken_by(:supervisor, before, db => {
    force_entry(edit db, entry_row(:away, 20, 30))
    force_award(edit db, "ann")
  }) == rule

  expect broken_by(:supervisor, before, db => {
    db.crew.put("zed", crew_row("Zed", 900, "1999-01-01"))
    force_award(edit db, "ann")
  }) == rule
}

const true_evidence = "an award lists every senior person, with the true reason"

fn rule_against_skipping(before: State, skipped: [Line]) -> Text? {
  broken_by(:scheduler, before, db => force_award(edit db, "bo", skipped: skipped))
}

fn force_edit(edit db: State, crew_id: Str, make_edit: fn(edit Record)) {
  expect db.crew.update(crew_id, member => make_edit(edit member.record))
}

test "an award's list has each senior person once, in order, and nobody else" {
  var db = two_captains()
  db.crew.put("al", crew_row("Al", 199, "2001-06-01"))
  db.crew.put("cy", crew_row("Cy", 101, "2010-06-01"))
  db.crew.put("gone", crew_row("Gus", 1, "1990-06-01"))
  force_edit(edit db, "gone", record => { record.availability = :left })
  for id in ["al", "ann", "cy"] { force_call(edit db, id, :declined) }
  force_call(edit db, "bo", :accepted)
  [al, ann, cy] = ["al", "ann", "cy"].map(id => line_for(db, id, :declined(noon))) else never
  expect rule_against_skipping(db, [al, ann]) is none

  wrong_lists: List<List<Line>> = [
    [],
    [al],
    [ann, al],
    [al, ann, ann],
    [al, ann, cy],
    [al, ann, Line { ..ann, id: "nobody" }],
    [line_for(db, "gone", :barred(:unavailable(:left))), al, ann],
    [al, Line { ..ann, name: "Amy" }],
    [al, Line { ..ann, number: 201 }],
    [al, Line { ..ann, hired: day("2001-06-02") }],
  ]

  for skipped in wrong_lists { expect rule_against_skipping(db, skipped) == true_evidence }
}

fn with_rest(trip: Trip, rest_hours: RestHours) -> Trip {
  Trip { ..trip, plan: Plan { ..trip.plan, rest_hours } }
}

// Makes it true that Ann can be skipped for this reason, and for no other.
fn give_ann_reason(edit db: State, reason: Standing) {
  match reason {
    :declined(_) => force_call(edit db, "ann", :declined)
    :timed_out(_, until) => force_call(edit db, "ann", :message(until))
    :barred(:unavailable(status)) => force_edit(edit db, "ann", it => { it.availability = status })
    :barred(:not_qualified) => force_edit(edit db, "ann", it => it.qualifications.clear())
    :barred(:qualification_ends(last_day)) =>
      force_edit(edit db, "ann", it => { it.qualifications[0].valid_through = last_day })
    :barred(:booked(number)) => {
      db.trips.put("held", trip_row(number, 8, 12))
      force_award(edit db, "ann", trip_id: "held")
    }
    :barred(:near_trip(number)) => {
      db.trips.put("held", with_rest(trip_row(number, 10, 12), 2))
      force_award(edit db, "ann", trip_id: "held")
    }
    :barred(:rostered(span) | :near_duty(span)) => {
      db.trips.put("a", with_rest(db.trip("a"), 2))
      force_entry(edit db, RosterEntry { ..entry_row(:duty, 0, 1), span })
    }
    else => panic("that's no reason to skip her")
  }
}

test "an award's list gives the true reason for a skip, and no other" {
  reasons: List<Standing> = [
    :declined(noon),
    :timed_out(noon, noon),
    :timed_out(noon, noon - 1m),
    :barred(:unavailable(:on_leave)),
    :barred(:unavailable(:not_volunteering)),
    :barred(:not_qualified),
    :barred(:qualification_ends(day("2027-02-27"))),
    :barred(:qualification_ends(day("2027-02-28"))),
    :barred(:booked("202")),
    :barred(:booked("303")),
    :barred(:near_trip("202")),
    :barred(:near_trip("303")),
    :barred(:rostered(entry_row(:duty, 8, 12).span)),
    :barred(:rostered(entry_row(:away, 8, 12).span)),
    :barred(:near_duty(entry_row(:duty, 10, 12).span)),
  ]
  never_true: List<Standing> = [
    :to_ring,
    :waiting(noon),
    :accepted(noon),
    :declined(noon - 1m),
    :timed_out(noon - 1m, noon),
    :barred(:other_position),
    :barred(:near_duty(entry_row(:duty, 8, 12).span)),
    :barred(:rostered(entry_row(:duty, 10, 12).span)),
    :barred(:unavailable(:volunteering)),
  ]

  for truth in reasons {
    var db = two_captains()
    give_ann_reason(edit db, truth)
    force_call(edit db, "bo", :accepted)
    for given in reasons + never_true {
      broken = rule_against_skipping(db, [line_for(db, "ann", given)])
      if given == truth { expect broken is none } else { expect broken == true_evidence }
    }
  }
}

test "an award says truly when its winner accepted" {
  var before = two_captains()
  force_call(edit before, "ann", :accepted)
  expect before.trips.update("a", trip => { trip.calls[0].stamp.at = noon - 1m })
  expect broken_by(:scheduler, before, db => force_award(edit db, "ann")) == true_evidence
}

test "an award says truly which entries stood" {
  var before = two_captains()
  force_call(edit before, "ann", :accepted)
  force_entry(edit before, entry_row(:away, 20, 30))
  expect broken_by(:scheduler, before, db => {
    force_award(edit db, "ann")
    _ = db.trips.update("a", trip => {
      if edit trip.award is some(award) { award.roster_version = 0 }
    })
  }) == true_evidence
}

test "a trip is never awarded twice" {
  var before = two_captains()
  force_award(edit before, "ann")
  expect broken_by(:supervisor, before, db => force_award(edit db, "bo"))
    == "a trip is never awarded twice"
}

test "nobody holds two trips that overlap" {
  var before = two_captains()
  before.trips.put("overlapping", trip_row("202", 8, 12))
  before.trips.put("later", trip_row("303", 9, 12))
  for trip_id in ["a", "overlapping", "later"] {
    force_call(edit before, "ann", :accepted, trip_id: trip_id)
  }

  rule = "nobody holds two trips that overlap"
  expect broken_by(:supervisor, before, db => {
    force_award(edit db, "ann")
    force_award(edit db, "ann", trip_id: "overlapping")
  }) == rule

  force_award(edit before, "ann")
  expect broken_by(:supervisor, before, db => force_award(edit db, "ann", trip_id: "overlapping"))
    == rule
  expect broken_by(:supervisor, before, db => force_award(edit db, "ann", trip_id: "later")) is none
}

test "nobody is awarded a trip that clashes with their roster or their rest" {
  var before = two_captains()
  before.trips.put("later", with_rest(trip_row("202", 11, 12), 3))
  for trip_id in ["a", "later"] { force_call(edit before, "ann", :accepted, trip_id: trip_id) }
  rule = "nobody is awarded a trip that clashes with their roster or their rest"
  expect broken_by(:scheduler, before, db => {
    force_award(edit db, "ann")
    force_award(edit db, "ann", trip_id: "later")
  }) == rule

  force_entry(edit before, each(entry_row(:duty, 14, 16), entry_row(:away, 11, 16)))
  expect broken_by(:scheduler, before, db => force_award(edit db, "ann")) is none
  expect broken_by(:scheduler, before, db => force_award(edit db, "ann", trip_id: "later")) == rule
}

test "a concern or a ruling is never changed" {
  var before = State {}
  key: ConcernKey = ("a", "ann", "1")
  before.concerns.put(key, Private("ann", Concern { cause: :complaint("Why?"), stamp: stamp() }))
  before.rulings.put(key, ruling(:passed_over))
  rule = "a concern or a ruling is never changed"
  expect broken_by(:supervisor, before, db => db.concerns.remove(key)) == rule
  expect broken_by(:supervisor, before, db => db.rulings.put(key, ruling(:not_passed_over))) == rule
}
