import ../share/call_terms { Outcome }
import ../share/roster_terms
import ./stamp { Stamp }
import ./testing/samples { day, noon, volunteer }

// It ends early on March 3.
fn plan() -> Plan {
  (starts, ends) = (noon + 20h, noon + 37h)
  Plan { number: "101", route: "LHR–LIS", aircraft: "A320", position: :captain, starts, ends }
}

fn candidate(name: Str, number: Int, hired: Str) -> Candidate {
  Candidate { id: name, record: volunteer(name, number, hired).record }
}

// Ann is the most senior, then Bo, who was hired on the same day as Cy.
fn three_captains() -> List<Candidate> {
  [
    candidate("Cy", 30, "2010-06-01"), candidate("Ann", 90, "2001-06-01"),
    candidate("Bo", 20, "2010-06-01"),
  ]
}

fn step_after(log: [(Str, Outcome)], now: Moment = noon) -> Step {
  stamp = Stamp { by: "sam", at: noon }
  calls = log.map(((crew_id, outcome)) => Call { crew_id, outcome, stamp })
  next_step(call_list(three_captains(), plan(), calls, now))
}

test "people are rung by hire date, and then by employee number" {
  expect step_after([]) == :ring("Ann")
  expect step_after([("Ann", :declined)]) == :ring("Bo")
  expect step_after([("Ann", :declined), ("Bo", :message(noon + 15m))]) == :ring("Cy")
  expect step_after([("Ann", :declined), ("Bo", :declined), ("Cy", :declined)]) == :nobody_left
  expect next_step([]) == :nobody_left
}

test "a yes is held until the last senior reply time has run out" {
  log: List<(Str, Outcome)> = [
    ("Ann", :message(noon + 15m)),
    ("Bo", :message(noon + 20m)),
    ("Cy", :accepted),
  ]
  expect step_after(log) == :wait(noon + 20m, "Cy")
  expect step_after(log, now: noon + 20m - 1ms) == :wait(noon + 20m, "Cy")
  expect step_after(log, now: noon + 20m) == :award("Cy")
}

test "a junior person's reply time holds nobody up" {
  log: List<(Str, Outcome)> = [
    ("Ann", :message(noon + 15m)),
    ("Cy", :message(noon + 40m)),
    ("Bo", :accepted),
  ]
  expect step_after(log) == :wait(noon + 15m, "Bo")
}

test "a late yes, or a mistake that's taken back, restores someone's place" {
  expect step_after([("Ann", :message(noon - 1h)), ("Bo", :accepted), ("Ann", :accepted)])
    == :award("Ann")
  expect step_after([("Ann", :declined), ("Bo", :accepted), ("Ann", :reset)]) == :ring("Ann")
}

test "each way of being ineligible has its own reason" {
  var ann = candidate("Ann", 90, "2001-06-01")
  ann.record.qualifications[0].valid_through = day("2027-03-03")
  expect bar(ann, plan()) is none
  ann.held = [Plan { ..plan(), number: "202" }]
  expect bar(ann, plan()) == :booked("202")
  ann.record.qualifications[0].valid_through = day("2027-03-02")
  expect bar(ann, plan()) == :qualification_ends(day("2027-03-02"))
  ann.record.qualifications[0].aircraft = "E190"
  expect bar(ann, plan()) == :not_qualified
  ann.record.availability = :on_leave
  expect bar(ann, plan()) == :unavailable(:on_leave)
  ann.record.position = :purser
  expect bar(ann, plan()) == :other_position
}

// These begin and end some hours after the report time of `plan()`, which lasts 17.
fn span(kind: roster_terms.Kind, from: Int, to: Int) -> Span {
  Span { kind, starts: plan().starts + 1h * from, ends: plan().starts + 1h * to }
}

fn other_trip(number: Str, from: Int, to: Int) -> Plan {
  Plan { ..plan(), number, starts: plan().starts + 1h * from, ends: plan().starts + 1h * to }
}

test "a held trip comes first, then an entry that overlaps, and then rest, each by its start" {
  rested = Plan { ..plan(), rest_hours: 10 }
  var ann = candidate("Ann", 90, "2001-06-01")
  ann.spans = [span(:away, -30, 0), span(:duty, 27, 30), span(:duty, -20, -10)]
  expect bar(ann, rested) is none
  ann.spans.push(span(:duty, 26, 30))
  expect bar(ann, rested) == :near_duty(span(:duty, 26, 30))
  ann.held.push(other_trip("202", 18, 20))
  expect bar(ann, rested) == :near_trip("202")
  ann.spans.push(span(:duty, -3, -1))
  expect bar(ann, rested) == :near_duty(span(:duty, -3, -1))
  ann.held.push(other_trip("303", -9, -8))
  expect bar(ann, rested) == :near_trip("303")
  ann.spans.push(span(:duty, 5, 6))
  expect bar(ann, rested) == :rostered(span(:duty, 5, 6))
  ann.spans.push(span(:away, 4, 40))
  expect bar(ann, rested) == :rostered(span(:away, 4, 40))
  ann.held.push(other_trip("404", 16, 17))
  expect bar(ann, rested) == :booked("404")
  ann.record.availability = :on_leave
  expect bar(ann, rested) == :unavailable(:on_leave)
}

test "the list has those who are skipped, but not other positions or those who have left" {
  var crew = three_captains() + [candidate("Di", 40, "1999-01-01")]
  crew[0].record.position = :purser
  crew[1].record.availability = :left
  crew[3].record.availability = :on_leave
  lines = call_list(crew, plan(), [], noon)
  expect lines.map(it => it.name) == ["Di", "Bo"] and next_step(lines) == :ring("Bo")
}
