// How much of a record a save backdates, first in scenes and then against two plain models. Which
// awards that throws in doubt is tested with the audit.
import calls { Edit }
import test_tabs { BrowserTab, css }
import time
import server/saved_state
import server/scenarios { TestClient, wait }
import ../share/crew_terms { Availability, Position, Qualification, Record }
import ./crew { Details }
import ./crew_history
import ./crew_member { CrewMember, Revision }
import ./fleet
import ./main { play }
import ./roles { Role }
import ./stamp { Stamp }
import ./state { State }
import ./testing/accounts { invited }
import ./testing/desks { Desk, desk_after_award, desk_without_ann, open_desk }
import ./testing/samples { day, noon, qualify, volunteer }
import ./testing/steps { doubts, give, put_on_leave, revise, verdict_on }

const date_field = "True since (optional)"
const whole_box = "Backdate the whole record"
const nothing_changed = "This changes nothing, so there's nothing to backdate."

fn history_of(client: TestClient, id: Str) -> List<Text> {
  client.send(Server.crew_history.list(id)).map(revision => revision.changes.join(", "))
}

// Ann won the trip, and was put on leave an hour later.
fn desk_after_leave() -> Desk {
  desk = open_desk()
  give(desk.sam, desk.trip, desk.ann)
  wait(1h)
  put_on_leave(desk.supervisor, desk.ann)
  desk
}

fn type_correction(supervisor: TestClient, id: Str, hired: Str) -> BrowserTab {
  tab = supervisor.open_tab("/crew/{id}/edit")
  tab.type("Hire date", hired)
  tab.type(date_field, "2027-02-28")
  tab
}

const one_correction: List<Text> = [
  "Hire date: 1 Jun 2001 → 1 May 2001, Backdated to 28 Feb 2027",
  "Status: Volunteering → On leave",
  "Added to the crew list",
]

test "the second of two supervisors with the same correction is refused, until they tick the box"
    with scenarios, test_tabs {
  play(() => {
    Desk { supervisor, sam, ann, trip, .. } = desk_after_leave()
    first = type_correction(supervisor, ann, "2001-05-01")
    second = type_correction(invited("vic", :supervisor).0, ann, "2001-05-01")
    first.click("Save")
    for _ in 0..3 {
      wait(2s)
      second.click("Save")
      expect history_of(sam, ann) == one_correction and verdict_on(sam, trip) == :in_order
    }

    expect second.has_text(css("form"), nothing_changed) and not second.is_checked(whole_box)
    second.click(whole_box)
    second.click("Save")
    expect second.texts(css(".log p"))[0] == "Whole record backdated to 28 Feb 2027"
    expect doubts(sam, trip) == ["Bo lost out"]
    second.click("Edit")
    expect not second.is_checked(whole_box)
  })
}

test "a supervisor who reloads after a slow save, and saves the date again, is refused"
    with scenarios, test_tabs {
  play(() => {
    Desk { supervisor, sam, ann, trip, .. } = desk_after_leave()
    tab = type_correction(supervisor, ann, "2001-05-01")
    tab.set_network(:late_reply(20s))
    tab.click("Save")
    expect history_of(sam, ann) == one_correction and tab.address() == "/crew/{ann}/edit"
    tab.reload()
    tab.type(date_field, "2027-02-28")
    for _ in 0..2 {
      wait(2s)
      tab.click("Save")
      expect history_of(sam, ann) == one_correction and verdict_on(sam, trip) == :in_order
    }

    expect tab.has_text(css("form"), nothing_changed)
  })
}

test "a correction for someone who was added late only reaches an award with the box ticked"
    with scenarios, test_tabs {
  play(() => {
    Desk { supervisor, sam, ann, trip, .. } = open_desk()
    give(sam, trip, ann)
    wait(1h)
    zed = supervisor.send(Server.crew.add(volunteer("Zed", 900, "2026-01-01")))
    tab = type_correction(supervisor, zed, "1999-01-01")
    is_ticked = each(true, false)
    if is_ticked { tab.click(whole_box) }
    tab.click("Save")
    backdated = if is_ticked { "Whole record backdated" } else { "Backdated" }
    expect history_of(sam, zed)[0]
      == "Hire date: 1 Jan 2026 → 1 Jan 1999, {backdated} to 28 Feb 2027"
    expect doubts(sam, trip) == if is_ticked { ["Zed corrected"] } else { List<Text>() }
  })
}

test "the box needs a date, and isn't on the form that adds someone" with scenarios, test_tabs {
  play(() => {
    Desk { supervisor, ann, .. } = open_desk()
    tab = supervisor.open_tab("/crew/{ann}/edit")
    if each(false, true) { tab.type("Name", "Anne") }
    tab.click(whole_box)
    tab.click("Save")
    expect tab.has_text(css("form"), "Say since when the whole record has been true")
    expect history_of(supervisor, ann) == ["Added to the crew list"]
    tab.visit("/crew/new")
    expect tab.is_visible(date_field) and not tab.is_visible(whole_box)
  })
}

test "unticking a qualification and ticking it again changes nothing" with scenarios, test_tabs {
  play(() => {
    Desk { supervisor, sam, ann, bo, trip, .. } = desk_without_ann()
    give(sam, trip, bo)
    wait(1h)
    valid_through = each(none, some(day("2027-06-30")))
    revise(supervisor, ann, record => {
      record.qualifications = [
        Qualification { aircraft: "A320", valid_through },
        Qualification { aircraft: "E190" },
      ]
    })

    (history, tab) = (history_of(sam, ann), supervisor.open_tab("/crew/{ann}"))
    for (has_date, is_ticked) in [(false, false), (true, false), (false, true), (true, true)] {
      expect history_of(sam, ann) == history and verdict_on(sam, trip) == :in_order
      tab.click("Edit")
      for _ in 0..2 { tab.click("A320") }
      if has_date { tab.type(date_field, "2027-02-28") }
      if is_ticked { tab.click(whole_box) }
      tab.click("Save")
      is_refused = tab.address() == "/crew/{ann}/edit"
      expect is_refused == (has_date != is_ticked)
      if is_refused { tab.click("Cancel") }
    }

    expect history_of(sam, ann)[0] == "Whole record backdated to 28 Feb 2027"
    expect verdict_on(sam, trip) == :to_review and doubts(sam, trip) == ["Ann corrected"]
  })
}

test "a supervisor backdates an edit on the form, and the trip says why it's in doubt"
    with scenarios, test_tabs {
  play(() => {
    Desk { supervisor, cy, trip, .. } = desk_after_award()
    tab = supervisor.open_tab("/crew/{cy}/edit")
    tab.type("Hire date", "2009-06-01")
    tab.type("True since (optional)", "2027-01-01")
    tab.click("Save")
    expect tab.texts(css(".log p"))[..2]
      == ["Hire date: 1 Jun 2019 → 1 Jun 2009", "Backdated to 1 Jan 2027"]
    tab.visit("/trips/{trip}")
    expect tab.is_visible("To review") and tab.texts(css(".concern strong")) == ["Cy"]
    expect tab.has_text(css(".concern"), "The crew list was corrected after the award.")
  })
}

test "correcting a name or a phone number doesn't backdate a qualification that came later"
    with scenarios {
  play(() => {
    Desk { supervisor, sam, ann, bo, trip, .. } = desk_without_ann()
    give(sam, trip, bo)
    wait(1h)
    revise(supervisor, ann, qualify)
    was = supervisor.send(Server.crew.details(ann))
    var details = copy was
    if each(true, false) { details.record.name = "Anne" } else { details.phone = "555 0111" }
    _ = supervisor.send(Server.crew.update(ann, Edit.of(was, details), day("2027-01-01")))
    expect doubts(sam, trip).is_empty()
  })
}

type Detail = name | number | position | hired | availability | a320 | e190 | phone

fn noon_on(days: Int) -> Moment { noon + 24h * days }

// The order of the qualifications means nothing.
fn tidied(record: Record) -> Record {
  Record { ..record, qualifications: record.qualifications.sorted_by(it => copy it.aircraft) }
}

// One of these happens each day. A late one isn't entered until afterwards, and is then backdated.
data Event { detail: Detail, is_late: Bool }

type Events = List<Event> where it.size <= 20

fn change_detail(edit record: Record, detail: Detail) {
  match detail {
    :name => record.name = "{record.name}e"
    :number => record.number += 1
    :position => record.position = Position.all[(Int(record.position) + 1) % 4]
    :hired => record.hired.year -= 1
    :availability => record.availability = Availability.all[(Int(record.availability) + 1) % 4]
    :a320 => change_qualification(edit record, "A320")
    :e190 => change_qualification(edit record, "E190")
    :phone => {}
  }
}

// It's gained, then given a last day, and then lost.
fn change_qualification(edit record: Record, aircraft: Text) {
  held = record.qualification(aircraft)
  record.qualifications.retain(it => it.aircraft != aircraft)
  if held?.valid_through is none {
    valid_through = held.map(_ => day("2027-06-30"))
    record.qualifications.push(Qualification { aircraft, valid_through })
  }
}

fn add_edit(edit member: CrewMember, detail: Detail, at: Moment, true_since: time.Date? = none) {
  change_detail(edit member.record, detail)
  member.history.push(Revision {
    record: member.record,
    stamp: Stamp { by: "vera", at },
    true_since,
    has_new_phone: detail is :phone,
  })
}

test "once late edits are backdated, the past reads as if each had been on time" (events: Events) {
  var truth = volunteer("Ann", 300, "2001-06-01").record
  added = Revision { record: truth, stamp: Stamp { by: "vera", at: noon_on(-1) } }
  var member = CrewMember { record: truth, history: [added] }, late = List<Int>()
  for days, event in events {
    // A mistake is only still there to mend if that detail hasn't been edited since.
    if event.is_late and events[days + 1..].all(later => later.detail != event.detail) {
      late.push(days)
    } else {
      add_edit(edit member, event.detail, noon_on(days))
    }
  }

  for days in reverse late {
    add_edit(edit member, events[days].detail, noon_on(30), true_since: time.date(noon_on(days)))
  }

  expect member.true_record_at(noon_on(-2)) is none
  expect member.true_record_at(noon_on(-1)).map(tidied) == tidied(truth)
  for days, event in events {
    change_detail(edit truth, event.detail)
    expect member.true_record_at(noon_on(days)).map(tidied) == tidied(truth)
  }
}

test "an edit that an earlier version saved backdates the whole record if it changed nothing" {
  (record, stamp) =
    (volunteer("Ann", 300, "2001-06-01").record, Stamp { by: "vera", at: noon_on(0) })
  var member = CrewMember { record, history: [Revision { record, stamp }] }
  add_edit(edit member, :availability, noon_on(5))
  has_new_phone = each(false, true)
  member.history.push(Revision {
    record: member.record,
    stamp: Stamp { ..stamp, at: noon_on(6) },
    true_since: time.date(noon_on(2)),
    has_new_phone,
  })

  expect member.true_record_at(noon_on(1)) == record
  expect member.true_record_at(noon_on(2)) == if has_new_phone { record } else { member.record }
}

// Each detail has three values, so saves often undo one another.
type Values = [Int; 8]

type Changes = List<Detail> where it.size <= 2
type DaysBack = Int where 0 <= it <= 4

// `is_reordered` ticks the qualifications in the other order, which means nothing.
data Save { changes: Changes, is_reordered: Bool, days_back: DaysBack?, is_whole: Bool }

type Saves = List<Save> where it.size <= 12

fn details(values: Values) -> Details {
  [name, number, position, hired, availability, a320, e190, phone] = values
  var qualifications = List<Qualification>()
  for (aircraft, value) in [("A320", a320), ("E190", e190)] {
    valid_through = if value == 1 { some(day("2027-06-30")) } else { none }
    if value < 2 {
      qualifications.push(Qualification { aircraft, valid_through })
    }
  }

  record = Record {
    name: "Ann {name}",
    number: 300 + number,
    position: Position.all[position],
    hired: day("200{hired}-06-01"),
    availability: Availability.all[availability],
    qualifications,
  }

  Details { record, phone: "555 010{phone}" }
}

// Plays a generated save each day, and compares what the record then says of every day with a plain
// table, in which a save writes just what it was asked to.
test "a save backdates just what it was asked to" (saves: Saves) {
  var db = State {}, tx = saved_state.fake_tx("vera", noon_on(4), Role.supervisor.rank())
  for aircraft in ["A320", "E190"] { fleet.add(edit db, edit tx, aircraft) }
  var values: Values = [0; 8]
  id = crew.add(edit db, edit tx, details(values))
  var days: List<Values?> = [none, none, none, none, values]

  for save in saves {
    (today, was) = (days.size, values)
    for detail in save.changes { values[Int(detail)] = (values[Int(detail)] + 1) % 3 }
    since = save.days_back.map(it => today - it)
    tx = saved_state.fake_tx("vera", noon_on(today), Role.supervisor.rank())
    saved = Details { ..details(was), record: (db.crew.get(id) else never).record }
    var typed = details(values)
    if save.is_reordered { typed.record.qualifications.reverse() }
    (change, revisions) = (Edit.of(saved, typed), db.crew.get(id)?.history.size)
    date = since.map(it => time.date(noon_on(it)))
    is_refused = crew.update(edit db, edit tx, id, change, date, save.is_whole) fails _
    expect is_refused
      == if save.is_whole { since is none } else { since is not none and save.changes.is_empty() }
    if is_refused { values = was }

    days.push(values)
    for edit row in days[(since else today)..] {
      if save.is_whole {
        row = values
      } else if edit row is some(past) {
        for detail in save.changes { past[Int(detail)] = values[Int(detail)] }
      }
    }

    member = db.crew.get(id) else never
    is_recorded = not is_refused and (save.is_whole or not save.changes.is_empty())
    expect (member.history.size != revisions) == is_recorded
    for i, row in days {
      expect member.true_record_at(noon_on(i)).map(tidied) == row.map(it => details(it).record)
    }
  }
}
