import ../share/crew_terms { Availability, Position, Qualification }
import ./testing/samples { day, volunteer }

type Detail = name | number | position | hired | availability | a320 | e190 | phone

// One of these happens each day. A late one isn't entered until afterwards, and is then backdated.
data Event { detail: Detail, is_late: Bool }

type Events = List<Event> where it.size <= 20

fn noon(days: Int) -> Moment { day("2027-03-01").start_of_day() + 12h + 24h * days }

fn change(edit record: Record, detail: Detail) {
  match detail {
    :name => record.name = "{record.name}e"
    :number => record.number += 1
    :position => record.position = Position.all[(Int(record.position) + 1) % 4]
    :hired => record.hired.year -= 1
    :availability => record.availability = Availability.all[(Int(record.availability) + 1) % 4]
    :a320 => change_qualification(edit record, "A320")
    :e190 => change_qualification(edit record, "E190")
    :phone => {}
  }
}

// It's gained, then given a last day, and then lost.
fn change_qualification(edit record: Record, aircraft: Text) {
  held = record.qualification(aircraft)
  record.qualifications.retain(it => it.aircraft != aircraft)
  if held?.valid_through is none {
    valid_through = held.map(_ => day("2027-06-30"))
    record.qualifications.push(Qualification { aircraft, valid_through })
  }
}

fn enter(edit member: CrewMember, detail: Detail, at: Moment, true_since: time.Date? = none) {
  change(edit member.record, detail)
  member.history.push(Revision {
    record: member.record,
    stamp: Stamp { by: "vera", at },
    true_since,
    has_new_phone: detail is :phone,
  })
}

// The order of the qualifications means nothing.
fn tidied(record: Record) -> Record {
  Record { ..record, qualifications: record.qualifications.sorted_by(it => copy it.aircraft) }
}

test "once late edits are backdated, the past reads as if each had been on time" (events: Events) {
  var truth = volunteer("Ann", 300, "2001-06-01").record
  added = Revision { record: truth, stamp: Stamp { by: "vera", at: noon(-1) } }
  var member = CrewMember { record: truth, history: [added] }, late = List<Int>()
  for days, event in events {
    // A mistake is only still there to mend if that detail hasn't been edited since.
    if event.is_late and events[days + 1..].all(later => later.detail != event.detail) {
      late.push(days)
    } else {
      enter(edit member, event.detail, noon(days))
    }
  }

  for days in reverse late {
    enter(edit member, events[days].detail, noon(30), true_since: time.date(noon(days)))
  }

  expect member.true_record_at(noon(-2)) is none
  expect member.true_record_at(noon(-1)).map(tidied) == tidied(truth)
  for days, event in events {
    change(edit truth, event.detail)
    expect member.true_record_at(noon(days)).map(tidied) == tidied(truth)
  }
}

test "an edit that an earlier version saved backdates the whole record if it changed nothing" {
  (record, stamp) = (volunteer("Ann", 300, "2001-06-01").record, Stamp { by: "vera", at: noon(0) })
  var member = CrewMember { record, history: [Revision { record, stamp }] }
  enter(edit member, :availability, noon(5))
  has_new_phone = each(false, true)
  member.history.push(Revision {
    record: member.record,
    stamp: Stamp { ..stamp, at: noon(6) },
    true_since: time.date(noon(2)),
    has_new_phone,
  })

  expect member.true_record_at(noon(1)) == record
  expect member.true_record_at(noon(2)) == if has_new_phone { record } else { member.record }
}
