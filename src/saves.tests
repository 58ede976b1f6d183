// Plays a generated save each day, and compares what the record then says of every day with a plain
// table, in which a save writes just what it was asked to.
import calls { Edit }
import time
import server/saved_state
import ../share/crew_terms { Availability, Position, Qualification, Record }
import ./crew { Details }
import ./fleet
import ./roles { Role }
import ./state { State }
import ./testing/samples { day }

// Each detail has three values, so saves often undo one another.
type Detail = name | number | position | hired | availability | a320 | e190 | phone
type Values = [Int; 8]

type Changes = List<Detail> where it.size <= 2
type DaysBack = Int where 0 <= it <= 4

// `is_reordered` ticks the qualifications in the other order, which means nothing.
data Save { changes: Changes, is_reordered: Bool, days_back: DaysBack?, is_whole: Bool }

type Saves = List<Save> where it.size <= 12

fn noon(days: Int) -> Moment { day("2027-03-01").start_of_day() + 12h + 24h * days }

fn details(values: Values) -> Details {
  [name, number, position, hired, availability, a320, e190, phone] = values
  var qualifications = List<Qualification>()
  for (aircraft, value) in [("A320", a320), ("E190", e190)] {
    valid_through = if value == 1 { some(day("2027-06-30")) } else { none }
    if value < 2 {
      qualifications.push(Qualification { aircraft, valid_through })
    }
  }

  record = Record {
    name: "Ann {name}",
    number: 300 + number,
    position: Position.all[position],
    hired: day("200{hired}-06-01"),
    availability: Availability.all[availability],
    qualifications,
  }

  Details { record, phone: "555 010{phone}" }
}

fn tidied(record: Record) -> Record {
  Record { ..record, qualifications: record.qualifications.sorted_by(it => copy it.aircraft) }
}

test "a save backdates just what it was asked to" (saves: Saves) {
  var db = State {}, tx = saved_state.fake_tx("vera", noon(4), Role.supervisor.rank())
  for aircraft in ["A320", "E190"] { fleet.add(edit db, edit tx, aircraft) }
  var values: Values = [0; 8]
  id = crew.add(edit db, edit tx, details(values))
  var days: List<Values?> = [none, none, none, none, values]

  for save in saves {
    (today, was) = (days.size, values)
    for detail in save.changes { values[Int(detail)] = (values[Int(detail)] + 1) % 3 }
    since = save.days_back.map(it => today - it)
    tx = saved_state.fake_tx("vera", noon(today), Role.supervisor.rank())
    saved = Details { ..details(was), record: (db.crew.get(id) else never).record }
    var typed = details(values)
    if save.is_reordered { typed.record.qualifications.reverse() }
    (change, revisions) = (Edit.of(saved, typed), db.crew.get(id)?.history.size)
    date = since.map(it => time.date(noon(it)))
    is_refused = crew.update(edit db, edit tx, id, change, date, save.is_whole) fails _
    expect is_refused
      == if save.is_whole { since is none } else { since is not none and save.changes.is_empty() }
    if is_refused { values = was }

    days.push(values)
    for edit row in days[(since else today)..] {
      if save.is_whole {
        row = values
      } else if edit row is some(past) {
        for detail in save.changes { past[Int(detail)] = values[Int(detail)] }
      }
    }

    member = db.crew.get(id) else never
    is_recorded = not is_refused and (save.is_whole or not save.changes.is_empty())
    expect (member.history.size != revisions) == is_recorded
    for i, row in days {
      expect member.true_record_at(noon(i)).map(tidied) == row.map(it => details(it).record)
    }
  }
}
