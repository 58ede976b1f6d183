// Plain values that tests start from. A scene starts on Monday, March 1, 2027, just after 09:00.
import time
import ../../share/codes { Code }
import ../../share/crew_terms { Position, Qualification, Record }
import ../../share/roster_terms { Kind }
import ../crew { Details }
import ../rosters { NewEntry }
import ../trips { NewTrip }

pub const noon = Moment.from_seconds(1_803_902_400)  // on March 1, 2027

pub fn day(text: Str) -> time.Date { time.Date.parse(text) else panic("not a date") }

// A volunteer who is qualified on the A320.
pub fn volunteer(name: Str, number: Int, hired: Str, position: Position = :captain) -> Details {
  qualifications: List<Qualification> = [Qualification { aircraft: "A320" }]
  Details {
    record: Record { name, number, position, hired: day(hired), qualifications },
    phone: "555 0{number}",
  }
}

pub fn qualify(edit record: Record) { record.qualifications = [Qualification { aircraft: "A320" }] }

pub fn disqualify(edit record: Record) { record.qualifications.clear() }

// A captain's seat on an A320, between two hours of Tuesday, March 2. A scene starts the day
// before.
pub fn tuesday_trip(number: Code, from: time.Hour, to: time.Hour) -> NewTrip {
  NewTrip {
    number,
    route: "LHR–LIS–LHR",
    aircraft: "A320",
    position: :captain,
    start_day: day("2027-03-02"),
    start_time: time.TimeOfDay { hour: from, minute: 0, second: 0, ms: 0 },
    end_day: day("2027-03-02"),
    end_time: time.TimeOfDay { hour: to, minute: 0, second: 0, ms: 0 },
  }
}

// Reads a time such as "Tue 06:00", in the week that a scene starts in.
pub fn in_first_week(text: Str) -> (time.Date, time.TimeOfDay) {
  days_on = ["Mon", "Tue", "Wed", "Thu", "Fri"].find(text[..3]) else never
  (day("2027-03-0{days_on + 1}"), time.TimeOfDay.parse(text[4..]) else never)
}

pub fn between(kind: Kind, from: Str, to: Str) -> NewEntry {
  ((start_day, start_time), (end_day, end_time)) = (in_first_week(from), in_first_week(to))
  NewEntry { kind, start_day, start_time, end_day, end_time }
}
