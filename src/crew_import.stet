// Adding many crew members at once, from rows that were copied out of a spreadsheet.
import calls
import time
import extra/data_table/clipboard_text
import server/backend { Tx }
import server/private_rows { Private }
import ../share/codes { Code }
import ../share/crew_terms { CrewName, EmployeeNumber, Phone, Position, Qualification, Record }
import ./access
import ./crew { Details }
import ./crew_member { CrewMember, Revision }
import ./stamp { Stamp }
import ./state { State }

// Adds everyone or nobody, and returns how many there were.
export mutation add_rows(edit db: State, edit tx: Tx, rows: Text) -> Int {
  access.permit(tx.role, :supervise)
  var added = 0
  for i, cells in clipboard_text.read(rows) {
    invariant every id: Text {
      identical(db.crew.row(id), (old db).crew.row(id))
        or crew_member.is_revised((old db).crew.row(id), db.crew.row(id), Stamp(db, tx))
          and (old db).crew.row(id) is none
          and db.crew.row(id)?.history.last()?.true_since is none
    }

    invariant every id: Text {
      if (old db).crew.row(id) is none and db.crew.row(id) is some(member) {
        member.record.hired.year >= crew.earliest_hire_year
      }
    }

    is_heading = i == 0 and (cells.first() else "").trim().equals_no_case_ascii("name")
    if is_heading or cells.all(cell => cell.is_blank()) { continue }
    add_row(edit db, edit tx, cells) catch problem {
      fail calls.invalid("Row {i + 1}: {problem.message} Nobody was added.", field: "rows")
    }

    added += 1
  }

  if added == 0 { fail calls.invalid("Paste at least one row.", field: "rows") }
  added
}

fn add_row(edit db: State, edit tx: Tx, cells: [Text]) {
  Details { record, phone } = read_row(cells)
  id = tx.new_id()
  crew.check_record(db, id, record, tx.now)
  db.crew.insert(id, CrewMember { record, history: [Revision { record, stamp: Stamp(db, tx) }] })
  db.phones.put(id, Private(id, phone))
}

fn read_row(cells: [Text]) -> Details {
  [name, number, position, hired, phone, aircraft] = cells.map(cell => Text(cell.trim()))
    else fail calls.invalid("It should have 6 columns, and not {cells.size}.")
  Details {
    record: Record {
      name: CrewName.of(name) else fail unreadable(name, "a name"),
      number: employee_number(number) else fail unreadable(number, "an employee number"),
      position: Position.all.first_where(it => it.label.equals_no_case_ascii(position))
        else fail unreadable(position, "one of the positions"),
      hired: time.Date.parse(hired) else fail unreadable(hired, "a date such as 2009-05-17"),
      qualifications: aircraft.replace(",", " ").words().list().map(word => qualification(word)),
    },
    phone: Phone.of(phone) else fail unreadable(phone, "a phone number"),
  }
}

pub fn employee_number(cell: Str) -> EmployeeNumber? { EmployeeNumber.of(try cell.to_int()) }

fn qualification(word: Str) -> Qualification {
  Qualification {
    aircraft: codes.tidy(Code.of(word) else fail unreadable(word, "an aircraft type")),
  }
}

pub fn unreadable(cell: Str, wanted: Str) -> calls.CallError {
  calls.invalid("“{cell.first_bytes(40)}” isn't {wanted}.")
}
