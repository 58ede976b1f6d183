// Adding many crew members at once, from rows that were copied out of a spreadsheet.
import time
import server/backend { Tx }
import server/private_rows { Private }
import ../share/codes { Code }
import ../share/crew_terms { CrewName, Phone, Position, Qualification, Record }
import ./access
import ./crew { Details }
import ./crew_member { CrewMember, Revision }
import ./paste { unreadable }
import ./stamp { Stamp }
import ./state { State }

const format = paste.Format { heading: "Name", ending: "Nobody was added." }

// Adds everyone or nobody, and returns how many there were.
export mutation add_rows(edit db: State, edit tx: Tx, rows: Text) -> Int {
  access.permit(tx.role, :supervise)
  paste.each_row(rows, format, cells => {
    invariant every id: Text {
      identical(db.crew.row(id), (old db).crew.row(id))
        or crew_member.is_revised((old db).crew.row(id), db.crew.row(id), Stamp(db, tx))
          and (old db).crew.row(id) is none
          and db.crew.row(id)?.history.last()?.true_since is none
    }

    invariant every id: Text {
      if (old db).crew.row(id) is none and db.crew.row(id) is some(member) {
        member.record.hired.year >= crew.earliest_hire_year
      }
    }

    add_row(edit db, edit tx, cells)
  })
}

fn add_row(edit db: State, edit tx: Tx, cells: [Text]) {
  Details { record, phone } = read_row(cells)
  id = tx.new_id()
  crew.check_record(db, id, record, tx.now)
  db.crew.insert(id, CrewMember { record, history: [Revision { record, stamp: Stamp(db, tx) }] })
  db.phones.put(id, Private(id, phone))
}

fn read_row(cells: [Text]) -> Details {
  [name, number, position, hired, phone, aircraft] = cells else fail paste.wrong_width(cells, 6)
  Details {
    record: Record {
      name: CrewName.of(name) else fail unreadable(name, "a name"),
      number: paste.employee_number(number),
      position: Position.all.first_where(it => it.label.equals_no_case_ascii(position))
        else fail unreadable(position, "one of the positions"),
      hired: time.Date.parse(hired) else fail unreadable(hired, "a date such as 2009-05-17"),
      qualifications: aircraft.replace(",", " ").words().list().map(word => qualification(word)),
    },
    phone: Phone.of(phone) else fail unreadable(phone, "a phone number"),
  }
}

fn qualification(word: Str) -> Qualification {
  Qualification {
    aircraft: codes.tidy(Code.of(word) else fail unreadable(word, "an aircraft type")),
  }
}
