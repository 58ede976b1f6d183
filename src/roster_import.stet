// Adding many roster entries at once, from rows that were copied out of a spreadsheet.
import calls
import time
import server/backend { Tx }
import ../share/roster_terms { Kind, Span, most_pasted_rows }
import ./access
import ./paste { unreadable }
import ./rosters { NewEntry }
import ./state { State }

pub data Pasted { added: Int, skipped: Int }

const format = paste.Format {
  heading: "Employee number",
  ending: "Nothing was added.",
  most_rows: most_pasted_rows,
}

// If a row is bad, nothing is added. One that repeats a standing entry or an earlier row is
// skipped.
export mutation add_rows(edit db: State, edit tx: Tx, rows: Text) -> Pasted {
  access.permit(tx.role, :supervise)
  var wanted = List<(Text, Span)>()
  _ = paste.each_row(rows, format, cells => wanted.push(read_row(db, cells)))
  fresh = without_repeats(db, wanted)
  _ = rosters.insert_all(edit db, edit tx, fresh)
  Pasted { added: fresh.size, skipped: wanted.size - fresh.size }
}

fn without_repeats(db: State, wanted: [(Text, Span)]) -> List<(Text, Span)> {
  earliest = wanted.map(((_, span)) => span.starts).min() else return []
  var known = Set<(Text, Span)>(), fresh = List<(Text, Span)>()
  for crew_id in Set.of(wanted.map(((id, _)) => copy id)) {
    for span in db.standing_spans(crew_id, earliest) { _ = known.add((crew_id, span)) }
  }

  for row in wanted {
    if known.add(row) { fresh.push(row) }
  }

  fresh
}

// Gives the row's crew id and span.
fn read_row(db: State, cells: [Text]) -> (Text, Span) {
  [employee, label, start, end] = cells else fail paste.wrong_width(cells, 4)
  number = paste.employee_number(employee)
  crew_id = db.crew.all_with_key(it => it.number, number).keys().first()
    else fail calls.invalid("Nobody has employee number {number}.")
  kind = Kind.all.first_where(it => it.label.equals_no_case_ascii(label))
    else fail unreadable(label, "Duty or Away")
  (start_day, start_time) = day_and_time(start) else fail unreadable(start, a_time)
  (end_day, end_time) = day_and_time(end) else fail unreadable(end, a_time)
  (crew_id, rosters.span_from(NewEntry { kind, start_day, start_time, end_day, end_time }))
}

const a_time = "a time such as 2027-03-02 06:00"

fn day_and_time(cell: Str) -> (time.Date, time.TimeOfDay)? {
  (day, clock) = cell.cut(' ')
  (try time.Date.parse(day), try time.TimeOfDay.parse(try clock))
}
