// Adding many roster entries at once, from rows that were copied out of a spreadsheet.
import calls
import time
import extra/data_table/clipboard_text
import server/backend { Tx }
import ../share/roster_terms { Kind, Span, most_pasted_rows }
import ./access
import ./crew_import { employee_number, unreadable }
import ./rosters { NewEntry }
import ./state { State }

pub data Pasted { added: Int, skipped: Int }

// If a row is bad, nothing is added. One that repeats a standing entry or an earlier row is
// skipped.
export mutation add_rows(edit db: State, edit tx: Tx, rows: Text) -> Pasted {
  access.permit(tx.role, :supervise)
  wanted = read_rows(db, rows)
  fresh = without_repeats(db, wanted)
  db.roster_version += 1
  for (crew_id, span) in fresh { _ = rosters.insert(edit db, edit tx, crew_id, span) }
  Pasted { added: fresh.size, skipped: wanted.size - fresh.size }
}

fn without_repeats(db: State, wanted: [(Text, Span)]) -> List<(Text, Span)> {
  earliest = wanted.map(((_, span)) => span.starts).min() else return []
  var known = Set<(Text, Span)>(), fresh = List<(Text, Span)>()
  for crew_id in Set.of(wanted.map(((id, _)) => copy id)) {
    for span in db.standing_spans(crew_id, earliest) { _ = known.add((crew_id, span)) }
  }

  for row in wanted {
    if known.add(row) { fresh.push(row) }
  }

  fresh
}

// Gives each row's crew id and span.
fn read_rows(db: State, text: Str) -> List<(Text, Span)> {
  var rows = List<(Text, Span)>()
  for i, cells in clipboard_text.read(text) {
    is_heading = i == 0 and (cells.first() else "").trim().equals_no_case_ascii("employee number")
    if is_heading or cells.all(cell => cell.is_blank()) { continue }
    if rows.size == most_pasted_rows {
      limit = most_pasted_rows.with_commas()
      fail calls.invalid("Paste up to {limit} rows at a time. Nothing was added.", field: "rows")
    }

    row = read_row(db, cells) catch problem {
      fail calls.invalid("Row {i + 1}: {problem.message} Nothing was added.", field: "rows")
    }

    rows.push(row)
  }

  if rows.is_empty() { fail calls.invalid("Paste at least one row.", field: "rows") }
  rows
}

fn read_row(db: State, cells: [Text]) -> (Text, Span) {
  [employee, label, start, end] = cells.map(cell => Text(cell.trim()))
    else fail calls.invalid("It should have 4 columns, and not {cells.size}.")
  number = employee_number(employee) else fail unreadable(employee, "an employee number")
  crew_id = db.crew.all_with_key(it => it.number, number).keys().first()
    else fail calls.invalid("Nobody has employee number {number}.")
  kind = Kind.all.first_where(it => it.label.equals_no_case_ascii(label))
    else fail unreadable(label, "Duty or Away")
  (start_day, start_time) = day_and_time(start) else fail unreadable(start, a_time)
  (end_day, end_time) = day_and_time(end) else fail unreadable(end, a_time)
  (crew_id, rosters.span_from(NewEntry { kind, start_day, start_time, end_day, end_time }))
}

const a_time = "a time such as 2027-03-02 06:00"

fn day_and_time(cell: Str) -> (time.Date, time.TimeOfDay)? {
  (day, clock) = cell.cut(' ')
  (try time.Date.parse(day), try time.TimeOfDay.parse(try clock))
}
