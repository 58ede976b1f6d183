// Reading rows that were copied out of a spreadsheet, for the crew list and for the rosters.
import calls { CallError }
import extra/data_table/clipboard_text
import ../share/crew_terms { EmployeeNumber }

// `heading` is the first cell of a heading row, and `ending` is the last sentence of a refusal.
pub data Format { heading: Text, ending: Text, most_rows: Int? = none }

// Gives `take_row` each row's trimmed cells, skipping a heading and blank rows, and returns how
// many rows it took. If it fails, the paste is refused with that row's number.
pub fn each_row(text: Str, format: Format, take_row: fn([Text]) fails CallError) -> Int {
  var taken = 0
  for i, cells in clipboard_text.read(text) {
    is_heading = i == 0 and (cells.first() else "").trim().equals_no_case_ascii(format.heading)
    if is_heading or cells.all(cell => cell.is_blank()) { continue }
    if taken == format.most_rows {
      fail refusal("Paste up to {taken.with_commas()} rows at a time. {format.ending}")
    }

    take_row(cells.map(cell => Text(cell.trim()))) catch problem {
      fail refusal("Row {i + 1}: {problem.message} {format.ending}")
    }

    taken += 1
  }

  if taken == 0 { fail refusal("Paste at least one row.") }
  taken
}

fn refusal(message: Str) -> CallError { calls.invalid(message, field: "rows") }

pub fn employee_number(cell: Str) -> EmployeeNumber {
  number = cell.to_int() else fail unreadable(cell, "an employee number")
  EmployeeNumber.of(number) else fail unreadable(cell, "an employee number")
}

pub fn wrong_width(cells: [Text], wanted: Int) -> CallError {
  calls.invalid("It should have {wanted} columns, and not {cells.size}.")
}

pub fn unreadable(cell: Str, wanted: Str) -> CallError {
  calls.invalid("“{cell.first_bytes(40)}” isn't {wanted}.")
}
