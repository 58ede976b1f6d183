import test_tabs { css }
import server/scenarios
import ./crew
import ./main { play }
import ./testing/desks { supervisor_with_fleet }

with scenarios

const ann = "Ann\t300\tCaptain\t2001-06-01\t555 0300\ta320, E190"

test "a supervisor pastes rows with a heading, and they're listed by seniority" with test_tabs {
  play(() => {
    tab = supervisor_with_fleet().open_tab("/crew")
    tab.click("Paste a list")
    tab.type("Rows", "Name\tNumber\nBo \t200\tcaptain\t2010-06-01\t555 0200\t\n\n{ann}\n")
    tab.click("Add them all")
    expect tab.is_visible("Added 2 crew members.")
    expect tab.texts(css("tbody td, tbody th")).chunks(8).map(cells => cells.join("|")) == [
      "Ann|Captain|1|1 Jun 2001|300|A320, E190|Volunteering|555 0300",
      "Bo|Captain|2|1 Jun 2010|200||Volunteering|555 0200",
    ]
  })
}

test "one bad row is named, and nobody is added" {
  play(() => {
    supervisor = supervisor_with_fleet()
    mistakes: List<(Text, Text)> = [
      (ann, "Ann already has employee number 300."),
      ("Bo, 200", "It should have 6 columns, and not 1."),
      ("Bo\t200\tCaptain\t1/6/10\t555 0200\t", "“1/6/10” isn't a date such as 2009-05-17."),
      ("Bo\t200\tPilot\t2010-06-01\t555 0200\t", "“Pilot” isn't one of the positions."),
      ("Bo\t0\tCaptain\t2010-06-01\t555 0200\t", "“0” isn't an employee number."),
    ]

    for (row, problem) in mistakes {
      expect supervisor.send(Server.crew_import.add_rows("{ann}\n{row}")) fails e
        and e.message == "Row 2: {problem} Nobody was added."
    }

    expect supervisor.send(Server.crew.list()).is_empty()
  })
}

test "a heading isn't a row, but only on the first line" {
  play(() => {
    supervisor = supervisor_with_fleet()
    expect supervisor.send(Server.crew_import.add_rows("NAME\tNumber\n\n")) fails e
      and e.message == "Paste at least one row."
      and e.field == "rows"
    expect supervisor.send(Server.crew_import.add_rows("\nNAME\tNumber\n")) fails e
      and e.message == "Row 2: It should have 6 columns, and not 2. Nobody was added."
      and e.field == "rows"
  })
}

test "a bad row's number counts the heading and blank lines" {
  play(() => {
    supervisor = supervisor_with_fleet()
    mistakes: List<(Text, Text)> = [
      ("ask Bo\tA320", "“ask Bo” isn't a phone number."),
      ("555 0200\tB747", "The B747 isn't in the fleet, so take that qualification off."),
    ]

    for (last_cells, problem) in mistakes {
      rows = "Name\tNumber\n{ann}\n\nBo\t200\tCaptain\t2010-06-01\t{last_cells}"
      expect supervisor.send(Server.crew_import.add_rows(rows)) fails e
        and e.message == "Row 4: {problem} Nobody was added."
    }

    expect supervisor.send(Server.crew.list()).is_empty()
  })
}

test "the form names each column, and keeps a paste that's refused" with test_tabs {
  play(() => {
    tab = supervisor_with_fleet().open_tab("/crew/import")
    expect tab.texts(css(".facts dt"))
      == ["1. Name", "2. Employee number", "3. Position", "4. Hire date", "5. Phone", "6. Aircraft"]
    expect tab.is_visible("The positions are: Captain, First officer, Purser, Flight attendant.")
    tab.type("Rows", "Name")
    tab.click("Add them all")
    expect tab.is_visible("Paste at least one row.") and tab.value("Rows") == "Name"
    tab.click("Cancel")
    expect tab.address() == "/crew"
  })
}
