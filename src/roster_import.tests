import test_tabs { css }
import server/scenarios
import ../share/wording
import ./main { play }
import ./rosters
import ./testing/accounts { crew_account }
import ./testing/desks { Desk, open_desk }
import ./testing/steps { doubts, enter, entries_of, give, open_trip_10 }

with scenarios

const anns_duty = "300\tDuty\t2027-03-02 06:00\t2027-03-02 14:00"
const bos_leave = "200\taway \t2027-03-01 00:00\t2027-03-03 00:00"

test "a supervisor pastes rows, and the same paste again adds nothing" with test_tabs {
  play(() => {
    Desk { supervisor, ann, bo, .. } = open_desk()
    tab = supervisor.open_tab("/crew")
    tab.click("Paste rosters")
    expect tab.texts(css(".facts dt")) == ["1. Employee number", "2. Kind", "3. Start", "4. End"]
    for answer in ["Added 2 entries, and skipped 0.", "Added 0 entries, and skipped 2."] {
      tab.type("Rows", "Employee number\tKind\tStart\tEnd\n{anns_duty}\n\n{bos_leave}\n")
      tab.click("Add them")
      expect tab.is_visible(answer) and tab.value("Rows") == ""
    }

    expect [ann, bo].flat_map(id => entries_of(supervisor, id)).map(it => wording.span(it.span))
      == [
        "Duty from Tue 2 Mar 06:00Z to Tue 2 Mar 14:00Z",
        "Away from Mon 1 Mar 00:00Z to Wed 3 Mar 00:00Z",
      ]
  })
}

test "a row is skipped only if it's the same as an earlier one, or as an entry that stands" {
  play(() => {
    Desk { supervisor, ann, bo, .. } = open_desk()
    supervisor.send(
      Server.rosters.withdraw(enter(supervisor, ann, :duty, "Tue 06:00", "Tue 14:00"))
    )
    _ = enter(supervisor, bo, :away, "Mon 00:00", "Wed 00:00")
    near_misses = [("300", "200"), ("Duty", "Away"), ("06:00", "06:01"), ("14:00", "14:01")].map(
      ((from, to)) => anns_duty.replace(from, to)
    )
    rows = "{anns_duty}\n{near_misses.join("\n")}\n{anns_duty}\n{bos_leave}"
    expect supervisor.send(Server.roster_import.add_rows(rows)) == Pasted { added: 5, skipped: 2 }
  })
}

test "one bad row is named, and nothing is added" {
  play(() => {
    Desk { supervisor, sam, ann, .. } = open_desk()
    mistakes: List<(Text, Text, Text)> = [
      ("300", "99", "Nobody has employee number 99."),
      ("300", "Ann", "“Ann” isn't an employee number."),
      ("Duty", "Leave", "“Leave” isn't Duty or Away."),
      ("14:00", "06:00", "The end has to be after the start."),
      ("14:00", "14:00:30", "Give the times to the minute."),
      ("2027-03-02 14", "2028-03-02 14", "An entry can't last over 366 days."),
      (" 06:00", "", "“2027-03-02” isn't a time such as 2027-03-02 06:00."),
      ("\t", ",", "It should have 4 columns, and not 1."),
    ]

    for (from, to, problem) in mistakes {
      rows = "{anns_duty}\n{anns_duty.replace(from, to)}"
      expect supervisor.send(Server.roster_import.add_rows(rows)) fails e
        and e.message == "Row 2: {problem} Nothing was added."
    }

    expect sam.send(Server.roster_import.add_rows(anns_duty)) fails e and e.kind is :forbidden
    expect entries_of(supervisor, ann).is_empty()
  })
}

test "a paste has up to 10,000 rows" {
  play(() => {
    (supervisor, row) = (open_desk().supervisor, "{anns_duty}\n")
    expect supervisor.send(Server.roster_import.add_rows(row.repeat(10_001))) fails e
      and e.message == "Paste up to 10,000 rows at a time. Nothing was added."
    expect supervisor.send(Server.roster_import.add_rows(row.repeat(10_000)))
      == Pasted { added: 1, skipped: 9_999 }
  })
}

test "a heading isn't a row, but only on the first line" {
  play(() => {
    supervisor = open_desk().supervisor
    expect supervisor.send(Server.roster_import.add_rows("EMPLOYEE NUMBER\tKind\n\n")) fails e
      and e.message == "Paste at least one row."
      and e.field == "rows"
    expect supervisor.send(Server.roster_import.add_rows("\nEMPLOYEE NUMBER\tKind\n")) fails e
      and e.message == "Row 2: It should have 4 columns, and not 2. Nothing was added."
      and e.field == "rows"
  })
}

test "a bad row's number counts the heading and blank lines" {
  play(() => {
    Desk { supervisor, ann, .. } = open_desk()
    rows = "Employee number\tKind\n{anns_duty}\n\n{anns_duty.replace("Duty", "Leave")}"
    expect supervisor.send(Server.roster_import.add_rows(rows)) fails e
      and e.message == "Row 4: “Leave” isn't Duty or Away. Nothing was added."
    expect entries_of(supervisor, ann).is_empty()
  })
}

test "a row that repeats someone's own Away is skipped, so it raises no concern for them" {
  play(() => {
    Desk { supervisor, sam, ann, cy, .. } = open_desk()
    trip = open_trip_10(sam)
    _ = enter(crew_account(supervisor, ann, "ann"), ann, :away, "Tue 00:00", "Wed 00:00")
    away = "Away\t2027-03-02 00:00\t2027-03-03 00:00"
    expect supervisor.send(Server.roster_import.add_rows("300\t{away}\n200\t{away}"))
      == Pasted { added: 1, skipped: 1 }
    give(sam, trip, cy)
    expect doubts(sam, trip) == ["Bo rostered"]
  })
}
