import test_tabs { css }
import server/scenarios
import ../share/crew_terms { Qualification }
import ./crew_import
import ./fleet
import ./main { play }
import ./testing/accounts { invited }
import ./testing/desks { supervisor_with_fleet }
import ./testing/samples { day, volunteer }
import ./testing/steps { revise }

with scenarios

test "each position is ranked by hire date, and then by employee number" {
  play(() => {
    supervisor = supervisor_with_fleet()
    ids = [
      volunteer("Di", 100, "2015-06-01"),
      volunteer("Pat", 101, "1990-01-01", position: :purser),
      volunteer("Cy", 300, "2010-06-01"),
      volunteer("Bo", 200, "2010-06-01"),
      volunteer("Ann", 400, "2001-06-01"),
    ].map(details => supervisor.send(Server.crew.add(details)))

    revise(supervisor, ids[4], record => { record.availability = :left })
    listed = supervisor.send(Server.crew.list())
    expect listed.map(it => "{it.rank else 0} {it.record.name}")
      == ["1 Bo", "2 Cy", "3 Di", "1 Pat", "0 Ann"]
  })
}

test "a supervisor adds a crew member, who is listed by seniority" with test_tabs {
  play(() => {
    supervisor = supervisor_with_fleet()
    _ = supervisor.send(Server.crew.add(volunteer("Bo", 200, "2010-06-01")))
    tab = supervisor.open_tab("/crew")
    tab.click("Add a crew member")
    tab.type("Name", "Ann")
    tab.type("Phone", "ask Bo")
    tab.type("Hire date", "2004-05-17")
    tab.type("Employee number", "300")
    tab.type("Position", "captain")
    tab.click("E190")
    tab.type("E190 valid through", "2027-06-30")
    tab.click("Add to the list")
    expect tab.is_visible("Enter a phone number, such as +44 7700 900123.")

    tab.type("Phone", "555 0142")
    tab.click("Add to the list")
    expect tab.texts(css("tbody tr:first-child td, tbody tr:first-child th")) == [
      "Ann",
      "Captain",
      "1",
      "17 May 2004",
      "300",
      "E190 to 30 Jun 2027",
      "Volunteering",
      "555 0142",
    ]
    expect tab.texts(css(".row-link")) == ["Ann", "Bo"]
    expect tab.has_text(css("hgroup"), "2 volunteers")
  })
}

test "a record that can't be right is refused, with the reason" {
  play(() => {
    supervisor = supervisor_with_fleet()
    _ = supervisor.send(Server.crew.add(volunteer("Ann", 100, "2027-03-01")))
    expect supervisor.send(Server.crew.add(volunteer("Bo", 100, "2001-06-01"))) fails e
      and e.message == "Ann already has employee number 100."
    expect supervisor.send(Server.crew.add(volunteer("Bo", 200, "2027-03-02"))) fails e
      and e.message == "The hire date can't be in the future."

    var bo = volunteer("Bo", 200, "2001-06-01")
    bo.record.qualifications.push(Qualification { aircraft: "A320" })
    expect supervisor.send(Server.crew.add(bo)) fails e and e.message.contains("listed twice")
    bo.record.qualifications[1].aircraft = "B747"
    expect supervisor.send(Server.crew.add(bo)) fails e and e.message.contains("isn't in the fleet")
  })
}

test "a hire date before 1950 is refused, whether it's added, edited or pasted" {
  play(() => {
    supervisor = supervisor_with_fleet()
    ann = supervisor.send(Server.crew.add(volunteer("Ann", 100, "1950-01-01")))
    why = "The hire date can't be before 1950. Check the year."
    for hired in ["1949-12-31", "0009-05-17"] {
      expect supervisor.send(Server.crew.add(volunteer("Bo", 200, hired))) fails e
        and e.message == why
      expect revise(supervisor, ann, record => { record.hired = day(hired) }) fails e
        and e.message == why
      rows = "Bo\t200\tCaptain\t2010-06-01\t555\t\nCy\t300\tCaptain\t{hired}\t555\t"
      expect supervisor.send(Server.crew_import.add_rows(rows)) fails e
        and e.message == "Row 2: {why} Nobody was added."
    }

    expect supervisor.send(Server.crew.list()).map(it => it.record.hired) == [day("1950-01-01")]
  })
}

test "an edit from a screen that's out of date doesn't undo another" {
  play(() => {
    supervisor = supervisor_with_fleet()
    ann = volunteer("Ann", 100, "2001-06-01")
    id = supervisor.send(Server.crew.add(ann))
    revise(supervisor, id, record => { record.availability = :on_leave })
    stale = Edit.of(ann, Details { ..ann, phone: "555 0199" })
    expect supervisor.send(Server.crew.update(id, stale)) fails e and e.code == "changed_elsewhere"
  })
}

test "a scheduler reads the crew list but can't change it, and crew can't read it" {
  play(() => {
    ann = volunteer("Ann", 100, "2001-06-01")
    id = supervisor_with_fleet().send(Server.crew.add(ann))
    ((sam, _), (cy, _)) = (invited("sam", :scheduler), invited("cy"))
    expect sam.send(Server.crew.details(id)) == ann
    expect sam.send(Server.crew.add(ann)) fails e and e.kind is :forbidden
    expect sam.send(Server.crew.update(id, Edit.of(ann, ann))) fails e and e.kind is :forbidden
    expect cy.send(Server.crew.details(id)) fails e and e.kind is :forbidden
    expect cy.send(Server.crew.add(ann)) fails e and e.kind is :forbidden
    expect cy.send(Server.crew.list()) fails e and e.message == "Only the crew desk can do that."
  })
}

test "an aircraft stays in the fleet while anyone is qualified on it" {
  play(() => {
    supervisor = supervisor_with_fleet()
    id = supervisor.send(Server.crew.add(volunteer("Ann", 100, "2001-06-01")))
    expect supervisor.send(Server.fleet.remove("A320")) fails e
      and e.message == "Ann is still qualified on the A320."
    revise(supervisor, id, record => record.qualifications.clear())
    supervisor.send(Server.fleet.remove("A320"))
  })
}
