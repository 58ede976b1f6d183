import test_tabs { css }
import server/scenarios
import ./crew
import ./main { play }
import ./testing/accounts { invited }
import ./testing/desks { supervisor_with_fleet }
import ./testing/samples { volunteer }

with scenarios, test_tabs

test "a supervisor adds a crew member, who is listed by seniority" {
  play(() => {
    supervisor = supervisor_with_fleet()
    _ = supervisor.send(Server.crew.add(volunteer("Bo", 200, "2010-06-01")))
    tab = supervisor.open_tab("/crew")
    tab.click("Add a crew member")
    tab.type("Name", "Ann")
    tab.type("Phone", "ask Bo")
    tab.type("Hire date", "2004-05-17")
    tab.type("Employee number", "300")
    tab.type("Position", "captain")
    tab.click("E190")
    tab.type("E190 valid through", "2027-06-30")
    tab.click("Add to the list")
    expect tab.is_visible("Enter a phone number, such as +44 7700 900123.")

    tab.type("Phone", "555 0142")
    tab.click("Add to the list")
    expect tab.texts(css("tbody tr:first-child td, tbody tr:first-child th")) == [
      "Ann",
      "Captain",
      "1",
      "17 May 2004",
      "300",
      "E190 to 30 Jun 2027",
      "Volunteering",
      "555 0142",
    ]
    expect tab.texts(css(".row-link")) == ["Ann", "Bo"]
    expect tab.has_text(css("hgroup"), "2 volunteers")
  })
}

test "each edit is listed with what changed" {
  play(() => {
    supervisor = supervisor_with_fleet()
    id = supervisor.send(Server.crew.add(volunteer("Bo", 200, "2010-06-01")))
    tab = supervisor.open_tab("/crew/{id}")
    tab.click("Edit")
    tab.type("Status", "on_leave")
    tab.type("Phone", "555 0777")
    tab.click("A320")
    tab.click("E190")
    tab.click("Save")
    expect tab.texts(css(".facts dd")) == ["1 Jun 2010", "On leave", "E190", "555 0777"]
    expect tab.texts(css(".log p")) == [
      "Status: Volunteering → On leave",
      "A320: qualified → not qualified",
      "E190: not qualified → qualified",
      "Phone number changed",
      "Added to the crew list",
    ]
    expect tab.texts(css(".log small"))[0] == "1 Mar 2027 09:00Z · Supervisor"

    tab.click("Crew")
    expect tab.has_text(css("hgroup"), "0 volunteers")
    expect not invited("sam", :scheduler).0.open_tab("/crew/{id}").is_visible("Edit")
  })
}
