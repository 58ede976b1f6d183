import test_tabs { css }
import server/scenarios
import ./crew
import ./main { play }
import ./testing/accounts { invited }
import ./testing/desks { supervisor_with_fleet }
import ./testing/samples { volunteer }

with scenarios, test_tabs

test "each edit is listed with what changed" {
  play(() => {
    supervisor = supervisor_with_fleet()
    id = supervisor.send(Server.crew.add(volunteer("Bo", 200, "2010-06-01")))
    tab = supervisor.open_tab("/crew/{id}")
    tab.click("Edit")
    tab.type("Status", "on_leave")
    tab.type("Phone", "555 0777")
    tab.click("A320")
    tab.click("E190")
    tab.click("Save")
    expect tab.texts(css(".facts dd")) == ["1 Jun 2010", "On leave", "E190", "555 0777"]
    expect tab.texts(css(".log p")) == [
      "Status: Volunteering → On leave",
      "A320: qualified → not qualified",
      "E190: not qualified → qualified",
      "Phone number changed",
      "Added to the crew list",
    ]
    expect tab.texts(css(".log small"))[0] == "1 Mar 2027 09:00Z · Supervisor"

    tab.click("Crew")
    expect tab.has_text(css("hgroup"), "0 volunteers")
    expect not invited("sam", :scheduler).0.open_tab("/crew/{id}").is_visible("Edit")
  })
}
