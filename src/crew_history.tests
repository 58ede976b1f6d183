import test_tabs { css }
import server/scenarios { wait }
import ../share/crew_terms { Qualification }
import ./crew
import ./fleet
import ./main { play }
import ./testing/accounts { invited }
import ./testing/desks { Desk, open_desk, supervisor_with_fleet }
import ./testing/samples { day, volunteer }
import ./testing/steps { give, open_trip_10, revise }

with scenarios, test_tabs

test "each edit is listed with what changed" {
  play(() => {
    supervisor = supervisor_with_fleet()
    id = supervisor.send(Server.crew.add(volunteer("Bo", 200, "2010-06-01")))
    tab = supervisor.open_tab("/crew/{id}")
    tab.click("Edit")
    tab.type("Status", "on_leave")
    tab.type("Phone", "555 0777")
    tab.click("A320")
    tab.click("E190")
    tab.click("Save")
    expect tab.texts(css(".facts dd")) == ["1 Jun 2010", "On leave", "E190", "555 0777"]
    expect tab.texts(css(".log p")) == [
      "Status: Volunteering → On leave",
      "A320: qualified → not qualified",
      "E190: not qualified → qualified",
      "Phone number changed",
      "Added to the crew list",
    ]
    expect tab.texts(css(".log small"))[0] == "1 Mar 2027 09:00Z · Supervisor"

    tab.click("Crew")
    expect tab.has_text(css("hgroup"), "0 volunteers")
    expect not invited("sam", :scheduler).0.open_tab("/crew/{id}").is_visible("Edit")
  })
}

test "several changes to a winner are listed in order, and leave their award as it was" {
  play(() => {
    Desk { supervisor, sam, ann, .. } = open_desk()
    trip = open_trip_10(sam)
    give(sam, trip, ann)
    wait(1h)
    revise(supervisor, ann, record => {
      record.name = "Anne"
      record.number = 301
      record.position = :purser
      record.qualifications[0].valid_through = day("2027-06-30")
    })

    expect sam.open_tab("/crew/{ann}").texts(css(".log p")) == [
      "Name: Ann → Anne",
      "Employee number: 300 → 301",
      "Position: Captain → Purser",
      "A320: qualified → qualified through 30 Jun 2027",
      "Added to the crew list",
    ]
    award = sam.open_tab("/trips/{trip}")
    expect award.is_visible("In proper order")
    expect award.texts(css(".person > *")) == ["Ann", "Hired 1 Jun 2001 · No. 300"]
    expect sam.open_tab("/").texts(css("#covered .state p, #covered .state small"))
      == ["Anne may not be able to fly it", "Works in another position"]
  })
}

test "editing someone who has left means taking off an aircraft that has gone from the fleet" {
  play(() => {
    Desk { supervisor, ann, .. } = open_desk()
    revise(supervisor, ann, record => {
      record.qualifications.push(Qualification { aircraft: "E190" })
      record.availability = :left
    })

    supervisor.send(Server.fleet.remove("E190"))
    tab = supervisor.open_tab("/crew/{ann}/edit")
    expect tab.is_checked("E190")
    tab.type("Name", "Anne")
    tab.click("Save")
    expect tab.is_visible("The E190 isn't in the fleet, so take that qualification off.")
    tab.click("E190")
    tab.click("Save")
    expect tab.texts(css(".log li:first-child p"))
      == ["Name: Ann → Anne", "E190: qualified → not qualified"]
  })
}
