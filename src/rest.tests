import test_tabs { css }
import server/scenarios
import ./main { play }
import ./trips
import ./testing/desks { Desk, open_desk }
import ./testing/samples { tuesday_trip }
import ./testing/steps { set_rest }

with scenarios

test "a supervisor sets the rest, and each trip shows the one that it was opened with"
    with test_tabs {
  play(() => {
    Desk { supervisor, sam, trip, .. } = open_desk()
    tab = supervisor.open_tab("/settings")
    expect tab.value("Hours") == "0"
    tab.type("Hours", "49")
    tab.click("Save the rest")
    expect tab.is_visible("Choose from 0 to 48 whole hours.")
    tab.type("Hours", "48")
    tab.click("Save the rest")
    later = sam.send(Server.trips.open(tuesday_trip("202", 15, 20)))
    set_rest(supervisor, 1)
    expect sam.open_tab("/trips/{trip}").texts(css(".facts dd"))[3] == "0 hours"
    expect sam.open_tab("/trips/{later}").texts(css(".facts dd"))[3] == "48 hours"
    expect sam.open_tab("/").texts(css(".what small")) == [
      "Captain · A320 · until Tue 2 Mar 14:00Z",
      "Captain · A320 · until Tue 2 Mar 20:00Z · 48 h rest",
    ]
    expect sam.send(Server.rest.set(Edit.of(1, 0))) fails e and e.kind is :forbidden
  })
}
