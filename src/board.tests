import test_tabs { css }
import server/scenarios { becomes_true, wait }
import ../share/call_terms { Choice }
import ./main { play }
import ./trips { NewTrip }
import ./testing/accounts { signed_in }
import ./testing/desks { Desk, open_desk }
import ./testing/samples { tuesday_trip }
import ./testing/steps { call_off, give, log_call, revise }

with scenarios, test_tabs

test "a new desk says how to begin" {
  play(() => {
    tab = signed_in("admin").open_tab("/")
    expect tab.has_text(css(".alert"), "To begin")
      and tab.is_visible("No trip needs cover right now.")
    expect tab.texts(css(".stats dd")) == ["0", "0", "0", "0"]
  })
}

test "the board gives each trip's next step, with the earliest first" {
  play(() => {
    Desk { sam, ann, bo, cy, trip, .. } = open_desk()
    [held, ready, covered, canceled, _, _] = [
      tuesday_trip("202", 5, 7),
      tuesday_trip("303", 7, 9),
      tuesday_trip("404", 20, 22),
      tuesday_trip("505", 1, 2),
      NewTrip { ..tuesday_trip("606", 8, 9), aircraft: "E190" },
      tuesday_trip("707", 21, 23),
    ].map(details => sam.send(Server.trips.open(details))) else never
    log_call(sam, trip, ann, :declined)
    for (crew_id, choice) in [(ann, Choice.declined), (bo, Choice.message), (cy, Choice.accepted)] {
      log_call(sam, held, crew_id, choice)
    }

    log_call(sam, ready, ann, :accepted)
    give(sam, covered, ann)
    call_off(sam, canceled, :open)

    tab = sam.open_tab("/")
    expect tab.texts(css("#open .trip-number")) == ["202", "101", "303", "606", "707"]
    expect tab.texts(css("#open .state p")) == [
      "Cy accepted, but senior crew have 15 min to reply",
      "Ring Bo",
      "Award it to Ann",
      "Nobody is left to ring",
      "Ring Bo",
    ]
    expect tab.texts(css("#open .state small")) == [
      "1 declined · 1 to reply · 1 accepted",
      "1 declined · 2 not rung",
      "1 accepted · 2 not rung",
      "Nobody is eligible",
      "2 not rung",
    ]
    expect tab.texts(css(".stats dd")) == ["1", "2", "1", "1"]
    expect tab.texts(css("#covered .state")) == ["Ann"]

    wait(15m)
    expect becomes_true(5s, () => tab.texts(css(".stats dd")) == ["2", "2", "0", "1"])
    expect tab.is_visible("1 declined · 1 out of time · 1 accepted")
  })
}

test "the board warns of a trip that went uncovered, or whose crew member can't fly" {
  play(() => {
    Desk { supervisor, sam, ann, .. } = open_desk()
    give(sam, sam.send(Server.trips.open(tuesday_trip("202", 20, 22))), ann)
    wait(22h)
    revise(supervisor, ann, record => { record.availability = :not_volunteering })
    tab = sam.open_tab("/")
    expect tab.texts(css(".state p")) == ["Not covered by its report time", "Ann"]
    revise(supervisor, ann, record => { record.availability = :on_leave })
    expect becomes_true(5s, () => tab.is_visible("Ann may not be able to fly it"))
  })
}

test "a scheduler opens a trip, after being told of a mistake" {
  play(() => {
    tab = open_desk().sam.open_tab("/")
    tab.click("Open a trip")
    tab.type("Trip number", "nw88")
    tab.type("Route", "LHR–FAO")
    tab.type("Position", "captain")
    tab.type("Aircraft", "A320")
    tab.type("Report date", "2027-03-04")
    tab.type("Report time (UTC)", "22:30")
    tab.type("Release date", "2027-03-04")
    tab.type("Release time (UTC)", "05:15")
    tab.click("Open the trip")
    expect tab.is_visible("The release has to be after the report time.")
    tab.type("Release date", "2027-03-05")
    tab.click("Open the trip")

    tab.visit("/")
    expect tab.texts(css(".when strong")) == ["06:00Z", "22:30Z"]
    expect tab.is_visible("NW88 LHR–FAO")
      and tab.is_visible("Captain · A320 · until Fri 5 Mar 05:15Z")
  })
}
