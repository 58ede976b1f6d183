import test_tabs { css }
import server/scenarios
import ../share/codes { Code }
import ./concerns
import ./main { play }
import ./trips { NewTrip }
import ./testing/desks { Desk, desk_after_award, open_desk }
import ./testing/samples { day, tuesday_trip }
import ./testing/steps { call_off, concerns_on, decide, give }

with scenarios, test_tabs

fn trip_on(date: Str, number: Code) -> NewTrip {
  NewTrip { ..tuesday_trip(number, 0, 5), start_day: day(date), end_day: day(date) }
}

test "the trips of a month are listed with what became of them, the latest first" {
  play(() => {
    Desk { sam, ann, trip, .. } = desk_after_award()
    sam.send(Server.concerns.complain(trip, ann, "Nobody rang me"))
    call_off(sam, sam.send(Server.trips.open(trip_on("2027-03-31", "202"))), :open)
    give(sam, sam.send(Server.trips.open(trip_on("2027-04-01", "303"))), ann)

    tab = sam.open_tab("/trips")
    expect tab.texts(css("tbody td, tbody th")).chunks(8).map(cells => cells.join("|")) == [
      "202|Wed 31 Mar 00:00Z|LHR–LIS–LHR|Captain|Canceled|||",
      "101|Tue 2 Mar 06:00Z|LHR–LIS–LHR|Captain|Covered|Bo|1|To review",
    ]
    tab.click("Next month")
    expect tab.texts(css("tbody td, tbody th")).join("|")
      == "303|Thu 1 Apr 00:00Z|LHR–LIS–LHR|Captain|Covered|Ann|0|In proper order"
    tab.click("Next month")
    expect tab.is_visible("No trips report in May 2027.")
  })
}

test "the fairness screen counts a month's awards, and lists what's waiting from any month" {
  play(() => {
    Desk { supervisor, sam, ann, bo, cy, trip } = open_desk()
    var trips: List<Text> = [trip]
    for date in [
      "2027-03-03", "2027-03-04", "2027-03-05", "2027-03-06", "2027-03-07", "2027-04-01",
    ] {
      trips.push(sam.send(Server.trips.open(trip_on(date, "202"))))
    }

    tab = supervisor.open_tab("/fairness")
    expect tab.is_visible("No trips have been awarded")
    for id in trips { give(sam, id, ann) }
    tab.reload()
    expect tab.is_visible("Nobody was passed over")

    for (i, crew_id) in [(0, bo), (1, bo), (1, cy), (2, cy), (6, bo)] {
      sam.send(Server.concerns.complain(trips[i], crew_id, "Why?"))
    }

    decide(supervisor, concerns_on(sam, trips[2])[0], :not_passed_over)
    tab.reload()
    expect tab.is_visible("2 awards are in doubt")
      and tab.texts(css(".stats dd")) == ["6", "4", "2", "0"]
    expect tab.texts(css("nav .badge")) == ["4"]

    decide(supervisor, concerns_on(sam, trips[0])[0], :passed_over)
    decide(supervisor, concerns_on(sam, trips[1])[0], :passed_over)
    tab.reload()
    expect tab.is_visible("Someone was passed over in 2 awards")
    expect tab.texts(css(".stats dd")) == ["6", "4", "0", "2"]
    expect tab.texts(css("#waiting strong")) == ["Bo on 202, Wed 3 Mar", "Bo on 202, Thu 1 Apr"]
    expect tab.texts(css("#ruled .finding")) == ["Passed over", "Passed over", "Not passed over"]
  })
}
