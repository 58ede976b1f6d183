import server/scenarios { wait }
import ./fleet
import ./main { play }
import ./testing/accounts { invited }
import ./testing/desks { supervisor_with_fleet }
import ./testing/samples { day, tuesday_trip }
import ./testing/steps { call_off }

with scenarios

test "a trip whose details can't be right is refused, with the reason" {
  play(() => {
    (desk, trip) = (supervisor_with_fleet(), tuesday_trip("101", 6, 14))
    mistakes: List<(NewTrip, Text)> = [
      (
        NewTrip { ..trip, start_day: day("2027-03-01") },
        "That time has passed. It's now Mon 1 Mar 09:00Z.",
      ),
      (tuesday_trip("101", 6, 6), "The release has to be after the report time."),
      (NewTrip { ..trip, end_day: day("9999-03-02") }, "A trip can't last over 31 days."),
      (NewTrip { ..trip, aircraft: "B747" }, "That aircraft isn't in the fleet."),
    ]

    for (mistake, message) in mistakes {
      expect desk.send(Server.trips.open(mistake)) fails e and e.message == message
    }
  })
}

test "the same trip can't be opened twice, until the first is canceled" {
  play(() => {
    desk = supervisor_with_fleet()
    first = desk.send(Server.trips.open(tuesday_trip("NW101", 6, 14)))
    expect desk.send(Server.trips.open(tuesday_trip(" nw101", 7, 15))) fails e
      and e.message.contains("already on the desk, reporting Tue 2 Mar 06:00Z")

    _ = desk.send(Server.trips.open(tuesday_trip("NW101-B", 6, 14)))
    _ = desk.send(Server.trips.open(NewTrip { ..tuesday_trip("NW101", 6, 14), position: :purser }))
    _ = desk.send(Server.trips.open(tuesday_trip("NW101", 14, 20)))
    call_off(desk, first, :open)
    _ = desk.send(Server.trips.open(tuesday_trip("NW101", 6, 14)))
  })
}

test "a trip isn't canceled twice, by crew, or once it's over" {
  play(() => {
    (desk, (cy, _)) = (supervisor_with_fleet(), invited("cy"))
    first = desk.send(Server.trips.open(tuesday_trip("101", 6, 14)))
    second = desk.send(Server.trips.open(tuesday_trip("102", 6, 14)))
    expect call_off(cy, first, :open) fails e and e.kind is :forbidden
    call_off(desk, first, :open)
    expect call_off(desk, first, :open) fails e and e.message.contains("already been canceled")
    wait(30h)
    expect call_off(desk, second, :uncovered) fails e and e.message.contains("is over")
  })
}

test "an aircraft stays in the fleet while a trip needs it" {
  play(() => {
    desk = supervisor_with_fleet()
    id = desk.send(Server.trips.open(tuesday_trip("101", 6, 14)))
    expect desk.send(Server.fleet.remove("A320")) fails e
      and e.message == "Trip 101 is on the A320."
    call_off(desk, id, :open)
    desk.send(Server.fleet.remove("A320"))
  })
}
