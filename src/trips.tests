import server/scenarios { TestClient, wait }
import ./crew { day, supervisor_with_fleet }
import ./fleet
import ./main { play }
import ./people { invited }

with scenarios

// A captain's seat on an A320, between two hours of Tuesday, March 2. A scene starts the day
// before.
pub fn tuesday_trip(number: Code, from: time.Hour, to: time.Hour) -> NewTrip {
  NewTrip {
    number,
    route: "LHR–LIS–LHR",
    aircraft: "A320",
    position: :captain,
    start_day: day("2027-03-02"),
    start_time: time.TimeOfDay { hour: from, minute: 0, second: 0, ms: 0 },
    end_day: day("2027-03-02"),
    end_time: time.TimeOfDay { hour: to, minute: 0, second: 0, ms: 0 },
  }
}

pub fn call_off(scheduler: TestClient, id: Str, status: Status) {
  scheduler.send(Server.trips.cancel(Seen.of(ToCancel { id, status }), "Weather"))
}

test "a trip whose details can't be right is refused, with the reason" {
  play(() => {
    (desk, trip) = (supervisor_with_fleet(), tuesday_trip("101", 6, 14))
    mistakes: List<(NewTrip, Text)> = [
      (
        NewTrip { ..trip, start_day: day("2027-03-01") },
        "That time has passed. It's now Mon 1 Mar 09:00Z.",
      ),
      (tuesday_trip("101", 6, 6), "The release has to be after the report time."),
      (NewTrip { ..trip, end_day: day("9999-03-02") }, "A trip can't last over 31 days."),
      (NewTrip { ..trip, aircraft: "B747" }, "That aircraft isn't in the fleet."),
    ]

    for (mistake, message) in mistakes {
      expect desk.send(Server.trips.open(mistake)) fails e and e.message == message
    }
  })
}

test "the same trip can't be opened twice, until the first is canceled" {
  play(() => {
    desk = supervisor_with_fleet()
    first = desk.send(Server.trips.open(tuesday_trip("NW101", 6, 14)))
    expect desk.send(Server.trips.open(tuesday_trip(" nw101", 7, 15))) fails e
      and e.message.contains("already on the desk, reporting Tue 2 Mar 06:00Z")

    _ = desk.send(Server.trips.open(tuesday_trip("NW101-B", 6, 14)))
    _ = desk.send(Server.trips.open(NewTrip { ..tuesday_trip("NW101", 6, 14), position: :purser }))
    _ = desk.send(Server.trips.open(tuesday_trip("NW101", 14, 20)))
    call_off(desk, first, :open)
    _ = desk.send(Server.trips.open(tuesday_trip("NW101", 6, 14)))
  })
}

test "a trip isn't canceled twice, by crew, or once it's over" {
  play(() => {
    (desk, (cy, _)) = (supervisor_with_fleet(), invited("cy"))
    first = desk.send(Server.trips.open(tuesday_trip("101", 6, 14)))
    second = desk.send(Server.trips.open(tuesday_trip("102", 6, 14)))
    expect call_off(cy, first, :open) fails e and e.kind is :forbidden
    call_off(desk, first, :open)
    expect call_off(desk, first, :open) fails e and e.message.contains("already been canceled")
    wait(30h)
    expect call_off(desk, second, :uncovered) fails e and e.message.contains("is over")
  })
}

test "an aircraft stays in the fleet while a trip needs it" {
  play(() => {
    desk = supervisor_with_fleet()
    id = desk.send(Server.trips.open(tuesday_trip("101", 6, 14)))
    expect desk.send(Server.fleet.remove("A320")) fails e
      and e.message == "Trip 101 is on the A320."
    call_off(desk, id, :open)
    desk.send(Server.fleet.remove("A320"))
  })
}
