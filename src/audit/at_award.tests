import test_tabs { css }
import server/scenarios { move_clock, wait }
import ../call_sheet
import ../main { play }
import ../roster_import
import ../trips
import ../testing/accounts { crew_account }
import ../testing/desks { Desk, open_desk }
import ../testing/samples { day, tuesday_trip }
import ../testing/steps {
  backdate_whole, call_off, doubts, enter, give, log_call, open_trip_10, put_on_leave, revise,
  set_rest, stop_the_clock, verdict_on,
}

with scenarios

test "taking a senior person off the list while a trip is open is flagged" {
  play(() => {
    Desk { supervisor, sam, ann, bo, trip, .. } = open_desk()
    wait(1s)
    revise(supervisor, ann, record => { record.availability = each(:on_leave, :left) })
    wait(1s)
    later = sam.send(Server.trips.open(tuesday_trip("202", 15, 20)))
    for id in [trip, later] { give(sam, id, bo) }
    expect doubts(sam, trip) == ["Ann changed"] and doubts(sam, later).is_empty()
  })
}

test "moving the winner up the list while a trip is open is flagged, but not for one who declined" {
  play(() => {
    Desk { supervisor, sam, ann, cy, trip, .. } = open_desk()
    log_call(sam, trip, ann, :declined)
    revise(supervisor, cy, record => { record.hired = day("1990-01-01") })
    give(sam, trip, cy)
    expect doubts(sam, trip) == ["Bo changed"]
  })
}

test "an edit still counts when its trip is canceled and opened again, however often" {
  play(() => {
    Desk { supervisor, sam, ann, bo, trip, .. } = open_desk()
    log_call(sam, trip, ann, :accepted)
    var reopened = trip
    leave_begins = each(0..4)
    for i, hours in [(7, 15), (8, 16)] {
      if leave_begins == 2 * i { put_on_leave(supervisor, ann) }
      call_off(sam, reopened, :open)
      if leave_begins == 2 * i + 1 { put_on_leave(supervisor, ann) }
      reopened = sam.send(Server.trips.open(tuesday_trip("101", hours.0, hours.1)))
    }

    give(sam, reopened, bo)
    expect doubts(sam, reopened) == ["Ann changed"]
    expect verdict_on(sam, reopened) == :to_review
    expect sam.send(Server.call_sheet.get(reopened)).log.last()?.note
      == "It replaces a canceled trip, so it counts as open since 1 Mar 2027 09:00Z."
  })
}

test "edits count from the new opening if the trip that's replaced had been awarded" {
  play(() => {
    Desk { supervisor, sam, ann, bo, trip, .. } = open_desk()
    give(sam, trip, ann)
    put_on_leave(supervisor, ann)
    call_off(sam, trip, :covered)
    reopened = sam.send(Server.trips.open(tuesday_trip("101", 6, 14)))
    give(sam, reopened, bo)
    expect verdict_on(sam, reopened) == :in_order
  })
}

test "a refusal of a canceled trip doesn't count for the one that replaces it" {
  play(() => {
    Desk { supervisor, sam, ann, bo, trip, .. } = open_desk()
    log_call(sam, trip, ann, :declined)
    put_on_leave(supervisor, ann)
    call_off(sam, trip, :open)
    reopened = sam.send(Server.trips.open(tuesday_trip("101", 6, 14)))
    give(sam, reopened, bo)
    expect doubts(sam, reopened) == ["Ann changed"]
  })
}

test "a trip replaces the later of two that were canceled in the same millisecond" {
  play(() => {
    Desk { supervisor, sam, ann, bo, cy, trip } = open_desk()
    give(sam, trip, ann)
    call_off(sam, trip, :covered)
    wait(1s)
    first = sam.send(Server.trips.open(tuesday_trip("101", 6, 14)))
    put_on_leave(supervisor, ann)
    is_awarded = each(false, true)
    stop_the_clock(supervisor)
    call_off(sam, first, :open)
    second = sam.send(Server.trips.open(tuesday_trip("101", 6, each(13, 15))))
    if is_awarded { give(sam, second, bo) }
    call_off(sam, second, if is_awarded { :covered } else { :open })
    third = sam.send(Server.trips.open(tuesday_trip("101", 6, 14)))
    log_call(sam, third, bo, :declined)
    give(sam, third, cy)
    expect doubts(sam, third).size == if is_awarded { 0 } else { 1 }
  })
}

test "someone who was skipped for holding another trip isn't flagged, whatever the clock says" {
  play(() => {
    Desk { supervisor, sam, ann, bo, trip, .. } = open_desk()
    stop_the_clock(supervisor)
    give(sam, sam.send(Server.trips.open(tuesday_trip("202", 7, 9))), ann)
    move_clock(each(0s, -5m))
    give(sam, trip, bo)
    expect doubts(sam, trip).is_empty()
    backdate_whole(supervisor, ann, "2027-03-01")
    expect doubts(sam, trip).is_empty()
  })
}

test "someone who marks themselves Away while a trip is open isn't flagged, whatever else changed" {
  play(() => {
    Desk { supervisor, sam, ann, bo, trip, .. } = open_desk()
    if each(false, true) {
      _ = enter(supervisor, ann, :duty, "Tue 10:00", "Tue 18:00")
      put_on_leave(supervisor, ann)
    }

    _ = enter(crew_account(supervisor, ann, "ann"), ann, :away, "Tue 00:00", "Wed 00:00")
    give(sam, trip, bo)
    expect verdict_on(sam, trip) == :in_order
  })
}

test "an entry that a supervisor adds or pastes while a trip is open raises one concern"
    with test_tabs {
  play(() => {
    Desk { supervisor, sam, ann, bo, trip, .. } = open_desk()
    if each(false, true) {
      _ = enter(supervisor, ann, :away, "Tue 00:00", "Wed 00:00")
    } else {
      _ = supervisor.send(
        Server.roster_import.add_rows("300\tAway\t2027-03-02 00:00\t2027-03-03 00:00")
      )
    }

    var awarded = trip
    if each(false, true) { put_on_leave(supervisor, ann) }
    if each(false, true) {
      call_off(sam, trip, :open)
      awarded = sam.send(Server.trips.open(tuesday_trip("101", 6, 14)))
    }

    give(sam, awarded, bo)
    tab = sam.open_tab("/trips/{awarded}")
    expect tab.is_visible("To review") and tab.texts(css(".concern strong")) == ["Ann"]
    expect tab.has_text(
      css(".concern"),
      "Someone else added to their roster while this trip was open.",
    )
  })
}

test "an entry raises nothing for someone who had declined, or who is junior to the winner" {
  play(() => {
    Desk { supervisor, sam, ann, bo, cy, trip } = open_desk()
    log_call(sam, trip, ann, :declined)
    for id in [ann, cy] { _ = enter(supervisor, id, :away, "Tue 00:00", "Wed 00:00") }
    give(sam, trip, bo)
    expect verdict_on(sam, trip) == :in_order
  })
}

test "an earlier entry, or too little rest from a trip, excuses a skip whatever edits were made" {
  play(() => {
    Desk { supervisor, sam, ann, bo, .. } = open_desk()
    set_rest(supervisor, 10)
    if each(false, true) {
      _ = enter(supervisor, ann, :duty, "Tue 20:00", "Tue 22:00")
    } else {
      give(sam, sam.send(Server.trips.open(tuesday_trip("11", 20, 22))), ann)
    }

    trip = open_trip_10(sam)
    put_on_leave(supervisor, ann)
    _ = enter(supervisor, ann, :away, "Tue 00:00", "Tue 07:00")
    give(sam, trip, bo)
    expect verdict_on(sam, trip) == :in_order
  })
}

test "whether an entry came before the opening doesn't depend on the clock" {
  play(() => {
    Desk { supervisor, sam, ann, bo, cy, .. } = open_desk()
    stop_the_clock(supervisor)
    _ = enter(supervisor, ann, :away, "Tue 00:00", "Wed 00:00")
    move_clock(each(0s, -5m))
    trip = open_trip_10(sam)
    move_clock(each(0s, -5m))
    _ = enter(supervisor, bo, :away, "Tue 00:00", "Wed 00:00")
    give(sam, trip, cy)
    expect doubts(sam, trip) == ["Bo rostered"]
  })
}
