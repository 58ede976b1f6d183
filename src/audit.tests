import test_tabs { css }
import server/scenarios { move_clock, wait }
import ../share/crew_terms { Qualification }
import ./call_sheet
import ./crew
import ./crew_import
import ./main { play }
import ./own_calls
import ./trips { NewTrip }
import ./testing/desks { Desk, desk_after_award, desk_without_ann, open_desk }
import ./testing/samples { day, disqualify, qualify, tuesday_trip, volunteer }
import ./testing/steps {
  backdate_whole, call_off, correct, doubts, give, log_call, put_on_leave, revise, stop_the_clock,
  verdict_on,
}

with scenarios

test "taking a senior person off the list while a trip is open is flagged" {
  play(() => {
    Desk { supervisor, sam, ann, bo, trip, .. } = open_desk()
    wait(1s)
    revise(supervisor, ann, record => { record.availability = each(:on_leave, :left) })
    wait(1s)
    later = sam.send(Server.trips.open(tuesday_trip("202", 15, 20)))
    for id in [trip, later] { give(sam, id, bo) }
    expect doubts(sam, trip) == ["Ann changed"] and doubts(sam, later).is_empty()
  })
}

test "moving the winner up the list while a trip is open is flagged, but not for one who declined" {
  play(() => {
    Desk { supervisor, sam, ann, cy, trip, .. } = open_desk()
    log_call(sam, trip, ann, :declined)
    revise(supervisor, cy, record => { record.hired = day("1990-01-01") })
    give(sam, trip, cy)
    expect doubts(sam, trip) == ["Bo changed"]
  })
}

test "an edit still counts when its trip is canceled and opened again, however often" {
  play(() => {
    Desk { supervisor, sam, ann, bo, trip, .. } = open_desk()
    log_call(sam, trip, ann, :accepted)
    var reopened = trip
    leave_begins = each(0..4)
    for i, hours in [(7, 15), (8, 16)] {
      if leave_begins == 2 * i { put_on_leave(supervisor, ann) }
      call_off(sam, reopened, :open)
      if leave_begins == 2 * i + 1 { put_on_leave(supervisor, ann) }
      reopened = sam.send(Server.trips.open(tuesday_trip("101", hours.0, hours.1)))
    }

    give(sam, reopened, bo)
    expect doubts(sam, reopened) == ["Ann changed"]
    expect verdict_on(sam, reopened) == :to_review
    expect sam.send(Server.call_sheet.get(reopened)).log.last()?.note
      == "It replaces a canceled trip, so it counts as open since 1 Mar 2027 09:00Z."
  })
}

test "edits count from the new opening if the trip that's replaced had been awarded" {
  play(() => {
    Desk { supervisor, sam, ann, bo, trip, .. } = open_desk()
    give(sam, trip, ann)
    put_on_leave(supervisor, ann)
    call_off(sam, trip, :covered)
    reopened = sam.send(Server.trips.open(tuesday_trip("101", 6, 14)))
    give(sam, reopened, bo)
    expect verdict_on(sam, reopened) == :in_order
  })
}

test "a refusal of a canceled trip doesn't count for the one that replaces it" {
  play(() => {
    Desk { supervisor, sam, ann, bo, trip, .. } = open_desk()
    log_call(sam, trip, ann, :declined)
    put_on_leave(supervisor, ann)
    call_off(sam, trip, :open)
    reopened = sam.send(Server.trips.open(tuesday_trip("101", 6, 14)))
    give(sam, reopened, bo)
    expect doubts(sam, reopened) == ["Ann changed"]
  })
}

test "a new qualification only flags earlier awards if it's backdated to before them" {
  play(() => {
    Desk { supervisor, sam, ann, bo, .. } = open_desk()
    revise(supervisor, ann, record => record.qualifications.clear())
    wait(1s)
    trip = sam.send(Server.trips.open(tuesday_trip("202", 15, 20)))
    give(sam, trip, bo)
    wait(48h)
    revise(supervisor, ann, record => record.qualifications.push(Qualification {
      aircraft: "A320",
    }))

    backdate_whole(supervisor, ann, "2027-03-02")
    expect doubts(sam, trip).is_empty()
    for _ in 0..2 { backdate_whole(supervisor, ann, "2027-03-01") }

    expect doubts(sam, trip) == ["Ann corrected"]
    expect backdate_whole(supervisor, ann, "2027-03-04") fails e and e.field == "true_since"
  })
}

test "correcting the winner's hire date flags those who weren't rung" {
  play(() => {
    Desk { supervisor, sam, bo, trip, .. } = desk_after_award()
    correct(supervisor, bo, "2020-01-01", record => { record.hired = day("2020-06-01") })
    expect doubts(sam, trip) == ["Cy corrected"]
  })
}

test "a correction goes by the trips that someone held at the time of the award" {
  play(() => {
    Desk { supervisor, sam, ann, bo, cy, trip } = open_desk()
    first = sam.send(Server.trips.open(tuesday_trip("202", 7, 9)))
    last = sam.send(Server.trips.open(tuesday_trip("303", 10, 12)))
    give(sam, first, ann)
    log_call(sam, trip, bo, :declined)
    give(sam, trip, cy)
    give(sam, last, ann)
    wait(1s)
    call_off(sam, trip, :covered)

    // Cy was free at the first award, and held an overlapping trip at the last.
    correct(supervisor, cy, "2027-01-01", record => { record.hired = day("1990-01-01") })
    expect doubts(sam, first) == ["Cy corrected"] and doubts(sam, last).is_empty()
  })
}

test "adding someone who was left off the list flags the trips that they missed" {
  play(() => {
    Desk { supervisor, sam, trip, .. } = desk_after_award()
    wait(1s)
    _ = supervisor.send(Server.crew.add(volunteer("New", 800, "1999-01-01")))
    _ = supervisor.send(Server.crew.add(volunteer("Zed", 900, "1999-01-01"), day("2027-02-01")))
    expect doubts(sam, trip) == ["Zed corrected"]
  })
}

test "correcting a hire date flags someone who was passed over, even if they've since gone" {
  play(() => {
    Desk { supervisor, sam, cy, trip, .. } = desk_after_award()
    wait(1h)
    revise(supervisor, cy, record => { record.availability = each(:on_leave, :left) })
    correct(supervisor, cy, "2009-06-01", record => { record.hired = day("2009-06-01") })
    expect doubts(sam, trip) == ["Cy corrected"]
  })
}

test "an edit just after an award isn't flagged until it's backdated, whatever the clock says" {
  play(() => {
    Desk { supervisor, sam, ann, bo, trip, .. } = desk_without_ann()
    stop_the_clock(supervisor)
    give(sam, trip, bo)
    move_clock(each(0s, -5m))
    revise(supervisor, ann, qualify)
    expect doubts(sam, trip).is_empty()
    wait(1h)
    backdate_whole(supervisor, ann, "2027-03-01")
    expect doubts(sam, trip) == ["Ann corrected"]
  })
}

test "someone who is pasted in as a trip is awarded is flagged once they're backdated" {
  play(() => {
    Desk { supervisor, sam, ann, trip, .. } = open_desk()
    stop_the_clock(supervisor)
    give(sam, trip, ann)
    _ = supervisor.send(Server.crew_import.add_rows("Zed\t900\tCaptain\t1999-01-01\t555\tA320"))
    wait(1h)
    backdate_whole(supervisor, supervisor.send(Server.crew.list())[0].id, "2027-03-01")
    expect doubts(sam, trip) == ["Zed corrected"]
  })
}

test "a trip that someone got just after an award doesn't excuse passing them over" {
  play(() => {
    Desk { supervisor, sam, ann, bo, trip, .. } = desk_without_ann()
    revise(supervisor, ann, record => record.qualifications.push(Qualification {
      aircraft: "E190",
    }))

    other = sam.send(Server.trips.open(NewTrip { ..tuesday_trip("303", 15, 20), aircraft: "E190" }))
    stop_the_clock(supervisor)
    give(sam, trip, bo)
    give(sam, other, ann)
    correct(supervisor, ann, "2027-03-01", qualify)
    expect doubts(sam, trip) == ["Ann corrected"]
  })
}

test "a trip replaces the later of two that were canceled in the same millisecond" {
  play(() => {
    Desk { supervisor, sam, ann, bo, cy, trip } = open_desk()
    give(sam, trip, ann)
    call_off(sam, trip, :covered)
    wait(1s)
    first = sam.send(Server.trips.open(tuesday_trip("101", 6, 14)))
    put_on_leave(supervisor, ann)
    is_awarded = each(false, true)
    stop_the_clock(supervisor)
    call_off(sam, first, :open)
    second = sam.send(Server.trips.open(tuesday_trip("101", 6, each(13, 15))))
    if is_awarded { give(sam, second, bo) }
    call_off(sam, second, if is_awarded { :covered } else { :open })
    third = sam.send(Server.trips.open(tuesday_trip("101", 6, 14)))
    log_call(sam, third, bo, :declined)
    give(sam, third, cy)
    expect doubts(sam, third).size == if is_awarded { 0 } else { 1 }
  })
}

test "someone who was skipped for holding another trip isn't flagged, whatever the clock says" {
  play(() => {
    Desk { supervisor, sam, ann, bo, trip, .. } = open_desk()
    stop_the_clock(supervisor)
    give(sam, sam.send(Server.trips.open(tuesday_trip("202", 7, 9))), ann)
    move_clock(each(0s, -5m))
    give(sam, trip, bo)
    expect doubts(sam, trip).is_empty()
    backdate_whole(supervisor, ann, "2027-03-01")
    expect doubts(sam, trip).is_empty()
  })
}

test "an award goes to review if its winner turns out not to have been eligible" with test_tabs {
  play(() => {
    Desk { supervisor, sam, ann, trip, .. } = open_desk()
    give(sam, trip, ann)
    correct(supervisor, ann, "2027-02-28", disqualify)
    backdate_whole(supervisor, ann, "2027-02-28")
    tab = supervisor.open_tab("/trips/{trip}")
    expect tab.is_visible("To review") and tab.texts(css(".concern strong")) == ["Bo"]
    expect tab.has_text(css(".concern"), "the winner turned out not to be eligible")
    expect sam.send(Server.own_calls.get(ann)).trips[0].is_theirs
  })
}

test "someone who held an overlapping trip didn't lose out to an ineligible winner" {
  play(() => {
    Desk { supervisor, sam, ann, bo, trip, .. } = open_desk()
    other = sam.send(Server.trips.open(tuesday_trip("202", 7, 9)))
    log_call(sam, other, ann, :declined)
    give(sam, other, bo)
    wait(1s)
    give(sam, trip, ann)
    correct(supervisor, ann, "2027-02-28", disqualify)
    expect doubts(sam, trip) == ["Cy lost out"] and doubts(sam, other).is_empty()
  })
}

test "an ineligible winner raises nothing if nobody else could have had the trip" {
  play(() => {
    Desk { supervisor, sam, ann, bo, cy, .. } = open_desk()
    for junior in [bo, cy] { put_on_leave(supervisor, junior) }
    trip = sam.send(Server.trips.open(tuesday_trip("202", 15, 20)))
    give(sam, trip, ann)
    correct(supervisor, ann, "2027-02-28", disqualify)
    expect verdict_on(sam, trip) == :in_order
  })
}

test "a winner's loss of a qualification only counts once it's backdated, whatever the clock says" {
  play(() => {
    Desk { supervisor, sam, ann, trip, .. } = open_desk()
    stop_the_clock(supervisor)
    give(sam, trip, ann)
    move_clock(each(1m, 0s, -5m))
    revise(supervisor, ann, disqualify)
    wait(1h)
    correct(supervisor, ann, "2027-02-28", record => { record.name = "Anne" })
    expect verdict_on(sam, trip) == :in_order
    backdate_whole(supervisor, ann, "2027-02-28")
    expect doubts(sam, trip) == ["Bo lost out"]
  })
}

test "an edit that makes the winner both junior and ineligible flags each person once" {
  play(() => {
    Desk { supervisor, sam, ann, trip, .. } = open_desk()
    give(sam, trip, ann)
    correct(supervisor, ann, "2027-02-28", record => {
      record.hired = day("2020-06-01")
      record.availability = :on_leave
    })

    expect doubts(sam, trip).sorted() == ["Bo lost out", "Cy corrected"]
  })
}
