import test_tabs { css }
import server/scenarios { move_clock, wait }
import ../main { play }
import ../own_calls
import ../rosters
import ../trips
import ../testing/desks { Desk, open_desk }
import ../testing/samples { day, disqualify, tuesday_trip }
import ../testing/steps {
  backdate_whole, correct, doubts, enter, give, log_call, open_trip_10, put_on_leave, revise,
  stop_the_clock, verdict_on,
}

with scenarios

test "an award goes to review if its winner turns out not to have been eligible" with test_tabs {
  play(() => {
    Desk { supervisor, sam, ann, trip, .. } = open_desk()
    give(sam, trip, ann)
    correct(supervisor, ann, "2027-02-28", disqualify)
    backdate_whole(supervisor, ann, "2027-02-28")
    tab = supervisor.open_tab("/trips/{trip}")
    expect tab.is_visible("To review") and tab.texts(css(".concern strong")) == ["Bo"]
    expect tab.has_text(css(".concern"), "the winner turned out not to be eligible")
    expect sam.send(Server.own_calls.get(ann)).trips[0].is_theirs
  })
}

test "someone who held an overlapping trip didn't lose out to an ineligible winner" {
  play(() => {
    Desk { supervisor, sam, ann, bo, trip, .. } = open_desk()
    other = sam.send(Server.trips.open(tuesday_trip("202", 7, 9)))
    log_call(sam, other, ann, :declined)
    give(sam, other, bo)
    wait(1s)
    give(sam, trip, ann)
    correct(supervisor, ann, "2027-02-28", disqualify)
    expect doubts(sam, trip) == ["Cy lost out"] and doubts(sam, other).is_empty()
  })
}

test "someone who was Away at the award didn't lose out to an ineligible winner" {
  play(() => {
    Desk { supervisor, sam, ann, bo, cy, .. } = open_desk()
    leave = enter(supervisor, bo, :away, "Tue 00:00", "Wed 00:00")
    trip = open_trip_10(sam)
    stop_the_clock(supervisor)
    give(sam, trip, ann)
    if each(false, true) { supervisor.send(Server.rosters.withdraw(leave)) }
    _ = enter(supervisor, cy, :away, "Tue 00:00", "Wed 00:00")
    correct(supervisor, ann, "2027-02-28", disqualify)
    expect doubts(sam, trip) == ["Cy lost out"]
  })
}

test "an ineligible winner raises nothing if nobody else could have had the trip" {
  play(() => {
    Desk { supervisor, sam, ann, bo, cy, .. } = open_desk()
    for junior in [bo, cy] { put_on_leave(supervisor, junior) }
    trip = sam.send(Server.trips.open(tuesday_trip("202", 15, 20)))
    give(sam, trip, ann)
    correct(supervisor, ann, "2027-02-28", disqualify)
    expect verdict_on(sam, trip) == :in_order
  })
}

test "a winner's loss of a qualification only counts once it's backdated, whatever the clock says" {
  play(() => {
    Desk { supervisor, sam, ann, trip, .. } = open_desk()
    stop_the_clock(supervisor)
    give(sam, trip, ann)
    move_clock(each(1m, 0s, -5m))
    revise(supervisor, ann, disqualify)
    wait(1h)
    correct(supervisor, ann, "2027-02-28", record => { record.name = "Anne" })
    expect verdict_on(sam, trip) == :in_order
    backdate_whole(supervisor, ann, "2027-02-28")
    expect doubts(sam, trip) == ["Bo lost out"]
  })
}

test "an edit that makes the winner both junior and ineligible flags each person once" {
  play(() => {
    Desk { supervisor, sam, ann, trip, .. } = open_desk()
    give(sam, trip, ann)
    correct(supervisor, ann, "2027-02-28", record => {
      record.hired = day("2020-06-01")
      record.availability = :on_leave
    })

    expect doubts(sam, trip).sorted() == ["Bo lost out", "Cy corrected"]
  })
}
