import test_tabs { css }
import server/scenarios { move_clock, wait }
import ../../share/crew_terms { Qualification }
import ../crew
import ../crew_import
import ../main { play }
import ../rosters
import ../trips { NewTrip }
import ../testing/desks { Desk, desk_after_award, desk_without_ann, open_desk }
import ../testing/samples { day, disqualify, qualify, tuesday_trip, volunteer }
import ../testing/steps {
  backdate_whole, call_off, correct, doubts, enter, give, log_call, open_trip_10, revise, set_rest,
  stop_the_clock,
}

with scenarios

test "a new qualification only flags earlier awards if it's backdated to before them" {
  play(() => {
    Desk { supervisor, sam, ann, bo, .. } = open_desk()
    revise(supervisor, ann, record => record.qualifications.clear())
    wait(1s)
    trip = sam.send(Server.trips.open(tuesday_trip("202", 15, 20)))
    give(sam, trip, bo)
    wait(48h)
    revise(supervisor, ann, record => record.qualifications.push(Qualification {
      aircraft: "A320",
    }))

    backdate_whole(supervisor, ann, "2027-03-02")
    expect doubts(sam, trip).is_empty()
    for _ in 0..2 { backdate_whole(supervisor, ann, "2027-03-01") }

    expect doubts(sam, trip) == ["Ann corrected"]
    expect backdate_whole(supervisor, ann, "2027-03-04") fails e and e.field == "true_since"
  })
}

test "correcting the winner's hire date flags those who weren't rung" {
  play(() => {
    Desk { supervisor, sam, bo, trip, .. } = desk_after_award()
    correct(supervisor, bo, "2020-01-01", record => { record.hired = day("2020-06-01") })
    expect doubts(sam, trip) == ["Cy corrected"]
  })
}

test "a correction goes by the trips that someone held at the time of the award" {
  play(() => {
    Desk { supervisor, sam, ann, bo, cy, trip } = open_desk()
    first = sam.send(Server.trips.open(tuesday_trip("202", 7, 9)))
    last = sam.send(Server.trips.open(tuesday_trip("303", 10, 12)))
    give(sam, first, ann)
    log_call(sam, trip, bo, :declined)
    give(sam, trip, cy)
    give(sam, last, ann)
    wait(1s)
    call_off(sam, trip, :covered)

    // Cy was free at the first award, and held an overlapping trip at the last.
    correct(supervisor, cy, "2027-01-01", record => { record.hired = day("1990-01-01") })
    expect doubts(sam, first) == ["Cy corrected"] and doubts(sam, last).is_empty()
  })
}

test "adding someone who was left off the list flags the trips that they missed" {
  play(() => {
    Desk { supervisor, sam, trip, .. } = desk_after_award()
    wait(1s)
    _ = supervisor.send(Server.crew.add(volunteer("New", 800, "1999-01-01")))
    _ = supervisor.send(Server.crew.add(volunteer("Zed", 900, "1999-01-01"), day("2027-02-01")))
    expect doubts(sam, trip) == ["Zed corrected"]
  })
}

test "correcting a hire date flags someone who was passed over, even if they've since gone" {
  play(() => {
    Desk { supervisor, sam, cy, trip, .. } = desk_after_award()
    wait(1h)
    revise(supervisor, cy, record => { record.availability = each(:on_leave, :left) })
    correct(supervisor, cy, "2009-06-01", record => { record.hired = day("2009-06-01") })
    expect doubts(sam, trip) == ["Cy corrected"]
  })
}

test "an edit just after an award isn't flagged until it's backdated, whatever the clock says" {
  play(() => {
    Desk { supervisor, sam, ann, bo, trip, .. } = desk_without_ann()
    stop_the_clock(supervisor)
    give(sam, trip, bo)
    move_clock(each(0s, -5m))
    revise(supervisor, ann, qualify)
    expect doubts(sam, trip).is_empty()
    wait(1h)
    backdate_whole(supervisor, ann, "2027-03-01")
    expect doubts(sam, trip) == ["Ann corrected"]
  })
}

test "someone who is pasted in as a trip is awarded is flagged once they're backdated" {
  play(() => {
    Desk { supervisor, sam, ann, trip, .. } = open_desk()
    stop_the_clock(supervisor)
    give(sam, trip, ann)
    _ = supervisor.send(Server.crew_import.add_rows("Zed\t900\tCaptain\t1999-01-01\t555\tA320"))
    wait(1h)
    backdate_whole(supervisor, supervisor.send(Server.crew.list())[0].id, "2027-03-01")
    expect doubts(sam, trip) == ["Zed corrected"]
  })
}

test "a trip that someone got just after an award doesn't excuse passing them over" {
  play(() => {
    Desk { supervisor, sam, ann, bo, trip, .. } = desk_without_ann()
    revise(supervisor, ann, record => record.qualifications.push(Qualification {
      aircraft: "E190",
    }))

    other = sam.send(Server.trips.open(NewTrip { ..tuesday_trip("303", 15, 20), aircraft: "E190" }))
    stop_the_clock(supervisor)
    give(sam, trip, bo)
    give(sam, other, ann)
    correct(supervisor, ann, "2027-03-01", qualify)
    expect doubts(sam, trip) == ["Ann corrected"]
  })
}

test "a correction goes by the entries that stood at the award" {
  play(() => {
    Desk { supervisor, sam, ann, bo, .. } = desk_without_ann()
    duty = enter(supervisor, ann, :duty, "Tue 10:00", "Tue 18:00")
    trip = open_trip_10(sam)
    stood = each(false, true)
    if not stood { supervisor.send(Server.rosters.withdraw(duty)) }
    give(sam, trip, bo)
    if stood { supervisor.send(Server.rosters.withdraw(duty)) }
    correct(supervisor, ann, "2027-03-01", qualify)
    expect doubts(sam, trip) == if stood { List<Text>() } else { ["Ann corrected"] }
  })
}

test "a correction doesn't flag someone who was short of rest from a trip that they held then" {
  play(() => {
    Desk { supervisor, sam, ann, bo, cy, trip } = open_desk()
    set_rest(supervisor, 10)
    evening = sam.send(Server.trips.open(tuesday_trip("11", 20, 22)))
    for senior in [ann, bo] { log_call(sam, evening, senior, :declined) }
    give(sam, evening, cy)
    wait(1s)
    give(sam, trip, ann)
    wait(1s)
    call_off(sam, evening, :covered)
    correct(supervisor, cy, "2027-01-01", record => { record.hired = day("1990-01-01") })
    expect doubts(sam, trip).is_empty()
  })
}

test "if a correction shows that only a late entry kept someone from a trip, they're flagged once"
    with test_tabs {
  play(() => {
    Desk { supervisor, sam, ann, bo, trip, .. } = desk_without_ann()
    _ = enter(supervisor, ann, :away, "Tue 00:00", "Wed 00:00")
    give(sam, trip, bo)
    expect doubts(sam, trip).is_empty()
    backdate_whole(supervisor, ann, "2027-03-01")
    correct(supervisor, ann, "2027-03-01", qualify)
    correct(supervisor, ann, "2027-03-01", disqualify)
    correct(supervisor, ann, "2027-03-01", qualify)

    expect doubts(sam, trip) == ["Ann corrected but rostered"]
    expect sam.open_tab("/trips/{trip}").has_text(css(".concern"), "added to their roster")
  })
}
