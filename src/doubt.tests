// Which awards a roster throws in doubt. audit.tests has those for the crew list.
import test_tabs { css }
import server/scenarios { move_clock, wait }
import ./main { play }
import ./roster_import
import ./rosters
import ./trips
import ./testing/accounts { crew_account }
import ./testing/desks { Desk, desk_without_ann, open_desk }
import ./testing/samples { day, disqualify, qualify, tuesday_trip }
import ./testing/steps {
  backdate_whole, call_off, concerns_on, correct, decide, doubts, enter, give, log_call,
  open_trip_10, put_on_leave, set_rest, stop_the_clock, verdict_on,
}

with scenarios

test "someone who marks themselves Away while a trip is open isn't flagged, whatever else changed" {
  play(() => {
    Desk { supervisor, sam, ann, bo, trip, .. } = open_desk()
    if each(false, true) {
      _ = enter(supervisor, ann, :duty, "Tue 10:00", "Tue 18:00")
      put_on_leave(supervisor, ann)
    }

    _ = enter(crew_account(supervisor, ann, "ann"), ann, :away, "Tue 00:00", "Wed 00:00")
    give(sam, trip, bo)
    expect verdict_on(sam, trip) == :in_order
  })
}

test "an entry that a supervisor adds or pastes while a trip is open raises one concern"
    with test_tabs {
  play(() => {
    Desk { supervisor, sam, ann, bo, trip, .. } = open_desk()
    if each(false, true) {
      _ = enter(supervisor, ann, :away, "Tue 00:00", "Wed 00:00")
    } else {
      _ = supervisor.send(
        Server.roster_import.add_rows("300\tAway\t2027-03-02 00:00\t2027-03-03 00:00")
      )
    }

    var awarded = trip
    if each(false, true) { put_on_leave(supervisor, ann) }
    if each(false, true) {
      call_off(sam, trip, :open)
      awarded = sam.send(Server.trips.open(tuesday_trip("101", 6, 14)))
    }

    give(sam, awarded, bo)
    tab = sam.open_tab("/trips/{awarded}")
    expect tab.is_visible("To review") and tab.texts(css(".concern strong")) == ["Ann"]
    expect tab.has_text(
      css(".concern"),
      "Someone else added to their roster while this trip was open.",
    )
  })
}

test "an entry raises nothing for someone who had declined, or who is junior to the winner" {
  play(() => {
    Desk { supervisor, sam, ann, bo, cy, trip } = open_desk()
    log_call(sam, trip, ann, :declined)
    for id in [ann, cy] { _ = enter(supervisor, id, :away, "Tue 00:00", "Wed 00:00") }
    give(sam, trip, bo)
    expect verdict_on(sam, trip) == :in_order
  })
}

test "an earlier entry, or too little rest from a trip, excuses a skip whatever edits were made" {
  play(() => {
    Desk { supervisor, sam, ann, bo, .. } = open_desk()
    set_rest(supervisor, 10)
    if each(false, true) {
      _ = enter(supervisor, ann, :duty, "Tue 20:00", "Tue 22:00")
    } else {
      give(sam, sam.send(Server.trips.open(tuesday_trip("11", 20, 22))), ann)
    }

    trip = open_trip_10(sam)
    put_on_leave(supervisor, ann)
    _ = enter(supervisor, ann, :away, "Tue 00:00", "Tue 07:00")
    give(sam, trip, bo)
    expect verdict_on(sam, trip) == :in_order
  })
}

test "whether an entry came before the opening doesn't depend on the clock" {
  play(() => {
    Desk { supervisor, sam, ann, bo, cy, .. } = open_desk()
    stop_the_clock(supervisor)
    _ = enter(supervisor, ann, :away, "Tue 00:00", "Wed 00:00")
    move_clock(each(0s, -5m))
    trip = open_trip_10(sam)
    move_clock(each(0s, -5m))
    _ = enter(supervisor, bo, :away, "Tue 00:00", "Wed 00:00")
    give(sam, trip, cy)
    expect doubts(sam, trip) == ["Bo rostered"]
  })
}

test "someone who was Away at the award didn't lose out to an ineligible winner" {
  play(() => {
    Desk { supervisor, sam, ann, bo, cy, .. } = open_desk()
    leave = enter(supervisor, bo, :away, "Tue 00:00", "Wed 00:00")
    trip = open_trip_10(sam)
    stop_the_clock(supervisor)
    give(sam, trip, ann)
    if each(false, true) { supervisor.send(Server.rosters.withdraw(leave)) }
    _ = enter(supervisor, cy, :away, "Tue 00:00", "Wed 00:00")
    correct(supervisor, ann, "2027-02-28", disqualify)
    expect doubts(sam, trip) == ["Cy lost out"]
  })
}

test "a correction goes by the entries that stood at the award" {
  play(() => {
    Desk { supervisor, sam, ann, bo, .. } = desk_without_ann()
    duty = enter(supervisor, ann, :duty, "Tue 10:00", "Tue 18:00")
    trip = open_trip_10(sam)
    stood = each(false, true)
    if not stood { supervisor.send(Server.rosters.withdraw(duty)) }
    give(sam, trip, bo)
    if stood { supervisor.send(Server.rosters.withdraw(duty)) }
    correct(supervisor, ann, "2027-03-01", qualify)
    expect doubts(sam, trip) == if stood { List<Text>() } else { ["Ann corrected"] }
  })
}

test "a correction doesn't flag someone who was short of rest from a trip that they held then" {
  play(() => {
    Desk { supervisor, sam, ann, bo, cy, trip } = open_desk()
    set_rest(supervisor, 10)
    evening = sam.send(Server.trips.open(tuesday_trip("11", 20, 22)))
    for senior in [ann, bo] { log_call(sam, evening, senior, :declined) }
    give(sam, evening, cy)
    wait(1s)
    give(sam, trip, ann)
    wait(1s)
    call_off(sam, evening, :covered)
    correct(supervisor, cy, "2027-01-01", record => { record.hired = day("1990-01-01") })
    expect doubts(sam, trip).is_empty()
  })
}

test "if a correction shows that only a late entry kept someone from a trip, they're flagged once"
    with test_tabs {
  play(() => {
    Desk { supervisor, sam, ann, bo, trip, .. } = desk_without_ann()
    _ = enter(supervisor, ann, :away, "Tue 00:00", "Wed 00:00")
    give(sam, trip, bo)
    expect doubts(sam, trip).is_empty()
    backdate_whole(supervisor, ann, "2027-03-01")
    correct(supervisor, ann, "2027-03-01", qualify)
    correct(supervisor, ann, "2027-03-01", disqualify)
    correct(supervisor, ann, "2027-03-01", qualify)

    expect doubts(sam, trip) == ["Ann corrected but rostered"]
    expect sam.open_tab("/trips/{trip}").has_text(css(".concern"), "added to their roster")
  })
}

test "withdrawing an entry only affects an earlier award if it was entered by mistake"
    with test_tabs {
  play(() => {
    Desk { supervisor, sam, ann, bo, .. } = open_desk()
    _ = enter(supervisor, ann, :duty, "Tue 10:00", "Tue 18:00")
    trip = open_trip_10(sam)
    give(sam, trip, bo)
    (office, duty) =
      (supervisor.open_tab("/crew/{ann}"), "Duty from Tue 2 Mar 10:00Z to Tue 2 Mar 18:00Z")
    office.click("Withdraw {duty}")
    is_mistake = each(false, true)
    if is_mistake { office.click("Entered by mistake") }
    office.click("Withdraw it")
    expect office.has_text(
      css(".withdrawn"),
      if is_mistake { "Entered by mistake" } else { "Withdrawn" },
    )

    tab = sam.open_tab("/trips/{trip}")
    expect tab.texts(css(".standing"))[0] == duty and tab.texts(css(".who h2")) == ["Bo"]
    if is_mistake {
      expect tab.is_visible("To review") and tab.texts(css(".concern strong")) == ["Ann"]
      expect tab.has_text(css(".concern"), "was entered by mistake")
    } else {
      expect tab.is_visible("In proper order")
    }
  })
}

test "nothing is raised until every entry that ruled someone out has turned out to be a mistake" {
  play(() => {
    Desk { supervisor, sam, ann, bo, .. } = open_desk()
    duty = enter(supervisor, ann, :duty, "Tue 10:00", "Tue 18:00")
    leave = enter(supervisor, ann, :away, "Tue 00:00", "Wed 00:00")
    elsewhere = enter(supervisor, ann, :duty, "Thu 10:00", "Thu 18:00")
    trip = open_trip_10(sam)
    give(sam, trip, bo)
    afterwards = enter(supervisor, ann, :away, "Tue 00:00", "Wed 00:00")
    supervisor.send(Server.rosters.withdraw(duty, true))
    expect doubts(sam, trip).is_empty()
    for id in [leave, elsewhere, afterwards] {
      supervisor.send(Server.rosters.withdraw(id, true))
      expect doubts(sam, trip) == ["Ann mistaken"]
    }
  })
}

test "an earlier entry that was a mistake no longer excuses a change from while the trip was open" {
  play(() => {
    Desk { supervisor, sam, ann, bo, .. } = open_desk()
    duty = enter(supervisor, ann, :duty, "Tue 10:00", "Tue 18:00")
    trip = open_trip_10(sam)
    if each(false, true) {
      put_on_leave(supervisor, ann)
    } else {
      _ = enter(supervisor, ann, :away, "Tue 00:00", "Wed 00:00")
    }

    give(sam, trip, bo)
    expect doubts(sam, trip).is_empty()
    supervisor.send(Server.rosters.withdraw(duty, true))
    expect doubts(sam, trip) == ["Ann mistaken"]
  })
}

test "a mistake raises nothing for someone who has turned out not to be qualified" {
  play(() => {
    Desk { supervisor, sam, ann, bo, .. } = open_desk()
    duty = enter(supervisor, ann, :duty, "Tue 10:00", "Tue 18:00")
    trip = open_trip_10(sam)
    correct(supervisor, ann, "2027-03-01", record => { record.name = "Anne" })
    give(sam, trip, bo)
    wait(1s)
    correct(supervisor, ann, "2027-02-28", disqualify)
    supervisor.send(Server.rosters.withdraw(duty, true))
    expect doubts(sam, trip).is_empty()
  })
}

test "an award that was cleared goes back to review if the late entry was a mistake" {
  play(() => {
    Desk { supervisor, sam, ann, bo, trip, .. } = open_desk()
    duty = enter(supervisor, ann, :duty, "Tue 10:00", "Tue 18:00")
    give(sam, trip, bo)
    decide(supervisor, concerns_on(sam, trip)[0], :not_passed_over)
    supervisor.send(Server.rosters.withdraw(duty, true))
    expect doubts(sam, trip) == ["Ann rostered", "Ann mistaken"]
      and verdict_on(sam, trip) == :to_review
  })
}

test "of two late Duties, only the second to turn out a mistake sends the award back to review" {
  play(() => {
    Desk { supervisor, sam, ann, bo, .. } = open_desk()
    trip = open_trip_10(sam)
    first = enter(supervisor, ann, :duty, "Tue 05:00", "Tue 09:00")
    second = enter(supervisor, ann, :duty, "Tue 10:00", "Tue 18:00")
    give(sam, trip, bo)
    expect doubts(sam, trip) == ["Ann rostered"]
    decide(supervisor, concerns_on(sam, trip)[0], :not_passed_over)
    supervisor.send(Server.rosters.withdraw(first, true))
    expect doubts(sam, trip) == ["Ann rostered"] and verdict_on(sam, trip) == :in_order
    supervisor.send(Server.rosters.withdraw(second, true))
    expect doubts(sam, trip) == ["Ann rostered", "Ann mistaken"]
      and verdict_on(sam, trip) == :to_review
  })
}
