import test_tabs { css }
import server/scenarios { wait }
import ../main { play }
import ../rosters
import ../testing/desks { Desk, open_desk }
import ../testing/samples { disqualify }
import ../testing/steps {
  concerns_on, correct, decide, doubts, enter, give, open_trip_10, put_on_leave, verdict_on,
}

with scenarios

test "withdrawing an entry only affects an earlier award if it was entered by mistake"
    with test_tabs {
  play(() => {
    Desk { supervisor, sam, ann, bo, .. } = open_desk()
    _ = enter(supervisor, ann, :duty, "Tue 10:00", "Tue 18:00")
    trip = open_trip_10(sam)
    give(sam, trip, bo)
    (office, duty) =
      (supervisor.open_tab("/crew/{ann}"), "Duty from Tue 2 Mar 10:00Z to Tue 2 Mar 18:00Z")
    office.click("Withdraw {duty}")
    is_mistake = each(false, true)
    if is_mistake { office.click("Entered by mistake") }
    office.click("Withdraw it")
    expect office.has_text(
      css(".withdrawn"),
      if is_mistake { "Entered by mistake" } else { "Withdrawn" },
    )

    tab = sam.open_tab("/trips/{trip}")
    expect tab.texts(css(".standing"))[0] == duty and tab.texts(css(".who h2")) == ["Bo"]
    if is_mistake {
      expect tab.is_visible("To review") and tab.texts(css(".concern strong")) == ["Ann"]
      expect tab.has_text(css(".concern"), "was entered by mistake")
    } else {
      expect tab.is_visible("In proper order")
    }
  })
}

test "nothing is raised until every entry that ruled someone out has turned out to be a mistake" {
  play(() => {
    Desk { supervisor, sam, ann, bo, .. } = open_desk()
    duty = enter(supervisor, ann, :duty, "Tue 10:00", "Tue 18:00")
    leave = enter(supervisor, ann, :away, "Tue 00:00", "Wed 00:00")
    elsewhere = enter(supervisor, ann, :duty, "Thu 10:00", "Thu 18:00")
    trip = open_trip_10(sam)
    give(sam, trip, bo)
    afterwards = enter(supervisor, ann, :away, "Tue 00:00", "Wed 00:00")
    supervisor.send(Server.rosters.withdraw(duty, true))
    expect doubts(sam, trip).is_empty()
    for id in [leave, elsewhere, afterwards] {
      supervisor.send(Server.rosters.withdraw(id, true))
      expect doubts(sam, trip) == ["Ann mistaken"]
    }
  })
}

test "an earlier entry that was a mistake no longer excuses a change from while the trip was open" {
  play(() => {
    Desk { supervisor, sam, ann, bo, .. } = open_desk()
    duty = enter(supervisor, ann, :duty, "Tue 10:00", "Tue 18:00")
    trip = open_trip_10(sam)
    if each(false, true) {
      put_on_leave(supervisor, ann)
    } else {
      _ = enter(supervisor, ann, :away, "Tue 00:00", "Wed 00:00")
    }

    give(sam, trip, bo)
    expect doubts(sam, trip).is_empty()
    supervisor.send(Server.rosters.withdraw(duty, true))
    expect doubts(sam, trip) == ["Ann mistaken"]
  })
}

test "a mistake raises nothing for someone who has turned out not to be qualified" {
  play(() => {
    Desk { supervisor, sam, ann, bo, .. } = open_desk()
    duty = enter(supervisor, ann, :duty, "Tue 10:00", "Tue 18:00")
    trip = open_trip_10(sam)
    correct(supervisor, ann, "2027-03-01", record => { record.name = "Anne" })
    give(sam, trip, bo)
    wait(1s)
    correct(supervisor, ann, "2027-02-28", disqualify)
    supervisor.send(Server.rosters.withdraw(duty, true))
    expect doubts(sam, trip).is_empty()
  })
}

test "an award that was cleared goes back to review if the late entry was a mistake" {
  play(() => {
    Desk { supervisor, sam, ann, bo, trip, .. } = open_desk()
    duty = enter(supervisor, ann, :duty, "Tue 10:00", "Tue 18:00")
    give(sam, trip, bo)
    decide(supervisor, concerns_on(sam, trip)[0], :not_passed_over)
    supervisor.send(Server.rosters.withdraw(duty, true))
    expect doubts(sam, trip) == ["Ann rostered", "Ann mistaken"]
      and verdict_on(sam, trip) == :to_review
  })
}

test "of two late Duties, only the second to turn out a mistake sends the award back to review" {
  play(() => {
    Desk { supervisor, sam, ann, bo, .. } = open_desk()
    trip = open_trip_10(sam)
    first = enter(supervisor, ann, :duty, "Tue 05:00", "Tue 09:00")
    second = enter(supervisor, ann, :duty, "Tue 10:00", "Tue 18:00")
    give(sam, trip, bo)
    expect doubts(sam, trip) == ["Ann rostered"]
    decide(supervisor, concerns_on(sam, trip)[0], :not_passed_over)
    supervisor.send(Server.rosters.withdraw(first, true))
    expect doubts(sam, trip) == ["Ann rostered"] and verdict_on(sam, trip) == :in_order
    supervisor.send(Server.rosters.withdraw(second, true))
    expect doubts(sam, trip) == ["Ann rostered", "Ann mistaken"]
      and verdict_on(sam, trip) == :to_review
  })
}
