// Who is ruled out of a trip by their roster, or by too little rest.
import tasks
import test_tabs { css }
import server/scenarios { TestClient }
import ../share/roster_terms { Kind }
import ../share/wording
import ./awards
import ./home
import ./main { play }
import ./rosters
import ./trips { NewTrip }
import ./testing/accounts { crew_account }
import ./testing/desks { Desk, open_desk }
import ./testing/samples { between, day, tuesday_trip }
import ./testing/steps {
  call_off, enter, give, log_call, open_trip_10, row_for, set_rest, step_of, verdict_on,
}

with scenarios

test "the list skips those who are on duty or away, and says when" with test_tabs {
  play(() => {
    Desk { supervisor, sam, ann, bo, cy, .. } = open_desk()
    _ = enter(supervisor, ann, :duty, "Tue 10:00", "Tue 18:00")
    _ = enter(supervisor, bo, :away, "Mon 00:00", "Wed 00:00")
    trip = open_trip_10(sam)
    reasons: List<Text> = [
      "Duty from Tue 2 Mar 10:00Z to Tue 2 Mar 18:00Z",
      "Away from Mon 1 Mar 00:00Z to Wed 3 Mar 00:00Z",
    ]
    tab = sam.open_tab("/trips/{trip}")
    expect tab.is_visible("Ring Cy") and tab.texts(css(".standing"))[..2] == reasons
    give(sam, trip, cy)
    tab.reload()
    expect tab.is_visible("In proper order") and tab.texts(css(".standing"))[..2] == reasons
    expect crew_account(supervisor, bo, "bo").open_tab("/").texts(css(".reason"))
      == ["Skipped: {reasons[1]}"]
  })
}

test "an entry may touch a trip, and a Duty may leave exactly the rest" {
  play(() => {
    Desk { supervisor, sam, ann, bo, .. } = open_desk()
    cases: List<(trip_terms.RestHours, Kind, Text, Text, Bool)> = [
      (0, :duty, "Tue 14:00", "Tue 18:00", true),
      (0, :duty, "Tue 13:59", "Tue 18:00", false),
      (10, :duty, "Mon 12:00", "Mon 20:00", true),
      (10, :duty, "Mon 12:00", "Mon 20:01", false),
      (10, :duty, "Wed 00:00", "Wed 08:00", true),
      (10, :duty, "Tue 23:59", "Wed 08:00", false),
      (10, :away, "Mon 00:00", "Tue 06:00", true),
      (10, :away, "Mon 00:00", "Tue 06:01", false),
      (48, :duty, "Mon 00:00", "Mon 00:01", false),
      (48, :duty, "Thu 14:00", "Thu 18:00", true),
    ]
    (rest_hours, kind, from, to, is_eligible) = cases[each(0..10)]
    set_rest(supervisor, rest_hours)
    _ = enter(supervisor, ann, kind, from, to)
    trip = open_trip_10(sam)
    step = if is_eligible { call_terms.Step.ring(ann) } else { :ring(bo) }
    expect step_of(sam, trip) == step
    :desk(board) = sam.send(Server.home.get()) else never
    expect board.open.first_where(it => it.id == trip)?.step == step
  })
}

test "someone who stops being ruled out gets their place back, with their answer" {
  play(() => {
    Desk { supervisor, sam, ann, bo, .. } = open_desk()
    set_rest(supervisor, 10)
    trip = open_trip_10(sam)
    log_call(sam, trip, ann, :accepted)
    duty = enter(supervisor, ann, :duty, "Tue 15:00", "Tue 18:00")
    expect sam.send(Server.awards.award(trip, ann)) fails e
      and e.message.ends_with("Too little rest: Duty from Tue 2 Mar 15:00Z to Tue 2 Mar 18:00Z.")
    log_call(sam, trip, bo, :accepted)
    supervisor.send(Server.rosters.withdraw(duty))
    expect step_of(sam, trip) == :award(ann)
  })
}

// It reports six hours after trip 10's release.
fn open_trip_11(scheduler: TestClient) -> Text {
  scheduler.send(Server.trips.open(NewTrip {
    ..tuesday_trip("11", 20, 4),
    end_day: day("2027-03-03"),
  }))
}

test "two schedulers award one person trips that leave too little rest, and only one succeeds" {
  play(() => {
    Desk { supervisor, sam, ann, .. } = open_desk()
    first = open_trip_10(sam)
    set_rest(supervisor, 10)
    trips = [first, open_trip_11(sam)]
    for id in trips { log_call(sam, id, ann, :accepted) }
    shift = each(0, 1)
    simulate(only: [], () => {
      desks = [copy supervisor, copy sam]
      replies = tasks.map_index(2, i => {
        desks[i].post_call(Server.awards.award(trips[(i + shift) % 2], ann))
      })

      expect replies.count(reply => reply.status() == 200) == 1
    })

    won = trips.find_where(id => verdict_on(sam, id) is not none) else never
    expect wording.standing(row_for(sam, trips[1 - won], ann).line.standing, Clock.now())
      == "Too little rest: holds trip {10 + won}"
    call_off(sam, trips[won], :covered)
    sam.send(Server.awards.award(trips[1 - won], ann))
  })
}

test "trips that were opened before the rest was set need none between them" {
  play(() => {
    Desk { supervisor, sam, ann, .. } = open_desk()
    trips = [open_trip_10(sam), open_trip_11(sam)]
    set_rest(supervisor, 10)
    for id in trips { give(sam, id, ann) }
  })
}

test "if someone marks themselves Away as they're awarded the trip, only one goes through" {
  play(() => {
    Desk { supervisor, sam, ann, trip, .. } = open_desk()
    her = crew_account(supervisor, ann, "ann")
    log_call(sam, trip, ann, :accepted)
    simulate(only: [], () => {
      replies = tasks.map_index(2, i => match i {
        0 => sam.post_call(Server.awards.award(trip, ann))
        else => her.post_call(Server.rosters.add(ann, between(:away, "Tue 00:00", "Wed 00:00")))
      })

      expect replies.count(reply => reply.status() == 200) == 1
    })
  })
}

test "an entry that rules out a trip's holder is warned of, and the award stands" with test_tabs {
  play(() => {
    Desk { supervisor, sam, ann, .. } = open_desk()
    set_rest(supervisor, 1)
    trip = open_trip_10(sam)
    give(sam, trip, ann)
    _ = enter(supervisor, ann, :away, "Tue 14:00", "Wed 00:00")
    tab = sam.open_tab("/")
    expect tab.texts(css("#covered .state")) == ["Ann"]
    _ = enter(supervisor, ann, :duty, "Tue 04:00", "Tue 05:30")
    tab.reload()
    expect tab.texts(css("#covered .state small"))
      == ["Too little rest: Duty from Tue 2 Mar 04:00Z to Tue 2 Mar 05:30Z"]
    _ = enter(supervisor, ann, :duty, "Tue 12:00", "Tue 16:00")
    tab.reload()
    expect tab.texts(css("#covered .state p, #covered .state small"))
      == ["Ann may not be able to fly it", "Duty from Tue 2 Mar 12:00Z to Tue 2 Mar 16:00Z"]
    expect verdict_on(sam, trip) == :in_order
  })
}
