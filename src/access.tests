import calls { Edit, Seen }
import server/access_test { Customer }
import server/scenarios { TestClient, anonymous, wait }
import server/two_worlds
import ../share/codes { Code }
import ../share/crew_terms { Position }
import ./calling
import ./concerns
import ./crew { Details }
import ./crew_import
import ./main { play }
import ./people
import ./roster_import
import ./rosters
import ./trips { NewTrip, ToCancel }
import ./testing/accounts { crew_account, invited, signed_in }
import ./testing/desks { Desk, desk_after_award, open_desk, supervisor_with_fleet }
import ./testing/samples { between, tuesday_trip, volunteer }
import ./testing/steps { backdate_whole, concerns_on, give, log_call, revise, row_for }

// This fails if a user can see or change what's another's, or use what's only for staff. It finds
// each export by itself. Those that anyone may call are listed as `:shared`.
test "each route keeps users apart" with scenarios {
  set_time_limit(5m)
  access_test.run(play_with_fleet, set_up_users, [
    :shared("/_calls/account/join"),
    :shared("/_calls/reset/*"),
  ])
}

// The test above lets a `:shared` route send anything. This one plays a scene twice, changing only
// a secret, and fails if any route then sends an outsider something different. So do those below.
test "only a supervisor can tell what someone's email address is" with scenarios {
  set_time_limit(5m)
  two_worlds.run(play, worlds => {
    (admin, (bo, _)) = (signed_in("admin"), invited("bo"))
    _ = worlds.secretly_either(
      owner: admin,
      outsiders: [copy bo, anonymous()],
      () => admin.post_call(Server.people.invite("Ann", "ann@example.com", :crew)),
      () => admin.post_call(Server.people.invite("Ann", "amy@example.com", :crew)),
    )

    for outsider in [bo, anonymous()] { try_calls_with_strict_arguments(outsider, "id", "id") }
  })
}

test "a crew member can't tell what's been noted or complained of by anyone else" with scenarios {
  set_time_limit(5m)
  two_worlds.run(play, worlds => {
    Desk { supervisor, sam, ann, bo, cy, trip } = open_desk()
    outsiders = [crew_account(supervisor, bo, "bo"), anonymous()]
    turn = Seen.of(row_for(sam, trip, ann).turn)
    _ = worlds.secretly_either(
      owner: sam,
      outsiders: outsiders,
      () => sam.post_call(Server.calling.log(turn, :declined, "In hospital")),
      () => sam.post_call(Server.calling.log(turn, :message, "At a wedding")),
    )

    wait(16m)
    log_call(sam, trip, bo, :declined)
    give(sam, trip, cy)
    _ = worlds.secretly(owner: sam, outsiders: outsiders, () => {
      sam.post_call(Server.concerns.complain(trip, ann, "Nobody rang me"))
    })

    for outsider in outsiders { try_calls_with_strict_arguments(outsider, ann, trip) }
  })
}

test "a crew member can't tell what anyone else's phone number is" with scenarios {
  set_time_limit(5m)
  two_worlds.run(play, worlds => {
    Desk { supervisor, ann, bo, trip, .. } = desk_after_award()
    outsiders = [crew_account(supervisor, bo, "bo"), anonymous()]
    was = supervisor.send(Server.crew.details(ann))
    (local, abroad) =
      (Details { ..was, phone: "555 0111" }, Details { ..was, phone: "+44 7700 900123" })
    _ = worlds.secretly_either(
      owner: supervisor,
      outsiders: outsiders,
      () => supervisor.post_call(Server.crew.update(ann, Edit.of(was, local))),
      () => supervisor.post_call(Server.crew.update(ann, Edit.of(was, abroad))),
    )

    for outsider in outsiders { try_calls_with_strict_arguments(outsider, ann, trip) }
  })
}

test "a crew member can't tell what's on anyone else's roster" with scenarios {
  set_time_limit(5m)
  two_worlds.run(play, worlds => {
    Desk { supervisor, ann, bo, trip, .. } = desk_after_award()
    outsiders = [crew_account(supervisor, bo, "bo"), anonymous()]
    _ = worlds.secretly_either(
      owner: supervisor,
      outsiders: outsiders,
      () => supervisor.post_call(Server.rosters.add(ann, between(:duty, "Tue 10:00", "Tue 18:00"))),
      () => supervisor.post_call(Server.rosters.add(ann, between(:away, "Thu 00:00", "Fri 00:00"))),
    )

    for outsider in outsiders { try_calls_with_strict_arguments(outsider, ann, trip) }
  })
}

test "a crew member can't tell that anyone else's concern has been ruled on" with scenarios {
  set_time_limit(5m)
  two_worlds.run(play, worlds => {
    Desk { supervisor, sam, ann, bo, cy, trip } = open_desk()
    outsiders = [crew_account(supervisor, bo, "bo"), anonymous()]
    for senior in [ann, bo] { log_call(sam, trip, senior, :declined) }
    give(sam, trip, cy)
    for senior in [ann, bo] {
      sam.send(Server.concerns.complain(trip, senior, "Nobody rang me"))
    }

    anns = concerns_on(sam, trip).first_where(concern => concern.crew_id == ann)?.id else never
    _ = worlds.secretly(owner: supervisor, outsiders: outsiders, () => {
      supervisor.post_call(Server.concerns.rule(trip, ann, anns, :passed_over, "Pay her for it"))
    })

    for outsider in outsiders { try_calls_with_strict_arguments(outsider, ann, trip) }
  })
}

test "crew can't tell why a trip was canceled, whether they held it or were skipped"
    with scenarios {
  set_time_limit(5m)
  two_worlds.run(play, worlds => {
    Desk { supervisor, sam, ann, bo, trip, .. } = desk_after_award()
    outsiders = [crew_account(supervisor, ann, "ann"), crew_account(supervisor, bo, "bo")]
    seen = Seen.of(ToCancel { id: trip, status: :covered })
    _ = worlds.secretly_either(
      owner: sam,
      outsiders: outsiders,
      () => sam.post_call(Server.trips.cancel(seen, "Bo failed a medical")),
      () => sam.post_call(Server.trips.cancel(seen, "Fog")),
    )

    for outsider in outsiders { try_calls_with_strict_arguments(outsider, bo, trip) }
  })
}

const pasted_duty = "Duty\t2027-03-05 06:00\t2027-03-05 14:00"

// The tests above can't make up arguments for these by themselves.
fn try_calls_with_strict_arguments(outsider: TestClient, crew_id: Str, trip: Str) {
  ann = volunteer("Ann", 300, "2001-06-01")
  expect outsider.send(Server.crew.update(crew_id, Edit.of(ann, ann))) fails _
  expect outsider.send(Server.crew_import.add_rows("Ann\t300\tCaptain\t2001-06-01\t555\t")) fails _
  expect outsider.send(Server.roster_import.add_rows("300\t{pasted_duty}")) fails _
  expect outsider.send(Server.trips.open(tuesday_trip("101", 6, 14))) fails _
  expect outsider.send(Server.concerns.complain(trip, crew_id, "Why?")) fails _
  expect outsider.send(
    Server.rosters.add(crew_id, between(:duty, "Tue 10:00", "Tue 18:00"))
  ) fails _
}

// Each lists what a role may use after `except`, so that a route that's added later is refused too.
const for_everyone = """
  /_calls/account/* /_calls/reset/* /_calls/session /_calls/sign_out /_calls/home/get
  /_calls/own_calls/get /_calls/concerns/complain /_calls/rosters/*
  """
const for_schedulers = """
  /_calls/fleet/list /_calls/crew/list /_calls/crew/details /_calls/crew_history/list
  /_calls/awards/* /_calls/trips/* /_calls/calling/* /_calls/call_sheet/*
  /_calls/archive/*
  """

fn play_with_fleet(scene: fn()) {
  play(() => {
    _ = supervisor_with_fleet()
    scene()
  })
}

// This is called twice, on one server, and each customer is a crew member. If the test can't make
// an export work, it prints a line to add here.
fn set_up_users(name: Str) -> Customer {
  (signed_out, supervisor) = (invited("old-{name}").0, signed_in("admin"))
  expect signed_out.post("/_calls/sign_out", "").status() == 204
  ((scheduler, _), (leaver, leaver_id)) =
    (invited("desk-{name}", :scheduler), invited("left-{name}", :scheduler))
  Customer {
    people: [skipped_crew_member(supervisor, name)],
    staff: [copy supervisor, copy scheduler],  // They may see every crew member's data.
    staff_only: ["/_calls/* except {for_everyone}"],
    refused: [
      (signed_out, "/_calls/account/me"),
      (scheduler, "/_calls/* except {for_everyone} {for_schedulers}"),
    ],
    leavers: [(leaver, supervisor.new_call(Server.people.set_disabled(leaver_id, true)))],
  }
}

// Has a crew member decline a trip, which goes to a junior, and returns their client.
fn skipped_crew_member(supervisor: TestClient, name: Str) -> TestClient {
  (number, position) = if name == access_test.names[0] {
    (1, Position.captain)
  } else {
    (3, Position.purser)
  }

  details = volunteer(name, number, "2001-06-01", position: position)
  senior = supervisor.send(Server.crew.add(details))
  crew = crew_account(supervisor, senior, name)
  juniors = volunteer("junior-{name}", number + 1, "2010-06-01", position: position)
  junior = supervisor.send(Server.crew.add(juniors))
  revise(supervisor, senior, record => { record.hired.day = 2 })
  backdate_whole(supervisor, senior, "2027-03-01")

  _ = supervisor.send(
    Server.crew_import.add_rows("new-{name}\t1{number}\tPurser\t2026-01-01\t555\t")
  )

  _ = supervisor.send(Server.roster_import.add_rows("{number}\t{pasted_duty}"))
  seat = tuesday_trip(Code.of(name) else never, 6, 14)
  trips =
    Position.all.map(it => supervisor.send(Server.trips.open(NewTrip { ..seat, position: it })))
  trip = trips[Int(position)]
  log_call(supervisor, trip, senior, :message)
  log_call(supervisor, trip, senior, :reset, note: "Wrong row")
  log_call(supervisor, trip, senior, :declined)
  give(supervisor, trip, junior)
  crew.send(Server.concerns.complain(trip, senior, "Nobody rang me"))
  _ = crew.send(Server.rosters.add(senior, between(:away, "Thu 00:00", "Fri 00:00")))
  dropped = crew.send(Server.rosters.add(senior, between(:away, "Wed 00:00", "Thu 00:00")))
  crew.send(Server.rosters.withdraw(dropped))
  slip = supervisor.send(Server.rosters.add(senior, between(:duty, "Wed 06:00", "Wed 14:00")))
  supervisor.send(Server.rosters.withdraw(slip, true))
  crew
}
