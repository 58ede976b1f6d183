import server/access_test { Customer }
import server/scenarios { TestClient, anonymous }
import server/two_worlds
import ../share/codes { Code }
import ./account { joined, signed_in }
import ./awards { give }
import ./calling { log_call }
import ./crew { revise, supervisor_with_fleet, volunteer }
import ./main { play }
import ./people { invited }
import ./trips { tuesday_trip }

// This fails if a user can see or change what's another's, or use what's only for staff. It finds
// each export by itself, so keep it when you replace the example. If the app is meant to share
// something, list that here.
test "each route keeps users apart" with scenarios {
  set_time_limit(5m)
  access_test.run(play_with_fleet, set_up_users, [
    :shared("/_calls/account/join"),
    :shared("/_calls/reset/*"),
  ])
}

// The test above lets a `:shared` route send anything. This one plays a scene twice, changing only
// a secret, and fails if any route then sends an outsider something different. Copy it for each
// thing that your app hides, such as a private title or a bid.
test "only a supervisor can tell what someone's email address is" with scenarios {
  set_time_limit(5m)
  two_worlds.run(play, worlds => {
    (admin, (bo, _)) = (signed_in("admin"), invited("bo"))
    _ = worlds.secretly_either(
      owner: admin,
      outsiders: [bo, anonymous()],
      () => admin.post_call(Server.people.invite("Ann", "ann@example.com", :crew)),
      () => admin.post_call(Server.people.invite("Ann", "amy@example.com", :crew)),
    )
  })
}

// Each lists what a role may use after `except`, so that a route that's added later is refused too.
const for_everyone = """
  /_calls/account/* /_calls/reset/* /_calls/session /_calls/sign_out /_calls/home/get
  """
const for_schedulers = """
  /_calls/fleet/list /_calls/crew/list /_calls/crew/details /_calls/crew_history/list
  /_calls/awards/* /_calls/trips/* /_calls/calling/* /_calls/call_sheet/*
  /_calls/concerns/complain /_calls/archive/*
  """

fn play_with_fleet(scene: fn()) {
  play(() => {
    _ = supervisor_with_fleet()
    scene()
  })
}

// This is called twice, on one server. If the test can't make an export work, it prints a line to
// add here, and a release waits for that.
fn set_up_users(name: Str) -> Customer {
  (crew, signed_out, supervisor) = (joined(name), joined("old-{name}"), signed_in("admin"))
  expect signed_out.post("/_calls/sign_out", "").status() == 204
  ((scheduler, _), (leaver, leaver_id)) =
    (invited("desk-{name}", :scheduler), invited("left-{name}", :scheduler))
  set_up_desk(supervisor, name)
  Customer {
    people: [crew],
    staff: [copy supervisor, copy scheduler],  // They may see every crew member's data.
    staff_only: ["/_calls/* except {for_everyone}"],
    refused: [
      (signed_out, "/_calls/account/me"),
      (scheduler, "/_calls/* except {for_everyone} {for_schedulers}"),
    ],
    leavers: [(leaver, supervisor.new_call(Server.people.set_disabled(leaver_id, true)))],
  }
}

// Makes one working call of each export whose arguments the test couldn't make up.
fn set_up_desk(supervisor: TestClient, name: Str) {
  is_first = name == access_test.names[0]
  id = supervisor.send(Server.crew.add(volunteer(name, if is_first { 1 } else { 2 }, "2001-06-01")))
  revise(supervisor, id, record => { record.hired.day = 2 })
  trip = supervisor.send(Server.trips.open(tuesday_trip(Code.of(name) else never, 6, 14)))
  log_call(supervisor, trip, id, :message)
  log_call(supervisor, trip, id, :reset, note: "Wrong row")
  give(supervisor, trip, id)
}
