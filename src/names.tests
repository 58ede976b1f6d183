import calls { Edit }
import tasks
import test_tabs { css }
import server/scenarios { TestClient, kill, move_clock, start, wait }
import ./account { UserName }
import ./awards
import ./call_sheet
import ./crew_history
import ./main { play }
import ./people
import ./rosters
import ./testing/accounts { crew_account, id_of, invited, signed_in }
import ./testing/desks { Desk, open_desk }
import ./testing/steps {
  call_off, concerns_on, decide, enter, entries_of, give, log_call, open_trip_10, put_on_leave,
  stop_the_clock,
}

with scenarios

// `user` is the first part of their email address.
fn rename_account(supervisor: TestClient, user: Str, name: UserName) {
  id = id_of(supervisor, user)
  was = supervisor.send(Server.people.list()).first_where(it => it.id == id)?.name else never
  _ = supervisor.send(Server.people.rename(id, Edit<UserName>.of(was, name)))
}

fn logged_by(client: TestClient, trip: Str) -> List<Text> {
  client.send(Server.call_sheet.get(trip)).log.map(event => copy event.by).reversed()
}

test "what someone did keeps the name that they had then, beside their present one" with test_tabs {
  play(() => {
    Desk { supervisor, ann, .. } = open_desk()
    ((pat, _), anns) = (invited("Pat", :supervisor), crew_account(supervisor, ann, "ann"))
    trip = open_trip_10(pat)
    log_call(pat, trip, ann, :message)
    _ = enter(pat, ann, :duty, "Thu 10:00", "Thu 18:00")
    wait(5m)
    rename_account(supervisor, "pat", "Patricia")
    log_call(pat, trip, ann, :declined)
    if each(false, true) {
      kill()
      start([])
    }

    expect pat.open_tab("/trips/{trip}").texts(css(".log small")) == [
      "1 Mar 2027 09:05Z · Patricia",
      "1 Mar 2027 09:00Z · Pat (now Patricia)",
      "1 Mar 2027 09:00Z · Pat (now Patricia)",
    ]

    own_page = anns.open_tab("/")
    expect own_page.texts(css(".logged")) == [
      "Pat (now Patricia) logged on Mon 1 Mar 09:00Z: Message left, reply by 09:15Z",
      "Patricia logged on Mon 1 Mar 09:05Z: Declined",
    ]
    expect own_page.has_text(css("#roster"), "1 Mar 2027 09:00Z · Pat (now Patricia)")

    wait(5m)
    rename_account(pat, "pat", "Pat")
    expect logged_by(pat, trip) == ["Pat", "Pat", "Patricia (now Pat)"]
    expect entries_of(pat, ann)[0].added.by == "Pat"
    expect supervisor.open_tab("/people").texts(css(".log li > *")) == [
      "pat@example.com: Patricia → Pat",
      "1 Mar 2027 09:10Z · Patricia (now Pat)",
      "pat@example.com: Pat → Patricia",
      "1 Mar 2027 09:05Z · Supervisor",
    ]
  })
}

test "so does every other place that says who did something" {
  play(() => {
    Desk { supervisor, sam, ann, bo, trip, .. } = open_desk()
    supervisor.send(
      Server.rosters.withdraw(enter(supervisor, ann, :away, "Thu 00:00", "Fri 00:00"))
    )
    put_on_leave(supervisor, ann)
    give(supervisor, trip, bo)
    decide(supervisor, concerns_on(sam, trip)[0], :not_passed_over)
    rename_account(supervisor, "admin", "Vera")

    both = "Supervisor (now Vera)"
    expect sam.send(Server.awards.award(trip, bo)) fails e
      and e.message == "This trip has already been awarded to Bo, by {both}."
    call_off(supervisor, trip, :covered)
    rename_account(supervisor, "sam", "Samuel")
    expect logged_by(sam, trip) == ["sam (now Samuel)", both, both, "Vera"]
    expect sam.send(Server.call_sheet.get(trip)).award?.by == both
    [concern] = concerns_on(sam, trip) else never
    expect concern.by == both and concern.ruling?.by == both
    expect entries_of(sam, ann)[0].withdrawn?.by == both
    expect sam.send(Server.crew_history.list(ann)).map(revision => copy revision.by) == [both, both]
    expect supervisor.send(Server.account.me()).name == "Vera"
  })
}

test "which name they had doesn't depend on the clock" {
  play(() => {
    Desk { supervisor, sam, ann, bo, trip, .. } = open_desk()
    stop_the_clock(supervisor)
    log_call(sam, trip, ann, :declined)
    move_clock(each(0s, -5m))
    rename_account(supervisor, "sam", "Samuel")
    move_clock(each(0s, -5m))
    log_call(sam, trip, bo, :declined)
    expect logged_by(sam, trip) == ["sam (now Samuel)", "sam (now Samuel)", "Samuel"]
  })
}

test "a rename to another account's name is refused, whatever its capitals" with test_tabs {
  play(() => {
    (admin, (_, id)) = (signed_in("admin"), invited("sam", :scheduler))
    rename_account(admin, "sam", "Sám")
    if each(false, true) { admin.send(Server.people.set_disabled(id, true)) }
    office = admin.open_tab("/people")
    office.click("Change admin@example.com")
    office.click("Rename…")
    office.type("Their name", each("Sám", "sám", " SÁM "))
    office.click("Save")
    expect office.has_text(css("dialog"), "Another account is already named Sám.")
    expect admin.send(Server.account.me()).name == "Supervisor"

    // Their own name isn't another's, and a name that's been given up is free.
    rename_account(admin, "admin", "SUPERVISOR")
    rename_account(admin, "admin", "sam")
  })
}

test "two accounts that are renamed at once can't both take a name" {
  play(() => {
    ((vic, vic_id), admin) = (invited("vic", :supervisor), signed_in("admin"))
    admin_id = id_of(admin, "admin")
    simulate(only: [], () => {
      replies = tasks.map_index(2, i => if i == 0 {
        admin.post_call(Server.people.rename(admin_id, Edit.of("Supervisor", "Vera")))
      } else {
        vic.post_call(Server.people.rename(vic_id, Edit.of("vic", "VERA")))
      })

      expect replies.map(reply => reply.status()).sorted() == [200, 400]
    })
  })
}

test "an invitation may share a name, and one that's sent again under another is a rename" {
  play(() => {
    admin = signed_in("admin")
    for name in [UserName.of("Pat") else never, "Supervisor", "Supervisor"] {
      admin.send(Server.people.invite(name, "pat@example.com", :scheduler))
    }

    rename_account(admin, "pat", "Supervisor")  // This changes nothing.
    renames = admin.send(Server.people.list()).flat_map(person => person.renames)
    expect renames.map(it => "{it.from} → {it.to}") == ["Pat → Supervisor"]
  })
}
