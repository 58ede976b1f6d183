import tasks
import test_tabs { css }
import server/scenarios { wait }
import ../share/utc
import ./main { play }
import ./people
import ./testing/accounts { crew_account, id_of }
import ./testing/desks { Desk, open_desk }
import ./testing/samples { between, day, in_first_week }
import ./testing/steps { call_off, enter, entries_of, give }

with scenarios

test "current and coming entries are first, and each says who added and withdrew it" {
  play(() => {
    Desk { supervisor, sam, ann, bo, .. } = open_desk()
    old = enter(supervisor, ann, :duty, "Mon 01:00", "Mon 02:00")
    later = enter(supervisor, ann, :duty, "Wed 10:00", "Wed 18:00")
    dropped = enter(supervisor, ann, :duty, "Tue 10:00", "Tue 18:00")
    just_over = enter(supervisor, ann, :duty, "Mon 03:00", "Mon 09:00")
    current = enter(crew_account(supervisor, ann, "ann"), ann, :away, "Mon 00:00", "Fri 00:00")
    wait(1h)
    supervisor.send(Server.rosters.withdraw(dropped))
    expect supervisor.send(Server.rosters.withdraw(dropped)) fails e
      and e.message == "This entry has already been withdrawn."

    shown = entries_of(sam, ann)
    expect shown.map(it => copy it.id) == [current, later, dropped, just_over, old]
    expect shown[0].added.by == "Ann" and utc.soon(shown[0].added.at) == "Mon 1 Mar 09:00Z"
    expect shown[2].withdrawn.map(it => "{it.by}, {utc.soon(it.at)}")
      == "Supervisor, Mon 1 Mar 10:00Z"
    expect entries_of(sam, bo).is_empty()
  })
}

test "an entry whose times can't be right is refused, with the reason" {
  play(() => {
    Desk { supervisor, ann, .. } = open_desk()
    year = NewEntry { ..between(:away, "Tue 06:00", "Tue 06:00"), end_day: day("2028-03-02") }
    mistakes: List<(NewEntry, Text)> = [
      (between(:duty, "Tue 06:00", "Tue 06:00"), "The end has to be after the start."),
      (between(:duty, "Tue 06:00", "Tue 07:00:30"), "Give the times to the minute."),
      (
        NewEntry { ..year, end_time: in_first_week("Tue 06:01").1 },
        "An entry can't last over 366 days.",
      ),
    ]

    for (mistake, message) in mistakes {
      expect supervisor.send(Server.rosters.add(ann, mistake)) fails e and e.message == message
    }

    expect supervisor.send(Server.rosters.add("nobody", year)) fails e and e.kind is :not_found
    _ = supervisor.send(Server.rosters.add(ann, year))
    expect entries_of(supervisor, ann).size == 1
  })
}

test "someone can't mark themselves Away for a trip that they hold" {
  play(() => {
    Desk { supervisor, sam, ann, trip, .. } = open_desk()
    give(sam, trip, ann)
    her = crew_account(supervisor, ann, "ann")
    expect enter(her, ann, :away, "Tue 00:00", "Wed 00:00") fails e
      and e.message == "That overlaps trip 101, which you hold. Ring the desk."
    expect enter(her, ann, :away, "Tue 13:59", "Wed 00:00") fails _
    _ = enter(her, ann, :away, "Tue 14:00", "Wed 00:00")
    _ = enter(her, ann, :away, "Tue 00:00", "Tue 06:00")
    _ = enter(supervisor, ann, :away, "Tue 00:00", "Wed 00:00")
    call_off(sam, trip, :covered)
    _ = enter(her, ann, :away, "Tue 00:00", "Wed 00:00")
  })
}

test "crew change only their own time away, schedulers only read, and other crew do neither" {
  play(() => {
    Desk { supervisor, sam, ann, bo, .. } = open_desk()
    (her, him) = (crew_account(supervisor, ann, "ann"), crew_account(supervisor, bo, "bo"))
    duty = enter(supervisor, ann, :duty, "Tue 12:00", "Tue 16:00")
    leave = enter(supervisor, ann, :away, "Wed 00:00", "Thu 00:00")
    own = enter(her, ann, :away, "Thu 00:00", "Fri 00:00")
    expect enter(her, ann, :duty, "Tue 12:00", "Tue 16:00") fails e and e.kind is :forbidden
    for id in [duty, leave] {
      expect her.send(Server.rosters.withdraw(id)) fails e and e.kind is :forbidden
    }

    for other in [sam, him] {
      expect enter(other, ann, :away, "Tue 12:00", "Tue 16:00") fails e and e.kind is :forbidden
    }

    expect sam.send(Server.rosters.withdraw(own)) fails e and e.kind is :forbidden
    expect him.send(Server.rosters.withdraw(own)) fails e and e.kind is :not_found
    expect entries_of(him, ann) fails e and e.kind is :forbidden
    expect entries_of(sam, ann).map(it => it.may_withdraw) == [false, false, false]
    expect entries_of(her, ann).map(it => it.may_withdraw) == [false, false, true]
    expect her.send(Server.rosters.withdraw(own, true)) fails e and e.kind is :forbidden
    her.send(Server.rosters.withdraw(own))
  })
}

test "a scheduler who is also crew can mark only themselves Away" {
  play(() => {
    Desk { supervisor, ann, bo, .. } = open_desk()
    her = crew_account(supervisor, ann, "ann")
    supervisor.send(Server.people.set_role(id_of(supervisor, "ann"), :scheduler))
    _ = enter(her, ann, :away, "Thu 00:00", "Fri 00:00")
    expect enter(her, bo, :away, "Thu 00:00", "Fri 00:00") fails e and e.kind is :forbidden
  })
}

test "two people withdraw one entry at once, and only one of them is recorded" {
  play(() => {
    Desk { supervisor, ann, .. } = open_desk()
    clients = [copy supervisor, crew_account(supervisor, ann, "ann")]
    id = enter(clients[1], ann, :away, "Thu 00:00", "Fri 00:00")
    simulate(only: [], () => {
      replies = tasks.map_index(2, i => clients[i].post_call(Server.rosters.withdraw(id)))
      expect replies.count(reply => reply.status() == 200) == 1
      expect replies.count(reply => reply.contains("already been withdrawn")) == 1
    })
  })
}

const cells = "#roster tbody td, #roster tbody th"

test "a supervisor adds and withdraws an entry on someone's record, which a scheduler reads"
    with test_tabs {
  play(() => {
    Desk { supervisor, sam, ann, .. } = open_desk()
    tab = supervisor.open_tab("/crew/{ann}")
    expect tab.is_visible("Nothing is on the roster.")
    tab.click("Add an entry")
    tab.type("Start date", "2027-03-02")
    tab.type("Start time (UTC)", "10:00")
    tab.type("End date", "2027-03-02")
    tab.click("Add it")
    expect tab.is_visible("The end has to be after the start.")
    tab.type("End time (UTC)", "18:00")
    tab.click("Add it")

    desk = sam.open_tab("/crew/{ann}")
    expect desk.texts(css(cells)) == [
      "Duty",
      "2 Mar 2027 10:00Z",
      "2 Mar 2027 18:00Z",
      "1 Mar 2027 09:00Z · Supervisor",
      "Stands",
    ]
    expect desk.count(css("#roster button")) == 0

    wait(1h)
    tab.click("Withdraw Duty from Tue 2 Mar 10:00Z to Tue 2 Mar 18:00Z")
    tab.click("Withdraw it")
    expect tab.has_text(css(".withdrawn"), "Withdrawn")
    expect tab.texts(css(".withdrawn small")) == ["1 Mar 2027 10:00Z · Supervisor"]
  })
}

test "a crew member adds time away on a phone, and can withdraw just that" with test_tabs {
  play(() => {
    Desk { supervisor, ann, .. } = open_desk()
    _ = enter(supervisor, ann, :duty, "Mon 01:00", "Mon 08:00")
    tab = crew_account(supervisor, ann, "ann").open_tab("/")
    tab.resize(390, 800)
    tab.click("Add time away")
    expect tab.texts(css("option")) == ["Away"]
    tab.type("Start date", "2027-12-31")
    tab.type("End date", "2028-01-02")
    tab.click("Add it")
    expect tab.is_visible("That's on your roster.")
    expect tab.texts(css("#roster .status")) == ["Stands", "Over"]
    expect tab.texts(css("#roster tbody button")) == ["Withdraw"]
    tab.click("Withdraw Away from 31 Dec 2027 00:00Z to 2 Jan 2028 00:00Z")
    expect not tab.is_visible("Entered by mistake")
    tab.click("Withdraw it")
    expect tab.texts(css(".withdrawn small")) == ["1 Mar 2027 09:00Z · Ann"]
  })
}

test "a long roster is in pages, which keep its order" with test_tabs {
  play(() => {
    Desk { supervisor, ann, .. } = open_desk()
    for hour in reverse 10..21 {
      _ = enter(supervisor, ann, :duty, "Tue {hour}:00", "Tue 23:00")
    }

    tab = supervisor.open_tab("/crew/{ann}")
    expect tab.count(css("#roster tbody tr")) == 10
    tab.click("Next page")
    expect tab.texts(css(cells))[..3] == ["Duty", "2 Mar 2027 20:00Z", "2 Mar 2027 23:00Z"]
  })
}
