import tasks
import test_tabs { BrowserTab, css }
import server/scenarios { TestClient, becomes_true, wait }
import ./archive
import ./concerns { Shown }
import ./crew
import ./main { play }
import ./rosters
import ./testing/accounts { crew_account, invited, promoted }
import ./testing/desks { Desk, PastedDesk, after_paste, four_waiting }
import ./testing/samples { day, volunteer }
import ./testing/steps {
  concerns_on, correct, decide, doubts, enter, entries_of, give, revise, verdict_on,
}

with scenarios

fn waiting_for(client: TestClient) -> List<Shown> {
  client.send(Server.archive.fairness(none)).waiting.map(case => copy case.concern)
}

fn ids_of(listed: [Shown]) -> List<Text> { listed.map(concern => copy concern.id) }

test "only a supervisor dismisses, with something ticked and a reason that fits a ruling" {
  play(() => {
    Desk { supervisor, sam, ann, .. } = four_waiting().desk
    ids = ids_of(waiting_for(sam))
    for other in [sam, crew_account(supervisor, ann, "ann")] {
      expect other.send(Server.dismissal.dismiss(ids, "Published roster")) fails e
        and e.kind is :forbidden
    }

    expect supervisor.send(Server.dismissal.dismiss([], "Published roster")) fails e
      and e.message == "Tick at least one concern."
    for reason in ["   ", "x".repeat(501)] {
      body = "\{\"ticked\": [\"{ids[0]}\"], \"reason\": \"{reason}\"}"
      expect supervisor.post("/_calls/dismissal/dismiss", body).contains("Say why")
    }

    expect ids.size == 4 and ids_of(waiting_for(sam)) == ids
    expect supervisor.send(Server.dismissal.dismiss(ids + ids, "Published roster"))
      == Tally { dismissed: 4, waiting: 0 }
  })
}

test "a concern of any other kind is left waiting, even if its id is sent" {
  play(() => {
    PastedDesk { desk, ten, .. } = after_paste()
    Desk { supervisor, sam, ann, bo, cy, .. } = desk
    di = supervisor.send(Server.crew.add(volunteer("Di", 400, "2002-06-01")))
    ed = supervisor.send(Server.crew.add(volunteer("Ed", 500, "2020-06-01")))
    flo = supervisor.send(Server.crew.add(volunteer("Flo", 600, "2021-06-01")))
    revise(supervisor, di, record => { record.availability = :on_leave })
    _ = enter(supervisor, ed, :duty, "Tue 10:00", "Tue 18:00")
    give(sam, ten, cy)
    sam.send(Server.concerns.complain(ten, ann, "Why?"))
    supervisor.send(Server.rosters.withdraw(entries_of(sam, bo)[0].id, true))
    for id in [ed, flo] {
      correct(supervisor, id, "2027-01-01", record => { record.hired = day("2003-06-01") })
    }

    correct(supervisor, cy, "2027-01-01", record => { record.availability = :on_leave })
    others: List<Text> = [
      "Ann complained",
      "Bo mistaken",
      "Di changed",
      "Ed corrected but rostered",
      "Flo corrected",
      "Flo lost out",
    ]
    before = concerns_on(sam, ten)
    expect doubts(sam, ten).sorted() == (others + ["Ann rostered", "Bo rostered"]).sorted()
    expect supervisor.send(Server.dismissal.dismiss(ids_of(before), "Published roster"))
      == Tally { dismissed: 2, waiting: 0 }
    expect waiting_for(sam) == before.filter(it => it.cause is not :rostered_while_open)
  })
}

test "a supervisor's own case is left waiting, even if its id is sent" {
  play(() => {
    Desk { supervisor, sam, ann, cy, .. } = four_waiting().desk
    dismissing = Server.dismissal.dismiss(ids_of(waiting_for(sam)), "Published roster")
    expect promoted(supervisor, cy, "cy").send(dismissing) == Tally { dismissed: 0, waiting: 4 }
    expect promoted(supervisor, ann, "ann").send(dismissing) == Tally { dismissed: 2, waiting: 2 }
    expect waiting_for(sam).map(it => copy it.crew_name) == ["Ann", "Ann"]
  })
}

test "two supervisors dismiss at once while one concern is upheld, and each is ruled on once" {
  play(() => {
    PastedDesk { desk, ten, eleven } = four_waiting()
    judges = [copy desk.supervisor, invited("vera", :supervisor).0]
    listed = waiting_for(desk.sam)
    simulate(only: [], () => {
      counts = tasks.map_index(3, i => {
        if i < 2 {
          return judges[i].send(Server.dismissal.dismiss(ids_of(listed), "Roster")).dismissed
        }

        if decide(judges[1], listed[0], :passed_over) fails _ { 0 } else { 1 }
      })

      rulings =
        [ten, eleven].flat_map(trip => concerns_on(desk.sam, trip)).filter_map(it => it.ruling)
      expect counts.sum() == 4
        and counts == [
          rulings.count(it => it.reason == "Roster" and it.by == "Supervisor"),
          rulings.count(it => it.reason == "Roster" and it.by == "vera"),
          rulings.count(it => it.finding is :passed_over),
        ]
    })
  })
}

const button = "Dismiss roster concerns"

const all_four: List<Text> = [
  "Ann on 10, Tue 2 Mar",
  "Bo on 10, Tue 2 Mar",
  "Ann on 11, Thu 4 Mar",
  "Bo on 11, Thu 4 Mar",
]

fn open_list(supervisor: TestClient) -> BrowserTab {
  tab = supervisor.open_tab("/fairness")
  tab.click(button)
  tab
}

fn listed_in(tab: BrowserTab) -> List<Text> {
  tab.texts(css("dialog tbody .wrap")).chunks(2).map(cells => cells.join(" on "))
}

fn confirm(tab: BrowserTab, reason: Str = "Published roster") {
  tab.type("Reason", reason)
  tab.click("Dismiss them")
}

test "one reason dismisses all four, and each reads like any other ruling" with test_tabs {
  play(() => {
    PastedDesk { desk, ten, eleven } = four_waiting()
    wait(1h)
    tab = open_list(desk.supervisor)
    expect listed_in(tab) == all_four and tab.count(css("dialog tbody input:checked")) == 4
    confirm(tab)
    expect tab.is_visible("Dismissed 4 concerns. 0 roster concerns are still waiting.")
    expect tab.is_visible("Nothing is waiting.") and not tab.is_visible(button)
    expect tab.texts(css("#ruled strong")) == all_four
    expect [ten, eleven].all(trip => verdict_on(desk.sam, trip) == :in_order)

    hers = crew_account(desk.supervisor, desk.ann, "ann").open_tab("/")
    ruling: List<Text> = [
      "Not passed over",
      "Ruling: Published roster",
      "1 Mar 2027 10:00Z · Supervisor",
    ]
    expect hers.texts(css(".finding, .ruling p, .ruling small")) == ruling + ruling
    expect not hers.screen().contains("Bo")
  })
}

test "what's unticked keeps waiting, and is ticked when the list is next opened" with test_tabs {
  play(() => {
    PastedDesk { desk, ten, eleven } = four_waiting()
    tab = open_list(desk.supervisor)
    tab.click("Select {all_four[3]}")
    expect tab.is_visible("3 of 4 ticked.")

    // Someone else's change redraws the screen, which mustn't tick it again.
    _ = desk.supervisor.send(Server.crew.add(volunteer("Di", 400, "2020-06-01")))
    wait(5s)
    confirm(tab)
    expect tab.is_visible("Dismissed 3 concerns. 1 roster concern is still waiting.")
    expect tab.texts(css("#waiting strong")) == all_four[3..]
    expect verdict_on(desk.sam, ten) == :in_order and verdict_on(desk.sam, eleven) == :to_review
    tab.click(button)
    expect listed_in(tab) == all_four[3..] and tab.is_checked("Select {all_four[3]}")
    expect tab.value("Reason") == ""
  })
}

test "the list refuses a blank reason, and nothing ticked" with test_tabs {
  play(() => {
    Desk { supervisor, sam, .. } = four_waiting().desk
    tab = open_list(supervisor)
    confirm(tab, reason: "   ")
    expect tab.is_visible("Say why, in up to 500 characters.")
    for row in all_four { tab.click("Select {row}") }
    confirm(tab)
    expect tab.is_visible("Tick at least one concern.") and waiting_for(sam).size == 4
  })
}

test "a complaint and a mistaken entry's concern aren't on the list" with test_tabs {
  play(() => {
    PastedDesk { desk, ten, eleven } = four_waiting()
    Desk { supervisor, sam, ann, bo, .. } = desk
    crew_account(supervisor, ann, "ann").send(Server.concerns.complain(ten, ann, "Why?"))
    supervisor.send(Server.rosters.withdraw(entries_of(sam, bo)[1].id, true))
    expect waiting_for(sam).size == 6
    tab = open_list(supervisor)
    expect listed_in(tab) == all_four
    confirm(tab)
    expect tab.is_visible("Dismissed 4 concerns. 0 roster concerns are still waiting.")
    expect waiting_for(sam).map(it => (copy it.crew_id, copy it.cause))
      == [(ann, :complaint("Why?")), (bo, :mistaken_entry)]
    expect [ten, eleven].all(trip => verdict_on(sam, trip) == :to_review)
    expect not tab.is_visible(button)
  })
}

test "a ruling that's made while the list is open stands, and the rest go through" with test_tabs {
  play(() => {
    PastedDesk { desk, ten, .. } = four_waiting()
    (vera, _) = invited("vera", :supervisor)
    tab = open_list(desk.supervisor)
    decide(vera, waiting_for(vera)[0], :passed_over)
    wait(5s)
    confirm(tab)
    expect tab.is_visible("Dismissed 3 concerns. 0 roster concerns are still waiting.")
    record = desk.sam.open_tab("/trips/{ten}")
    expect record.is_visible("Someone passed over")
    expect record.texts(css(".concern strong, .ruling p"))
      == ["Ann", "Ruling: Checked", "Bo", "Ruling: Published roster"]
  })
}

test "if they've all been ruled on meanwhile, it says that none was dismissed" with test_tabs {
  play(() => {
    Desk { supervisor, .. } = four_waiting().desk
    tab = open_list(supervisor)
    for concern in waiting_for(supervisor) { decide(supervisor, concern, :passed_over) }
    expect becomes_true(5s, () => tab.is_visible("Nothing is waiting."))
    confirm(tab)
    expect tab.is_visible("Dismissed 0 concerns. 0 roster concerns are still waiting.")
  })
}

test "a concern that's raised after the list was opened keeps waiting" with test_tabs {
  play(() => {
    PastedDesk { desk, ten, eleven } = after_paste()
    give(desk.sam, ten, desk.cy)
    tab = open_list(desk.supervisor)
    give(desk.sam, eleven, desk.cy)
    expect becomes_true(5s, () => tab.count(css("#waiting .concern")) == 4)
    expect listed_in(tab) == all_four[..2]
    confirm(tab)
    expect tab.is_visible("Dismissed 2 concerns. 2 roster concerns are still waiting.")
    expect verdict_on(desk.sam, ten) == :in_order and verdict_on(desk.sam, eleven) == :to_review
  })
}

test "the list covers every month, and a lost reply doesn't change the counts" with test_tabs {
  play(() => {
    tab = four_waiting().desk.supervisor.open_tab("/fairness")
    tab.click("Next month")
    tab.click(button)
    tab.set_network(:lost_reply(1), only: "/_calls/dismissal/dismiss")
    confirm(tab)
    expect becomes_true(10s, () => {
      tab.is_visible("Dismissed 4 concerns. 0 roster concerns are still waiting.")
    })
  })
}

test "a scheduler has no button, and a supervisor isn't offered their own case" with test_tabs {
  play(() => {
    Desk { supervisor, sam, ann, cy, .. } = four_waiting().desk
    for client in [sam, promoted(supervisor, cy, "cy")] {
      tab = client.open_tab("/fairness")
      expect tab.texts(css("#waiting strong")) == all_four and not tab.is_visible(button)
    }

    hers = open_list(promoted(supervisor, ann, "ann"))
    expect listed_in(hers) == [all_four[1], all_four[3]]
    expect hers.is_visible(
      "2 of 2 ticked. Another supervisor has to rule on 2 more, in your own case."
    )
    confirm(hers)
    expect hers.is_visible("Dismissed 2 concerns. 2 roster concerns are still waiting.")
    expect not hers.is_visible(button)
  })
}
