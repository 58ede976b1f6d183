import tasks
import test_tabs { css }
import server/scenarios
import ./call_sheet
import ./main { play }
import ./trips
import ./testing/accounts { crew_account, promoted }
import ./testing/desks { Desk, desk_after_award, open_desk }
import ./testing/samples { tuesday_trip }
import ./testing/steps {
  call_off, concerns_on, decide, give, log_call, open_trip_10, put_on_leave, verdict_on,
}

with scenarios

test "a scheduler records a complaint, and a supervisor upholds it" with test_tabs {
  play(() => {
    Desk { supervisor, sam, trip, .. } = desk_after_award()
    desk = sam.open_tab("/trips/{trip}")
    expect desk.is_visible("In proper order")
    desk.click("Record a complaint")
    desk.type("Who thinks that they were passed over?", "Ann (300)")
    desk.type("What they said", "Nobody rang me")
    desk.click("Send for review")
    expect desk.is_visible("To review")
      and desk.is_visible("Questioned the award: “Nobody rang me”")
    expect not desk.is_visible("Rule on Ann")

    office = supervisor.open_tab("/trips/{trip}")
    office.click("Rule on Ann")
    office.click("Passed over")
    office.type("Reason, and any remedy", "No call on the phone bill")
    office.click("Record the ruling")
    expect office.is_visible("Someone passed over") and not office.is_visible("In proper order")
    expect office.texts(css(".ruling p")) == ["Ruling: No call on the phone bill"]
  })
}

test "only a supervisor rules, and only once" {
  play(() => {
    Desk { supervisor, sam, ann, trip, .. } = desk_after_award()
    sam.send(Server.concerns.complain(trip, ann, "Nobody rang me"))
    [concern] = concerns_on(sam, trip) else never
    expect decide(sam, concern, :not_passed_over) fails e and e.kind is :forbidden
    decide(supervisor, concern, :not_passed_over)
    expect decide(supervisor, concern, :passed_over) fails e and e.message.contains("that's final")
    expect verdict_on(sam, trip) == :in_order
  })
}

test "a complaint is about an award that went to someone else, and is made once" {
  play(() => {
    Desk { sam, ann, bo, trip, .. } = open_desk()
    expect sam.send(Server.concerns.complain(trip, bo, "Why?")) fails e
      and e.message == "That trip hasn't been awarded."
    give(sam, trip, ann)
    expect sam.send(Server.concerns.complain(trip, ann, "Why?")) fails e
      and e.message == "Ann was awarded that trip."
    sam.send(Server.concerns.complain(trip, bo, "Why?"))
    expect sam.send(Server.concerns.complain(trip, bo, "Why?")) fails e
      and e.message == "Bo has already questioned that award."
  })
}

test "two desks record the same complaint at once, and then rule at once, and one of each stands" {
  play(() => {
    Desk { supervisor, sam, ann, trip, .. } = desk_after_award()
    simulate(only: [], () => {
      desks = [copy supervisor, copy sam]
      complaints =
        tasks.map_index(2, i => desks[i].post_call(Server.concerns.complain(trip, ann, "Why?")))
      expect complaints.count(reply => reply.status() == 200) == 1
      expect complaints.count(reply => reply.contains("already questioned")) == 1

      [concern] = concerns_on(sam, trip) else panic("there should be just one")
      rulings = tasks.map_index(2, i => {
        supervisor.post_call(Server.concerns.rule(trip, ann, concern.id, Finding.all[i], "Checked"))
      })

      first = rulings.find_where(reply => reply.status() == 200) else panic("one should stand")
      expect rulings[1 - first].contains("that's final")
      expect concerns_on(sam, trip)[0].ruling?.finding == Finding.all[first]
    })
  })
}

test "a supervisor doesn't rule on an award that they won, or on their own concern" with test_tabs {
  play(() => {
    Desk { supervisor, ann, bo, cy, trip, .. } = open_desk()
    (as_ann, as_bo) = (promoted(supervisor, ann, "ann"), promoted(supervisor, bo, "bo"))
    log_call(as_bo, trip, ann, :declined)
    give(as_bo, trip, bo)
    as_ann.send(Server.concerns.complain(trip, ann, "Nobody rang me"))
    [concern] = concerns_on(supervisor, trip) else never
    for party in [as_bo, as_ann] {
      for finding in Finding.all {
        expect decide(party, concern, finding) fails e and e.kind is :forbidden
      }

      for screen in ["/trips/{trip}", "/fairness"] {
        tab = party.open_tab(screen)
        expect tab.has_text(css(".concern"), "another supervisor has to rule")
        expect not tab.is_visible("Rule on Ann")
      }
    }

    expect verdict_on(supervisor, trip) == :to_review
    other = each(supervisor, promoted(supervisor, cy, "cy"))
    expect other.open_tab("/fairness").is_visible("Rule on Ann")
    decide(other, concern, :not_passed_over)
    expect verdict_on(supervisor, trip) == :in_order
  })
}

test "a crew member questions an award once, and the desk records one complaint, in either order"
    with test_tabs {
  play(() => {
    Desk { supervisor, sam, ann, trip, .. } = desk_after_award()
    as_ann = crew_account(supervisor, ann, "ann")
    is_desk_first = each(true, false)
    if is_desk_first { sam.send(Server.concerns.complain(trip, ann, "Wrong words")) }
    tab = as_ann.open_tab("/")
    tab.click("Question 101")
    tab.type("What happened?", "Nobody rang me")
    tab.click("Send for review")
    expect not tab.is_visible("Question 101")
    if not is_desk_first { sam.send(Server.concerns.complain(trip, ann, "Wrong words")) }
    for client in [as_ann, sam, supervisor] {
      expect client.send(Server.concerns.complain(trip, ann, "Again")) fails e
        and e.message == "Ann has already questioned that award."
    }

    [hers, desks] = concerns_on(sam, trip).sorted_by(it => it.by == "sam") else panic("not two")
    expect hers.cause == :complaint("Nobody rang me") and desks.cause == :complaint("Wrong words")
    decide(supervisor, desks, :not_passed_over)
    expect verdict_on(sam, trip) == :to_review
    decide(supervisor, hers, :not_passed_over)
    expect verdict_on(sam, trip) == :in_order
  })
}

test "a crew member and the desk each complain twice at once, and one of each stands" {
  play(() => {
    Desk { supervisor, sam, ann, trip, .. } = desk_after_award()
    clients = [crew_account(supervisor, ann, "ann"), copy sam]
    simulate(only: [], () => {
      _ = tasks.map_index(
        4,
        i => clients[i % 2].post_call(Server.concerns.complain(trip, ann, "Why?")),
      )
      expect concerns_on(sam, trip).map(it => copy it.by).sorted() == ["Ann", "sam"]
    })
  })
}

test "a complaint is someone's own if it's from any account of theirs, whatever its role" {
  play(() => {
    Desk { supervisor, ann, cy, trip, .. } = desk_after_award()
    (at_work, at_home) = (promoted(supervisor, ann, "ann"), crew_account(supervisor, ann, "home"))
    promoted(supervisor, cy, "cy").send(Server.concerns.complain(trip, ann, "Why?"))
    at_work.send(Server.concerns.complain(trip, ann, "Why?"))
    expect at_home.send(Server.concerns.complain(trip, ann, "Why?")) fails e
      and e.message.contains("already questioned")
  })
}

test "a trip that's opened again under another number raises nothing, but can be complained of" {
  play(() => {
    Desk { supervisor, sam, ann, bo, .. } = open_desk()
    trip = open_trip_10(sam)
    log_call(sam, trip, ann, :accepted)
    put_on_leave(supervisor, ann)
    call_off(sam, trip, :open)
    expect sam.send(Server.concerns.complain(trip, ann, "Why?")) fails e
      and e.message == "That trip hasn't been awarded."

    reopened = sam.send(Server.trips.open(tuesday_trip("10-B", 6, 14)))
    give(sam, reopened, bo)
    expect verdict_on(sam, reopened) == :in_order
    expect sam.send(Server.call_sheet.get(reopened)).log.all(event => event.note.is_empty())
    sam.send(Server.concerns.complain(reopened, ann, "Why?"))
    expect verdict_on(sam, reopened) == :to_review
  })
}
