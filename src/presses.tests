// A press on the "Ring" card is logged once, with its own note, and only for someone whom the
// scheduler knew to be on the card.
import random
import test_tabs { BrowserTab, css }
import server/scenarios { TestClient, becomes_true, wait }
import ../share/call_terms { Choice }
import ./call_sheet
import ./calling { Turn }
import ./crew
import ./main { play }
import ./testing/desks { Desk, open_desk }
import ./testing/samples { tuesday_trip, volunteer }
import ./testing/steps { give, log_call, revise, row_for, step_of }
import ./trips

with scenarios, test_tabs

fn await_card(tab: BrowserTab, heading: Str) {
  expect becomes_true(5s, () => tab.is_visible(heading))
  wait(2s)
}

fn last_logged(tab: BrowserTab) -> Text { copy tab.texts(css(".log p"))[0] }

fn update(tab: BrowserTab, name: Str, choice: Choice) {
  tab.click("Update {name}")
  tab.click(css("dialog label", text: choice.label))
  tab.type("Note", "Why")
  tab.click("Log it")
}

test "an answer isn't logged against the next person when a colleague moves the list on" {
  play(() => {
    Desk { supervisor, sam, ann, bo, trip, .. } = open_desk()
    tab = sam.open_tab("/trips/{trip}")
    log_call(supervisor, trip, ann, :message)
    expect becomes_true(5s, () => tab.is_visible("Ring Bo"))
    wait(2s)
    tab.click("Declined")
    expect step_of(sam, trip) == :ring(bo)
    expect tab.has_text(css("body"), "changed")
  })
}

test "a press is stopped once if a colleague's calls took the card through an award and on" {
  play(() => {
    Desk { supervisor, sam, ann, trip, .. } = open_desk()
    tab = sam.open_tab("/trips/{trip}")
    log_call(supervisor, trip, ann, :accepted)
    await_card(tab, "Award it to Ann")
    log_call(supervisor, trip, ann, :declined)
    await_card(tab, "Ring Bo")
    button = each(Choice.declined, Choice.accepted, Choice.message).label
    tab.click(button)
    expect last_logged(tab) == "Ann: Declined" and tab.has_text(css("body"), "changed")
    wait(2s)
    tab.click(button)
    expect last_logged(tab).starts_with("Bo: ")
  })
}

test "a scheduler who works alone logs each refusal with one press" {
  play(() => {
    Desk { sam, trip, .. } = open_desk()
    tab = sam.open_tab("/trips/{trip}")
    for name in ["Ann", "Bo"] {
      tab.click("Declined")
      expect last_logged(tab) == "{name}: Declined"
    }
  })
}

test "a scheduler's own update doesn't stop their next press" {
  play(() => {
    Desk { sam, trip, .. } = open_desk()
    tab = sam.open_tab("/trips/{trip}")
    tab.click("Accepted")
    update(tab, "Ann", :declined)
    await_card(tab, "Ring Bo")
    tab.click("Declined")
    expect last_logged(tab) == "Bo: Declined"
    update(tab, "Ann", :reset)
    await_card(tab, "Ring Ann")
    tab.click("Declined")
    expect last_logged(tab) == "Ann: Declined"
  })
}

test "nor do their own calls from another screen" {
  play(() => {
    Desk { sam, ann, trip, .. } = open_desk()
    tab = sam.open_tab("/trips/{trip}")
    if each(false, true) {
      log_call(sam, trip, ann, :accepted)
      await_card(tab, "Award it to Ann")
    }

    log_call(sam, trip, ann, :declined)
    await_card(tab, "Ring Bo")
    tab.click("Declined")
    expect last_logged(tab) == "Bo: Declined"
  })
}

test "a press that a colleague's calls overtake is refused, and pressing again goes through" {
  play(() => {
    Desk { supervisor, sam, ann, trip, .. } = open_desk()
    tab = sam.open_tab("/trips/{trip}")
    tab.set_network(:late_request(1s))
    tab.click("Declined")

    // The page hears of them before the refusal, or after it.
    wait(each(0s, 950ms))
    for choice in [Choice.accepted, Choice.declined] { log_call(supervisor, trip, ann, choice) }
    wait(3s)
    expect last_logged(tab) == "Ann: Declined"
      and tab.has_text(css("body"), "Someone else has just")
    tab.click("Declined")
    expect last_logged(tab) == "Bo: Declined"
  })
}

test "a note about one person isn't saved with the next one's call" {
  play(() => {
    Desk { supervisor, sam, ann, trip, .. } = open_desk()
    tab = sam.open_tab("/trips/{trip}")
    tab.type("Note on this call", "In hospital")
    log_call(supervisor, trip, ann, :message)
    expect becomes_true(5s, () => tab.is_visible("Ring Bo"))

    // The first press is stopped, since the card has changed.
    for _ in 0..2 {
      wait(2s)
      tab.click("Declined")
    }

    expect tab.texts(css(".log p"))[0] == "Bo: Declined" and tab.count(css(".log q")) == 0
  })
}

type Interruption = call | leave | senior_added | other_award | late_yes | taken_back | hire_date

test "whatever happens during a call, its note stays with that person, and isn't lost" {
  play(() => {
    Desk { supervisor, sam, ann, bo, cy, trip } = open_desk()
    log_call(sam, trip, ann, :message)
    other = sam.send(Server.trips.open(tuesday_trip("202", 7, 9)))
    log_call(sam, other, ann, :declined)
    tab = sam.open_tab("/trips/{trip}")
    tab.type("Note on this call", "In hospital")
    match each(Interruption.all) {
      :call => log_call(supervisor, trip, bo, :message)
      :leave => revise(supervisor, bo, record => { record.availability = :on_leave })
      :senior_added => _ = supervisor.send(Server.crew.add(volunteer("Zed", 900, "1999-01-01")))
      :other_award => give(supervisor, other, bo)
      :late_yes => log_call(supervisor, trip, ann, :accepted)
      :taken_back => log_call(supervisor, trip, ann, :reset, note: "Wrong row")
      :hire_date => revise(supervisor, cy, record => { record.hired.year = 2005 })
    }

    expect becomes_true(5s, () => not tab.is_visible("Ring Bo"))
    expect not tab.is_visible("Note on this call") or tab.value("Note on this call") == ""
    expect tab.has_text(css("body"), "In hospital")
  })
}

test "a call is logged once, whatever the network does" {
  play(() => {
    Desk { sam, bo, trip, .. } = open_desk()
    tab = sam.open_tab("/trips/{trip}")
    tab.set_network(each(:lost_request(1), :lost_reply(1), :repeat(5s)))
    tab.click("Declined")
    wait(45s)
    expect step_of(sam, trip) == :ring(bo)
      and tab.texts(css(".log p")) == ["Ann: Declined", "Trip opened"]
  })
}

fn turn_to_ring(client: TestClient, trip: Str) -> Turn? {
  some(:ring(id)) = step_of(client, trip) else return none
  row_for(client, trip, id).turn
}

fn log_size(client: TestClient, trip: Str) -> Int {
  client.send(Server.call_sheet.get(trip)).log.size
}

test "a press is stopped just when someone else has changed the card since the last one" (
  seed: Int,
) {
  set_time_limit(5m)
  play(() => {
    Desk { supervisor, sam, ann, bo, cy, trip } = open_desk()
    tab = sam.open_tab("/trips/{trip}")
    var dice = random.new(seed), is_due_a_stop = false
    for _ in 0..14 {
      was = turn_to_ring(sam, trip)
      row = row_for(sam, trip, [ann, bo, cy][dice.below(3)])
      choice = row.choices.get(dice.below(max(1, row.choices.size)))
      var is_sams = true
      match (dice.below(8), choice) {
        (0..=2, _) if was is some(turn) => {
          logged = log_size(sam, trip)
          tab.click(Choice.all[dice.below(3)].label)
          expect log_size(sam, trip) == if is_due_a_stop { logged } else { logged + 1 }
          expect (row_for(sam, trip, turn.crew_id).turn == turn) == is_due_a_stop
          is_due_a_stop = false
        }
        (0..=3, some(chosen)) if row.choices.has(:reset) => {
          update(tab, row.line.name, chosen)

          // The dialog has a check of its own, on just that person's calls.
          if tab.is_visible("Log it") { tab.click("Log it") }
        }
        (4, some(chosen)) => log_call(sam, trip, row.id, chosen, note: "Why")
        (_, some(chosen)) => {
          log_call(supervisor, trip, row.id, chosen, note: "Why")
          is_sams = false
        }
        (_, none) => {
          revise(supervisor, row.id, it => {
            it.availability = if it.availability is :on_leave { :volunteering } else { :on_leave }
          })

          is_sams = false
        }
      }

      wait(2s)
      if not is_sams and turn_to_ring(sam, trip) != was { is_due_a_stop = true }
    }
  })
}
