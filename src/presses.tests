// A press on the "Ring" card is only logged for someone whom the scheduler knew to be on it.
import test_tabs { BrowserTab, css }
import server/scenarios { becomes_true, wait }
import ../share/call_terms { Entry }
import ./calling { Desk, log_call, open_desk }
import ./main { play }

with scenarios, test_tabs

fn await_card(tab: BrowserTab, heading: Str) {
  expect becomes_true(5s, () => tab.is_visible(heading))
  wait(2s)
}

fn last_logged(tab: BrowserTab) -> Text { copy tab.texts(css(".log p"))[0] }

fn update(tab: BrowserTab, name: Str, entry: Entry) {
  tab.click("Update {name}")
  tab.click(css("dialog label", text: entry.label))
  tab.type("Note", "Why")
  tab.click("Log it")
}

test "a press is stopped once if a colleague's entries took the card through an award and on" {
  play(() => {
    Desk { supervisor, sam, ann, trip, .. } = open_desk()
    tab = sam.open_tab("/trips/{trip}")
    log_call(supervisor, trip, ann, :accepted)
    await_card(tab, "Award it to Ann")
    log_call(supervisor, trip, ann, :declined)
    await_card(tab, "Ring Bo")
    button = each(Entry.declined, Entry.accepted, Entry.message).label
    tab.click(button)
    expect last_logged(tab) == "Ann: Declined" and tab.has_text(css("body"), "changed")
    wait(2s)
    tab.click(button)
    expect last_logged(tab).starts_with("Bo: ")
  })
}

test "a scheduler who works alone logs each refusal with one press" {
  play(() => {
    Desk { sam, trip, .. } = open_desk()
    tab = sam.open_tab("/trips/{trip}")
    for name in ["Ann", "Bo"] {
      tab.click("Declined")
      expect last_logged(tab) == "{name}: Declined"
    }
  })
}

test "a scheduler's own update doesn't stop their next press" {
  play(() => {
    Desk { sam, trip, .. } = open_desk()
    tab = sam.open_tab("/trips/{trip}")
    tab.click("Accepted")
    update(tab, "Ann", :declined)
    await_card(tab, "Ring Bo")
    tab.click("Declined")
    expect last_logged(tab) == "Bo: Declined"
    update(tab, "Ann", :reset)
    await_card(tab, "Ring Ann")
    tab.click("Declined")
    expect last_logged(tab) == "Ann: Declined"
  })
}

test "nor do their own entries from another screen" {
  play(() => {
    Desk { sam, ann, trip, .. } = open_desk()
    tab = sam.open_tab("/trips/{trip}")
    if each(false, true) {
      log_call(sam, trip, ann, :accepted)
      await_card(tab, "Award it to Ann")
    }

    log_call(sam, trip, ann, :declined)
    await_card(tab, "Ring Bo")
    tab.click("Declined")
    expect last_logged(tab) == "Bo: Declined"
  })
}

test "a press that a colleague's entries overtake is refused, and pressing again goes through" {
  play(() => {
    Desk { supervisor, sam, ann, trip, .. } = open_desk()
    tab = sam.open_tab("/trips/{trip}")
    tab.set_network(:late_request(1s))
    tab.click("Declined")

    // The page hears of them before the refusal, or after it.
    wait(each(0s, 950ms))
    for entry in [Entry.accepted, Entry.declined] { log_call(supervisor, trip, ann, entry) }
    wait(3s)
    expect last_logged(tab) == "Ann: Declined"
      and tab.has_text(css("body"), "Someone else has just")
    tab.click("Declined")
    expect last_logged(tab) == "Bo: Declined"
  })
}
