import calls { Edit }
import test_tabs { css }
import server/scenarios { becomes_true, wait }
import ./awards
import ./crew
import ./main { play }
import ./reply_time
import ./trips
import ./testing/accounts { crew_account }
import ./testing/desks { Desk, open_desk }
import ./testing/samples { tuesday_trip, volunteer }
import ./testing/steps { concerns_on, give, log_call, revise }

with scenarios, test_tabs

test "a scheduler works down the list, waits out a message and awards the trip" {
  play(() => {
    Desk { supervisor, sam, trip, .. } = open_desk()
    zed = supervisor.send(Server.crew.add(volunteer("Zed", 900, "1999-01-01")))
    revise(supervisor, zed, record => record.qualifications.clear())
    tab = sam.open_tab("/trips/{trip}")
    expect tab.texts(css(".facts dd"))
      == ["Open", "Tue 2 Mar 06:00Z", "Tue 2 Mar 14:00Z", "0 hours", "21 h"]
    expect tab.texts(css(".who > *")) == ["Ring Ann", "555 0300"]
    tab.type("Note on this call", "At a wedding")
    tab.click("Declined")
    expect tab.texts(css(".who > *")) == ["Ring Bo", "555 0200"]
      and tab.value("Note on this call") == ""
    expect tab.screen().split_text("At a wedding").size == 2  // Only the log has it.
    expect tab.is_focused("Declined")
    tab.click("Left a message")
    tab.click("Accepted")
    expect tab.is_visible("Wait until 09:15Z") and tab.is_visible("15 min left")
    expect not tab.is_visible("Award the trip")

    wait(15m + 5s)
    tab.click("Award the trip")
    tab.click("Award")
    expect tab.texts(css(".ladder a")) == ["Zed", "Ann", "Bo", "Cy"]
    expect tab.texts(css(".rank")) == ["1", "2", "3", "4"]
    expect tab.texts(css(".standing")) == [
      "Not qualified on this aircraft",
      "Declined at 09:00Z",
      "Message left at 09:00Z, and no reply by 09:15Z",
      "Accepted at 09:00Z",
    ]
    expect tab.has_text(
      css(".next-step"),
      "Of 3 more senior people, 1 declined, 1 ran out of time, and 1 couldn't be offered it.",
    )
    expect tab.texts(css(".log p")) == [
      "Awarded to Cy",
      "Cy: Accepted",
      "Bo: Message left, reply by 09:15Z",
      "Ann: Declined",
      "Trip opened",
    ]
    expect tab.texts(css(".log q")) == ["At a wedding"]
  })
}

test "a senior person who rings back goes ahead of a junior who had accepted" {
  play(() => {
    Desk { sam, ann, bo, trip, .. } = open_desk()
    log_call(sam, trip, ann, :message)
    log_call(sam, trip, bo, :accepted)
    tab = sam.open_tab("/trips/{trip}")
    tab.click("Update Ann")
    tab.click("Accepted")
    tab.click("Log it")
    expect tab.is_visible("Award it to Ann")
  })
}

test "a yes is logged even if an edit has since made them ineligible, and the award is flagged" {
  play(() => {
    Desk { supervisor, sam, ann, bo, trip, .. } = open_desk()
    log_call(sam, trip, ann, :message)
    revise(supervisor, ann, record => { record.availability = each(:on_leave, :left) })
    tab = sam.open_tab("/trips/{trip}")
    tab.click("Update Ann")
    tab.click(css("dialog label", text: "Accepted"))
    tab.click("Log it")
    expect tab.texts(css(".log p"))[0] == "Ann: Accepted" and tab.is_visible("Ring Bo")
    wait(16m)
    give(sam, trip, bo)
    expect concerns_on(sam, trip).map(concern => copy concern.crew_name) == ["Ann"]
  })
}

test "the desk is warned when a reply time would run past the report time" {
  play(() => {
    Desk { sam, ann, bo, trip, .. } = open_desk()
    wait(20h + 50m)
    tab = sam.open_tab("/trips/{trip}")
    expect tab.has_text(css(".alert"), "would run past the report time")
    log_call(sam, trip, ann, :message)
    log_call(sam, trip, bo, :accepted)
    expect becomes_true(5s, () => tab.has_text(css(".alert"), "That isn't before the report time."))
    wait(10m + 5s)
    expect tab.is_visible("This trip reached its report time with no award.")
  })
}

test "a time that's on another day says which" {
  play(() => {
    Desk { supervisor, sam, ann, bo, .. } = open_desk()
    _ = supervisor.send(Server.reply_time.set(Edit.of(15, 1440)))
    trip = sam.send(Server.trips.open(tuesday_trip("202", 15, 20)))
    log_call(sam, trip, ann, :message)
    log_call(sam, trip, bo, :accepted)
    wait(1h)
    tab = sam.open_tab("/trips/{trip}")
    expect tab.texts(css(".next-step h2")) == ["Wait until Tue 2 Mar 09:00Z"]
    expect tab.texts(css(".standing"))[..2]
      == ["Message left, and has until Tue 2 Mar 09:00Z to reply", "Accepted at 09:00Z"]
    expect tab.texts(css(".log p"))[1] == "Ann: Message left, reply by Tue 2 Mar 09:00Z"
    anns = crew_account(supervisor, ann, "ann").open_tab("/")
    expect anns.texts(css(".reason")) == ["Message left, and has until Tue 2 Mar 09:00Z to reply"]
    tab.close()
    anns.close()

    // An award's list is read against the day of the award, however long ago that was.
    wait(24h)
    sam.send(Server.awards.award(trip, bo))
    wait(48h)
    expect sam.open_tab("/trips/{trip}").texts(css(".standing")) == [
      "Message left at Mon 1 Mar 09:00Z, and no reply by 09:00Z",
      "Accepted at Mon 1 Mar 09:00Z",
    ]
  })
}

test "a long list is cut off below the next person, until it's asked for" {
  play(() => {
    Desk { supervisor, sam, trip, .. } = open_desk()
    for number in 1..=5 {
      _ = supervisor.send(Server.crew.add(volunteer("New", number, "2026-01-01")))
    }

    tab = sam.open_tab("/trips/{trip}")
    expect tab.count(css(".rank")) == 5
    tab.click("Show 3 more")
    expect tab.count(css(".rank")) == 8
  })
}

test "a trip whose crew member drops out is canceled, and opened again with a fresh list" {
  play(() => {
    Desk { sam, ann, trip, .. } = open_desk()
    give(sam, trip, ann)
    tab = sam.open_tab("/trips/{trip}")
    tab.click("Cancel trip…")
    expect tab.is_visible("Ann holds this trip. Remember to tell them.")
    tab.type("Reason", "Ann is sick")
    tab.click("Cancel the trip")
    tab.click("Open it again")
    tab.click("Open the trip")
    expect tab.is_visible("101 LHR–LIS–LHR") and tab.is_visible("Ring Ann")
    expect tab.texts(css(".facts dd"))[..3] == ["Open", "Tue 2 Mar 06:00Z", "Tue 2 Mar 14:00Z"]
  })
}

test "the list marks who is next, and shows what each place rests on" {
  play(() => {
    Desk { supervisor, sam, ann, trip, .. } = open_desk()
    _ = supervisor.send(Server.reply_time.set(Edit.of(15, 25)))
    log_call(sam, trip, ann, :declined)
    tab = sam.open_tab("/trips/{trip}")
    expect tab.texts(css(".marked a")) == ["Bo"]
      and tab.is_visible("A message gives them 25 minutes.")
    expect tab.texts(css(".person small"))
      == ["Hired 1 Jun 2001 · No. 300", "Hired 1 Jun 2010 · No. 200", "Hired 1 Jun 2019 · No. 100"]
  })
}

test "an award says who made it, and counts each reason for a skip" {
  play(() => {
    Desk { supervisor, sam, ann, bo, cy, trip } = open_desk()
    zed = supervisor.send(Server.crew.add(volunteer("Zed", 900, "2026-01-01")))
    for (id, choice) in [(ann, Choice.declined), (bo, Choice.message), (cy, Choice.declined)] {
      log_call(sam, trip, id, choice)
    }

    wait(20m)
    give(sam, trip, zed)
    expect supervisor.open_tab("/trips/{trip}").is_visible(
      "Awarded by sam on 1 Mar 2027 09:20Z. Of 3 more senior people, 2 declined and 1 ran out of time."
    )
  })
}
