// How much of a record a save backdates. audit.tests has which awards that throws in doubt.
import test_tabs { BrowserTab, css }
import server/scenarios { TestClient, wait }
import ../share/crew_terms { Qualification }
import ./crew
import ./crew_history
import ./main { play }
import ./testing/accounts { invited }
import ./testing/desks { Desk, desk_without_ann, open_desk }
import ./testing/samples { day, volunteer }
import ./testing/steps { doubts, give, put_on_leave, revise, verdict_on }

with scenarios

const date_field = "True since (optional)"
const whole_box = "Backdate the whole record"
const nothing_changed = "This changes nothing, so there's nothing to backdate."

fn history_of(client: TestClient, id: Str) -> List<Text> {
  client.send(Server.crew_history.list(id)).map(entry => entry.changes.join(", "))
}

// Ann won the trip, and was put on leave an hour later.
fn desk_after_leave() -> Desk {
  desk = open_desk()
  give(desk.sam, desk.trip, desk.ann)
  wait(1h)
  put_on_leave(desk.supervisor, desk.ann)
  desk
}

fn type_correction(supervisor: TestClient, id: Str, hired: Str) -> BrowserTab {
  tab = supervisor.open_tab("/crew/{id}/edit")
  tab.type("Hire date", hired)
  tab.type(date_field, "2027-02-28")
  tab
}

const one_correction: List<Text> = [
  "Hire date: 1 Jun 2001 → 1 May 2001, Backdated to 28 Feb 2027",
  "Status: Volunteering → On leave",
  "Added to the crew list",
]

test "the second of two supervisors with the same correction is refused, until they tick the box"
    with test_tabs {
  play(() => {
    Desk { supervisor, sam, ann, trip, .. } = desk_after_leave()
    first = type_correction(supervisor, ann, "2001-05-01")
    second = type_correction(invited("vic", :supervisor).0, ann, "2001-05-01")
    first.click("Save")
    for _ in 0..3 {
      wait(2s)
      second.click("Save")
      expect history_of(sam, ann) == one_correction and verdict_on(sam, trip) == :in_order
    }

    expect second.has_text(css("form"), nothing_changed) and not second.is_checked(whole_box)
    second.click(whole_box)
    second.click("Save")
    expect second.texts(css(".log p"))[0] == "Whole record backdated to 28 Feb 2027"
    expect doubts(sam, trip) == ["Bo lost out"]
    second.click("Edit")
    expect not second.is_checked(whole_box)
  })
}

test "a supervisor who reloads after a slow save, and saves the date again, is refused"
    with test_tabs {
  play(() => {
    Desk { supervisor, sam, ann, trip, .. } = desk_after_leave()
    tab = type_correction(supervisor, ann, "2001-05-01")
    tab.set_network(:late_reply(20s))
    tab.click("Save")
    expect history_of(sam, ann) == one_correction and tab.address() == "/crew/{ann}/edit"
    tab.reload()
    tab.type(date_field, "2027-02-28")
    for _ in 0..2 {
      wait(2s)
      tab.click("Save")
      expect history_of(sam, ann) == one_correction and verdict_on(sam, trip) == :in_order
    }

    expect tab.has_text(css("form"), nothing_changed)
  })
}

test "a correction for someone who was added late only reaches an award with the box ticked"
    with test_tabs {
  play(() => {
    Desk { supervisor, sam, ann, trip, .. } = open_desk()
    give(sam, trip, ann)
    wait(1h)
    zed = supervisor.send(Server.crew.add(volunteer("Zed", 900, "2026-01-01")))
    tab = type_correction(supervisor, zed, "1999-01-01")
    is_ticked = each(true, false)
    if is_ticked { tab.click(whole_box) }
    tab.click("Save")
    backdated = if is_ticked { "Whole record backdated" } else { "Backdated" }
    expect history_of(sam, zed)[0]
      == "Hire date: 1 Jan 2026 → 1 Jan 1999, {backdated} to 28 Feb 2027"
    expect doubts(sam, trip) == if is_ticked { ["Zed corrected"] } else { List<Text>() }
  })
}

test "the box needs a date, and isn't on the form that adds someone" with test_tabs {
  play(() => {
    Desk { supervisor, ann, .. } = open_desk()
    tab = supervisor.open_tab("/crew/{ann}/edit")
    if each(false, true) { tab.type("Name", "Anne") }
    tab.click(whole_box)
    tab.click("Save")
    expect tab.has_text(css("form"), "Say since when the whole record has been true")
    expect history_of(supervisor, ann) == ["Added to the crew list"]
    tab.visit("/crew/new")
    expect tab.is_visible(date_field) and not tab.is_visible(whole_box)
  })
}

test "unticking a qualification and ticking it again changes nothing" with test_tabs {
  play(() => {
    Desk { supervisor, sam, ann, bo, trip, .. } = desk_without_ann()
    give(sam, trip, bo)
    wait(1h)
    valid_through = each(none, some(day("2027-06-30")))
    revise(supervisor, ann, record => {
      record.qualifications = [
        Qualification { aircraft: "A320", valid_through },
        Qualification { aircraft: "E190" },
      ]
    })

    (history, tab) = (history_of(sam, ann), supervisor.open_tab("/crew/{ann}"))
    for (has_date, is_ticked) in [(false, false), (true, false), (false, true), (true, true)] {
      expect history_of(sam, ann) == history and verdict_on(sam, trip) == :in_order
      tab.click("Edit")
      for _ in 0..2 { tab.click("A320") }
      if has_date { tab.type(date_field, "2027-02-28") }
      if is_ticked { tab.click(whole_box) }
      tab.click("Save")
      is_refused = tab.address() == "/crew/{ann}/edit"
      expect is_refused == (has_date != is_ticked)
      if is_refused { tab.click("Cancel") }
    }

    expect history_of(sam, ann)[0] == "Whole record backdated to 28 Feb 2027"
    expect verdict_on(sam, trip) == :to_review and doubts(sam, trip) == ["Ann corrected"]
  })
}
