import test_tabs { css }
import server/scenarios { becomes_true, checkpoint, wait }
import ./awards
import ./call_sheet
import ./concerns
import ./main { play }
import ./people
import ./roles { Role }
import ./trips
import ./testing/accounts { accept, crew_account, invited, mailed_code, signed_in }
import ./testing/desks { Desk, desk_after_award, four_waiting, open_desk }
import ./testing/samples { tuesday_trip }
import ./testing/steps { concerns_on, decide, enter, give, log_call, revise }

with scenarios

test "a crew member is invited, sees why they didn't get a trip, and questions it" with test_tabs {
  play(() => {
    Desk { supervisor, sam, ann, trip, .. } = desk_after_award()
    (office, since) = (supervisor.open_tab("/crew/{ann}"), checkpoint())
    expect office.texts(css(".state p, .reason")) == ["Awarded to Bo", "Declined at 09:00Z"]
    office.click("Invite to sign in")
    office.type("Their email", "ann@example.com")
    office.click("Send the invitation")
    accept(mailed_code("ann", since))

    tab = signed_in("ann").open_tab("/")
    expect tab.texts(css("nav a")) == ["Your calls"]
    expect tab.texts(css(".facts dd")) == ["Ann, Captain", "1 Jun 2001", "Volunteering", "A320"]
    expect tab.texts(css(".state p, .state small"))
      == ["Awarded to Bo", "Declined at 09:00Z", "sam logged on Mon 1 Mar 09:00Z: Declined"]
    tab.click("Question 101")
    tab.type("What happened?", "Nobody rang me")
    tab.click("Send for review")
    expect tab.is_visible("Waiting for a supervisor") and not tab.is_visible("Question 101")
    decide(supervisor, concerns_on(sam, trip)[0], :passed_over)
    expect becomes_true(5s, () => tab.is_visible("Passed over"))
    office.reload()
    expect office.is_visible("Review: Passed over")
  })
}

test "a crew member sees the trips that they hold or are being rung for, and no others"
    with test_tabs {
  play(() => {
    Desk { supervisor, sam, ann, bo, .. } = desk_after_award()
    give(sam, sam.send(Server.trips.open(tuesday_trip("202", 15, 17))), ann)
    open = sam.send(Server.trips.open(tuesday_trip("303", 16, 20)))
    log_call(sam, open, bo, :message)
    tab = crew_account(supervisor, bo, "bo").open_tab("/")
    expect tab.texts(css(".trip-number")) == ["303", "101"]
    expect tab.texts(css(".state p")) == ["Still open", "Awarded to you"]
    expect tab.texts(css(".reason"))[0] == "Message left, and has until 09:15Z to reply"
    expect not tab.is_visible("Question 101") and not tab.is_visible("Question 303")
  })
}

test "on a phone, trips are above a long roster, and time away can be added without scrolling"
    with test_tabs {
  play(() => {
    Desk { supervisor, ann, .. } = four_waiting().desk
    for minute in 10..30 {
      _ = enter(supervisor, ann, :duty, "Fri 06:{minute}", "Fri 14:00")
    }

    tab = crew_account(supervisor, ann, "ann").open_tab("/")
    tab.resize(375, 667)
    (button, trips) = (tab.bounding_box("Add time away"), tab.bounding_box(css(".strips")))
    end_of_screen = tab.bounding_box(css("header nav")).y
    expect 0.0 < button.y and button.y + button.height < end_of_screen <= 667.0
    expect trips.y < end_of_screen and trips.y + trips.height < tab.bounding_box(css("#roster")).y
  })
}

test "why someone couldn't be offered a trip begins with Skipped, on their page and their record"
    with test_tabs {
  play(() => {
    Desk { supervisor, sam, ann, .. } = four_waiting().desk
    log_call(sam, sam.send(Server.trips.open(tuesday_trip("12", 1, 5))), ann, :message)
    revise(supervisor, ann, record => { record.availability = :on_leave })
    for tab in [crew_account(supervisor, ann, "ann").open_tab("/"), sam.open_tab("/crew/{ann}")] {
      expect tab.texts(css(".state > p, .reason")) == [
        "Awarded to Cy",
        "Skipped: Duty from Thu 4 Mar 10:00Z to Thu 4 Mar 18:00Z",
        "Awarded to Cy",
        "Skipped: Duty from Tue 2 Mar 10:00Z to Tue 2 Mar 18:00Z",
        "Still open",
        "Skipped: On leave",
      ]
    }
  })
}

test "a crew member can't read or act as anyone else, or work the desk" {
  play(() => {
    Desk { supervisor, ann, cy, trip, .. } = desk_after_award()
    for outsider in [crew_account(supervisor, cy, "cy"), invited("stranger").0] {
      expect outsider.send(Server.own_calls.get(ann)) fails e and e.kind is :forbidden
      expect outsider.send(Server.concerns.complain(trip, ann, "Why?")) fails e
        and e.kind is :forbidden
      expect outsider.send(Server.concerns.complain(trip, cy, "Why?")) fails _
      expect outsider.send(Server.call_sheet.get(trip)) fails e and e.kind is :forbidden
      expect outsider.send(Server.awards.award(trip, cy)) fails e and e.kind is :forbidden
    }
  })
}

test "an address that already has an account can't be tied to a crew member" {
  play(() => {
    Desk { supervisor, ann, .. } = open_desk()
    expect supervisor.send(Server.people.invite_crew(ann, "sam@example.com")) fails e
      and e.message.contains("already has an account")
  })
}

test "an address that was invited as crew by mistake, and then to the desk, can't become them" {
  play(() => {
    Desk { supervisor, ann, .. } = open_desk()
    supervisor.send(Server.people.invite_crew(ann, "xavier@example.com"))
    (_, id) = invited("xavier", :scheduler)
    expect supervisor.send(Server.people.set_role(id, :crew)) fails e
      and e.message.contains("isn't for anyone on the crew list")
  })
}

test "an account has just what its latest invitation gave it" {
  play(() => {
    Desk { supervisor, ann, bo, .. } = open_desk()
    invitations: List<(Text, Role, Text?)> = [
      ("Ann", :crew, ann),
      ("Bo", :crew, bo),
      ("Xavier", :scheduler, none),
      ("Yara", :supervisor, none),
    ]

    for _ in 0..2 {
      (name, role, crew_id) = invitations[each(0..invitations.size)]
      match crew_id {
        some(id) => supervisor.send(Server.people.invite_crew(id, "x@example.com"))
        none => supervisor.send(Server.people.invite(name, "x@example.com", role))
      }

      listed = supervisor.send(Server.people.list()).filter(it => it.email == "x@example.com")
      expect listed.map(it => (copy it.name, it.role, it.is_on_crew_list))
        == [(name, role, crew_id is not none)]
    }
  })
}

test "a trip stays among someone's calls for 60 days after it ends" {
  play(() => {
    Desk { ann, .. } = desk_after_award()
    wait(24h * 61)
    expect signed_in("sam").send(Server.own_calls.get(ann)).trips.size == 1
    wait(6h)
    expect signed_in("sam").send(Server.own_calls.get(ann)).trips.is_empty()
  })
}
