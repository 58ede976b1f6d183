import test_tabs { css, open_tab }
import server/scenarios { TestClient, anonymous, checkpoint, wait }
import ./account { mailed_code, signed_in }
import ./calling { Desk, open_desk }
import ./main { play }
import ./people
import ./reset
import ./roles { Role }

// Returns someone whom the admin has invited, and their account's id.
pub fn invited(name: Str, role: Role = :crew) -> (TestClient, Text) {
  (admin, since) = (signed_in("admin"), checkpoint())
  admin.send(Server.people.invite(name, "{name}@example.com", role))
  anonymous().send(Server.reset.set_password(mailed_code(name, since), "a-password"))
  (signed_in(name), id_of(admin, name))
}

pub fn id_of(staff: TestClient, name: Str) -> Text {
  everyone = staff.send(Server.people.list())
  copy (everyone.first_where(it => it.email == "{name}@example.com") else panic("not listed")).id
}

test "a supervisor invites another, demotes them, and disables them" with scenarios, test_tabs {
  play(() => {
    (office, since) = (signed_in("admin").open_tab("/settings"), checkpoint())
    office.click("People")
    office.click("Invite someone")
    office.type("Their name", "ann")
    office.type("Their email", "ann@example.com")
    office.type("Their role", "supervisor")
    office.click("Invite")
    anonymous().send(Server.reset.set_password(mailed_code("ann", since), "a-password"))

    ann = signed_in("ann")
    expect ann.send(Server.people.list()).size == 2
    office.click("Change ann@example.com")
    office.click("Make scheduler")
    expect ann.send(Server.people.list()) fails e and e.kind is :forbidden
    office.click("Change ann@example.com")
    office.click("Disable")
    expect ann.send(Server.people.list()) fails e and e.kind is :signed_out
  })
}

test "a scheduler can't invite anyone, or change an account" with scenarios {
  play(() => {
    ((ann, _), _) = (invited("ann", :scheduler), invited("bo", :scheduler))
    inviting = Server.people.invite("cy", "cy@example.com", :crew)
    expect ann.send(inviting) fails e and e.kind is :forbidden
    for person in signed_in("admin").send(Server.people.list()) {
      expect ann.send(Server.people.set_disabled(person.id, true)) fails e and e.kind is :forbidden
    }
  })
}

test "a supervisor can disable another, even the first, but not themselves" with scenarios {
  play(() => {
    ((ann, ann_id), first) = (invited("ann", :supervisor), signed_in("admin"))
    ann.send(Server.people.set_disabled(id_of(ann, "admin"), true))
    expect first.send(Server.people.list()) fails e and e.kind is :signed_out
    expect ann.send(Server.people.set_disabled(ann_id, true)) fails e and e.kind is :forbidden
  })
}

test "the first supervisor gives themselves a name, but can't change their own role"
    with scenarios, test_tabs {
  play(() => {
    _ = invited("sam", :scheduler)
    office = signed_in("admin").open_tab("/people")
    office.click("Change admin@example.com")
    expect not office.is_visible("Disable") and not office.is_visible("Make scheduler")
    office.click("Rename…")
    office.type("Their name", "Vera")
    office.click("Save")
    expect office.texts(css("tbody td, tbody th")).chunks(5).map(cells => cells[..4].join("|"))
      == ["Vera|admin@example.com|Supervisor|Active", "sam|sam@example.com|Scheduler|Active"]
  })
}

test "a scheduler who isn't on the crew list can't be made a crew member" with scenarios {
  play(() => {
    (_, id) = invited("sam", :scheduler)
    expect signed_in("admin").send(Server.people.set_role(id, :crew)) fails e
      and e.message.contains("isn't for anyone on the crew list")
  })
}

// Returns the code in the link that they're mailed.
fn send_invitation(sender: TestClient, name: Str, role: Role) -> Text {
  since = checkpoint()
  sender.send(Server.people.invite(name, "{name}@example.com", role))
  mailed_code(name, since)
}

fn send_crew_invitation(sender: TestClient, name: Str, crew_id: Str) -> Text {
  since = checkpoint()
  sender.send(Server.people.invite_crew(crew_id, "{name}@example.com"))
  mailed_code(name, since)
}

fn accept(code: Str) {
  anonymous().send(Server.reset.set_password(code, "a-password"))
}

fn still_invited(staff: TestClient) -> List<Text> {
  staff.send(Server.people.list()).filter(it => it.is_invited).map(it => copy it.email).sorted()
}

fn set_supervising(staff: TestClient, id: Str, is_supervising: Bool, by_role: Bool) {
  if by_role {
    staff.send(Server.people.set_role(id, if is_supervising { :supervisor } else { :scheduler }))
  } else {
    staff.send(Server.people.set_disabled(id, not is_supervising))
  }
}

test "a supervisor's invitations go when they're disabled or demoted, and don't come back"
    with scenarios {
  play(() => {
    Desk { supervisor: first, ann, .. } = open_desk()
    ((second, second_id), by_role) = (invited("vic", :supervisor), each(false, true))
    codes = [
      send_invitation(second, "spare", :supervisor),
      send_crew_invitation(second, "ann", ann),
    ]
    firsts_code = send_invitation(first, "third", :scheduler)

    for is_supervising in [false, true] {
      set_supervising(first, second_id, is_supervising, by_role)
      expect still_invited(first) == ["third@example.com"]
      for code in codes { expect accept(code) fails _ }

      wait(11m)  // so that the limit on reset mails isn't what stops these
      since = checkpoint()
      for name in ["spare", "ann"] {
        anonymous().send(Server.reset.send_link("{name}@example.com"))
      }

      wait(1m)
      expect since.outgoing_calls("MAIL").is_empty()
    }

    accept(firsts_code)
    accept(send_invitation(first, "spare", :scheduler))
    accept(send_crew_invitation(first, "ann", ann))
    expect signed_in("spare").send(Server.account.me()).role is :scheduler
    expect signed_in("ann").send(Server.account.me()).role is :crew
  })
}

test "an invitation belongs to whoever sent it last" with scenarios {
  play(() => {
    ((second, second_id), first) = (invited("vic", :supervisor), signed_in("admin"))
    role = each(Role.scheduler, Role.supervisor)
    _ = send_invitation(second, "kept", role)
    code = send_invitation(first, "kept", role)
    _ = send_invitation(first, "lost", role)
    _ = send_invitation(second, "lost", role)
    first.send(Server.people.set_disabled(second_id, true))
    expect still_invited(first) == ["kept@example.com"]
    accept(code)
    expect signed_in("kept").send(Server.account.me()).role == role
  })
}
