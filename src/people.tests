import test_tabs { css, open_tab }
import server/scenarios { TestClient, anonymous, checkpoint }
import ./account { mailed_code, signed_in }
import ./main { play }
import ./people
import ./reset
import ./roles { Role }

// Returns someone whom the admin has invited, and their account's id.
pub fn invited(name: Str, role: Role = :crew) -> (TestClient, Text) {
  (admin, since) = (signed_in("admin"), checkpoint())
  admin.send(Server.people.invite(name, "{name}@example.com", role))
  anonymous().send(Server.reset.set_password(mailed_code(name, since), "a-password"))
  (signed_in(name), id_of(admin, name))
}

fn id_of(staff: TestClient, name: Str) -> Text {
  everyone = staff.send(Server.people.list())
  copy (everyone.first_where(it => it.email == "{name}@example.com") else panic("not listed")).id
}

test "a supervisor invites another, demotes them, and disables them" with scenarios, test_tabs {
  play(() => {
    (office, since) = (signed_in("admin").open_tab("/settings"), checkpoint())
    office.click("People")
    office.click("Invite someone")
    office.type("Their name", "ann")
    office.type("Their email", "ann@example.com")
    office.type("Their role", "supervisor")
    office.click("Invite")
    anonymous().send(Server.reset.set_password(mailed_code("ann", since), "a-password"))

    ann = signed_in("ann")
    expect ann.send(Server.people.list()).size == 2
    office.click("Change ann@example.com")
    office.click("Make scheduler")
    expect ann.send(Server.people.list()) fails e and e.kind is :forbidden
    office.click("Change ann@example.com")
    office.click("Disable")
    expect ann.send(Server.people.list()) fails e and e.kind is :signed_out
  })
}

test "a scheduler can't invite anyone, or change an account" with scenarios {
  play(() => {
    ((ann, _), _) = (invited("ann", :scheduler), invited("bo", :scheduler))
    inviting = Server.people.invite("cy", "cy@example.com", :crew)
    expect ann.send(inviting) fails e and e.kind is :forbidden
    for person in signed_in("admin").send(Server.people.list()) {
      expect ann.send(Server.people.set_disabled(person.id, true)) fails e and e.kind is :forbidden
    }
  })
}

test "a supervisor can disable another, even the first, but not themselves" with scenarios {
  play(() => {
    ((ann, ann_id), first) = (invited("ann", :supervisor), signed_in("admin"))
    ann.send(Server.people.set_disabled(id_of(ann, "admin"), true))
    expect first.send(Server.people.list()) fails e and e.kind is :signed_out
    expect ann.send(Server.people.set_disabled(ann_id, true)) fails e and e.kind is :forbidden
  })
}

test "the first supervisor gives themselves a name, but can't change their own role"
    with scenarios, test_tabs {
  play(() => {
    _ = invited("sam", :scheduler)
    office = signed_in("admin").open_tab("/people")
    office.click("Change admin@example.com")
    expect not office.is_visible("Disable") and not office.is_visible("Make scheduler")
    office.click("Rename…")
    office.type("Their name", "Vera")
    office.click("Save")
    expect office.texts(css("tbody td, tbody th")).chunks(5).map(cells => cells[..4].join("|"))
      == ["Vera|admin@example.com|Supervisor|Active", "sam|sam@example.com|Scheduler|Active"]
  })
}

test "a scheduler who isn't on the crew list can't be made a crew member" with scenarios {
  play(() => {
    (_, id) = invited("sam", :scheduler)
    expect signed_in("admin").send(Server.people.set_role(id, :crew)) fails e
      and e.message.contains("isn't for anyone on the crew list")
  })
}
