import random
import tasks
import test_tabs { css }
import server/scenarios { TestClient, anonymous, checkpoint, kill, start, wait }
import ./account
import ./main { play }
import ./people
import ./reset
import ./roles { Role }
import ./testing/accounts {
  accept, id_of, invited, mailed_code, send_crew_invitation, send_invitation, signed_in,
}
import ./testing/desks { Desk, open_desk }

test "a supervisor invites another, demotes them, and disables them" with scenarios, test_tabs {
  play(() => {
    (office, since) = (signed_in("admin").open_tab("/settings"), checkpoint())
    office.click("People")
    office.click("Invite someone")
    office.type("Their name", "ann")
    office.type("Their email", "ann@example.com")
    office.type("Their role", "supervisor")
    office.click("Invite")
    accept(mailed_code("ann", since))

    ann = signed_in("ann")
    expect ann.send(Server.people.list()).size == 2
    office.click("Change ann@example.com")
    office.click("Make scheduler")
    expect ann.send(Server.people.list()) fails e and e.kind is :forbidden
    office.click("Change ann@example.com")
    office.click("Disable")
    expect ann.send(Server.people.list()) fails e and e.kind is :signed_out
  })
}

test "a scheduler can't invite anyone, or change an account" with scenarios {
  play(() => {
    ((ann, _), _) = (invited("ann", :scheduler), invited("bo", :scheduler))
    inviting = Server.people.invite("cy", "cy@example.com", :crew)
    expect ann.send(inviting) fails e and e.kind is :forbidden
    for person in signed_in("admin").send(Server.people.list()) {
      expect ann.send(Server.people.set_disabled(person.id, true)) fails e and e.kind is :forbidden
    }
  })
}

test "a supervisor can disable another, even the first, but not themselves" with scenarios {
  play(() => {
    ((ann, ann_id), first) = (invited("ann", :supervisor), signed_in("admin"))
    ann.send(Server.people.set_disabled(id_of(ann, "admin"), true))
    expect first.send(Server.people.list()) fails e and e.kind is :signed_out
    expect ann.send(Server.people.set_disabled(ann_id, true)) fails e and e.kind is :forbidden
  })
}

test "the first supervisor gives themselves a name, but can't change their own role"
    with scenarios, test_tabs {
  play(() => {
    _ = invited("sam", :scheduler)
    office = signed_in("admin").open_tab("/people")
    office.click("Change admin@example.com")
    expect not office.is_visible("Disable") and not office.is_visible("Make scheduler")
    office.click("Rename…")
    office.type("Their name", "Vera")
    office.click("Save")
    expect office.texts(css("tbody td, tbody th")).chunks(5).map(cells => cells[..4].join("|"))
      == ["Vera|admin@example.com|Supervisor|Active", "sam|sam@example.com|Scheduler|Active"]
  })
}

test "a scheduler who isn't on the crew list can't be made a crew member" with scenarios {
  play(() => {
    (_, id) = invited("sam", :scheduler)
    expect signed_in("admin").send(Server.people.set_role(id, :crew)) fails e
      and e.message.contains("isn't for anyone on the crew list")
  })
}

fn still_invited(staff: TestClient) -> List<Text> {
  staff.send(Server.people.list()).filter(it => it.is_invited).map(it => copy it.email).sorted()
}

fn set_supervising(staff: TestClient, id: Str, is_supervising: Bool, by_role: Bool) {
  if by_role {
    staff.send(Server.people.set_role(id, if is_supervising { :supervisor } else { :scheduler }))
  } else {
    staff.send(Server.people.set_disabled(id, not is_supervising))
  }
}

test "a supervisor's invitations go when they're disabled or demoted, and don't come back"
    with scenarios {
  play(() => {
    Desk { supervisor: first, ann, .. } = open_desk()
    ((second, second_id), by_role) = (invited("vic", :supervisor), each(false, true))
    codes = [
      send_invitation(second, "spare", :supervisor),
      send_crew_invitation(second, "ann", ann),
    ]
    firsts_code = send_invitation(first, "third", :scheduler)

    for is_supervising in [false, true] {
      set_supervising(first, second_id, is_supervising, by_role)
      expect still_invited(first) == ["third@example.com"]
      for code in codes { expect accept(code) fails _ }

      wait(11m)  // so that the limit on reset mails isn't what stops these
      since = checkpoint()
      for name in ["spare", "ann"] {
        anonymous().send(Server.reset.send_link("{name}@example.com"))
      }

      wait(1m)
      expect since.outgoing_calls("MAIL").is_empty()
    }

    accept(firsts_code)
    accept(send_invitation(first, "spare", :scheduler))
    accept(send_crew_invitation(first, "ann", ann))
    expect signed_in("spare").send(Server.account.me()).role is :scheduler
    expect signed_in("ann").send(Server.account.me()).role is :crew
  })
}

test "disabling an invitation doesn't keep it, or its sender, from being removed" with scenarios {
  play(() => {
    ((second, second_id), first) = (invited("vic", :supervisor), signed_in("admin"))
    _ = send_invitation(second, "spare", :supervisor)
    second.send(Server.people.set_disabled(id_of(second, "spare"), true))
    set_supervising(first, second_id, false, by_role: each(false, true))
    expect first.send(Server.people.list()).size == 2
  })
}

test "an invitation belongs to whoever sent it last" with scenarios {
  play(() => {
    ((second, second_id), first) = (invited("vic", :supervisor), signed_in("admin"))
    role = each(Role.scheduler, Role.supervisor)
    _ = send_invitation(second, "kept", role)
    code = send_invitation(first, "kept", role)
    _ = send_invitation(first, "lost", role)
    _ = send_invitation(second, "lost", role)
    first.send(Server.people.set_disabled(second_id, true))
    expect still_invited(first) == ["kept@example.com"]
    accept(code)
    expect signed_in("kept").send(Server.account.me()).role == role
  })
}

// The first sender is the admin, who removes and restores the others.
const senders: [Str; 3] = ["admin", "vic", "wes"]

data Sender { id: Text, client: TestClient, is_disabled: Bool = false, is_demoted: Bool = false }
data Guest { name: Text, sender: Int, code: Text, has_accepted: Bool = false }

test "whatever the supervisors do, just the invitations of those who stayed can be used" (seed: Int)
    with scenarios {
  set_time_limit(3m)
  play(() => {
    Desk { supervisor: admin, ann, .. } = open_desk()
    for name in senders[1..] { _ = invited(name, :supervisor) }
    var desk = senders.map(name => Sender { id: id_of(admin, name), client: signed_in(name) })
    var dice = random.new(seed), guests = List<Guest>(), dead_codes = List<Text>()
    for _ in 0..30 {
      (name, by, other) = (copy "guest{dice.below(5)}", dice.below(3), 1 + dice.below(2))
      at = guests.find_where(it => it.name == name)
      is_pending = at is some(i) and not guests[i].has_accepted
      match dice.below(12) {
        0..=5
            if (at is none or is_pending) and not (desk[by].is_disabled or desk[by].is_demoted) => {
          code = match Role.all[dice.below(3)] {
            :crew => send_crew_invitation(desk[by].client, name, ann)
            role => send_invitation(desk[by].client, name, role)
          }

          if at is some(i) { dead_codes.push(guests.remove(i).code) }
          guests.push(Guest { name, sender: by, code })
        }
        6 if is_pending => {
          edit guest = guests[at else never]
          accept(guest.code)
          guest.has_accepted = true
        }
        7 if is_pending => {
          admin.send(Server.people.withdraw(id_of(admin, name)))
          dead_codes.push(guests.remove(at else never).code)
        }
        8..=9 => {
          edit sender = desk[other]
          sender.is_disabled = dice.below(2) == 0
          set_supervising(admin, sender.id, not sender.is_disabled, by_role: false)
          if not sender.is_disabled { sender.client = signed_in(senders[other]) }
        }
        10 => {
          edit sender = desk[other]
          sender.is_demoted = dice.below(2) == 0
          set_supervising(admin, sender.id, not sender.is_demoted, by_role: true)
        }
        11 => {
          kill()
          start([])
        }
        else => {}
      }

      for i in reverse 0..guests.size {
        sender = desk[guests[i].sender]
        if not guests[i].has_accepted and (sender.is_disabled or sender.is_demoted) {
          dead_codes.push(guests.remove(i).code)
        }
      }

      listed = admin.send(Server.people.list()).filter(it => it.email.starts_with("guest"))
      expect listed.map(it => (copy it.email, it.is_invited)).sorted()
        == guests.map(it => ("{it.name}@example.com", not it.has_accepted)).sorted()
    }

    for code in dead_codes { expect accept(code) fails _ }
    for guest in guests {
      if not guest.has_accepted { accept(guest.code) }
      _ = signed_in(guest.name).send(Server.account.me())
    }
  })
}

test "an invitation that's sent or used as its sender is removed doesn't stay open" with scenarios {
  play(() => {
    ((vic, vic_id), admin) = (invited("vic", :supervisor), signed_in("admin"))
    code = send_invitation(vic, "early", :supervisor)
    simulate(only: [], () => {
      [removal, _, acceptance] = tasks.map_index(3, i => match i {
        0 => admin.post_call(Server.people.set_disabled(vic_id, true))
        1 => vic.post_call(Server.people.invite("late", "late@example.com", :supervisor))
        else => anonymous().post_call(Server.reset.set_password(code, "a-password"))
      }) else never

      expect removal.status() == 200 and still_invited(admin).is_empty()
      expect admin.send(Server.people.list()).any(it => it.email == "early@example.com")
        == (acceptance.status() == 200)
    })
  })
}
