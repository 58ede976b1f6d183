import test_tabs { open_tab }
import server/scenarios { anonymous, checkpoint, wait }
import ./main { play }
import ./people
import ./testing/accounts { invited, sign_in_by_form, signed_in }

test "signing in takes the right password, which its owner can change" with scenarios, test_tabs {
  play(() => {
    (_, tab) = (invited("ann"), open_tab("/"))
    sign_in_by_form(tab, "ann", "a-wrong-one")
    expect tab.is_visible("Those details don't match an account.")
    sign_in_by_form(tab, "ann", "a-password")
    tab.visit("/account")
    tab.type("Current password", "a-password")
    tab.type("New password", "another-password")
    tab.click("Change password")
    expect tab.is_visible("Your password has been changed.")
  })
}

test "a stranger who asks to join is refused, with or without a code, and isn't mailed"
    with scenarios {
  play(() => {
    (admin, since) = (signed_in("admin"), checkpoint())
    codes: List<Text?> = [none, "123456"]
    for code in codes {
      expect anonymous()
          .send(Server.account.join("Bo", "bo@example.com", "a-password", code)) fails e
        and e.kind is :forbidden
        and e.message == "You need an invitation to join."
    }

    wait(1m)
    expect since.outgoing_calls("MAIL").is_empty()
    expect admin.send(Server.people.list()).map(it => copy it.email) == ["admin@example.com"]
    expect anonymous().send(Server.account.sign_in("bo@example.com", "a-password")) fails _
  })
}
