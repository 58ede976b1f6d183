import test_tabs
import server/scenarios { wait }
import ./main { play }
import ./rest
import ./testing/accounts { invited, signed_in }

test "a supervisor sets the reply time, and a scheduler isn't offered that"
    with scenarios, test_tabs {
  play(() => {
    supervisor = signed_in("admin")
    tab = supervisor.open_tab("/settings")
    tab.type("Minutes", "0")
    tab.click("Save")
    expect tab.is_visible("Choose from 1 to 1,440 minutes, which is a day.")
    tab.type("Minutes", "20")
    tab.click("Save")
    expect supervisor.send(Server.reply_time.minutes()) == 20
    expect invited("sam", :scheduler).0
      .open_tab("/settings")
      .is_visible("Only a supervisor can do that.")
  })
}

test "each setting's form follows a colleague's change, and doesn't save over it unasked"
    with scenarios, test_tabs {
  play(() => {
    supervisor = signed_in("admin")
    tab = supervisor.open_tab("/settings")
    tab.type("Minutes", "20")
    _ = supervisor.send(Server.reply_time.set(Edit.of(15, 30)))
    _ = supervisor.send(Server.rest.set(Edit.of(0, 10)))
    wait(5s)
    expect tab.value("Hours") == "10" and tab.value("Minutes") == "20"
    tab.click("Save")
    expect supervisor.send(Server.reply_time.minutes()) == 30
    tab.click("Save the rest")
    expect tab.is_visible("The minimum rest has been saved.")
  })
}
