import test_tabs
import server/scenarios
import ./main { play }
import ./testing/accounts { invited, signed_in }

test "a supervisor sets the reply time, and a scheduler isn't offered that"
    with scenarios, test_tabs {
  play(() => {
    supervisor = signed_in("admin")
    tab = supervisor.open_tab("/settings")
    tab.type("Minutes", "0")
    tab.click("Save")
    expect tab.is_visible("Choose from 1 to 1,440 minutes, which is a day.")
    tab.type("Minutes", "20")
    tab.click("Save")
    expect supervisor.send(Server.reply_time.minutes()) == 20
    expect invited("sam", :scheduler).0
      .open_tab("/settings")
      .is_visible("Only a supervisor can do that.")
  })
}
