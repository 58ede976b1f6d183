import test_tabs { css }
import server/scenarios
import ./main { play }
import ./testing/accounts { invited, signed_in }

with scenarios

test "a supervisor adds aircraft however they're typed, and removes one" with test_tabs {
  play(() => {
    tab = signed_in("admin").open_tab("/settings")
    for typed in [" e190", "A320", "a320"] {
      tab.type("Aircraft type", typed)
      tab.click("Add")
    }

    expect tab.is_visible("The A320 is already in the fleet.")
    expect tab.texts(css(".fleet strong")) == ["A320", "E190"]
    tab.click("Remove E190")
    expect tab.texts(css(".fleet strong")) == ["A320"]
  })
}

test "a scheduler can read the fleet, but not change it" {
  play(() => {
    (sam, _) = invited("sam", :scheduler)
    expect sam.send(Server.fleet.list()).is_empty()
    expect sam.send(Server.fleet.add("A320")) fails e
      and e.message == "Only a supervisor can do that."
  })
}
