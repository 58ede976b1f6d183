// Scenes run the real main on a simulated network, disk and clock.
import test_tabs { css, open_tab }
import server/scenarios
import ./testing/accounts { invited, sign_in_by_form, signed_in }  // stet eval has these too.

// Starts the server and runs a scene.
pub fn play(scene: fn()) {
  settings: [Str] = [
    "ADMIN_EMAIL=admin@example.com",
    "ADMIN_PASSWORD=a-password",
    "SMTP={scenarios.mail_relay_address("smtp")}",
    "MAIL_FROM=app@example.com",
    "SITE_URL=https://app.example",
  ]

  scenarios.run(main, settings: settings, scene)
}

test "README.md's example goes from an empty server to a first award" with scenarios, test_tabs {
  play(() => {
    tab = open_tab("/")
    sign_in_by_form(tab, "admin", "a-password")
    tab.click("Settings")
    tab.type("Aircraft type", "A320")
    tab.click("Add")

    tab.click("Crew")
    tab.click("Paste a list")
    rows = """
      Ann\t300\tCaptain\t2001-06-01\t555 0300\tA320
      Bo\t200\tCaptain\t2010-06-01\t555 0200\tA320
      """
    tab.type("Rows", rows)
    tab.click("Add them all")

    tab.click("Desk")
    tab.click("Open a trip")
    tab.type("Trip number", "10")
    tab.type("Route", "LHR-LIS")
    tab.type("Position", "captain")
    tab.type("Aircraft", "A320")
    for (what, at) in [("Report", "06:00"), ("Release", "14:00")] {
      tab.type("{what} date", "2027-03-02")
      tab.type("{what} time (UTC)", at)
    }

    tab.click("Open the trip")
    expect tab.is_visible("Ring Ann")
    tab.click("Declined")
    expect tab.is_visible("Ring Bo")
    for button in ["Accepted", "Award the trip", "Award"] { tab.click(button) }
    expect tab.texts(css(".who h2")) == ["Bo"] and tab.is_visible("In proper order")
    expect tab.texts(css(".standing")) == ["Declined at 09:00Z", "Accepted at 09:00Z"]
  })
}
