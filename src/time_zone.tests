import test_tabs
import time
import server/scenarios
import ../share/custody { day }
import ./cast { signed_in }
import ./main { play }

test "today is the date in the group's time zone" {
  now = time.parse("2027-03-01T03:00:00Z") else never
  expect State {}.today(now) == day(3, 1)
  expect State { time_zone: "America/Chicago" }.today(now) == day(2, 28)
}

test "a leader chooses the time zone, which has to be a real one" with scenarios, test_tabs {
  play(() => {
    admin = signed_in("admin")
    tab = admin.open_tab("/group")
    tab.type("Time zone", "new york")
    tab.click("America/New_York")
    tab.click("Save time zone")
    expect admin.send(
      Server.time_zone.choose(Edit.of(some("America/New_York"), some("Mars/Olympus")))
    ) fails e and e.message == "Choose a time zone from the list."
    expect admin.send(Server.time_zone.current()) == "America/New_York"
  })
}
