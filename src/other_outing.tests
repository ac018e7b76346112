// A plan's day is still shared, but now for the other kind of outing.
import test_tabs { css }
import server/scenarios
import ../share/custody { away, day }
import ./cast { counts }
import ./lost_days { playdate_of_nia_and_cy }
import ./main { play }
import ./plans { plans_of }

test "the warning names the kind of outing, and a proposal is told to call that plan off first"
    with scenarios, test_tabs {
  play(() => {
    (nia, cy) = playdate_of_nia_and_cy()
    for one in [copy nia, copy cy] { one.add_exception(away(day(3, 6), day(3, 6))) }
    expect counts(nia)[0] == "Cy 54"
    for (one, other) in [(copy nia, "Cy"), (copy cy, "Nia")] {
      expect one.open_tab("/plans").texts(css(".alert"))
        == ["One of you has made a change, and this day is no longer shared for a playdate."]
      expect one.open_tab("/calendar").texts(css(".alert"))
        == ["Sat, Mar 6 is no longer shared for a playdate: Playdate with {other}"]
    }

    tab = nia.open_tab("/parents/{cy.id}")
    tab.click("Sat, Mar 6: Adult company")
    tab.click("Propose this date")
    expect tab.has_text(css("dialog"), "Call off the playdate first")
    tab.click("Cancel")
    tab.click("Call off Sat, Mar 6 with Cy")
    tab.click("Call it off")
    tab.click("Sat, Mar 6: Adult company")
    tab.click("Propose this date")
    expect plans_of(cy).map(plan => (plan.meeting.day.outing, plan.status))
      == [(:company, :proposed)]
  })
}
