// Scenes in which a usual week or a mark takes away the day of a plan.
import test_tabs { BrowserTab, css }
import server/scenarios { becomes_true, checkpoint, move_clock, wait }
import ../share/custody { away, day }
import ../share/meeting_days { any_day, available, busy, week_of }
import ./cast { connect, nia_bo_and_cy, refusal, TestParent }
import ./main { play }
import ./notices { notices_to }
import ./plans { plans_of, proposed }

// They have an accepted plan for Saturday, March 6, and he has proposed the 7th.
fn nia_and_cy() -> (TestParent, TestParent) {
  (nia, _, cy) = nia_bo_and_cy()
  connect(nia, cy)
  cy.send(Server.plans.accept(proposed(nia, cy, day(3, 6))))
  _ = proposed(cy, nia, day(3, 7))
  (nia, cy)
}

// The days in March whose plans the question names.
fn named_days(tab: BrowserTab) -> List<Int> {
  question = tab.texts(css("dialog.confirm")).join("")
  day(3, 1)
    .through(day(3, 31))
    .map(date => Int(date.day))
    .filter(date => question.contains("Mar {date}: Playdate with Cy"))
}

fn warnings(one: TestParent) -> Int { one.open_tab("/plans").count(css(".card .alert")) }

fn fill_in_mark(tab: BrowserTab, first: Str, last: Str) {
  tab.click("Add a mark")
  tab.type("First day", "2027-{first}")
  tab.type("Last day", "2027-{last}")
}

test "a mark names the plans that it affects first, and they stay with a warning"
    with scenarios, test_tabs {
  play(() => {
    (nia, cy) = nia_and_cy()
    wait(10s)
    (since, tab) = (checkpoint(), nia.open_tab("/calendar"))
    fill_in_mark(tab, "03-06", "03-07")
    tab.click("Save mark")
    expect named_days(tab) == [6, 7]
    tab.click(css("dialog.confirm button", text: "Cancel"))
    expect nia.schedule().marks.is_empty() and tab.value("Last day") == "2027-03-07"

    tab.click("Save mark")
    tab.click("Save anyway")
    expect nia.schedule().marks == [busy(day(3, 6), day(3, 7))]
    expect plans_of(nia).map(plan => plan.status) == [:accepted, :proposed]
    expect warnings(nia) == 2 and warnings(cy) == 2
    expect notices_to("nia", since).is_empty()
    expect notices_to("cy", since) == ["A change affects one of your plans."]
    expect refusal(() => nia.send(Server.plans.accept(plans_of(nia)[1].id)))
      .starts_with("That isn't one of your shared days for a playdate.")

    tab.click("Remove the mark for Sat, Mar 6 – Sun, Mar 7")
    expect warnings(nia) == 0 and warnings(cy) == 0
    tab.visit("/plans")
    tab.click("Accept Sun, Mar 7 with Cy")
    expect plans_of(cy).map(plan => plan.status) == [:accepted, :accepted]
  })
}

test "a usual week names just the open plans whose day it takes away" with scenarios, test_tabs {
  play(() => {
    (nia, cy) = nia_and_cy()
    nia.send(Server.plans.decline(proposed(cy, nia, day(3, 20))))
    _ = proposed(nia, cy, day(4, 3))
    _ = proposed(nia, cy, day(4, 17))
    nia.add_mark(available(day(4, 3), day(4, 3)))
    cy.add_exception(away(day(4, 17), day(4, 17)))

    tab = nia.open_tab("/calendar/week")
    tab.click("Playdates on Saturday")
    tab.click("Adult company on Sunday")
    tab.click("Save usual week")
    expect named_days(tab) == [6] and tab.is_visible("This affects 1 plan")
    tab.press("escape")
    expect nia.schedule().usual_week == any_day

    tab.click("Save usual week")
    tab.click("Save anyway")
    expect nia.schedule().usual_week == week_of(playdates: "xxxxx-x", company: "xxxxxx-")
  })
}

test "shortening or removing the available dates that a plan relies on asks first"
    with scenarios, test_tabs {
  play(() => {
    (nia, _) = nia_and_cy()
    nia.add_mark(available(day(3, 6), day(3, 7)))
    nia.set_usual_week(week_of(playdates: "xxxxx--", company: "xxxxxxx"))
    tab = nia.open_tab("/calendar")
    tab.click("Remove the mark for Sat, Mar 6 – Sun, Mar 7")
    expect named_days(tab) == [6, 7]
    tab.click("Cancel")

    tab.click("Change the mark for Sat, Mar 6 – Sun, Mar 7")
    tab.type("Last day", "2027-03-06")
    tab.click("Save mark")
    expect named_days(tab) == [7]
    tab.click("Save anyway")

    tab.click("Remove the mark for Sat, Mar 6")
    expect named_days(tab) == [6]
    tab.click("Save anyway")
    expect nia.schedule().marks.is_empty()
  })
}

test "a mark that will be refused doesn't ask, but one over a mark that's past does"
    with scenarios, test_tabs {
  play(() => {
    (nia, _) = nia_and_cy()
    nia.add_mark(busy(day(3, 1), day(3, 2)))
    tab = nia.open_tab("/calendar")
    fill_in_mark(tab, "03-02", "03-06")
    tab.click("Save mark")
    expect named_days(tab).is_empty() and tab.has_text(css("dialog"), "Another mark already covers")

    move_clock(48h)
    tab.click("Save mark")
    expect named_days(tab) == [6]
  })
}

test "a proposal that came after the form was opened is named too" with scenarios, test_tabs {
  play(() => {
    (nia, cy) = nia_and_cy()
    tab = nia.open_tab("/calendar")
    fill_in_mark(tab, "03-20", "03-21")
    _ = proposed(cy, nia, day(3, 20))
    tab.click("Save mark")
    expect named_days(tab) == [20]

    // The mark is saved once, even if the reply is lost.
    tab.set_network(:lost_reply(1))
    tab.click("Save anyway")
    expect becomes_true(45s, () => not tab.is_visible("Save mark"))
    expect nia.schedule().marks == [busy(day(3, 20), day(3, 21))]
  })
}
