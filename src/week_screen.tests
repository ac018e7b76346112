// Scenes of choosing a usual week, through the page.
import test_tabs { BrowserTab, css }
import server/scenarios { wait }
import ../share/meeting_days { week_of, weekends_only }
import ./cast { member, newcomer, nia_bo_and_cy, parent }
import ./main { play }
import ./matches { ranking }

const invitation = "Choose the days when you can meet"

fn summary(tab: BrowserTab) -> List<Text> { tab.texts(css(".usual-week li")) }

test "a parent follows the line on the matches screen, and chooses weekends only"
    with scenarios, test_tabs {
  play(() => {
    (nia, _, _) = nia_bo_and_cy()
    tab = nia.open_tab("/")
    expect ranking(tab) == ["Bo 60", "Cy 54"]
    tab.click(invitation)
    tab.click("Weekends only")
    tab.click("Save usual week")
    expect summary(tab) == ["Playdates Sat, Sun", "Adult company Sat, Sun"]

    tab.visit("/")
    expect ranking(tab) == ["Cy 24"] and tab.texts(css(".unmatched h3")) == ["Bo"]
    expect tab.is_visible("No shared days for now") and not tab.is_visible(invitation)

    tab.visit("/calendar")
    tab.click("Change usual week")
    expect tab.is_checked("Playdates on Sunday") and not tab.is_checked("Playdates on Monday")
    tab.click("Any day")
    tab.click("Save usual week")
    expect summary(tab) == ["Playdates Any day", "Adult company Any day"]
    tab.visit("/")
    expect ranking(tab) == ["Bo 60", "Cy 54"] and tab.is_visible(invitation)
  })
}

test "a parent ticks different days for each kind of outing, and then none"
    with scenarios, test_tabs {
  play(() => {
    (nia, _, _) = nia_bo_and_cy()
    nia.set_usual_week(week_of(playdates: "-------", company: "-------"))
    tab = nia.open_tab("/calendar/week")
    for expected in [["Sat", "Fri"], ["No days", "No days"]] {
      tab.visit("/calendar/week")
      tab.click("Playdates on Saturday")
      tab.click("Adult company on Friday")
      tab.click("Save usual week")
      expect summary(tab) == ["Playdates {expected[0]}", "Adult company {expected[1]}"]
    }

    tab.visit("/")
    expect tab.texts(css(".unmatched h3")) == ["Bo", "Cy"]
    expect tab.texts(css(".unmatched .count strong")) == ["0", "0"]
  })
}

test "the line goes once either kind of outing has lost a day" with scenarios, test_tabs {
  week = each(week_of("xxxxxx-", "xxxxxxx"), week_of("xxxxxxx", "-xxxxxx"))
  play(() => {
    ann = parent("ann", "K")
    ann.set_usual_week(week)
    expect not ann.open_tab("/").is_visible(invitation)
  })
}

test "a newcomer is led to their pattern first, and then to their usual week"
    with scenarios, test_tabs {
  is_admitted = each(true, false)
  play(() => {
    tab = if is_admitted { member("ann").open_tab("/") } else { newcomer("ann").open_tab("/") }
    expect not tab.is_visible(invitation)
    tab.visit("/calendar/week")
    tab.click("Set your pattern")
    tab.click("Save pattern")
    tab.visit("/")
    tab.click(invitation)
    tab.click("Weekends only")
    tab.click("Save usual week")
    expect summary(tab) == ["Playdates Sat, Sun", "Adult company Sat, Sun"]
  })
}

test "a screen that was left open doesn't quietly undo a newer usual week"
    with scenarios, test_tabs {
  play(() => {
    ann = parent("ann", "K")
    tab = ann.open_tab("/calendar/week")
    ann.set_usual_week(weekends_only)
    wait(5s)
    tab.click("Save usual week")
    expect tab.address() == "/calendar/week" and ann.schedule().usual_week == weekends_only
  })
}
