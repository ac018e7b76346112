// Scenes of a parent's own calendar, through the page.
import test_tabs { BrowserTab, css }
import time { Date }
import server/scenarios
import ../share/custody { away, day, home }
import ../share/meeting_days { available, busy, week_of, weekends_only }
import ./cast { member, parent }
import ./main { play }

// The days of the first month on show that have this class, as in "6 7 20 21".
pub fn march_days(tab: BrowserTab, class: Str) -> Text {
  tab.texts(css(".month:first-child .day.{class}")).join(" ")
}

fn figures(tab: BrowserTab) -> List<Text> { tab.texts(css(".stats dt + dd")) }

test "a parent starts from a preset, adds a day, and sees it on the calendar"
    with scenarios, test_tabs {
  play(() => {
    tab = member("ann").open_tab("/calendar")
    tab.click("Set your pattern")
    tab.click("Alternate weekends")
    expect march_days(tab, "with_children") == "6 7 20 21"

    // Starting on a Wednesday of the week before gives the other weekends.
    tab.type("Starting date", "2027-02-24")
    expect march_days(tab, "with_children") == "13 14 27 28"
    tab.click("Day 8: Wed, Mar 3")
    expect tab.is_visible("With you for 3 of every 14 days")
    tab.click("Save pattern")
    expect march_days(tab, "with_children") == "3 13 14 17 27 28 31"
    expect figures(tab) == ["84 days", "18 days", "66 days", "14 days"]
  })
}

test "week on, week off hands over on the starting date, whichever is chosen first"
    with scenarios, test_tabs {
  (preset, start, expected) = each(
    ("Week on, week off", "2027-03-05", "5 6 7 8 9 10 11 19 20 21 22 23 24 25"),
    ("Week on, week off", "2027-03-01", "1 2 3 4 5 6 7 15 16 17 18 19 20 21 29 30 31"),
    ("Alternate weekends", "2027-03-05", "6 7 20 21"),
  )
  is_date_first = each(true, false)
  play(() => {
    tab = member("Nia").open_tab("/calendar/pattern")
    if is_date_first { tab.type("Starting date", start) }
    tab.click(preset)
    if not is_date_first { tab.type("Starting date", start) }
    tab.click("Save pattern")
    expect tab.address() == "/calendar" and march_days(tab, "with_children") == expected
  })
}

test "a pattern of one day repeats every 1 day" with scenarios, test_tabs {
  play(() => {
    tab = parent("Max", "K").open_tab("/calendar/pattern")
    expect tab.texts(css("form [role=status]")) == ["With you for 1 of every 1 day"]
  })
}

test "a parent shortens their pattern, swaps it, and starts it later" with scenarios, test_tabs {
  play(() => {
    tab = parent("ann", "KK-----").open_tab("/calendar/pattern")
    tab.type("Repeats every", "3")
    tab.click("Swap all days")
    tab.type("Starting date", "2027-03-22")
    tab.click("Save pattern")
    expect march_days(tab, "with_children") == "24 27 30"
    expect tab.count(css(".day.unknown")) == 21
    expect figures(tab) == ["63 days", "21 days", "42 days", "3 days"]
  })
}

test "a parent is told what counts can give away before they enter a pattern"
    with scenarios, test_tabs {
  play(() => {
    tab = member("ann").open_tab("/calendar/pattern")
    expect tab.has_text(css("form"), "A determined member could work out your days from the counts")
    expect tab.has_text(css("form"), "blocking them stops their counts.")
  })
}

test "each month begins under its weekday" with scenarios, test_tabs {
  play(() => {
    tab = parent("ann", "K").open_tab("/calendar")

    // April 1 is a Thursday, so it follows seven headings and three blanks.
    expect tab.texts(css(".month:nth-child(2) .days > :nth-child(4)")) == ["Thu"]
    expect tab.texts(css(".month:nth-child(2) .days > :nth-child(11)")) == ["1"]
    expect tab.count(css(".month .with_children")) == 84
  })
}

test "a parent taps a day to swap a weekend, changes the swap, and removes it"
    with scenarios, test_tabs {
  play(() => {
    tab = parent("ann", "-----KK-------").open_tab("/calendar")
    tab.click("Sat, Mar 6: With children")
    tab.type("Last day", "2027-03-07")
    tab.type("Name, just for you", "Wedding")
    tab.click("Save exception")
    expect march_days(tab, "with_children") == "20 21" and march_days(tab, "exception") == "6 7"
    expect figures(tab) == ["84 days", "10 days", "74 days", "14 days"]
    expect tab.has_text(css(".exceptions"), "Wedding: Sat, Mar 6 – Sun, Mar 7")
    expect tab.texts(css(".exceptions small")) == ["Child-free for 2 days"]

    tab.click("Sun, Mar 7: Child-free, as an exception")
    tab.type("First day", "2027-03-08")
    tab.click("Save exception")
    expect tab.is_visible("The last day can't be before the first.")
    tab.type("First day", "2027-03-07")
    tab.click("Save exception")
    expect march_days(tab, "with_children") == "6 20 21"

    tab.click("Remove Sun, Mar 7")
    expect march_days(tab, "with_children") == "6 7 20 21"
  })
}

test "an exception is added once, even if the reply is lost" with scenarios, test_tabs {
  play(() => {
    tab = parent("ann", "-").open_tab("/calendar")
    tab.click("Add an exception")
    tab.set_network(:lost_reply(1))
    tab.click("Save exception")
    scenarios.wait(45s)
    expect march_days(tab, "with_children") == "1" and not tab.is_visible("Save exception")
  })
}

test "a holiday is listed until its last day is over" with scenarios, test_tabs {
  play(() => {
    ann = parent("ann", "K")
    ann.add_exception(away(day(3, 1), day(3, 1)))
    ann.add_exception(away(day(3, 2), day(3, 3)))
    scenarios.move_clock(48h)
    tab = ann.open_tab("/calendar")
    expect tab.texts(css(".exceptions small")) == ["Child-free for 2 days"]
    expect figures(tab) == ["84 days", "83 days", "1 day", "1 day"]
  })
}

test "my calendar crosses out the days on which I can't meet, and still says who has the children"
    with scenarios, test_tabs {
  play(() => {
    nia = parent("Nia", "-----KK-------", each(:both, :company))
    nia.set_usual_week(weekends_only)
    tab = nia.open_tab("/calendar")
    expect figures(tab) == ["24 days", "12 days", "72 days", "14 days"]
    expect tab.count(css(".month .cant-meet")) == 60

    nia.add_mark(busy(day(3, 6), day(3, 14)))
    nia.add_mark(available(day(3, 15), day(3, 30)))
    tab.reload()
    expect figures(tab) == ["32 days", "12 days", "72 days", "14 days"]
    for address in ["/calendar", "/calendar/pattern"] {
      tab.visit(address)
      expect march_days(tab, "cant-meet") == "1 2 3 4 5 6 7 8 9 10 11 12 13 14 31"
      expect march_days(tab, "with_children") == "6 7 20 21"
      expect tab.is_visible("Sat, Mar 6: With children, can't meet")
        and tab.is_visible("Sat, Mar 13: Child-free, can't meet")
        and tab.is_visible("Mon, Mar 15: Child-free")
    }
  })
}

test "the pattern's preview keeps a swapped day" with scenarios, test_tabs {
  play(() => {
    ann = parent("ann", "-----KK")
    ann.add_exception(away(day(3, 6), day(3, 6)))
    tab = ann.open_tab("/calendar/pattern")
    expect march_days(tab, "with_children") == "7 13 14 20 21 27 28"
  })
}

fn days_by_kind(tab: BrowserTab) -> List<List<Text>> {
  ["with_children", "child_free", "unknown", "exception", "cant-meet"].map(
    class => tab.texts(css(".month .day.{class}"))
  )
}

test "the preview shows the twelve weeks as they'll be once it's saved" with scenarios, test_tabs {
  (preset, start) = (each("Every weekend", "4 on, 4 off"), each(day(2, 24), day(3, 22)))
  first = each(day(2, 27), day(3, 20), day(5, 22))
  play(() => {
    ann = parent("ann", "K")
    ann.add_exception(away(first, first.plus_days(4) else never))
    ann.add_exception(home(day(4, 5), day(4, 11)))
    ann.set_usual_week(week_of(playdates: "-----xx", company: "x---xx-"))
    ann.add_mark(available(day(3, 15), day(3, 26)))
    tab = ann.open_tab("/calendar/pattern")
    tab.click(preset)
    tab.type("Starting date", "{start}")
    previewed = days_by_kind(tab)
    tab.click("Save pattern")
    expect tab.address() == "/calendar" and days_by_kind(tab) == previewed
  })
}

test "a holiday that's entered for the wrong year says so" with scenarios, test_tabs {
  play(() => {
    tab = parent("ann", "K").open_tab("/calendar")
    tab.click("Add an exception")
    tab.type("First day", "2028-03-06")
    tab.type("Last day", "2028-03-06")
    tab.click("Save exception")
    expect tab.texts(css(".exceptions li")) == ["Mon, Mar 6, 2028 With children for 1 day"]
  })
}

test "each end of a holiday has its year, unless that's this year" with scenarios, test_tabs {
  (first_year, last_year) = (each(2000, 2026, 2027, 2028), each(2027, 2028, 2099))
  if last_year < first_year { return }
  play(() => {
    ann = parent("ann", "K")
    ann.add_exception(
      away(Date { ..day(3, 6), year: first_year }, Date { ..day(3, 9), year: last_year })
    )
    (first, last) = ann.open_tab("/calendar").texts(css(".exceptions li"))[0].cut_text(" – ")
    for (words, year) in [(first, first_year), (last else "", last_year)] {
      expect words.contains("{year}") == (year != 2027)
    }
  })
}
