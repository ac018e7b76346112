// Scenes of busy and available dates, through the page.
import test_tabs { BrowserTab, css }
import server/scenarios { move_clock, wait }
import ../share/custody { day }
import ../share/meeting_days { available, busy, weekends_only }
import ./calendars
import ./calendar_screen { march_days }
import ./cast { parent }
import ./main { play }

fn marks(tab: BrowserTab) -> List<Text> { tab.texts(css(".marks li")) }

test "a parent taps a day to mark it busy, changes the mark, and removes it"
    with scenarios, test_tabs {
  play(() => {
    tab = parent("Nia", "-----KK-------").open_tab("/calendar")
    expect marks(tab).is_empty()
    tab.click("Sat, Mar 6: With children")
    tab.click("Busy or available")
    tab.type("Last day", "2027-03-14")
    tab.type("Name, just for you", "Grandma's")
    tab.click("Save mark")
    expect marks(tab) == ["Grandma's: Sat, Mar 6 – Sun, Mar 14 Busy for 9 days"]
    expect march_days(tab, "cant-meet") == "6 7 8 9 10 11 12 13 14"
    expect march_days(tab, "with_children") == "6 7 20 21" and march_days(tab, "exception") == ""

    tab.click("Sun, Mar 7: With children, can't meet")
    tab.type("First day", "2027-03-13")
    tab.click("Save mark")
    expect march_days(tab, "cant-meet") == "13 14"

    tab.click("Change the mark for Sat, Mar 13 – Sun, Mar 14")
    tab.type("On those days I'm", "available")
    tab.click("Save mark")
    expect marks(tab) == ["Grandma's: Sat, Mar 13 – Sun, Mar 14 Available for 2 days"]
    expect march_days(tab, "cant-meet") == ""

    tab.click("Remove the mark for Sat, Mar 13 – Sun, Mar 14")
    expect marks(tab).is_empty()
  })
}

test "a day outside my usual week is offered as available, and can still be swapped"
    with scenarios, test_tabs {
  play(() => {
    nia = parent("Nia", "-")
    nia.set_usual_week(weekends_only)
    tab = nia.open_tab("/calendar")
    tab.click("Tue, Mar 2: Child-free, can't meet")
    tab.click("Busy or available")
    tab.click("Save mark")
    expect marks(tab) == ["Tue, Mar 2 Available for 1 day"]

    tab.click("Tue, Mar 2: Child-free")
    tab.click("Holiday or swap")
    tab.click("Save exception")
    expect tab.is_visible("Tue, Mar 2: With children, as an exception")
    expect marks(tab) == ["Tue, Mar 2 Available for 1 day"]
  })
}

test "the form says why a mark is refused" with scenarios, test_tabs {
  (first, last, label, reason) = each(
    ("03-14", "03-16", "", "Another mark already covers some of those days."),
    ("03-21", "03-20", "", "The last day can't be before the first."),
    ("02-27", "02-28", "", "Those days have already passed."),
    ("04-01", "04-01", "12345678901234567890123456789012345678901", "Keep this to 40 characters."),
  )
  play(() => {
    nia = parent("Nia", "-----KK-------")
    nia.add_mark(busy(day(3, 6), day(3, 14)))
    tab = nia.open_tab("/calendar")
    tab.click("Add a mark")
    tab.type("First day", "2027-{first}")
    tab.type("Last day", "2027-{last}")
    tab.type("On those days I'm", "available")
    tab.type("Name, just for you", label)
    tab.click("Save mark")
    expect tab.has_text(css("dialog"), reason)
    expect nia.schedule().marks == [busy(day(3, 6), day(3, 14))]
  })
}

test "a mark is added once, even if the reply is lost" with scenarios, test_tabs {
  play(() => {
    tab = parent("ann", "-").open_tab("/calendar")
    tab.click("Add a mark")
    tab.set_network(:lost_reply(1))
    tab.click("Save mark")
    wait(45s)
    expect marks(tab) == ["Mon, Mar 1 Busy for 1 day"] and not tab.is_visible("Save mark")
  })
}

test "a mark is listed until its last day is over" with scenarios, test_tabs {
  play(() => {
    ann = parent("ann", "K")
    ann.add_mark(busy(day(3, 1), day(3, 1)))
    ann.add_mark(available(day(3, 2), day(3, 3)))
    move_clock(48h)
    expect marks(ann.open_tab("/calendar")) == ["Tue, Mar 2 – Wed, Mar 3 Available for 2 days"]
  })
}

// The dialog's title, and then what's in each of its fields.
fn dialog_in(tab: BrowserTab) -> List<Text> {
  fields = ["First day", "Last day", "On those days I'm", "Name, just for you"]
  tab.texts(css("dialog h2")) + fields.map(label => tab.value(label))
}

test "each dialog opens with its own title, and with today or with what was saved"
    with scenarios, test_tabs {
  play(() => {
    nia = parent("Nia", "-----KK-------")
    tab = nia.open_tab("/calendar")
    tab.click("Add a mark")
    expect dialog_in(tab) == ["Mark dates", "2027-03-01", "2027-03-01", "busy", ""]
    tab.type("First day", "2027-12-30")
    tab.type("Last day", "2028-01-02")
    tab.type("Name, just for you", "Skiing")
    tab.click("Save mark")
    expect marks(tab) == ["Skiing: Thu, Dec 30 – Sun, Jan 2, 2028 Busy for 4 days"]
    expect nia.send(Server.calendars.mine()).changes_left == 11
    tab.click("Change the mark for Thu, Dec 30 – Sun, Jan 2, 2028")
    expect dialog_in(tab) == ["Change a mark", "2027-12-30", "2028-01-02", "busy", "Skiing"]
    tab.click("Cancel")

    tab.click("Add an exception")
    expect dialog_in(tab) == ["Add an exception", "2027-03-01", "2027-03-01", "with_children", ""]
    tab.type("On those days I'm", "child_free")
    tab.click("Save exception")
    tab.click("Change Mon, Mar 1")
    expect dialog_in(tab) == ["Change an exception", "2027-03-01", "2027-03-01", "child_free", ""]
  })
}
