import test_tabs { BrowserTab, css }
import server/scenarios { becomes_true, kill, move_clock, start }
import ../share/custody { away, day, home, repeating }
import ./cast { connect, member, parent, TestParent }
import ./connections
import ./main { play }
import ./matches { ranking }

data Group { nia: TestParent, ann: TestParent, bo: TestParent, abe: TestParent }

// Abe never has his children, and the others always do. Nia is connected with Bo alone, and saving
// her pattern has used one change.
fn group() -> Group {
  (nia, ann, bo) = (parent("Nia", "K"), parent("Ann", "K"), parent("Bo", "K"))
  connect(nia, bo)
  Group { nia, ann, bo, abe: parent("Abe", "-") }
}

// Saves each day as an exception by itself.
fn mark_child_free(owner: TestParent, first: Date, last: Date) {
  for date in first.through(last) { owner.add_exception(away(date, date)) }
}

test "a swapped day is counted after eleven holidays later in the year" with scenarios, test_tabs {
  play(() => {
    Group { nia, ann, .. } = group()
    mark_child_free(nia, day(7, 1), day(7, 11))
    mark_child_free(nia, day(3, 6), day(3, 6))
    expect ranking(ann.open_tab("/")) == ["Bo 84", "Nia 83"]
    tab = nia.open_tab("/")
    expect ranking(tab) == ["Ann 83", "Bo 83", "Abe 1"]
    expect tab.count(css(".alert")) == 0
  })
}

// Nia has made a thirteenth change.
fn held_back_group() -> Group {
  parents = group()
  mark_child_free(parents.nia, day(4, 1), day(4, 12))
  parents
}

fn uncounted(tab: BrowserTab) -> List<Text> { tab.texts(css(".uncounted h3")) }

fn says_counts_are_held_back(tab: BrowserTab) -> Bool {
  tab.has_text(css(".alert"), "gone over this week's allowance")
    and tab.has_text(css(".alert"), "Counts return on Monday")
}

test "a thirteenth change is saved, and holds back only my counts with strangers"
    with scenarios, test_tabs {
  play(() => {
    Group { nia, ann, bo, abe } = group()
    mark_child_free(nia, day(4, 1), day(4, 11))
    tab = nia.open_tab("/")
    expect ranking(tab) == ["Ann 73", "Bo 73", "Abe 11"] and tab.count(css(".alert")) == 0

    mark_child_free(nia, day(4, 12), day(4, 12))
    expect becomes_true(5s, () => ranking(tab) == ["Bo 72"])
    expect tab.texts(css("h3")) == ["Bo", "Abe", "Admin", "Ann"]
    expect says_counts_are_held_back(tab) and not tab.screen().contains("pattern")
    for id in [ann.id, abe.id] {
      tab.visit("/parents/{id}")
      expect tab.texts(css(".count strong")) == ["?"] and says_counts_are_held_back(tab)
      expect not tab.screen().contains("pattern") and not tab.screen().contains("how many days")
    }

    tab.visit("/parents/{bo.id}")
    expect tab.count(css("button.playdate")) == 72 and tab.count(css(".alert")) == 0
    expect tab.is_visible("Tue, Apr 13: Playdate") and not tab.is_visible("Mon, Apr 12: Playdate")
    anns_tab = ann.open_tab("/")
    expect ranking(anns_tab) == ["Bo 84", "Nia 72"] and anns_tab.count(css(".alert")) == 0
  })
}

test "counts stay held back through a restart, until Monday" with scenarios, test_tabs {
  play(() => {
    nia = held_back_group().nia
    kill()
    start([])
    move_clock(6 * 24h)
    tab = nia.open_tab("/")
    expect ranking(tab) == ["Bo 72"] and says_counts_are_held_back(tab)

    move_clock(24h)
    tab.reload()
    expect ranking(tab) == ["Ann 72", "Bo 72", "Abe 12"] and tab.count(css(".alert")) == 0
  })
}

test "I can invite, answer and block while my counts are held back" with scenarios, test_tabs {
  play(() => {
    Group { nia, ann, abe, .. } = held_back_group()
    ann.send(Server.connections.invite(nia.id, ""))
    tab = nia.open_tab("/")
    tab.click("Invite Abe to connect")
    tab.click("Send invitation")
    expect tab.is_visible("Invited") and ranking(tab) == ["Bo 72"]

    tab.click("Connect with Ann")
    expect tab.texts(css(".count strong")) == ["72"]
    tab.visit("/")
    expect ranking(tab) == ["Ann 72", "Bo 72"] and uncounted(tab) == ["Abe", "Admin"]

    tab.visit("/parents/{abe.id}")
    tab.click("More")
    tab.click("Block…")
    tab.click("Block")
    expect uncounted(tab) == ["Admin"]
  })
}

test "a friend with no calendar is listed by name among the held back, and isn't promised a count"
    with scenarios, test_tabs {
  play(() => {
    nia = held_back_group().nia
    connect(nia, member("Al"))
    tab = nia.open_tab("/")
    expect uncounted(tab) == ["Abe", "Admin", "Al", "Ann"]
    expect tab.texts(css(".uncounted .count small"))
      == ["back on Monday", "back on Monday", "shared days", "back on Monday"]
  })
}

// How many changes a member has used by the first Monday, after saving these schedules in turn.
fn used_by(schedules: [Schedule]) -> Int {
  var calendar: Calendar? = none
  for schedule in schedules {
    calendar = after_change(calendar, schedule, day(3, 1), is_member: true)
  }

  changes_used(calendar, day(3, 1))
}

test "saying the same days in another way doesn't use a change" {
  always = Schedule { pattern: repeating("K") }
  expect used_by([always, Schedule { pattern: repeating("KK", start: day(2, 1)) }]) == 1
  expect used_by([always, Schedule { ..always, exceptions: [home(day(3, 6), day(3, 7))] }]) == 1
  expect used_by([always, Schedule { ..always, exceptions: [away(day(3, 1), day(3, 1))] }]) == 2
}

fn starting(first: Date) -> Schedule { Schedule { pattern: repeating("K", start: first) } }

test "a day that becomes known, or unknown again, uses a change" {
  expect used_by([starting(day(5, 24))]) == 0
  expect used_by([starting(day(5, 23))]) == 1
  expect used_by([starting(day(3, 1)), starting(day(3, 2))]) == 2
}
