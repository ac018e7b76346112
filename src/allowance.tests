import calls { Edit, Seen }
import tasks
import test_tabs { BrowserTab, css }
import server/scenarios { becomes_true, kill, move_clock, start }
import ../share/custody { away, day, Exception, home, repeating }
import ../share/meeting_days { available, busy, Mark, week_of, weekends_only }
import ./calendars
import ./cast { connect, counts, member, newcomer, nia_bo_and_cy, parent, signed_in, TestParent }
import ./connections
import ./main { play }
import ./matches { ranking }
import ./people { person }
import ./time_zone

data Group { nia: TestParent, ann: TestParent, bo: TestParent, abe: TestParent }

// Abe never has his children, and the others always do. Nia is connected with Bo alone, and saving
// her pattern has used one change.
fn group() -> Group {
  (nia, ann, bo) = (parent("Nia", "K"), parent("Ann", "K"), parent("Bo", "K"))
  connect(nia, bo)
  Group { nia, ann, bo, abe: parent("Abe", "-") }
}

// Saves each day as an exception by itself.
fn mark_child_free(owner: TestParent, first: Date, last: Date) {
  for date in first.through(last) { owner.add_exception(away(date, date)) }
}

test "a swapped day is counted after eleven holidays later in the year" with scenarios, test_tabs {
  play(() => {
    Group { nia, ann, .. } = group()
    mark_child_free(nia, day(7, 1), day(7, 11))
    mark_child_free(nia, day(3, 6), day(3, 6))
    expect ranking(ann.open_tab("/")) == ["Bo 84", "Nia 83"]
    tab = nia.open_tab("/")
    expect ranking(tab) == ["Ann 83", "Bo 83", "Abe 1"]
    expect tab.count(css(".alert")) == 0
  })
}

// Nia has made a thirteenth change.
fn held_back_group() -> Group {
  parents = group()
  mark_child_free(parents.nia, day(4, 1), day(4, 12))
  parents
}

fn left_to(owner: TestParent) -> Int { owner.send(Server.calendars.mine()).changes_left }

fn uncounted(tab: BrowserTab) -> List<Text> { tab.texts(css(".uncounted h3")) }

fn says_counts_are_held_back(tab: BrowserTab) -> Bool {
  tab.has_text(css(".alert"), "gone over this week's allowance")
    and tab.has_text(css(".alert"), "Counts return on Monday")
}

test "a thirteenth change is saved, and holds back only my counts with strangers"
    with scenarios, test_tabs {
  play(() => {
    Group { nia, ann, bo, abe } = group()
    mark_child_free(nia, day(4, 1), day(4, 11))
    tab = nia.open_tab("/")
    expect ranking(tab) == ["Ann 73", "Bo 73", "Abe 11"] and tab.count(css(".alert")) == 0

    mark_child_free(nia, day(4, 12), day(4, 12))
    expect becomes_true(5s, () => ranking(tab) == ["Bo 72"])
    expect tab.texts(css("h3")) == ["Bo", "Abe", "Admin", "Ann"]
    expect says_counts_are_held_back(tab) and not tab.screen().contains("pattern")
    for id in [ann.id, abe.id] {
      tab.visit("/parents/{id}")
      expect tab.texts(css(".count strong")) == ["?"] and says_counts_are_held_back(tab)
      expect not tab.screen().contains("pattern") and not tab.screen().contains("how many days")
    }

    tab.visit("/parents/{bo.id}")
    expect tab.count(css("button.playdate")) == 72 and tab.count(css(".alert")) == 0
    expect tab.is_visible("Tue, Apr 13: Playdate") and not tab.is_visible("Mon, Apr 12: Playdate")
    anns_tab = ann.open_tab("/")
    expect ranking(anns_tab) == ["Bo 84", "Nia 72"] and anns_tab.count(css(".alert")) == 0
  })
}

test "counts stay held back through a restart, until Monday" with scenarios, test_tabs {
  play(() => {
    nia = held_back_group().nia
    kill()
    start([])
    move_clock(6 * 24h)
    tab = nia.open_tab("/")
    expect ranking(tab) == ["Bo 72"] and says_counts_are_held_back(tab)

    move_clock(24h)
    tab.reload()
    expect ranking(tab) == ["Ann 72", "Bo 72", "Abe 12"] and tab.count(css(".alert")) == 0
    mark_child_free(nia, day(4, 13), day(4, 13))
    expect left_to(nia) == 11
  })
}

fn move_group_to(zone: Str) {
  admin = signed_in("admin")
  current = admin.send(Server.time_zone.current())
  _ = admin.send(Server.time_zone.choose(Edit.of(some(current), some(Text(zone)))))
}

// Monday morning in UTC is still Sunday in Honolulu.
test "a time zone that goes back to Sunday doesn't restart my allowance" with scenarios {
  play(() => {
    Group { nia, ann, .. } = held_back_group()
    for i, zone in ["Pacific/Honolulu", "UTC"] {
      move_group_to(zone)
      expect nia.send(Server.matches.compare(ann.id)).other.shared_days is :held_back
      mark_child_free(nia, day(4, 20 + i), day(4, 20 + i))
      expect left_to(nia) == 0
    }

    move_clock(7 * 24h)
    expect left_to(nia) == 12
  })
}

test "I can invite, answer and block while my counts are held back" with scenarios, test_tabs {
  play(() => {
    Group { nia, ann, abe, .. } = held_back_group()
    ann.send(Server.connections.invite(nia.id, ""))
    tab = nia.open_tab("/")
    tab.click("Invite Abe to connect")
    tab.click("Send invitation")
    expect tab.is_visible("Invited") and ranking(tab) == ["Bo 72"]

    tab.click("Connect with Ann")
    expect tab.texts(css(".count strong")) == ["72"]
    tab.visit("/")
    expect ranking(tab) == ["Ann 72", "Bo 72"] and uncounted(tab) == ["Abe", "Admin"]

    tab.visit("/parents/{abe.id}")
    tab.click("More")
    tab.click("Block…")
    tab.click("Block")
    expect uncounted(tab) == ["Admin"]
  })
}

test "a friend with no calendar is listed by name among the held back, and isn't promised a count"
    with scenarios, test_tabs {
  play(() => {
    nia = held_back_group().nia
    connect(nia, member("Al"))
    tab = nia.open_tab("/")
    expect uncounted(tab) == ["Abe", "Admin", "Al", "Ann"]
    expect tab.texts(css(".uncounted .count small"))
      == ["back on Monday", "back on Monday", "shared days", "back on Monday"]
  })
}

test "my calendar screen counts down the last three changes" with scenarios, test_tabs {
  play(() => {
    (nia, notice) = (group().nia, css(".alert"))
    mark_child_free(nia, day(4, 1), day(4, 7))
    tab = nia.open_tab("/calendar")
    expect tab.count(notice) == 0

    for i, left in ["3 changes", "2 changes", "1 change", "no changes"] {
      mark_child_free(nia, day(4, 8 + i), day(4, 8 + i))
      tab.reload()
      expect tab.has_text(notice, "You have {left} left this week.")
      expect tab.has_text(notice, "still saved, but until Monday you'll get no counts")
    }

    mark_child_free(nia, day(4, 12), day(4, 12))
    tab.reload()
    expect tab.has_text(notice, "no changes left")
      and tab.has_text(notice, "Counts return on Monday")
    move_clock(7 * 24h)
    tab.reload()
    expect tab.count(notice) == 0
  })
}

test "with none left, only a change to my next 84 days holds my counts back"
    with scenarios, test_tabs {
  play(() => {
    (nia, swap) = (group().nia, away(day(4, 1), day(4, 1)))
    mark_child_free(nia, day(4, 1), day(4, 11))
    mark_child_free(nia, day(5, 24), day(5, 24))
    nia.send(Server.calendars.save_exception(swap, Exception { ..swap, label: "Swap" }))
    nia.set_cycle("K")
    tab = nia.open_tab("/")
    expect ranking(tab) == ["Ann 73", "Bo 73", "Abe 11"]

    mark_child_free(nia, day(5, 23), day(5, 23))
    tab.reload()
    expect ranking(tab) == ["Bo 72"]

    // Neither undoing that nor a change that's free brings them back.
    nia.send(Server.calendars.remove_exception(away(day(5, 23), day(5, 23))))
    nia.set_cycle("K")
    tab.reload()
    expect ranking(tab) == ["Bo 73"]
  })
}

test "changes made while waiting to be admitted don't use the allowance" with scenarios, test_tabs {
  play(() => {
    (nia, admin, _) = (newcomer("nia"), signed_in("admin"), parent("Ann", "K"))
    nia.set_cycle("K")
    mark_child_free(nia, day(4, 1), day(4, 15))
    admin.send(Server.people.admit(Seen.of(person(admin, "nia"))))
    expect ranking(nia.open_tab("/")) == ["Ann 69"] and left_to(nia) == 12
  })
}

test "changes that are sent at the same time each use one" with scenarios {
  play(() => {
    (nia, dates) = (parent("Nia", "K"), day(4, 1).through(day(4, 8)))
    replies = tasks.map_index(
      dates.size,
      i => nia.post_call(Server.calendars.save_exception(none, away(dates[i], dates[i]))),
    )
    expect replies.all(reply => reply.status() == 200) and left_to(nia) == 3
  })
}

test "a usual week or a mark uses a change only if it alters whether I can meet" with scenarios {
  play(() => {
    (nia, bo, cy) = nia_bo_and_cy()
    expect left_to(nia) == 11
    nia.set_usual_week(weekends_only)
    expect left_to(nia) == 10
    nia.add_mark(busy(day(3, 2), day(3, 2)))
    nia.add_mark(busy(day(6, 5), day(6, 6)))
    expect left_to(nia) == 10

    (saturday, sunday) = (busy(day(3, 6), day(3, 6)), busy(day(3, 7), day(3, 7)))
    nia.add_mark(saturday)
    expect left_to(nia) == 9
    nia.send(Server.calendars.save_mark(saturday, Mark { ..saturday, label: "Football" }))
    expect left_to(nia) == 9

    for _ in 0..5 {
      nia.add_mark(sunday)
      nia.send(Server.calendars.remove_mark(sunday))
    }

    for id in [bo.id, copy cy.id] {
      expect nia.send(Server.matches.compare(id)).other.shared_days is :held_back
    }

    expect nia.schedule().marks.size == 3 and counts(cy) == ["Bo 30", "Nia 23"]
  })
}

test "narrowing the days of an outing that I'm not looking for still uses a change" with scenarios {
  play(() => {
    nia = parent("Nia", "-----KK", :playdates)
    nia.set_usual_week(week_of(playdates: "xxxxxxx", company: "----x--"))
    expect left_to(nia) == 10
  })
}

test "of two overlapping marks that are sent at the same time, one is saved" with scenarios {
  play(() => {
    nia = parent("Nia", "K")
    replies = tasks.map_index(8, i => {
      mark = busy(day(4, 1 + i / 2 * 7), day(4, 1 + i / 2 * 7 + i % 2))
      nia.post_call(Server.calendars.save_mark(none, mark))
    })

    expect replies.map(reply => reply.status()).sorted() == [200, 200, 200, 200, 400, 400, 400, 400]
    expect nia.schedule().marks.size == 4 and left_to(nia) == 7
  })
}

// How many changes a member has used by the first Monday, after saving these schedules in turn.
fn used_by(schedules: [Schedule]) -> Int {
  var calendar: Calendar? = none
  for schedule in schedules {
    calendar = after_change(calendar, schedule, day(3, 1), is_member: true)
  }

  changes_used(calendar, day(3, 1))
}

test "saying the same days in another way doesn't use a change" {
  always = Schedule { pattern: repeating("K") }
  expect used_by([always, Schedule { pattern: repeating("KK", start: day(2, 1)) }]) == 1
  expect used_by([always, Schedule { ..always, exceptions: [home(day(3, 6), day(3, 7))] }]) == 1
  expect used_by([always, Schedule { ..always, exceptions: [away(day(3, 1), day(3, 1))] }]) == 2
}

fn starting(first: Date) -> Schedule { Schedule { pattern: repeating("K", start: first) } }

test "a day that becomes known, or unknown again, uses a change" {
  expect used_by([starting(day(5, 24))]) == 0
  expect used_by([starting(day(5, 23))]) == 1
  expect used_by([starting(day(3, 1)), starting(day(3, 2))]) == 2
}

test "I can't meet on an unknown day, so marking one is free" {
  later = starting(day(4, 1))
  mark = each(busy(day(3, 1), day(3, 31)), available(day(3, 1), day(3, 31)))
  expect used_by([later, Schedule { ..later, marks: [mark] }]) == 1
}

test "a swap on a day when I can't meet uses a change, and one that lets me meet uses just one" {
  week = week_of(playdates: "-------", company: each("-------", "xxxxxxx"))
  before = Schedule { pattern: repeating("K"), usual_week: week }
  expect used_by([before, Schedule { ..before, exceptions: [away(day(3, 1), day(3, 1))] }]) == 2
}

test "a tally that a wrong clock dated far ahead holds nothing back" {
  over = Calendar { schedule: starting(day(3, 1)), week: day(3, 15), changes: 13 }
  expect not are_held_back(over, day(3, 7)) and are_held_back(over, day(3, 14))
  expect after_change(over, starting(day(3, 9)), day(3, 7), is_member: true).week == day(3, 1)
}
