import test_tabs { css }
import server/scenarios { move_clock }
import ../share/custody { away, day, home, repeating }
import ./cast { connect, parent, TestParent }
import ./main { play }
import ./matches { ranking }

data Group { nia: TestParent, ann: TestParent, bo: TestParent, abe: TestParent }

// Abe never has his children, and the others always do. Nia is connected with Bo alone, and saving
// her pattern has used one change.
fn group() -> Group {
  (nia, ann, bo) = (parent("Nia", "K"), parent("Ann", "K"), parent("Bo", "K"))
  connect(nia, bo)
  Group { nia, ann, bo, abe: parent("Abe", "-") }
}

// Saves each day as an exception by itself.
fn mark_child_free(owner: TestParent, first: Date, last: Date) {
  for date in first.through(last) { owner.add_exception(away(date, date)) }
}

test "a swapped day is counted after eleven holidays later in the year" with scenarios, test_tabs {
  play(() => {
    Group { nia, ann, .. } = group()
    mark_child_free(nia, day(7, 1), day(7, 11))
    mark_child_free(nia, day(3, 6), day(3, 6))
    expect ranking(ann.open_tab("/")) == ["Bo 84", "Nia 83"]
    tab = nia.open_tab("/")
    expect ranking(tab) == ["Ann 83", "Bo 83", "Abe 1"]
    expect tab.count(css(".alert")) == 0
  })
}

test "a stranger's count follows twelve changes a week, and a friend's follows them all"
    with scenarios, test_tabs {
  play(() => {
    (mal, _, friend) = (parent("mal", "-"), parent("stranger", "K"), parent("friend", "K"))
    connect(mal, friend)

    // Setting the pattern was the first change.
    for date in day(4, 1).through(day(4, 11)) { mal.add_exception(home(date, date)) }
    tab = mal.open_tab("/")
    expect ranking(tab) == ["friend 11", "stranger 11"] and tab.count(css(".alert")) == 0

    mal.add_exception(home(day(4, 12), day(4, 12)))
    move_clock(6 * 24h)
    tab.reload()
    expect ranking(tab) == ["friend 12", "stranger 11"]
    expect tab.has_text(css(".alert"), "will catch up on Monday")

    move_clock(24h)
    tab.reload()
    expect ranking(tab) == ["friend 12", "stranger 12"] and tab.count(css(".alert")) == 0
  })
}

// How many changes a member has used by the first Monday, after saving these schedules in turn.
fn used_by(schedules: [Schedule]) -> Int {
  var calendar: Calendar? = none
  for schedule in schedules {
    calendar = after_change(calendar, schedule, day(3, 1), is_member: true)
  }

  changes_used(calendar, day(3, 1))
}

test "saying the same days in another way doesn't use a change" {
  always = Schedule { pattern: repeating("K") }
  expect used_by([always, Schedule { pattern: repeating("KK", start: day(2, 1)) }]) == 1
  expect used_by([always, Schedule { ..always, exceptions: [home(day(3, 6), day(3, 7))] }]) == 1
  expect used_by([always, Schedule { ..always, exceptions: [away(day(3, 1), day(3, 1))] }]) == 2
}

fn starting(start: Date) -> Schedule { Schedule { pattern: repeating("K", start) } }

test "a day that becomes known, or unknown again, uses a change" {
  expect used_by([starting(day(5, 24))]) == 0
  expect used_by([starting(day(5, 23))]) == 1
  expect used_by([starting(day(3, 1)), starting(day(3, 2))]) == 2
}
