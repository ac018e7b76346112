import server/scenarios { kill, move_clock, start }
import ../share/custody { away, day, home, repeating }
import ./cast { member, parent, refusal, TestParent }
import ./main { play }

fn exceptions_of(owner: TestParent) -> List<Exception> {
  owner.send(Server.calendars.mine()).schedule?.exceptions else []
}

test "exceptions are kept in order, through a new pattern and a restart" with scenarios {
  play(() => {
    (ann, easter, swap) =
      (parent("ann", "K-"), home(day(3, 26), day(4, 2)), away(day(3, 6), day(3, 6)))
    ann.add_exception(easter)
    ann.add_exception(swap)
    ann.set_cycle("KK-")
    kill()
    start([])
    expect ann.send(Server.calendars.mine()).schedule
      == Schedule { pattern: repeating("KK-"), exceptions: [swap, easter] }
  })
}

test "a mistaken exception is refused, with the reason" with scenarios {
  play(() => {
    ann = member("ann")
    expect refusal(() => ann.add_exception(away(day(3, 5), day(3, 9))))
      == "Set your usual pattern first."
    ann.set_cycle("K-")
    ann.add_exception(away(day(3, 5), day(3, 9)))
    expect refusal(() => ann.add_exception(home(day(3, 9), day(3, 12))))
      .starts_with("Another exception")
    expect refusal(() => ann.add_exception(home(day(3, 1), day(3, 5))))
      .starts_with("Another exception")
    expect refusal(() => ann.add_exception(home(day(4, 2), day(4, 1))))
      == "The last day can't be before the first."
    expect refusal(() => ann.add_exception(home(day(2, 1), day(2, 28))))
      == "Those days have already passed."
    far_off = Date { year: 9999, month: 12, day: 31 }
    expect refusal(() => ann.add_exception(home(day(4, 1), far_off))) == check_the_year
    expect exceptions_of(ann).size == 1
  })
}

test "the hundredth exception fits, and the next doesn't" {
  others = day(3, 1).through(day(6, 8)).map(date => away(date, date))
  check_fits(home(day(9, 1), day(9, 1)), others[1..], day(3, 1))
  expect check_fits(home(day(9, 1), day(9, 1)), others, day(3, 1)) fails _
}

test "with 100 exceptions I can still move one, and a mistake is named before the limit"
    with scenarios {
  play(() => {
    max = parent("Max", "K")
    for date in day(6, 1).through(day(9, 8)) { max.add_exception(away(date, date)) }
    (june, december) = (away(day(6, 1), day(6, 1)), away(day(12, 1), day(12, 1)))
    backwards = away(day(6, 2), day(6, 1))
    expect refusal(() => max.add_exception(december))
      == "You have 100 exceptions already. Remove one first."
    expect refusal(() => max.add_exception(june))
      == "Another exception already covers some of those days. Change that one first."
    expect refusal(() => max.add_exception(backwards)) == "The last day can't be before the first."

    max.send(Server.calendars.save_exception(june, december))
    expect exceptions_of(max).size == 100 and exceptions_of(max).last() == december
    for changed in [copy june, copy backwards] {
      expect refusal(() => max.send(Server.calendars.save_exception(june, changed)))
        == "That exception has been changed or removed since you saw it."
    }
  })
}

test "an old screen can't undo a newer change" with scenarios {
  play(() => {
    (ann, short, long) =
      (parent("ann", "K-"), away(day(3, 5), day(3, 6)), away(day(3, 5), day(3, 9)))
    ann.add_exception(short)
    ann.send(Server.calendars.save_exception(short, long))
    expect refusal(() => ann.send(Server.calendars.remove_exception(short)))
      .contains("since you saw it")
    expect ann.send(Server.calendars.set_pattern(Seen.of(none), repeating("K"))) fails e
      and e.code == "changed_elsewhere"
    expect exceptions_of(ann) == [long]
  })
}

test "an exception that's over is forgotten at the next change" with scenarios {
  play(() => {
    ann = parent("ann", "K-")
    ann.add_exception(away(day(3, 1), day(3, 2)))
    ann.add_exception(home(day(3, 3), day(3, 3)))
    move_clock(48h)
    ann.set_cycle("KK-")
    expect exceptions_of(ann) == [home(day(3, 3), day(3, 3))]
  })
}
