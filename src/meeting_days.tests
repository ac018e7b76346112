// Scenes of a usual week, and of busy and available dates.
import calls { Seen }
import time { Date }
import server/scenarios { move_clock }
import ../share/custody { away, day, home, repeating }
import ../share/meeting_days { any_day, available, busy, Mark, week_of, weekends_only }
import ../share/shared_days { SharedDay }
import ./calendars
import ./cast {
  connect, counts, member, newcomer, nia_bo_and_cy, parent, refusal, signed_in, TestParent,
}
import ./main { play }
import ./matches
import ./people { person }
import ./plans { playdate }

fn count_with(one: TestParent, other: TestParent) -> Size {
  :exactly(count) =
    one.send(Server.matches.compare(other.id)).other.shared_days else panic("they have no count")
  count
}

fn dates_with(one: TestParent, other: TestParent) -> List<SharedDay> {
  one.send(Server.matches.compare(other.id)).dates
}

test "choosing weekends only changes my counts, for me and for the others" with scenarios {
  play(() => {
    (nia, bo, cy) = nia_bo_and_cy()
    expect counts(nia) == ["Bo 60", "Cy 54"]
    nia.set_usual_week(weekends_only)
    expect counts(nia) == ["Cy 24", "Bo 0"]
    expect counts(cy) == ["Bo 30", "Nia 24"] and counts(bo) == ["Cy 30", "Nia 0"]
  })
}

test "playdates and company each have their own days, and there may be none" with scenarios {
  play(() => {
    (nia, _, cy) = nia_bo_and_cy()
    nia.set_usual_week(week_of(playdates: "-----x-", company: "----x--"))
    expect counts(nia) == ["Bo 12", "Cy 12"]

    cy.set_usual_week(week_of(playdates: "xxxxxxx", company: "xxxx-xx"))
    expect counts(nia) == ["Bo 12", "Cy 6"]
    connect(nia, cy)
    dates = dates_with(nia, cy)
    expect dates.size == 6 and dates.all(day => day.outing is :playdate and day.date.weekday() == 6)

    nia.set_usual_week(week_of(playdates: "-------", company: "-------"))
    expect counts(nia) == ["Bo 0", "Cy 0"]
  })
}

test "busy days aren't counted, listed or proposed, and I keep my children on them" with scenarios {
  play(() => {
    (nia, _, cy) = nia_bo_and_cy()
    nia.set_usual_week(weekends_only)
    connect(nia, cy)
    nia.add_mark(Mark { ..busy(day(3, 6), day(3, 14)), label: "Grandma's" })
    expect count_with(nia, cy) == 20 and count_with(cy, nia) == 20
    expect dates_with(cy, nia)[0].date == day(3, 20)
    expect cy.send(playdate(nia, day(3, 6))) fails on_the_6th
      and cy.send(playdate(nia, day(3, 2))) fails on_the_2nd
      and on_the_6th == on_the_2nd
    expect nia.schedule().custody_on(each(day(3, 6), day(3, 7))) is some(:with_children)

    move_clock(14 * 24h)
    expect count_with(nia, cy) == 24
  })
}

test "available days count, unless they're unknown or of a kind that I'm not looking for"
    with scenarios {
  play(() => {
    (nia, _, cy) = nia_bo_and_cy()
    connect(nia, cy)
    nia.set_usual_week(weekends_only)
    nia.add_exception(home(day(3, 29), day(4, 2)))
    expect count_with(nia, cy) == 24
    nia.add_mark(available(day(3, 29), day(4, 2)))
    expect count_with(nia, cy) == 29
    expect dates_with(nia, cy).count(day => day.outing is :playdate) == 17

    nia.look_for(:company)
    expect count_with(nia, cy) == 12
    nia.look_for(:both)
    later = repeating("-----KK-------", start: day(4, 12))
    nia.send(Server.calendars.set_pattern(Seen.of(some(nia.schedule().pattern)), later))
    expect count_with(nia, cy) == 17
    nia.add_mark(available(day(3, 1), day(3, 7)))
    expect count_with(nia, cy) == 17
  })
}

test "a mistaken mark is refused with the reason, and changes nothing" with scenarios {
  play(() => {
    (nia, _, _) = nia_bo_and_cy()
    nia.add_mark(busy(day(3, 6), day(3, 14)))
    before = nia.send(Server.calendars.mine())
    expect refusal(() => nia.add_mark(available(day(3, 14), day(3, 16))))
      .starts_with("Another mark")
    expect refusal(() => nia.add_mark(busy(day(3, 1), day(3, 6)))).starts_with("Another mark")
    expect refusal(() => nia.add_mark(busy(day(3, 21), day(3, 20))))
      == "The last day can't be before the first."
    expect refusal(() => nia.add_mark(busy(day(2, 27), day(2, 28))))
      == "Those days have already passed."
    expect refusal(() => nia.add_mark(busy(day(4, 1), Date { ..day(4, 1), year: 2100 })))
      .starts_with("Check the year.")

    dates = `"first":"2027-04-01","last":"2027-04-01"`
    wordy = nia.client.post(
      "/_calls/calendars/save_mark",
      `{"replaces":null,"mark":{` + "{dates},\"kind\":\"busy\",\"label\":\"{"x".repeat(41)}\"}}",
    )
    expect wordy.status() == 400 and wordy.contains("Keep this to 40 characters.")
    expect nia.send(Server.calendars.mine()) == before

    nia.add_exception(home(day(3, 13), day(3, 13)))
    expect nia.schedule().exceptions.size == 1 and nia.schedule().marks.size == 1
  })
}

test "I can have 100 marks beside 100 exceptions, and those that are over make room"
    with scenarios {
  play(() => {
    (nia, extra) = (parent("Nia", "K"), busy(day(9, 1), day(9, 1)))
    for date in day(3, 1).through(day(6, 8)) {
      nia.add_exception(away(date, date))
      nia.add_mark(busy(date, date))
    }

    expect refusal(() => nia.add_mark(extra)) == "You have 100 marks already. Remove one first."
    nia.send(Server.calendars.save_mark(busy(day(3, 2), day(3, 2)), busy(day(8, 1), day(8, 1))))
    expect nia.schedule().marks.size == 100 and nia.schedule().exceptions.size == 100

    move_clock(24h)
    nia.add_mark(extra)
    expect nia.schedule().marks.size == 100 and nia.schedule().exceptions.size == 99
  })
}

test "a mark that's over is dropped at the next calendar change of any kind" with scenarios {
  change = each(0..5)
  play(() => {
    (ann, current) = (parent("ann", "K"), busy(day(3, 3), day(3, 3)))
    (swap, trip) = (away(day(4, 1), day(4, 1)), busy(day(4, 1), day(4, 1)))
    for mark in [copy trip, copy current, busy(day(3, 1), day(3, 2))] { ann.add_mark(mark) }
    ann.add_exception(swap)
    move_clock(48h)
    match change {
      0 => ann.set_cycle("K-")
      1 => ann.add_exception(away(day(4, 2), day(4, 2)))
      2 => ann.send(Server.calendars.remove_exception(swap))
      3 => ann.set_usual_week(weekends_only)
      else => ann.send(Server.calendars.remove_mark(trip))
    }

    expect ann.schedule().marks[0] == current
  })
}

test "a usual week and marks need a pattern first, and outlast a change of pattern" with scenarios {
  play(() => {
    (ann, trip) = (member("ann"), busy(day(3, 6), day(3, 14)))
    expect refusal(() => ann.set_usual_week(weekends_only)) == "Set your usual pattern first."
    expect refusal(() => ann.add_mark(trip)) == "Set your usual pattern first."
    ann.set_cycle("K")
    expect ann.schedule().usual_week == any_day
    ann.set_usual_week(weekends_only)
    ann.add_mark(trip)
    ann.set_cycle("K-")
    expect ann.schedule().usual_week == weekends_only and ann.schedule().marks == [trip]
  })
}

test "an old screen can't undo a newer usual week" with scenarios {
  play(() => {
    ann = parent("ann", "K")
    ann.set_usual_week(weekends_only)
    expect ann.send(Server.calendars.set_usual_week(Seen.of(any_day), any_day)) fails e
      and e.code == "changed_elsewhere"
    expect ann.schedule().usual_week == weekends_only
  })
}

test "an old screen can't change or remove a mark that has changed" with scenarios {
  play(() => {
    (ann, short, long) =
      (parent("ann", "K"), busy(day(3, 5), day(3, 6)), busy(day(3, 5), day(3, 9)))
    ann.add_mark(short)
    ann.send(Server.calendars.save_mark(short, long))
    for call in [Server.calendars.remove_mark(short), Server.calendars.save_mark(short, short)] {
      expect refusal(() => ann.send(call))
        == "That mark has been changed or removed since you saw it."
    }

    expect ann.schedule().marks == [long]
  })
}

test "someone who is waiting to be admitted can say when they can meet" with scenarios {
  play(() => {
    (nia, admin, _) = (newcomer("nia"), signed_in("admin"), parent("Ann", "K"))
    nia.set_cycle("K")
    nia.set_usual_week(weekends_only)
    nia.add_mark(busy(day(3, 6), day(3, 6)))
    admin.send(Server.people.admit(Seen.of(person(admin, "nia"))))
    expect counts(nia) == ["Ann 23"]
    expect nia.send(Server.calendars.mine()).changes_left == 12
  })
}
