// Which days suit two parents.
import time { Date }
import ./custody { Custody, Schedule }
import ./profile { Seeking }

pub const window_days = 12 * 7

pub type Outing = playdate | company

// A day that isn't shared for one kind may be for the other, so whatever says that it isn't uses
// this.
pub table Outing.for_what(self) -> Str {
  :playdate => "for a playdate"
  :company  => "for adult company"
}

pub data Availability { schedule: Schedule, seeking: Seeking }
pub data SharedDay { key date: Date, outing: Outing }

pub fn days_after(start: Date, count: Int) -> Date {
  claim time.epoch_day(result) == time.epoch_day(start) + count

  start.plus_days(count) else panic("the calendar ends with the year 9999")
}

// The next twelve weeks, beginning with today.
pub fn window(today: Date) -> List<Date> {
  claim result.size == 84
  claim every i in 0..result.size { time.epoch_day(result[i]) == time.epoch_day(today) + i }

  List.filled_by(window_days, offset => days_after(today, offset))
}

// What a parent is open to on a day.
table open_to(custody: Custody?, seeking: Seeking) -> Outing? {
  some(:with_children) | :playdates or :both => :playdate
  some(:child_free)    | :company or :both   => :company
  _                    | _                   => none
}

pub fn Availability.is_open_to(self, day: SharedDay) -> Bool {
  open_to(@schedule.custody_if_can_meet(day.date), @seeking) == day.outing
}

// So the page can tell whether a change of mine takes a shared day away, without their calendar.
pub proof fn a_day_is_shared_if_both_are_open_to_it(
  one: Availability,
  other: Availability,
  day: SharedDay,
) {
  claim (outing_on(day.date, one, other) == day.outing)
    == (one.is_open_to(day) and other.is_open_to(day))
}

pub fn outing_on(day: Date, one: Availability, other: Availability) -> Outing? {
  spec days = (one.schedule.custody_on(day), other.schedule.custody_on(day))
  spec both_can_meet = one.schedule.can_meet_on(day) and other.schedule.can_meet_on(day)
  claim (result is some(:playdate))
    == (days is (some(:with_children), some(:with_children))
      and both_can_meet
      and one.seeking != :company
      and other.seeking != :company)
  claim (result is some(:company))
    == (days is (some(:child_free), some(:child_free))
      and both_can_meet
      and one.seeking != :playdates
      and other.seeking != :playdates)

  outing = open_to(one.schedule.custody_if_can_meet(day), one.seeking)
  if outing == open_to(other.schedule.custody_if_can_meet(day), other.seeking) {
    outing
  } else {
    none
  }
}

// Each day of the twelve weeks that suits both, once, and soonest first.
pub spec fn suitable(one: Availability, other: Availability, today: Date) -> List<SharedDay> {
  window(today)
    .filter_map(date => some(SharedDay { date, outing: try outing_on(date, one, other) }))
}

// Each date is looked up in both calendars, so the patterns' lengths and starts needn't agree.
pub fn between(one: Availability, other: Availability, today: Date) -> List<SharedDay> {
  claim result == suitable(one, other, today)
  claim every shared in result {
    window(today).has(shared.date) and outing_on(shared.date, one, other) == shared.outing
  }

  claim every date in window(today) {
    if outing_on(date, one, other) is some(outing) { result.has(SharedDay { date, outing }) }
  }

  claim every i in 0..result.size {
    every earlier in 0..i { result[earlier].date < result[i].date }
  }

  claim result.size == window(today).count(date => outing_on(date, one, other) is not none)

  // Nobody is offered a playdate while an exception has their children away, or a night out while
  // one has them home.
  claim every shared in result {
    every exception in one.schedule.exceptions + other.schedule.exceptions {
      if exception.first <= shared.date <= exception.last {
        (shared.outing is :playdate) == (exception.custody is :with_children)
      }
    }
  }

  // Nobody is offered a day that either has marked busy.
  claim every shared in result {
    every mark in one.schedule.marks + other.schedule.marks {
      if mark.first <= shared.date <= mark.last { mark.kind is not :busy }
    }
  }

  var days = List<SharedDay>()
  for date in window(today) {
    if outing_on(date, one, other) is some(outing) { days.push(SharedDay { date, outing }) }
  }

  days
}
