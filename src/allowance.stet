// The weekly allowance of calendar changes.
//
// Someone could change one day of their calendar at a time, and read a stranger's dates from how
// the count moves. So after a few changes in a week, counts with strangers are held back until
// Monday. The calendar itself can always be changed, since everyone else's counts rely on it.
import time { Date }
import ../share/custody { Schedule }
import ../share/shared_days { window }
import ./rules
import ./state { Calendar }

const changes_per_week = 12

// A new time zone can turn Monday back into Sunday, and the week that had begun then goes on. A
// tally from any later week was saved by a wrong clock.
fn is_current(saved: Calendar, today: Date) -> Bool {
  0 <= saved.week.day_number() - today.monday().day_number() <= 7
}

fn changes_used(calendar: Calendar?, today: Date) -> Int {
  if calendar is some(saved) and is_current(saved, today) { saved.changes } else { 0 }
}

// Only a change that could move one of today's counts uses the allowance. What the parent is
// looking for is left out, since that's free to change.
pub fn after_change(
  saved: Calendar?,
  schedule: Schedule,
  today: Date,
  is_member: Bool,
) -> Calendar {
  spec keeps_every_day = every day in window(today) {
    schedule.custody_on(day) == saved?.schedule.custody_on(day)
      and schedule.can_meet_on(day) == (saved?.schedule.can_meet_on(day) else false)
  }

  claim result.schedule == schedule
  claim rules.is_tallied(saved, result, today, is_member)
  claim changes_used(result, today) - changes_used(saved, today)
    == (if keeps_every_day or not is_member { 0 } else { 1 })

  var changes = changes_used(saved, today)
  if is_member and alters_a_day(saved?.schedule, schedule, today) { changes += 1 }
  week = if saved is some(calendar) and is_current(calendar, today) {
    calendar.week
  } else {
    today.monday()
  }

  Calendar { schedule, week, changes }
}

// With no schedule, every day is unknown.
fn alters_a_day(before: Schedule?, after: Schedule, today: Date) -> Bool {
  window(today).any(day => {
    before?.custody_on(day) != after.custody_on(day)
      or before?.custody_if_can_meet(day) != after.custody_if_can_meet(day)
  })
}

pub fn changes_left(calendar: Calendar?, today: Date) -> Int {
  max(0, changes_per_week - changes_used(calendar, today))
}

pub fn are_held_back(calendar: Calendar?, today: Date) -> Bool {
  claim result
    == (calendar is some(saved)
      and 0 <= time.epoch_day(saved.week) - time.epoch_day(today.monday()) <= 7
      and saved.changes >= 13)

  changes_used(calendar, today) > changes_per_week
}
