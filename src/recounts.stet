// Someone could change one day of their calendar at a time, and read a stranger's dates from how
// the count moves. So counts with strangers follow only a few changes each week. The calendar
// itself can always be changed, since a parent's connections rely on it.
import time { Date }
import ../share/custody { Schedule }
import ./state { Calendar }

const recounts_per_week = 12

pub fn after_change(saved: Calendar?, schedule: Schedule, today: Date) -> Calendar {
  claim result.schedule == schedule

  week = today.monday()
  if saved is some(calendar) and calendar.week == week {
    counted = if calendar.changes < recounts_per_week { schedule } else { calendar.counted }
    return Calendar { schedule, counted, week, changes: calendar.changes + 1 }
  }

  Calendar { schedule, counted: schedule, week, changes: 1 }
}

pub fn are_used_up(calendar: Calendar, today: Date) -> Bool {
  calendar.week == today.monday() and calendar.changes > recounts_per_week
}

// The schedule that its owner's counts with strangers are based on.
pub fn schedule_to_count(calendar: Calendar, today: Date) -> Schedule {
  if are_used_up(calendar, today) { calendar.counted } else { calendar.schedule }
}
