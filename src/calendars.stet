// A parent's own calendar. Nothing here depends on anyone else's.
import calls { Seen }
import time { Date }
import server/backend { Now, User }
import server/private_rows { Private }
import ../share/custody { Exception, Exceptions, max_exceptions, Pattern, Schedule }
import ../share/meeting_days { any_day, Mark, Marks, max_marks, UsualWeek }
import ./access
import ./facts
import ./recounts
import ./rules
import ./state { State }

pub data OwnCalendar {
  today: Date,
  schedule: Schedule?,
  changes_left: Int,
  are_counts_held_back: Bool,
}

export query mine(user: User, db: State, now: Now) -> OwnCalendar {
  claim succeeds and result.schedule == facts.calendar(db, user.id)?.schedule

  (calendar, today) = (access.own_calendar(db, user), db.today(now))
  OwnCalendar {
    today,
    schedule: calendar?.schedule,
    changes_left: recounts.changes_left(calendar, today),
    are_counts_held_back: recounts.are_held_back(calendar, today),
  }
}

export mutation set_pattern(
  user: User,
  edit db: State,
  now: Now,
  seen: Seen<Pattern?>,
  pattern: Pattern,
) {
  claim if succeeds { facts.calendar(db, user.id)?.schedule.pattern == pattern }
  claim if succeeds { keeps_meeting_days(old db, db, user.id, (old db).today(now)) }
  claim if succeeds {
    swaps_only(old db, db, user.id, (old db).today(now), removed: none, added: none)
  }

  saved = access.own_calendar(db, user)?.schedule
  seen.check_unchanged(saved?.pattern)
  if not custody.is_plausible(pattern.start) { fail calls.invalid(check_the_year) }
  save(edit db, user, db.today(now), Schedule.with_pattern(saved, pattern))
}

// Adds an exception, or puts it in the place of the one that it `replaces`.
export mutation save_exception(
  user: User,
  edit db: State,
  now: Now,
  replaces: Exception?,
  exception: Exception,
) {
  claim if succeeds { keeps_pattern(old db, db, user.id) }
  claim if succeeds { keeps_meeting_days(old db, db, user.id, (old db).today(now)) }
  claim if succeeds {
    swaps_only(old db, db, user.id, (old db).today(now), removed: replaces, added: exception)
  }

  // Once I'm told that it's saved, it decides each of its days.
  claim if succeeds {
    every day: Date {
      if exception.first <= day <= exception.last {
        facts.calendar(db, user.id)?.schedule.custody_on(day) == exception.custody
      }
    }
  }

  (schedule, today) = (existing_schedule(db, user), db.today(now))
  others = without(schedule.exceptions, replaces, "exception").filter(other => other.last >= today)
  prove every other: Exception {
    others.has(other)
      == (facts.has_exception(db, user.id, other) and replaces != other and other.last >= today)
  }

  check_exception(exception, others, today)
  save(edit db, user, today, with_exceptions(schedule, others + [exception]))
}

export mutation remove_exception(user: User, edit db: State, now: Now, exception: Exception) {
  claim if succeeds { keeps_pattern(old db, db, user.id) }
  claim if succeeds { keeps_meeting_days(old db, db, user.id, (old db).today(now)) }
  claim if succeeds {
    swaps_only(old db, db, user.id, (old db).today(now), removed: exception, added: none)
  }

  schedule = existing_schedule(db, user)
  others = without(schedule.exceptions, exception, "exception")
  save(edit db, user, db.today(now), with_exceptions(schedule, others))
}

export mutation set_usual_week(
  user: User,
  edit db: State,
  now: Now,
  seen: Seen<UsualWeek>,
  usual_week: UsualWeek,
) {
  claim if succeeds {
    facts.calendar(db, user.id)?.schedule.usual_week == usual_week
  }

  claim if succeeds { keeps_custody(old db, db, user.id, (old db).today(now)) }
  claim if succeeds {
    marks_only(old db, db, user.id, (old db).today(now), removed: none, added: none)
  }

  schedule = existing_schedule(db, user)
  seen.check_unchanged(schedule.usual_week)
  save(edit db, user, db.today(now), Schedule { ..schedule, usual_week })
}

// Adds a mark, or puts it in the place of the one that it `replaces`.
export mutation save_mark(user: User, edit db: State, now: Now, replaces: Mark?, mark: Mark) {
  claim if succeeds { keeps_custody(old db, db, user.id, (old db).today(now)) }
  claim if succeeds { keeps_usual_week(old db, db, user.id) }
  claim if succeeds {
    marks_only(old db, db, user.id, (old db).today(now), removed: replaces, added: mark)
  }

  (schedule, today) = (existing_schedule(db, user), db.today(now))
  others = without(schedule.marks, replaces, "mark").filter(other => other.last >= today)
  prove every other: Mark {
    others.has(other)
      == (facts.has_mark(db, user.id, other) and replaces != other and other.last >= today)
  }

  check_mark(mark, others, today)
  save(edit db, user, today, with_marks(schedule, others + [mark]))
}

export mutation remove_mark(user: User, edit db: State, now: Now, mark: Mark) {
  claim if succeeds { keeps_custody(old db, db, user.id, (old db).today(now)) }
  claim if succeeds { keeps_usual_week(old db, db, user.id) }
  claim if succeeds {
    marks_only(old db, db, user.id, (old db).today(now), removed: mark, added: none)
  }

  schedule = existing_schedule(db, user)
  others = without(schedule.marks, mark, "mark")
  save(edit db, user, db.today(now), with_marks(schedule, others))
}

spec fn keeps_pattern(before: State, after: State, id: Str) -> Bool {
  facts.calendar(after, id)?.schedule.pattern == facts.calendar(before, id)?.schedule.pattern
}

// No other exception appears, and no other goes unless it's over.
spec fn swaps_only(
  before: State,
  after: State,
  id: Str,
  today: Date,
  removed: Exception?,
  added: Exception?,
) -> Bool {
  every exception: Exception {
    facts.has_exception(after, id, exception)
      == (added == exception
        or (facts.has_exception(before, id, exception)
          and removed != exception
          and exception.last >= today))
  }
}

// The same goes for marks.
spec fn marks_only(
  before: State,
  after: State,
  id: Str,
  today: Date,
  removed: Mark?,
  added: Mark?,
) -> Bool {
  every mark: Mark {
    facts.has_mark(after, id, mark)
      == (added == mark
        or (facts.has_mark(before, id, mark) and removed != mark and mark.last >= today))
  }
}

// A new calendar has all seven days for both.
spec fn keeps_usual_week(before: State, after: State, id: Str) -> Bool {
  facts.calendar(after, id)?.schedule.usual_week
    == (facts.calendar(before, id)?.schedule.usual_week else any_day)
}

spec fn keeps_meeting_days(before: State, after: State, id: Str, today: Date) -> Bool {
  keeps_usual_week(before, after, id)
    and marks_only(before, after, id, today, removed: none, added: none)
}

// My children are with me on the same days as before, from today on.
spec fn keeps_custody(before: State, after: State, id: Str, today: Date) -> Bool {
  keeps_pattern(before, after, id)
    and swaps_only(before, after, id, today, removed: none, added: none)
    and every day: Date {
      if day >= today {
        facts.calendar(after, id)?.schedule.custody_on(day)
          == facts.calendar(before, id)?.schedule.custody_on(day)
      }
    }
}

const check_the_year = "Check the year. It has to be from 2000 to 2099."

fn existing_schedule(db: State, user: User) -> Schedule {
  access.own_calendar(db, user)?.schedule else fail calls.invalid("Set your usual pattern first.")
}

// An exception or a mark is found by all that it says, so an old screen can't remove one that has
// changed.
fn without<T: Equal + Copy + Owned>(saved: [T], unwanted: T?, noun: Str) -> List<T> {
  if unwanted is some(one) and not saved.has(one) {
    fail calls.invalid("That {noun} has been changed or removed since you saw it.")
  }

  saved.filter(one => unwanted != one)
}

fn check_dates(first: Date, last: Date, today: Date) {
  if not (custody.is_plausible(first) and custody.is_plausible(last)) {
    fail calls.invalid(check_the_year)
  }

  if last < first {
    fail calls.invalid("The last day can't be before the first.", field: "last")
  }

  if last < today {
    fail calls.invalid("Those days have already passed.", field: "last")
  }
}

fn check_exception(exception: Exception, others: [Exception], today: Date) {
  claim if succeeds { exception.last >= today }

  check_dates(exception.first, exception.last, today)
  if others.any(other => other.overlaps(exception)) {
    fail calls.invalid(
      "Another exception already covers some of those days. Change that one first."
    )
  }

  if others.size >= max_exceptions {
    fail calls.invalid("You have {max_exceptions} exceptions already. Remove one first.")
  }
}

fn check_mark(mark: Mark, others: [Mark], today: Date) {
  check_dates(mark.first, mark.last, today)
  if others.any(other => other.overlaps(mark)) {
    fail calls.invalid("Another mark already covers some of those days. Change that one first.")
  }

  if others.size >= max_marks {
    fail calls.invalid("You have {max_marks} marks already. Remove one first.")
  }
}

fn with_exceptions(schedule: Schedule, wanted: [Exception]) -> Schedule {
  claim every exception: Exception { result.exceptions.has(exception) == wanted.has(exception) }

  exceptions = Exceptions.of(wanted.sorted_by(exception => exception.first))
    else panic("each exception was checked as it was added")
  Schedule { ..schedule, exceptions }
}

fn with_marks(schedule: Schedule, wanted: [Mark]) -> Schedule {
  claim every mark: Mark { result.marks.has(mark) == wanted.has(mark) }

  marks = Marks.of(wanted.sorted_by(mark => mark.first))
    else panic("each mark was checked as it was added")
  Schedule { ..schedule, marks }
}

// Exceptions and marks that are over are dropped, since nothing needs to know where anyone used to
// be.
fn save(edit db: State, user: User, today: Date, wanted: Schedule) {
  claim succeeds == ((old db).parents.row(user.id) is not none)
  claim if succeeds {
    facts.calendar(db, user.id) is some(now)
      and now.schedule.pattern == wanted.pattern
      and now.schedule.usual_week == wanted.usual_week
      and rules.is_tallied(facts.calendar(old db, user.id), now, today, (old db).is_member(user.id))
  }

  claim if succeeds {
    every exception: Exception {
      facts.has_exception(db, user.id, exception)
        == (wanted.exceptions.has(exception) and exception.last >= today)
    }
  }

  claim if succeeds {
    every mark: Mark {
      facts.has_mark(db, user.id, mark) == (wanted.marks.has(mark) and mark.last >= today)
    }
  }

  claim if succeeds {
    every day: Date {
      if day >= today {
        facts.calendar(db, user.id)?.schedule.custody_on(day) == wanted.custody_on(day)
      }
    }
  }

  _ = access.own_row(db, user)  // The account may have been deleted while this call waited.
  exceptions = wanted.exceptions.filter(exception => exception.last >= today)
  marks = wanted.marks.filter(mark => mark.last >= today)
  schedule = with_marks(with_exceptions(wanted, exceptions), marks)
  prove every day: Date {
    if day >= today { schedule.custody_on(day) == wanted.custody_on(day) }
  } by {
    custody.meeting_days_leave_custody_alone(schedule, wanted, day)
  }

  saved = access.own_calendar(db, user)
  calendar = recounts.after_change(saved, schedule, today, is_member: db.is_member(user.id))
  spec made = calendar
  db.calendars.put(user.id, Private(user.id, calendar))
  prove identical(facts.calendar(db, user.id), some(made))
}
