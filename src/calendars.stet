// A parent's own calendar. Nothing here depends on anyone else's.
import calls { Seen }
import time { Date }
import server/backend { Now, User }
import server/private_rows { Private }
import ../share/custody { Exception, Pattern, Schedule }
import ../share/date_runs { DateRun, max_runs, Runs }
import ../share/meeting_days { any_day, Mark, UsualWeek }
import ./access
import ./allowance
import ./facts
import ./rules
import ./state { State }

pub data OwnCalendar {
  today: Date,
  schedule: Schedule?,
  changes_left: Int,
  are_counts_held_back: Bool,
}

export query mine(user: User, db: State, now: Now) -> OwnCalendar {
  claim succeeds and result.schedule == facts.calendar(db, user.id)?.schedule

  (calendar, today) = (access.own_calendar(db, user), db.today(now))
  OwnCalendar {
    today,
    schedule: calendar?.schedule,
    changes_left: allowance.changes_left(calendar, today),
    are_counts_held_back: allowance.are_held_back(calendar, today),
  }
}

export mutation set_pattern(
  user: User,
  edit db: State,
  now: Now,
  seen: Seen<Pattern?>,
  pattern: Pattern,
) {
  claim if succeeds { facts.calendar(db, user.id)?.schedule.pattern == pattern }
  claim if succeeds { keeps_meeting_days(old db, db, user.id, (old db).today(now)) }
  claim if succeeds {
    swaps_only(old db, db, user.id, (old db).today(now), removed: none, added: none)
  }

  saved = access.own_calendar(db, user)?.schedule
  seen.check_unchanged(saved?.pattern)
  if not custody.is_plausible(pattern.start) { fail calls.invalid(check_the_year) }
  save(edit db, user, db.today(now), Schedule.with_pattern(saved, pattern))
}

// Adds an exception, or puts it in the place of the one that it `replaces`.
export mutation save_exception(
  user: User,
  edit db: State,
  now: Now,
  replaces: Exception?,
  exception: Exception,
) {
  claim if succeeds { keeps_pattern(old db, db, user.id) }
  claim if succeeds { keeps_meeting_days(old db, db, user.id, (old db).today(now)) }
  claim if succeeds {
    swaps_only(old db, db, user.id, (old db).today(now), removed: replaces, added: exception)
  }

  // Once I'm told that it's saved, it decides each of its days.
  claim if succeeds {
    every day: Date {
      if exception.first <= day <= exception.last {
        facts.calendar(db, user.id)?.schedule.custody_on(day) == exception.custody
      }
    }
  }

  (schedule, today) = (existing_schedule(db, user), db.today(now))
  exceptions = changed(schedule.exceptions, today, removed: replaces, added: exception)
  save(edit db, user, today, Schedule { ..schedule, exceptions })
}

export mutation remove_exception(user: User, edit db: State, now: Now, exception: Exception) {
  claim if succeeds { keeps_pattern(old db, db, user.id) }
  claim if succeeds { keeps_meeting_days(old db, db, user.id, (old db).today(now)) }
  claim if succeeds {
    swaps_only(old db, db, user.id, (old db).today(now), removed: exception, added: none)
  }

  (schedule, today) = (existing_schedule(db, user), db.today(now))
  exceptions = changed(schedule.exceptions, today, removed: exception, added: none)
  save(edit db, user, today, Schedule { ..schedule, exceptions })
}

export mutation set_usual_week(
  user: User,
  edit db: State,
  now: Now,
  seen: Seen<UsualWeek>,
  usual_week: UsualWeek,
) {
  claim if succeeds {
    facts.calendar(db, user.id)?.schedule.usual_week == usual_week
  }

  claim if succeeds { keeps_custody(old db, db, user.id, (old db).today(now)) }
  claim if succeeds {
    marks_only(old db, db, user.id, (old db).today(now), removed: none, added: none)
  }

  schedule = existing_schedule(db, user)
  seen.check_unchanged(schedule.usual_week)
  save(edit db, user, db.today(now), Schedule { ..schedule, usual_week })
}

// Adds a mark, or puts it in the place of the one that it `replaces`.
export mutation save_mark(user: User, edit db: State, now: Now, replaces: Mark?, mark: Mark) {
  claim if succeeds { keeps_custody(old db, db, user.id, (old db).today(now)) }
  claim if succeeds { keeps_usual_week(old db, db, user.id) }
  claim if succeeds {
    marks_only(old db, db, user.id, (old db).today(now), removed: replaces, added: mark)
  }

  (schedule, today) = (existing_schedule(db, user), db.today(now))
  marks = changed(schedule.marks, today, removed: replaces, added: mark)
  save(edit db, user, today, Schedule { ..schedule, marks })
}

export mutation remove_mark(user: User, edit db: State, now: Now, mark: Mark) {
  claim if succeeds { keeps_custody(old db, db, user.id, (old db).today(now)) }
  claim if succeeds { keeps_usual_week(old db, db, user.id) }
  claim if succeeds {
    marks_only(old db, db, user.id, (old db).today(now), removed: mark, added: none)
  }

  (schedule, today) = (existing_schedule(db, user), db.today(now))
  marks = changed(schedule.marks, today, removed: mark, added: none)
  save(edit db, user, today, Schedule { ..schedule, marks })
}

spec fn keeps_pattern(before: State, after: State, id: Str) -> Bool {
  facts.calendar(after, id)?.schedule.pattern == facts.calendar(before, id)?.schedule.pattern
}

// No other exception appears, and no other goes unless it's over.
spec fn swaps_only(
  before: State,
  after: State,
  id: Str,
  today: Date,
  removed: Exception?,
  added: Exception?,
) -> Bool {
  every exception: Exception {
    facts.has_exception(after, id, exception)
      == (added == exception
        or (facts.has_exception(before, id, exception)
          and removed != exception
          and exception.last >= today))
  }
}

// The same goes for marks.
spec fn marks_only(
  before: State,
  after: State,
  id: Str,
  today: Date,
  removed: Mark?,
  added: Mark?,
) -> Bool {
  every mark: Mark {
    facts.has_mark(after, id, mark)
      == (added == mark
        or (facts.has_mark(before, id, mark) and removed != mark and mark.last >= today))
  }
}

// A new calendar has all seven days for both.
spec fn keeps_usual_week(before: State, after: State, id: Str) -> Bool {
  facts.calendar(after, id)?.schedule.usual_week
    == (facts.calendar(before, id)?.schedule.usual_week else any_day)
}

spec fn keeps_meeting_days(before: State, after: State, id: Str, today: Date) -> Bool {
  keeps_usual_week(before, after, id)
    and marks_only(before, after, id, today, removed: none, added: none)
}

// My children are with me on the same days as before, from today on.
spec fn keeps_custody(before: State, after: State, id: Str, today: Date) -> Bool {
  keeps_pattern(before, after, id)
    and swaps_only(before, after, id, today, removed: none, added: none)
    and every day: Date {
      if day >= today {
        facts.calendar(after, id)?.schedule.custody_on(day)
          == facts.calendar(before, id)?.schedule.custody_on(day)
      }
    }
}

const check_the_year = "Check the year. It has to be from 2000 to 2099."

fn existing_schedule(db: State, user: User) -> Schedule {
  access.own_calendar(db, user)?.schedule else fail calls.invalid("Set your usual pattern first.")
}

// A parent's exceptions or marks after a change. The one that's `removed` is found by all that it
// says, so an old screen can't remove one that has changed.
fn changed<Run: DateRun>(saved: [Run], today: Date, removed: Run?, added: Run?) -> Runs<Run> {
  if removed is some(run) and not saved.has(run) {
    fail calls.invalid("That {Run.noun} has been changed or removed since you saw it.")
  }

  if added is some(run) {
    check_fits(run, date_runs.kept(saved, today, removed), today)
  }

  date_runs.after_change(saved, today, removed, added)
    else panic("each was checked as it was added")
}

fn check_fits<Run: DateRun>(run: Run, others: [Run], today: Date) {
  claim if succeeds { run.last_day() >= today }

  (first, last) = (run.first_day(), run.last_day())
  if not (custody.is_plausible(first) and custody.is_plausible(last)) {
    fail calls.invalid(check_the_year)
  }

  if last < first {
    fail calls.invalid("The last day can't be before the first.", field: "last")
  }

  if last < today {
    fail calls.invalid("Those days have already passed.", field: "last")
  }

  if others.any(other => other.overlaps(run)) {
    fail calls.invalid(
      "Another {Run.noun} already covers some of those days. Change that one first."
    )
  }

  if others.size >= max_runs {
    fail calls.invalid("You have {max_runs} {Run.noun}s already. Remove one first.")
  }
}

fn not_over<Run: DateRun>(runs: Runs<Run>, today: Date) -> Runs<Run> {
  claim every run: Run {
    result.has(run) == (runs.has(run) and run.last_day() >= today)
  }

  Runs<Run>.of(date_runs.kept(runs, today)) else panic("dropping some leaves the rest in order")
}

// Exceptions and marks that are over are dropped, since nothing needs to know where anyone used to
// be.
fn save(edit db: State, user: User, today: Date, wanted: Schedule) {
  claim succeeds == ((old db).parents.row(user.id) is not none)
  claim if succeeds {
    facts.calendar(db, user.id) is some(now)
      and now.schedule.pattern == wanted.pattern
      and now.schedule.usual_week == wanted.usual_week
      and rules.is_tallied(facts.calendar(old db, user.id), now, today, (old db).is_member(user.id))
  }

  claim if succeeds {
    every exception: Exception {
      facts.has_exception(db, user.id, exception)
        == (wanted.exceptions.has(exception) and exception.last >= today)
    }
  }

  claim if succeeds {
    every mark: Mark {
      facts.has_mark(db, user.id, mark) == (wanted.marks.has(mark) and mark.last >= today)
    }
  }

  claim if succeeds {
    every day: Date {
      if day >= today {
        facts.calendar(db, user.id)?.schedule.custody_on(day) == wanted.custody_on(day)
      }
    }
  }

  _ = access.own_row(db, user)  // The account may have been deleted while this call waited.
  (exceptions, marks) = (not_over(wanted.exceptions, today), not_over(wanted.marks, today))
  schedule = Schedule { ..wanted, exceptions, marks }
  prove every day: Date {
    if day >= today { schedule.custody_on(day) == wanted.custody_on(day) }
  } by {
    custody.meeting_days_leave_custody_alone(schedule, wanted, day)
  }

  saved = access.own_calendar(db, user)
  calendar = allowance.after_change(saved, schedule, today, is_member: db.is_member(user.id))
  spec made = calendar
  db.calendars.put(user.id, Private(user.id, calendar))
  prove identical(facts.calendar(db, user.id), some(made))
}
