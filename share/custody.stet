// One parent's calendar: a pattern that repeats from a date, exceptions to it, and when they can
// meet.
import time { Date }
import ./date_runs { DateRun, Label, Runs }
import ./meeting_days { any_day, Mark, UsualWeek }

pub type Custody = with_children | child_free

pub table Custody.opposite(self) -> Custody {
  :with_children => :child_free
  :child_free    => :with_children
}

pub const max_cycle_days = 84

pub type Cycle = List<Custody>
  where 1 <= it.size <= max_cycle_days, "A pattern has to be 1 to 84 days long."

// The cycle's first day falls on `start`.
pub data Pattern { start: Date, cycle: Cycle }

// A date outside these years is a slip of the keyboard.
pub fn is_plausible(date: Date) -> Bool { 2000 <= date.year <= 2099 }

// A holiday or a swap, from `first` through `last`.
pub data Exception { first: Date, last: Date, custody: Custody, label: Label = "" }

pub Exception is DateRun {
  noun = "exception"
  fn first_day(self) -> Date { @first }
  fn last_day(self) -> Date { @last }
  fn label_text(self) -> Label { @label }
}

pub data Schedule {
  pattern: Pattern,
  exceptions: Runs<Exception> = [],
  usual_week: UsualWeek = any_day,
  marks: Runs<Mark> = [],
}

// The rest of a saved schedule stays, since none of it depends on the pattern.
pub fn Schedule.with_pattern(saved: Schedule?, pattern: Pattern) -> Schedule {
  if saved is some(schedule) { Schedule { ..schedule, pattern } } else { Schedule { pattern } }
}

// Returns none before the pattern starts, since the parent hasn't said what happens then.
pub fn Pattern.custody_on(self, day: Date) -> Custody? {
  elapsed = day.day_number() - @start.day_number()
  if elapsed < 0 { none } else { @cycle[elapsed % @cycle.size] }
}

pub fn Schedule.exception_on(self, day: Date) -> Exception? {
  @exceptions.first_where(exception => exception.covers(day))
}

pub fn Schedule.custody_on(self, day: Date) -> Custody? {
  // An exception always overrides the pattern for its day, and changes no other day.
  claim every exception in @exceptions {
    if exception.first <= day <= exception.last { result == exception.custody }
  }

  claim if every exception in @exceptions { day < exception.first or exception.last < day } {
    result == @pattern.custody_on(day)
  }

  if @exception_on(day) is some(exception) { exception.custody } else { @pattern.custody_on(day) }
}

pub fn Schedule.mark_on(self, day: Date) -> Mark? { @marks.first_where(mark => mark.covers(day)) }

// Who has the children on a day, or none if the parent can't meet on it.
pub fn Schedule.custody_if_can_meet(self, day: Date) -> Custody? {
  custody = try @custody_on(day)
  can_meet = if @mark_on(day) is some(mark) {
    mark.kind is :available
  } else {
    @usual_week.allows(day, has_children: custody is :with_children)
  }

  if can_meet { custody } else { none }
}

// This doesn't depend on what the parent is looking for.
pub fn Schedule.can_meet_on(self, day: Date) -> Bool {
  claim if @custody_on(day) is none { not result }

  // A mark overrides the usual week for its days, and for no others.
  claim every mark in @marks {
    if mark.first <= day <= mark.last and @custody_on(day) is not none {
      result == (mark.kind is :available)
    }
  }

  claim if every mark in @marks { day < mark.first or mark.last < day } {
    match @custody_on(day) {
      some(:with_children) => result == @usual_week.playdates[day.weekday() - 1]
      some(:child_free) => result == @usual_week.company[day.weekday() - 1]
      none => not result
    }
  }

  @custody_if_can_meet(day) is not none
}

// Only the pattern and a day's exception say who has the children, so no usual week or mark does.
pub proof fn meeting_days_leave_custody_alone(one: Schedule, other: Schedule, day: Date) {
  spec have_same_exception = every exception: Exception {
    if exception.covers(day) {
      one.exceptions.has(exception) == other.exceptions.has(exception)
    }
  }

  claim if one.pattern == other.pattern and have_same_exception {
    one.custody_on(day) == other.custody_on(day)
  }
}

// A cycle is laid on the calendar from its starting date, and then repeats for ever.
pub proof fn pattern_follows_the_calendar(pattern: Pattern, day: Date, later: Date) {
  spec elapsed = time.epoch_day(day) - time.epoch_day(pattern.start)
  claim (pattern.custody_on(day) is none) == (elapsed < 0)
  claim if 0 <= elapsed < pattern.cycle.size { pattern.custody_on(day) == pattern.cycle[elapsed] }
  claim if elapsed >= 0 and time.epoch_day(later) == time.epoch_day(day) + pattern.cycle.size {
    pattern.custody_on(later) == pattern.custody_on(day)
  }
}

// Reads a cycle such as "----KKK", where each K is a day with the children.
pub fn parse_cycle(letters: Str) -> Cycle? {
  Cycle.of(letters.bytes.map(letter => if letter == 'K' {
    Custody.with_children
  } else {
    :child_free
  }))
}
