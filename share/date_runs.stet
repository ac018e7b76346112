// What exceptions and marks have in common. Each is a run of dates with a label, and a parent's
// runs of one kind are kept in order, with no day in two of them.
import time { Date }

pub type Label = Text where it.char_count() <= 40, "Keep this to 40 characters."

pub trait DateRun: Equal + Copy + Owned {
  const noun: Str  // what a refusal calls one
  first_day(self) -> Date uses nothing
  last_day(self) -> Date uses nothing
  label_text(self) -> Label uses nothing
}

pub fn DateRun.covers(self, day: Date) -> Bool { @first_day() <= day <= @last_day() }

pub fn DateRun.overlaps(self, other: Self) -> Bool {
  @first_day() <= other.last_day() and other.first_day() <= @last_day()
}

// Each run ends before the next begins, so no day has two.
pub fn are_in_order<Run: DateRun>(runs: [Run]) -> Bool {
  claim result == (every i in 0..runs.size {
    runs[i].first_day() <= runs[i].last_day()
      and every earlier in 0..i { runs[earlier].last_day() < runs[i].first_day() }
  })

  for i, run in runs {
    if run.last_day() < run.first_day() { return false }
    if i > 0 and run.first_day() <= runs[i - 1].last_day() { return false }
  }

  true
}

pub const max_runs = 100

pub type Runs<Run: DateRun> = List<Run> where it.size <= max_runs and are_in_order(it)

// The saved runs that aren't over, apart from any that's being `removed`.
pub fn kept<Run: DateRun>(saved: [Run], today: Date, removed: Run? = none) -> List<Run> {
  saved.filter(run => removed != run and run.last_day() >= today)
}

// What's saved after a change. It's none if the `added` run doesn't fit among those that are kept.
pub fn after_change<Run: DateRun>(
  saved: [Run],
  today: Date,
  removed: Run?,
  added: Run?,
) -> Runs<Run>? {
  claim if result is some(after) {
    every run: Run {
      after.has(run)
        == (added == run or (saved.has(run) and removed != run and run.last_day() >= today))
    }
  }

  var runs = kept(saved, today, removed)
  if added is some(run) { runs.push(run) }
  Runs<Run>.of(runs.sorted_by(run => run.first_day()))
}
