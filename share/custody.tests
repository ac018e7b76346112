// A day in 2027. March 1 is a Monday, and is the day on which every scene starts.
pub fn day(month: Int, day_of_month: Int) -> Date {
  Date.of(2027, month, day_of_month) else panic("there's no such date")
}

pub fn repeating(letters: Str, start: Date = day(3, 1)) -> Pattern {
  Pattern { start, cycle: parse_cycle(letters) else panic("that isn't a cycle") }
}

pub fn away(first: Date, last: Date) -> Exception {
  Exception { first, last, custody: :child_free }
}

pub fn home(first: Date, last: Date) -> Exception {
  Exception { first, last, custody: :with_children }
}

fn spelled(schedule: Schedule, first: Date, last: Date) -> Text {
  var letters = ""
  for date in first.through(last) {
    letters += match schedule.custody_on(date) {
      some(:with_children) => "K"
      some(:child_free) => "-"
      none => "?"
    }
  }

  letters
}

test "a pattern repeats from its start, and says nothing of the days before" {
  schedule = Schedule { pattern: repeating("KK-", start: day(3, 3)) }
  expect spelled(schedule, day(3, 1), day(3, 9)) == "??KK-KK-K"
}

test "a leap day takes its turn in the cycle" {
  schedule = Schedule { pattern: repeating("K------") }
  (first, last) = (Date { year: 2028, month: 2, day: 28 }, Date { year: 2028, month: 3, day: 6 })
  expect spelled(schedule, first, last) == "K------K"
}

test "an exception covers both of its ends, and doesn't shift the pattern after it" {
  schedule = Schedule { pattern: repeating("KK-"), exceptions: [away(day(3, 2), day(3, 5))] }
  expect spelled(schedule, day(3, 1), day(3, 9)) == "K-----KK-"
}

test "an exception counts even before the pattern starts" {
  pattern = repeating("-", start: day(3, 4))
  schedule = Schedule { pattern, exceptions: [home(day(3, 2), day(3, 2))] }
  expect spelled(schedule, day(3, 1), day(3, 4)) == "?K?-"
}

expect parse_cycle("") is none
