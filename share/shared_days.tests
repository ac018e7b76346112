import ./custody { Pattern, away, day, home, repeating }
import ./meeting_days { available, busy, UsualWeek, week_of }

fn parent(pattern: Pattern, seeking: Seeking = :both) -> Availability {
  Availability { schedule: Schedule { pattern }, seeking }
}

fn dates(one: Availability, other: Availability) -> List<Date> {
  between(one, other, day(3, 1)).map(shared => shared.date)
}

test "the twelve weeks are today and the 83 days after it" {
  always = parent(repeating("K", start: day(1, 1)))
  expect dates(always, always) == day(3, 1).through(day(5, 23))
}

test "a 7-day pattern and an 8-day one meet every 56 days" {
  (weekly, shifts) = (parent(repeating("K------"), :playdates), parent(repeating("K-------")))
  expect dates(weekly, shifts) == [day(3, 1), day(4, 26)]
}

test "the same pattern, begun a week later, shares no weekend" {
  (letters, seeking) = ("-----KK-------", Seeking.playdates)
  ann = parent(repeating(letters), seeking)
  expect dates(ann, parent(repeating(letters, start: day(2, 22)))).is_empty()
  expect dates(ann, parent(repeating(letters, start: day(2, 15)))).size == 12
}

test "a day counts only if both parents want that kind of day" {
  weekends = repeating("-----KK")
  expect dates(parent(weekends), parent(weekends)).size == 84
  expect dates(parent(weekends), parent(weekends, :playdates)).size == 24
  expect dates(parent(weekends, :company), parent(weekends)).size == 60
  expect dates(parent(weekends, :company), parent(weekends, :playdates)).is_empty()
}

test "an exception can take a shared day away, or add one" {
  var ann = parent(repeating("K------"), :playdates)
  ann.schedule.exceptions = [away(day(3, 1), day(3, 1)), home(day(3, 9), day(3, 10))]
  expect dates(ann, parent(repeating("K-------"))) == [day(3, 9), day(4, 26)]
}

test "an exception decides whether my playdate days or my company days apply" {
  var ann = parent(repeating("-"))
  ann.schedule.usual_week = week_of(playdates: "-x-----", company: "-------")
  expect dates(ann, parent(repeating("K"))).is_empty()
  ann.schedule.exceptions = [home(day(3, 1), day(3, 7))]
  expect dates(ann, parent(repeating("K"))) == [day(3, 2)]
}

// Writes a cycle out again and again, as one would on a wall calendar, and tears off the past.
fn written_out(cycle: [Custody], days_ago: Int) -> List<Custody> {
  var wall = List<Custody>()
  while wall.size < days_ago + 84 { wall.extend(cycle) }
  copy wall[days_ago..days_ago + 84]
}

test "shared days agree with two wall calendars" (
  one: custody.Cycle,
  one_began: u8,
  other: custody.Cycle,
  other_began: u8,
) {
  (mine, theirs) = (written_out(one, one_began), written_out(other, other_began))
  var expected = List<Date>()
  for i, date in day(3, 1).through(day(5, 23)) {
    if mine[i] == theirs[i] { expected.push(date) }
  }

  ann = parent(Pattern { start: days_after(day(3, 1), -Int(one_began)), cycle: one })
  bo = parent(Pattern { start: days_after(day(3, 1), -Int(other_began)), cycle: other })
  expect dates(ann, bo) == expected and dates(bo, ann) == expected
}

// The mark is `length` more days long, and begins `offset` days after Monday, March 1.
test "the days on which I can meet agree with a wall calendar" (
  cycle: custody.Cycle,
  usual_week: UsualWeek,
  offset: i8,
  length: u8,
  is_available: Bool,
) {
  (wall, first) = (written_out(cycle, 0), days_after(day(3, 1), offset))
  var expected = List<Date>()
  for i, date in day(3, 1).through(day(5, 23)) {
    usually = if wall[i] is :with_children { usual_week.playdates } else { usual_week.company }
    is_marked = offset <= i <= Int(offset) + length
    if (is_marked and is_available) or (not is_marked and usually[i % 7]) { expected.push(date) }
  }

  (last, pattern) = (days_after(first, length), Pattern { start: day(3, 1), cycle })
  mark = if is_available { available(first, last) } else { busy(first, last) }
  ann = Availability { schedule: Schedule { pattern, usual_week, marks: [mark] }, seeking: :both }
  expect dates(ann, parent(pattern)) == expected and dates(parent(pattern), ann) == expected
}
