// Common custody patterns, for a parent to start from.
import time { Date }
import ../../share/custody { Custody }

// Each K is a day with the children. One that `keeps_weekdays` is written from a Monday, and any
// other begins on the starting date.
pub table Preset     | title: Str           | letters: Str     | keeps_weekdays: Bool {
  alternate_weekends | "Alternate weekends" | "-----KK-------" | true
  every_weekend      | "Every weekend"      | "-----KK"        | true
  week_about         | "Week on, week off"  | "KKKKKKK-------" | false
  two_two_three      | "2-2-3"              | "KK--KKK--KK---" | true
  two_two_five_five  | "2-2-5-5"            | "KK--KKKKK-----" | true
  three_four         | "3-4-4-3"            | "KKK----KKKK---" | true
  four_on_four_off   | "4 on, 4 off"        | "KKKK----"       | false
}

pub fn Preset.cycle_from(self, start: Date) -> List<Custody> {
  cycle = custody.parse_cycle(@letters) else panic("every preset is a cycle")
  turn = if @keeps_weekdays { start.weekday() - 1 } else { 0 }
  List.filled_by(cycle.size, i => cycle[(i + turn) % cycle.size])
}

test "a weekend preset has the children only at weekends" {
  start = Date { year: 2027, month: 3, day: each(1..=7) }
  pattern = custody.Pattern { start, cycle: Preset.every_weekend.cycle_from(start) }
  for date in start.through(start.with_day(31)) {
    expect (pattern.custody_on(date) is some(:with_children)) == (date.weekday() >= 6)
  }
}

// A new preset won't compile until this says how it follows its starting date.
test "each preset gives the days that its name promises, from any day of the week" {
  (preset, start) = (each(Preset.all), Date { year: 2027, month: 3, day: each(1..=7) })
  pattern = custody.Pattern { start, cycle: preset.cycle_from(start) }
  for elapsed, date in start.through(start.plus_days(83) else never) {
    since_monday = time.days_between(start.monday(), date)
    has_children = match preset {
      :week_about => elapsed % 14 < 7
      :four_on_four_off => elapsed % 8 < 4
      :every_weekend => since_monday % 7 >= 5
      :alternate_weekends => since_monday % 14 is 5 | 6
      :two_two_three => since_monday % 14 is 0 | 1 | 4..=6 | 9 | 10
      :two_two_five_five => since_monday % 14 is 0 | 1 | 4..=8
      :three_four => since_monday % 14 is 0..=2 | 7..=10
    }

    expect (date, pattern.custody_on(date) is some(:with_children)) == (date, has_children)
  }
}
