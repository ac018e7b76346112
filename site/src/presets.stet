// Common custody patterns, for a parent to start from.
import time { Date }
import ../../share/custody { Custody }

// Each K is a day with the children. A cycle of whole weeks is written from a Monday.
pub table Preset     | title: Str           | letters: Str {
  alternate_weekends | "Alternate weekends" | "-----KK-------"
  every_weekend      | "Every weekend"      | "-----KK"
  week_about         | "Week on, week off"  | "KKKKKKK-------"
  two_two_three      | "2-2-3"              | "KK--KKK--KK---"
  two_two_five_five  | "2-2-5-5"            | "KK--KKKKK-----"
  three_four         | "3-4-4-3"            | "KKK----KKKK---"
  four_on_four_off   | "4 on, 4 off"        | "KKKK----"
}

// A cycle of whole weeks is turned so that its weekends stay weekends, whatever day it starts on.
pub fn Preset.cycle_from(self, start: Date) -> List<Custody> {
  cycle = custody.parse_cycle(@letters) else panic("every preset is a cycle")
  turn = if cycle.size % 7 == 0 { start.weekday() - 1 } else { 0 }
  List.filled_by(cycle.size, i => cycle[(i + turn) % cycle.size])
}

test "a weekend preset has the children only at weekends" {
  start = Date { year: 2027, month: 3, day: each(1..=7) }
  pattern = custody.Pattern { start, cycle: Preset.every_weekend.cycle_from(start) }
  for date in start.through(start.with_day(31)) {
    expect (pattern.custody_on(date) is some(:with_children)) == (date.weekday() >= 6)
  }
}
