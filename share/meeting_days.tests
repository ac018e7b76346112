import ./custody { day }

// Each x is a chosen day, from Monday on, as in "-----xx".
pub fn week_of(playdates: Str, company: Str) -> UsualWeek {
  var week = any_day
  for i in 0..7 {
    week.playdates[i] = playdates[i] == 'x'
    week.company[i] = company[i] == 'x'
  }

  week
}

pub fn busy(first: Date, last: Date) -> Mark { Mark { first, last, kind: :busy } }
pub fn available(first: Date, last: Date) -> Mark { Mark { first, last, kind: :available } }

test "marks may touch, but can't share a day or end before they begin" {
  expect are_in_order([busy(day(3, 1), day(3, 2)), available(day(3, 3), day(3, 3))])
  expect not are_in_order([busy(day(3, 1), day(3, 3)), available(day(3, 3), day(3, 4))])
  expect not are_in_order([busy(day(3, 2), day(3, 1))])
}

expect any_day == week_of("xxxxxxx", "xxxxxxx")
expect weekends_only == week_of("-----xx", "-----xx")
