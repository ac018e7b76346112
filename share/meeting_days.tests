// Each x is a chosen day, from Monday on, as in "-----xx".
pub fn week_of(playdates: Str, company: Str) -> UsualWeek {
  var week = any_day
  for i in 0..7 {
    week.playdates[i] = playdates[i] == 'x'
    week.company[i] = company[i] == 'x'
  }

  week
}

pub fn busy(first: Date, last: Date) -> Mark { Mark { first, last, kind: :busy } }
pub fn available(first: Date, last: Date) -> Mark { Mark { first, last, kind: :available } }

expect any_day == week_of("xxxxxxx", "xxxxxxx")
expect weekends_only == week_of("-----xx", "-----xx")
