// How dates and kinds of day are put into words.
import locale
import time { Date }
import ../../share/custody { Custody }
import ../../share/shared_days { Outing }

// Such as "Sat, Mar 6".
pub fn short_date(date: Date) -> Text {
  "{locale.date(date, :short_weekday)}, {locale.date(date, :month_and_day)}"
}

pub fn date_range(first: Date, last: Date) -> Text {
  if first == last { short_date(first) } else { "{short_date(first)} – {short_date(last)}" }
}

pub table custody_title(day: Custody?) -> Str {
  some(:with_children) => "With children"
  some(:child_free)    => "Child-free"
  none                 => "Before your pattern starts"
}

pub table outing_title(outing: Outing) -> Str {
  :playdate => "Playdate"
  :company  => "Adult company"
}
