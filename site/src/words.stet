// How dates and kinds of day are put into words.
import locale
import time { Date }
import ../../share/custody { Custody }
import ../../share/meeting_days { Weekdays }
import ../../share/shared_days { Outing }

// Such as "Sat, Mar 6".
pub fn short_date(date: Date) -> Text {
  "{locale.date(date, :short_weekday)}, {locale.date(date, :month_and_day)}"
}

// Such as "Mon, Mar 6, 2028", unless it's in this year.
fn date_seen_from(date: Date, today: Date) -> Text {
  if date.year == today.year { return short_date(date) }
  "{locale.date(date, :short_weekday)}, {locale.date(date)}"
}

pub fn date_range(first: Date, last: Date, today: Date) -> Text {
  from = date_seen_from(first, today)
  if first == last { from } else { "{from} – {date_seen_from(last, today)}" }
}

// Such as "Sat, Sun".
pub fn weekday_names(days: Weekdays) -> Text {
  var names = List<Text>()
  for i, is_chosen in days {
    if is_chosen { names.push(locale.weekday_name(i + 1, short: true)) }
  }

  match names.size {
    0 => "No days"
    7 => "Any day"
    else => names.join(", ")
  }
}

pub table custody_title(day: Custody?) -> Str {
  some(:with_children) => "With children"
  some(:child_free)    => "Child-free"
  none                 => "Before your pattern starts"
}

pub table outing_title(outing: Outing) -> Str {
  :playdate => "Playdate"
  :company  => "Adult company"
}
