// Writes a plan as an iCalendar file (RFC 5545), which a phone's calendar can import.
import time { Date, TimeOfDay }
import ../../share/shared_days { days_after }

pub data Event { id: Text, title: Text, place: Text, date: Date, start: TimeOfDay? }

pub fn write(event: Event, now: Moment) -> Text {
  lines: List<Text> = [
    "BEGIN:VCALENDAR",
    "VERSION:2.0",
    "PRODID:-//Same Weekends as Us//EN",
    "BEGIN:VEVENT",
    "UID:{event.id}",
    "DTSTAMP:{digits(time.date(now))}T{clock_digits(time.time_of_day(now))}Z",
    "SUMMARY:{escaped(event.title)}",
    "LOCATION:{escaped(event.place)}",
  ]
  (lines + timing(event) + ["END:VEVENT", "END:VCALENDAR"]).map(line => folded(line)).join("")
}

// A time has no zone, so it means that time wherever the reader is.
fn timing(event: Event) -> List<Text> {
  if event.start is some(start) {
    ["DTSTART:{digits(event.date)}T{clock_digits(start)}", "DURATION:PT2H"]
  } else {
    [
      "DTSTART;VALUE=DATE:{digits(event.date)}",
      "DTEND;VALUE=DATE:{digits(days_after(event.date, 1))}",
    ]
  }
}

fn digits(date: Date) -> Text { "{date}".replace("-", "") }
fn clock_digits(at: TimeOfDay) -> Text { "{at.hour.zero_pad(2)}{at.minute.zero_pad(2)}00" }

fn escaped(text: Str) -> Text {
  text
    .replace(`\`, `\\`)
    .replace(";", `\;`)
    .replace(",", `\,`)
    .replace("\r", "")
    .replace("\n", `\n`)
}

// A line may have 75 bytes, and goes on in the next one after a space.
fn folded(line: Str) -> Text {
  first = line.first_bytes(74)
  rest = line.strip_prefix(first) else never
  if rest.is_empty() { "{first}\r\n" } else { "{first}\r\n {folded(rest)}" }
}
