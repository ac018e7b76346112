// The days that two connected parents share.
import ../../share/shared_days { Outing }
import ../../src/matches { Comparison }
import ./months { Months }
import ./words { outing_title, short_date }

pub view SharedCalendar(comparison: Comparison) {
  <div class="card stack">
    <h2>"The days you share"</h2>
    if comparison.dates.is_empty() {
      <p class="muted">
        "No day suits you both in the next twelve weeks. Holidays and swaps may change that."
      </p>
    } else {
      <ul class="legend">
        for outing in Outing.all {
          count = comparison.dates.count(day => day.outing == outing)
          if count == 0 { continue }
          <li>
            <span class="day {outing.name}"></span>
            "{outing_title(outing)}: {count.with_noun("day", "days")}"
          </li>
        }
      </ul>
      <Months today={comparison.today}>
        view cell(date) {
          if comparison.dates.first_where(day => day.date == date) is some(day) {
            <span
              class="day {day.outing.name}"
              title="{short_date(date)}: {outing_title(day.outing)}"
            >
              {date.day}
            </span>
          } else {
            <span class="day">{date.day}</span>
          }
        }
      </Months>
    }
  </div>
}
