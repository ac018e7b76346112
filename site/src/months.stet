// The next twelve weeks, drawn as the months of a wall calendar.
import locale
import time { Date }
import ../../share/shared_days { days_after, window_days }

// `cell` draws each day that's within the twelve weeks.
pub view Months(today: Date, cell: view(Date)) {
  live last = days_after(today, window_days - 1)

  <div class="months">
    for month in today.year_month().through(@last.year_month()) key month.month {
      <div class="month">
        <h3>{locale.date(month.first_day(), :month_and_year)}</h3>
        <div class="days">
          <WeekHeading first={month.first_day()}/>
          for date in month.first_day().through(month.last_day()) key date.day {
            if today <= date <= @last {
              cell(date)
            } else {
              <span class="day outside" aria-hidden="true">{date.day}</span>
            }
          }
        </div>
      </div>
    }
  </div>
}

// The names of the weekdays, and then enough blanks to put `first` under its own.
pub view WeekHeading(first: Date) {
  for weekday in 1..=7 {
    <span class="weekday" aria-hidden="true">{locale.weekday_name(weekday, short: true)}</span>
  }
  for _blank in 1..first.weekday() { <span></span> }
}
