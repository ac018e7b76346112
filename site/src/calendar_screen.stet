// A parent's own next twelve weeks.
import icons { Icon }
import locale
import time { Date }
import ../../share/custody { Custody, Schedule }
import ../../share/shared_days { window }
import ../../src/calendars
import ./layout { Shell }
import ./months { Months }
import ./own_days { CustodyLegend, OwnDay }

view CalendarScreen() at "/calendar" in Shell {
  live calendar = await Server.calendars.mine()

  <title>"Your calendar"</title>
  <main class="flow">
    <header>
      <hgroup>
        <h1>"Your calendar"</h1>
        <p>"Only you see this. Parents you've connected with see just the days you share."</p>
      </hgroup>
      if @calendar.schedule is not none {
        <a class="button" href="/calendar/pattern"><Icon name={icons.repeat}/>"Change pattern"</a>
      }
    </header>
    if @calendar.schedule is some(schedule) {
      <TwelveWeeks schedule={schedule} today={@calendar.today}/>
    } else {
      <div class="empty">
        <Icon name={icons.calendar_days}/>
        <h2>"When are your children with you?"</h2>
        <p>"Pick a common pattern or tap in your own. It takes about a minute."</p>
        <a class="button primary" href="/calendar/pattern">"Set your pattern"</a>
      </div>
    }
  </main>
}

view TwelveWeeks(schedule: Schedule, today: Date) {
  fn count(custody: Custody) -> Int {
    window(today).count(date => schedule.custody_on(date) == custody)
  }

  <dl class="stats">
    <div>
      <dt>"With children"</dt>
      <dd>{count(:with_children).with_noun("day", "days")}</dd>
      <dd>"in the next twelve weeks"</dd>
    </div>
    <div>
      <dt>"Child-free"</dt>
      <dd>{count(:child_free).with_noun("day", "days")}</dd>
      <dd>"in the next twelve weeks"</dd>
    </div>
    <div>
      <dt>"Repeats every"</dt>
      <dd>{schedule.pattern.cycle.size.with_noun("day", "days")}</dd>
      <dd>"from {locale.date(schedule.pattern.start)}"</dd>
    </div>
  </dl>
  if schedule.pattern.start > today {
    <p class="alert">
      "Your pattern hasn't started yet, so the days before it aren't matched with anyone's."
    </p>
  }
  <div class="card stack">
    <CustodyLegend/>
    <Months today={today}>
      view cell(date) { <OwnDay schedule={schedule} date={date} disabled/> }
    </Months>
  </div>
}
