// A parent's own next twelve weeks.
import icons { Icon }
import locale
import time { Date }
import ../../share/custody { Custody, Exception, Schedule }
import ../../share/meeting_days { Mark }
import ../../share/shared_days { window }
import ../../src/calendars
import ../../src/plans
import ./allowance { AllowanceNotice }
import ./day_dialog { DayDialog, Editing }
import ./exceptions { ExceptionList }
import ./layout { Shell }
import ./marks { MarkList }
import ./months { Months }
import ./own_days { CustodyLegend, OwnDay }
import ./plan_card { has_warning, plan_title }
import ./run_parts { ToEdit }
import ./words { short_date, weekday_names }

view CalendarScreen() at "/calendar" in Shell {
  live calendar = await Server.calendars.mine()
  live upcoming = await Server.plans.upcoming()

  <title>"Your calendar"</title>
  <main class="flow">
    <header>
      <hgroup>
        <h1>"Your calendar"</h1>
        <p>"Only you see this. Parents you've connected with see just the days you share."</p>
      </hgroup>
      if @calendar.schedule is not none {
        <a class="button" href="/calendar/pattern"><Icon name={icons.repeat}/>"Change pattern"</a>
      }
    </header>
    for plan in @upcoming if has_warning(plan) {
      <p class="alert warning">
        <span>
          "{short_date(plan.meeting.day.date)} is no longer shared {plan.meeting.day.outing.for_what()}: "
          <a href="/plans">{plan_title(plan)}</a>
        </span>
      </p>
    }
    <AllowanceNotice calendar={@calendar}/>
    if @calendar.schedule is some(schedule) {
      <Totals schedule={schedule} today={@calendar.today}/>
      <TwelveWeeks schedule={schedule} today={@calendar.today}/>
    } else {
      <div class="empty">
        <Icon name={icons.calendar_days}/>
        <h2>"When are your children with you?"</h2>
        <p>"Pick a common pattern or tap in your own. It takes about a minute."</p>
        <a class="button primary" href="/calendar/pattern">"Set your pattern"</a>
      </div>
    }
  </main>
}

view Totals(schedule: Schedule, today: Date) {
  fn count(custody: Custody) -> Int {
    window(today).count(date => schedule.custody_on(date) == custody)
  }

  live meeting_days = window(today).count(date => schedule.can_meet_on(date))

  <dl class="stats">
    <div>
      <dt>"You can meet on"</dt>
      <dd>{@meeting_days.with_noun("day", "days")}</dd>
      <dd>"of the next 84"</dd>
    </div>
    <div>
      <dt>"With children"</dt>
      <dd>{count(:with_children).with_noun("day", "days")}</dd>
      <dd>"in the next twelve weeks"</dd>
    </div>
    <div>
      <dt>"Child-free"</dt>
      <dd>{count(:child_free).with_noun("day", "days")}</dd>
      <dd>"in the next twelve weeks"</dd>
    </div>
    <div>
      <dt>"Repeats every"</dt>
      <dd>{schedule.pattern.cycle.size.with_noun("day", "days")}</dd>
      <dd>"from {locale.date(schedule.pattern.start)}"</dd>
    </div>
  </dl>
  if schedule.pattern.start > today {
    <p class="alert">
      "Your pattern hasn't started yet, so the days before it aren't matched with anyone's."
    </p>
  }
}

view TwelveWeeks(schedule: Schedule, today: Date) {
  var editing: Editing? = none

  fn add_exception() {
    exception = Exception { first: today, last: today, custody: :with_children }
    @editing = :exception(ToEdit { run: exception, is_new: true })
  }

  fn add_mark() {
    mark = Mark { first: today, last: today, kind: :busy }
    @editing = :mark(ToEdit { run: mark, is_new: true })
  }

  <div class="card stack">
    <CustodyLegend>
      <li><span class="day exception"></span>"Exception"</li>
      <li><span class="day cant-meet"></span>"Can't meet"</li>
      <li class="muted">"Tap a day to swap it or mark it."</li>
    </CustodyLegend>
    <Months today={today}>
      view cell(date) {
        <OwnDay
          schedule={schedule}
          date={date}
          on.click={@editing = Editing.of_day(schedule, date)}
        />
      }
    </Months>
  </div>
  <section>
    <header>
      <h2>"Your usual week"</h2>
      <a class="button" href="/calendar/week"><Icon name={icons.pencil}/>"Change usual week"</a>
    </header>
    <ul class="list usual-week">
      <li><div>"Playdates"<small>{weekday_names(schedule.usual_week.playdates)}</small></div></li>
      <li><div>"Adult company"<small>{weekday_names(schedule.usual_week.company)}</small></div></li>
    </ul>
  </section>
  <section>
    <header>
      <h2>"Busy and available dates"</h2>
      <button on.click={add_mark()}><Icon name={icons.plus}/>"Add a mark"</button>
    </header>
    <MarkList
      marks={schedule.marks}
      today={today}
      on.edit={@editing = :mark(ToEdit { run: value, is_new: false })}
    />
  </section>
  <section>
    <header>
      <h2>"Holidays and swaps"</h2>
      <button on.click={add_exception()}><Icon name={icons.plus}/>"Add an exception"</button>
    </header>
    <ExceptionList
      exceptions={schedule.exceptions}
      today={today}
      on.edit={@editing = :exception(ToEdit { run: value, is_new: false })}
    />
  </section>
  if @editing is some(editing) {
    <DayDialog editing={editing} on.close={@editing = none}/>
  }
}
