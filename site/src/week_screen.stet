// Where a parent chooses the days of the week on which they can usually meet.
import calls
import locale
import router
import ../../share/custody { Schedule }
import ../../share/meeting_days { any_day, Weekdays, weekends_only }
import ../../share/shared_days { Outing }
import ../../src/calendars
import ./allowance { AllowanceNotice }
import ./layout { Shell }
import ./warnings { may_save }

view WeekScreen() at "/calendar/week" in Shell {
  live calendar = await Server.calendars.mine()

  <title>"Your usual week"</title>
  <main class="flow narrow">
    <hgroup>
      <h1>"Your usual week"</h1>
      <p>"Only the days on which you can meet are counted as shared. Only you see this."</p>
    </hgroup>
    <AllowanceNotice calendar={@calendar}/>
    if @calendar.schedule is some(schedule) {
      <WeekForm schedule={schedule}/>
    } else {
      <div class="empty">
        <p>"First say when your children are with you."</p>
        <a class="button primary" href="/calendar/pattern">"Set your pattern"</a>
      </div>
    }
  </main>
}

view WeekForm(schedule: Schedule) {
  live decision = calls.deciding_on(schedule.usual_week)
  var week = schedule.usual_week

  <form
    class="card"
    data-never-store=""
    on.submit={
      (seen, chosen) = (@decision.seen, @week)
      if await may_save(:usual_week(chosen)) {
        await Server.calendars.set_usual_week(seen, chosen)
        router.push("/calendar")
      }
    }
  >
    <div class="presets">
      for (title, preset) in [("Any day", any_day), ("Weekends only", weekends_only)] key title {
        <button
          type="button"
          class="small"
          aria-pressed={@week == preset}
          on.click={@week = preset}
        >
          {title}
        </button>
      }
    </div>
    <DayChoices outing={:playdate} days={edit @week.playdates}/>
    <DayChoices outing={:company} days={edit @week.company}/>
    <footer>
      <button type="button" on.click={router.push("/calendar")}>"Cancel"</button>
      <button class="primary">"Save usual week"</button>
    </footer>
  </form>
}

table wording(outing: Outing) -> (Str, Str) {
  :playdate => ("Playdates", "when my children are with me")
  :company  => ("Adult company", "when I'm child-free")
}

view DayChoices(outing: Outing, edit days: Weekdays) {
  (title, hint) = wording(outing)

  <fieldset>
    <legend>"{title}, {hint}"</legend>
    <div class="days weekdays {outing.name}">
      for i in 0..7 {
        <label>
          {locale.weekday_name(i + 1, short: true)}
          <input
            type="checkbox"
            aria-label="{title} on {locale.weekday_name(i + 1)}"
            checked={edit @days[i]}
          />
        </label>
      }
    </div>
  </fieldset>
}
