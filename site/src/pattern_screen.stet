// Where a parent enters the pattern that repeats, and sees it on the calendar as they go.
import calls
import icons { Icon }
import locale
import router
import time { Date }
import ../../share/custody { Custody, Cycle, max_cycle_days, Pattern, Schedule }
import ../../share/shared_days { days_after }
import ../../src/calendars
import ./layout { Field, Shell }
import ./months { Months, WeekHeading }
import ./own_days { CustodyLegend, OwnDay }
import ./presets { Preset }
import ./warnings { may_save }
import ./words { short_date }

view PatternScreen() at "/calendar/pattern" in Shell {
  live calendar = await Server.calendars.mine()
  live saved = @calendar.schedule?.pattern
  live exceptions = @calendar.schedule?.exceptions else []
  live decision = calls.deciding_on(@saved)
  var typed_start: Date? = @saved?.start else @calendar.today.monday()
  var cycle: List<Custody> = @saved?.cycle else List.filled(14, Custody.child_free)
  live start = if @typed_start is some(date) and custody.is_plausible(date) {
    some(date)
  } else {
    none
  }

  fn pattern() -> Pattern? { Pattern { start: try @start, cycle: try Cycle.of(@cycle) } }

  <title>"Your usual pattern"</title>
  <main class="flow">
    <hgroup>
      <h1>"Your usual pattern"</h1>
      <p>"Enter it once, and it repeats. Holidays and swaps come afterwards."</p>
    </hgroup>
    <div class="editor">
      <form
        class="card"
        data-never-store=""
        on.submit={
          entered = pattern() else fail calls.invalid("Check the starting date.")
          seen = @decision.seen
          if await may_save(:pattern(entered)) {
            await Server.calendars.set_pattern(seen, entered)
            router.push("/calendar")
          }
        }
      >
        <PatternFields start={edit @typed_start} cycle={edit @cycle}/>
        if @start is some(start) { <CycleDays start={start} cycle={edit @cycle}/> }
        <p class="muted">
          "A determined member could work out your days from the counts they see, and blocking them stops their counts."
        </p>
        <footer>
          <button type="button" on.click={router.push("/calendar")}>"Cancel"</button>
          <button class="primary">"Save pattern"</button>
        </footer>
      </form>
      <div class="stack preview">
        <h2>"How it falls on the next twelve weeks"</h2>
        <CustodyLegend>
          if not @exceptions.is_empty() { <li><span class="day exception"></span>"Exception"</li> }
          <li><span class="day cant-meet"></span>"Can't meet"</li>
        </CustodyLegend>
        if pattern() is some(entered) {
          preview = Schedule.with_pattern(@calendar.schedule, entered)
          <Months today={@calendar.today}>
            view cell(date) {
              <OwnDay schedule={preview} date={date} disabled/>
            }
          </Months>
        }
      </div>
    </div>
  </main>
}

view PatternFields(edit start: Date?, edit cycle: List<Custody>) {
  // The preset that was chosen last, and the days that it gave.
  var applied: (Preset, List<Custody>)? = none
  live chosen = if @applied is some((preset, days)) and days == @cycle {
    some(preset)
  } else {
    none
  }

  fn apply(preset: Preset) {
    @cycle = preset.cycle_from(@start else return)
    @applied = (preset, @cycle)
  }

  fn resize(length: Int) {
    days = copy @cycle
    @cycle = List.filled_by(length, i => days[i % days.size])
  }

  <fieldset>
    <legend>"Start from a common pattern"</legend>
    <div class="presets">
      for preset in Preset.all {
        <button
          type="button"
          class="small"
          aria-pressed={@chosen == preset}
          on.click={apply(preset)}
        >
          {preset.title}
        </button>
      }
    </div>
  </fieldset>
  <div class="pair">
    // A preset is applied again, or its weekends would slide along with the date.
    <Field
      label="Starting date"
      type="date"
      required
      value={edit @start}
      on.change={if @chosen is some(preset) { apply(preset) }}
    />
    <label>
      "Repeats every"
      <select value={Int(@cycle.size)} on.change={resize(value)}>
        for weeks in 1..=max_cycle_days / 7 {
          <option value={weeks * 7}>{weeks.with_noun("week", "weeks")}</option>
        }
        for days in 1..max_cycle_days if days % 7 != 0 {
          <option value={days}>{days.with_noun("day", "days")}</option>
        }
      </select>
    </label>
  </div>
}

view CycleDays(start: Date, edit cycle: List<Custody>) {
  <fieldset>
    <legend>"Tap the days when your children are with you"</legend>
    <div class="days cycle">
      <WeekHeading first={start}/>
      for i, day in @cycle key i {
        date = days_after(start, i)
        <button
          type="button"
          class="plain {day.name}"
          aria-label="Day {i + 1}: {short_date(date)}"
          aria-pressed={day is :with_children}
          on.click={@cycle[i] = day.opposite()}
        >
          <Icon name={if day is :with_children { icons.baby } else { icons.coffee }}/>
          {locale.date(date, :month_and_day)}
        </button>
      }
    </div>
  </fieldset>
  <div class="row">
    <p class="muted" role="status">
      "With you for {@cycle.count(day => day is :with_children)} of every {@cycle.size.with_noun("day", "days")}"
    </p>
    <button type="button" class="small end" on.click={@cycle = @cycle.map(day => day.opposite())}>
      <Icon name={icons.arrow_left_right}/>"Swap all days"
    </button>
  </div>
}
