// The parts from which the lists and forms of exceptions and marks are made.
import icons { Icon }
import time { Date }
import ../../share/date_runs { DateRun }
import ./layout { Field }
import ./words { date_range }

// What a form opens with. A new run's values are only a suggestion.
pub data ToEdit<Run: DateRun> { run: Run, is_new: Bool }

pub fn ToEdit.saved_or(saved: Run?, suggested: Run) -> ToEdit<Run> {
  ToEdit { run: saved else suggested, is_new: saved is none }
}

pub fn ToEdit.replaces(self) -> Run? {
  if @is_new { none } else { @run }
}

// Lists those that aren't over. A button's name is its verb, `before_dates` and the dates.
pub view RunList<Run: DateRun>(
  runs: [Run],
  today: Date,
  if_empty: Str,
  before_dates: Str = "",
  kind_title: fn(Run) -> Text,
  picture: view(Run),
  on.edit: Run,
  on.remove: Run,
  ...ul,
) {
  live coming = date_runs.kept(runs, today)

  if @coming.is_empty() { <p class="muted">{if_empty}</p> }
  <ul ...>
    for run in @coming key run.first_day() {
      dates = date_range(run.first_day(), run.last_day(), today)
      length = time.days_between(run.first_day(), run.last_day()) + 1
      label = run.label_text()
      <li>
        picture(run)
        <div>
          if label.is_blank() { {dates} } else { "{label}: {dates}" }
          <small>"{kind_title(run)} for {length.with_noun("day", "days")}"</small>
        </div>
        <button
          class="ghost icon"
          aria-label="Change {before_dates}{dates}"
          on.click={on.edit(run)}
        >
          <Icon name={icons.pencil}/>
        </button>
        <button
          class="ghost icon"
          aria-label="Remove {before_dates}{dates}"
          on.click={await on.remove(run)}
        >
          <Icon name={icons.trash_2}/>
        </button>
      </li>
    }
  </ul>
}

// All of a form but the choice of what the days are, which is its `children`.
pub view RunFields<Run: DateRun>(run: Run, example_label: Str, children: view(), on.cancel) {
  <div class="pair">
    <Field label="First day" name="first" type="date" required value="{run.first_day()}"/>
    <Field label="Last day" name="last" type="date" required value="{run.last_day()}"/>
  </div>
  children()
  <Field
    label="Name, just for you"
    name="label"
    placeholder={example_label}
    value={run.label_text()}
  />
  <footer>
    <button type="button" on.click={on.cancel()}>"Cancel"</button>
    <button class="primary">"Save {Run.noun}"</button>
  </footer>
}
