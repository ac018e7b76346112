// The list of a parent's busy and available dates, and the form that adds or changes a mark.
import icons { Icon }
import time { Date }
import ../../share/meeting_days { Mark, MarkKind }
import ../../src/calendars
import ./affected_plans { may_save }
import ./layout { Field }
import ./words { date_range }

// What the form opens with. A new mark's values are only a suggestion.
pub data MarkToEdit { mark: Mark, is_new: Bool }

table kind_title(kind: MarkKind) -> Str {
  :busy      => "Busy"
  :available => "Available"
}

// Removing available dates can take a plan's day away too.
fn remove(mark: Mark) {
  if await may_save(:marks(removed: mark, added: none)) { await Server.calendars.remove_mark(mark) }
}

pub view MarkList(marks: [Mark], today: Date, on.edit: Mark) {
  if marks.is_empty() {
    <p class="muted">
      "None are coming up. Mark days when you can't meet, or when you can whatever the day of the week."
    </p>
  }
  <ul class="list marks">
    for mark in marks key mark.first {
      dates = date_range(mark.first, mark.last, today)
      length = time.days_between(mark.first, mark.last) + 1
      <li>
        <Icon name={if mark.kind is :busy { icons.calendar_x } else { icons.calendar_check }}/>
        <div>
          if mark.label.is_blank() { {dates} } else { "{mark.label}: {dates}" }
          <small>"{kind_title(mark.kind)} for {length.with_noun("day", "days")}"</small>
        </div>
        <button
          class="ghost icon"
          aria-label="Change the mark for {dates}"
          on.click={on.edit(mark)}
        >
          <Icon name={icons.pencil}/>
        </button>
        <button
          class="ghost icon"
          aria-label="Remove the mark for {dates}"
          on.click={await remove(mark)}
        >
          <Icon name={icons.trash_2}/>
        </button>
      </li>
    }
  </ul>
}

pub view MarkForm(editing: MarkToEdit, on.close) {
  live shown = editing.mark
  live replaces = if editing.is_new { none } else { some(editing.mark) }

  fn save(mark: Mark) {
    if await may_save(:marks(removed: @replaces, added: mark)) {
      await Server.calendars.save_mark(@replaces, mark)
      await on.close()
    }
  }

  // allow(unchecked-edit): The server refuses unless the mark that this replaces is unchanged.
  <form data-never-store="" on.submit={await save(form)}>
    <div class="pair">
      <Field label="First day" name="first" type="date" required value="{@shown.first}"/>
      <Field label="Last day" name="last" type="date" required value="{@shown.last}"/>
    </div>
    <label>
      "On those days I'm"
      <select name="kind" value={@shown.kind.name}>
        for kind in MarkKind.all { <option value={kind.name}>{kind_title(kind)}</option> }
      </select>
    </label>
    <p class="muted">"This overrides your usual week. It doesn't change who has the children."</p>
    <Field label="Name, just for you" name="label" placeholder="Grandma's" value={@shown.label}/>
    <footer>
      <button type="button" on.click={on.close()}>"Cancel"</button>
      <button class="primary">"Save mark"</button>
    </footer>
  </form>
}
