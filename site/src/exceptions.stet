// The list of a parent's holidays and swaps, and the form that adds or changes one.
import icons { Icon }
import time { Date }
import ../../share/custody { Custody, Exception }
import ../../src/calendars
import ./affected_plans { may_save }
import ./layout { Field }
import ./words { custody_title, date_range }

// What the form opens with. A new exception's values are only a suggestion.
pub data ExceptionToEdit { exception: Exception, is_new: Bool }

fn remove(exception: Exception) {
  if await may_save(:exceptions(removed: exception, added: none)) {
    await Server.calendars.remove_exception(exception)
  }
}

pub view ExceptionList(exceptions: [Exception], today: Date, on.edit: Exception) {
  if exceptions.is_empty() {
    <p class="muted">
      "None are coming up. Add school holidays, trips and swapped days, and they'll override your pattern."
    </p>
  }
  <ul class="list exceptions">
    for exception in exceptions key exception.first {
      dates = date_range(exception.first, exception.last, today)
      length = time.days_between(exception.first, exception.last) + 1
      <li>
        <span class="day exception {exception.custody.name}"></span>
        <div>
          if exception.label.is_blank() { {dates} } else { "{exception.label}: {dates}" }
          <small>"{custody_title(exception.custody)} for {length.with_noun("day", "days")}"</small>
        </div>
        <button class="ghost icon" aria-label="Change {dates}" on.click={on.edit(exception)}>
          <Icon name={icons.pencil}/>
        </button>
        <button class="ghost icon" aria-label="Remove {dates}" on.click={await remove(exception)}>
          <Icon name={icons.trash_2}/>
        </button>
      </li>
    }
  </ul>
}

pub view ExceptionForm(editing: ExceptionToEdit, on.close) {
  live exception = editing.exception
  live replaces = if editing.is_new { none } else { some(editing.exception) }

  fn save(entered: Exception) {
    if await may_save(:exceptions(removed: @replaces, added: entered)) {
      await Server.calendars.save_exception(@replaces, entered)
      await on.close()
    }
  }

  // allow(unchecked-edit): The server refuses unless the exception that this replaces is unchanged.
  <form data-never-store="" on.submit={await save(form)}>
    <div class="pair">
      <Field label="First day" name="first" type="date" required value="{@exception.first}"/>
      <Field label="Last day" name="last" type="date" required value="{@exception.last}"/>
    </div>
    <label>
      "On those days I'm"
      <select name="custody" value={@exception.custody.name}>
        for day in Custody.all { <option value={day.name}>{custody_title(day)}</option> }
      </select>
    </label>
    <Field
      label="Name, just for you"
      name="label"
      placeholder="Easter holidays"
      value={@exception.label}
    />
    <footer>
      <button type="button" on.click={on.close()}>"Cancel"</button>
      <button class="primary">"Save exception"</button>
    </footer>
  </form>
}
