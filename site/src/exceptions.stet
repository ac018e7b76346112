// The list of a parent's holidays and swaps, and the form that adds or changes one.
import time { Date }
import ../../share/custody { Custody, Exception }
import ../../src/calendars
import ./run_parts { RunFields, RunList, ToEdit }
import ./warnings { may_save }
import ./words { custody_title }

fn remove(exception: Exception) {
  if await may_save(:exceptions(removed: exception, added: none)) {
    await Server.calendars.remove_exception(exception)
  }
}

pub view ExceptionList(exceptions: [Exception], today: Date, on.edit: Exception) {
  <RunList
    class="list exceptions"
    runs={exceptions}
    today={today}
    if_empty="None are coming up. Add school holidays, trips and swapped days, and they'll override your pattern."
    kind_title={exception => custody_title(exception.custody)}
    on.edit={on.edit(value)}
    on.remove={await remove(value)}
  >
    view picture(exception) { <span class="day exception {exception.custody.name}"></span> }
  </RunList>
}

pub view ExceptionForm(editing: ToEdit<Exception>, on.close) {
  fn save(exception: Exception) {
    if await may_save(:exceptions(removed: editing.replaces(), added: exception)) {
      await Server.calendars.save_exception(editing.replaces(), exception)
      await on.close()
    }
  }

  // allow(unchecked-edit): The server refuses unless the exception that this replaces is unchanged.
  <form data-never-store="" on.submit={await save(form)}>
    <RunFields run={editing.run} example_label="Easter holidays" on.cancel={on.close()}>
      <label>
        "On those days I'm"
        <select name="custody" value={editing.run.custody.name}>
          for day in Custody.all { <option value={day.name}>{custody_title(day)}</option> }
        </select>
      </label>
    </RunFields>
  </form>
}
