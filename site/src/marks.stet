// The list of a parent's busy and available dates, and the form that adds or changes a mark.
import icons { Icon }
import time { Date }
import ../../share/meeting_days { Mark, MarkKind }
import ../../src/calendars
import ./run_parts { RunFields, RunList, ToEdit }
import ./warnings { may_save }

table kind_title(kind: MarkKind) -> Str {
  :busy      => "Busy"
  :available => "Available"
}

// Removing available dates can take a plan's day away too.
fn remove(mark: Mark) {
  if await may_save(:marks(removed: mark, added: none)) { await Server.calendars.remove_mark(mark) }
}

pub view MarkList(marks: [Mark], today: Date, on.edit: Mark) {
  <RunList
    class="list marks"
    runs={marks}
    today={today}
    if_empty="None are coming up. Mark days when you can't meet, or when you can whatever the day of the week."
    before_dates="the mark for "
    kind_title={mark => kind_title(mark.kind)}
    on.edit={on.edit(value)}
    on.remove={await remove(value)}
  >
    view picture(mark) {
      <Icon name={if mark.kind is :busy { icons.calendar_x } else { icons.calendar_check }}/>
    }
  </RunList>
}

pub view MarkForm(editing: ToEdit<Mark>, on.close) {
  fn save(mark: Mark) {
    if await may_save(:marks(removed: editing.replaces(), added: mark)) {
      await Server.calendars.save_mark(editing.replaces(), mark)
      await on.close()
    }
  }

  // allow(unchecked-edit): The server refuses unless the mark that this replaces is unchanged.
  <form data-never-store="" on.submit={await save(form)}>
    <RunFields run={editing.run} example_label="Grandma's" on.cancel={on.close()}>
      <label>
        "On those days I'm"
        <select name="kind" value={editing.run.kind.name}>
          for kind in MarkKind.all { <option value={kind.name}>{kind_title(kind)}</option> }
        </select>
      </label>
      <p class="muted">"This overrides your usual week. It doesn't change who has the children."</p>
    </RunFields>
  </form>
}
