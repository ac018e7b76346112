// The dialog in which a parent adds or changes an exception or a mark.
import time { Date }
import widgets/dialog
import widgets/tabs
import ../../share/custody { Exception, Schedule }
import ../../share/meeting_days { Mark, MarkKind }
import ./exceptions { ExceptionForm }
import ./marks { MarkForm }
import ./run_parts { ToEdit }
import ./words { short_date }

// A day that's tapped offers both forms.
pub type Editing =
  | exception(ToEdit<Exception>)
  | mark(ToEdit<Mark>)
  | day(date: Date, exception: ToEdit<Exception>, mark: ToEdit<Mark>)

// Each form has what's saved for the day, or else suggests the opposite of what's usual.
pub fn Editing.of_day(schedule: Schedule, date: Date) -> Editing {
  (exception, mark) = (schedule.exception_on(date), schedule.mark_on(date))
  custody = schedule.custody_on(date)?.opposite() else :with_children
  kind = if schedule.can_meet_on(date) { MarkKind.busy } else { :available }
  :day(
    date,
    ToEdit.saved_or(exception, Exception { first: date, last: date, custody }),
    ToEdit.saved_or(mark, Mark { first: date, last: date, kind }),
  )
}

pub view DayDialog(editing: Editing, on.close) {
  live title = match editing {
    :exception(one) => if one.is_new { "Add an exception" } else { "Change an exception" }
    :mark(one) => if one.is_new { "Mark dates" } else { "Change a mark" }
    :day(date, _, _) => short_date(date)
  }

  <dialog.Dialog aria-label={@title} on.close={on.close()}>
    <div class="stack">
      <h2>{@title}</h2>
      match editing {
        :exception(exception) => <ExceptionForm editing={exception} on.close={on.close()}/>
        :mark(mark) => <MarkForm editing={mark} on.close={on.close()}/>
        :day(_, exception, mark) => <BothForms
          exception={exception}
          mark={mark}
          on.close={on.close()}
        />
      }
    </div>
  </dialog.Dialog>
}

table Showing | title: Str {
  exception   | "Holiday or swap"
  mark        | "Busy or available"
}

view BothForms(exception: ToEdit<Exception>, mark: ToEdit<Mark>, on.close) {
  var showing = if exception.is_new and not mark.is_new { Showing.mark } else { :exception }

  <tabs.Tabs
    id="day"
    aria-label="What to change"
    items={Showing.all}
    selected={@showing}
    on.select={@showing = value}
  >
    view label(tab) { {tab.title} }
  </tabs.Tabs>
  <tabs.Panel id="day">
    match @showing {
      :exception => <ExceptionForm editing={exception} on.close={on.close()}/>
      :mark => <MarkForm editing={mark} on.close={on.close()}/>
    }
  </tabs.Panel>
}
