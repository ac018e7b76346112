// Asks before a usual week or a mark takes away the day of an open plan.
import time { Date }
import widgets/dialog
import ../../share/custody { Schedule }
import ../../share/meeting_days { Mark, Marks, UsualWeek }
import ../../src/calendars
import ../../src/plans
import ./plan_card { plan_title }
import ./words { short_date }

pub type Change = usual_week(UsualWeek) | marks(removed: Mark?, added: Mark?)

// Returns none for marks that the server will refuse.
fn Change.applied_to(self, saved: Schedule, today: Date) -> Schedule? {
  match self {
    :usual_week(usual_week) => Schedule { ..saved, usual_week }
    :marks(removed, added) => {
      var marks = saved.marks.filter(mark => removed != mark and mark.last >= today)
      if added is some(mark) { marks.push(mark) }
      Schedule { ..saved, marks: try Marks.of(marks.sorted_by(mark => mark.first)) }
    }
  }
}

// Returns false if the parent would rather keep their plans' days. It asks the server afresh, since
// the screen may not have heard of a new proposal.
pub fn may_save(change: Change) -> Bool {
  calendar = await Server.calendars.mine()
  saved = calendar.schedule else return true
  changed = change.applied_to(saved, calendar.today) else return true
  upcoming = await Server.plans.upcoming()
  affected = upcoming
    .filter(plan => plan.still_suits and not changed.can_meet_on(plan.meeting.day.date))
    .map(plan => "{short_date(plan.meeting.day.date)}: {plan_title(plan)}")
  if affected.is_empty() { return true }

  await dialog.confirm(
    "This affects {affected.size.with_noun("plan", "plans")}",
    detail: "{affected.join("\n")}\n\n{what_happens}",
    accept: "Save anyway",
  )
}

const what_happens = "A plan stays, with a warning for you both that it's no longer on a shared day. Nobody is emailed."
