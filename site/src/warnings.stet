// Asks before a change gives a plan the warning.
import locale
import time { Date }
import widgets/dialog
import ../../share/custody { Exception, Pattern }
import ../../share/date_runs { after_change }
import ../../share/meeting_days { Mark, UsualWeek }
import ../../share/profile { Seeking }
import ../../share/shared_days { Availability, Outing }
import ../../src/calendars
import ../../src/plans { ShownPlan }
import ../../src/profiles
import ./plan_card { plan_title }
import ./words { short_date }

pub type Change =
  | pattern(Pattern)
  | exceptions(removed: Exception?, added: Exception?)
  | usual_week(UsualWeek)
  | marks(removed: Mark?, added: Mark?)
  | seeking(Seeking)

// Returns none for exceptions or marks that the server will refuse.
fn Change.applied_to(self, take mine: Availability, today: Date) -> Availability? {
  match self {
    :pattern(pattern) => mine.schedule.pattern = pattern
    :exceptions(removed, added) =>
      mine.schedule.exceptions = try after_change(mine.schedule.exceptions, today, removed, added)
    :usual_week(usual_week) => mine.schedule.usual_week = usual_week
    :marks(removed, added) =>
      mine.schedule.marks = try after_change(mine.schedule.marks, today, removed, added)
    :seeking(seeking) => mine.seeking = seeking
  }

  mine
}

// Returns false if the parent would rather keep their plans' days. It asks the server afresh, since
// the screen may not have heard of a new proposal.
pub fn may_save(change: Change) -> Bool {
  calendar = await Server.calendars.mine()
  schedule = calendar.schedule else return true
  profile = await Server.profiles.mine()
  saved = Availability { schedule, seeking: profile.seeking }
  changed = change.applied_to(saved, calendar.today) else return true
  upcoming = await Server.plans.upcoming()
  warned = upcoming.filter(
    plan => plan.is_open_without_warning and not changed.is_open_to(plan.meeting.day)
  )
  if warned.is_empty() { return true }

  lines = warned.map(plan => "{short_date(plan.meeting.day.date)}: {plan_title(plan)}")
  await dialog.confirm(
    "This affects {warned.size.with_noun("plan", "plans")}",
    detail: "{lines.join("\n")}\n\n{what_happens(warned)} {who_is_emailed(warned)}",
    accept: "Save anyway",
  )
}

fn what_happens(warned: [ShownPlan]) -> Text {
  kinds = Outing.all.filter(outing => warned.any(plan => plan.meeting.day.outing == outing))
  for_what = if kinds is [only] { only.for_what() } else { "for its kind of outing" }
  "A plan stays, with a warning for you both that its day is no longer shared {for_what}."
}

fn who_is_emailed(warned: [ShownPlan]) -> Text {
  accepted = warned.filter(plan => plan.status is :accepted)
  if accepted.is_empty() { return "Nobody is emailed." }
  names_by_id = Map.of(accepted, plan => (plan.other_id, plan.other_name))
  "{locale.list(names_by_id.values())} will be emailed, unless they've turned emails off."
}
