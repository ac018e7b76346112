// What a parent is told about their weekly allowance of calendar changes.
import ../../src/calendars { OwnCalendar }

pub view AllowanceNotice(calendar: OwnCalendar) {
  live left = if calendar.changes_left == 0 {
    "no changes"
  } else {
    calendar.changes_left.with_noun("change", "changes")
  }

  if calendar.changes_left <= 3 {
    <p class="alert" role="status">
      "You have {@left} left this week. "
      if calendar.are_counts_held_back {
        "Your changes are still saved, but to protect other parents' dates, you get no counts for those you aren't connected with. Counts return on Monday."
      } else {
        "Only a change to your days in the next twelve weeks uses one. If you go over, your change is still saved, but until Monday you'll get no counts for parents you aren't connected with."
      }
    </p>
  }
}

pub view HeldBackNotice() {
  <p class="alert">
    "You've gone over this week's allowance of calendar changes. They're all saved, but to protect other parents' dates, you get no counts for those you aren't connected with. Counts return on Monday."
  </p>
}
