// What a parent is told about their weekly allowance of calendar changes.

pub view HeldBackNotice() {
  <p class="alert">
    "You've gone over this week's allowance of calendar changes. They're all saved, but to protect other parents' dates, you get no counts for those you aren't connected with. Counts return on Monday."
  </p>
}
