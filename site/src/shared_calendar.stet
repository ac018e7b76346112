// The days that two connected parents share, from which either can propose one.
import time { Date }
import widgets/dialog
import widgets/toasts
import ../../share/shared_days { Outing, SharedDay }
import ../../src/matches { Comparison, OtherParent }
import ../../src/plans { ShownPlan }
import ./layout { Field }
import ./months { Months }
import ./plan_card { is_open, plan_title }
import ./words { outing_title, short_date }

// `my_plans` are with anyone, so that the user can see which days are spoken for.
pub view SharedCalendar(comparison: Comparison, my_plans: [ShownPlan]) {
  var proposing: SharedDay? = none

  fn plans_on(date: Date) -> List<ShownPlan> {
    my_plans.filter(plan => is_open(plan) and plan.meeting.day.date == date)
  }

  <div class="card stack">
    <h2>"The days you share"</h2>
    if comparison.other.shared_days is :uncompared {
      <p class="muted">"They'll appear here once you've both set a pattern."</p>
    } else if comparison.dates.is_empty() {
      <p class="muted">
        "No day suits you both in the next twelve weeks. Holidays and swaps may change that."
      </p>
    } else {
      <Legend dates={comparison.dates}/>
      <Months today={comparison.today}>
        view cell(date) {
          if comparison.dates.first_where(day => day.date == date) is some(day) {
            <button
              class="plain day {day.outing.name}"
              class.planned={not plans_on(date).is_empty()}
              aria-label="{short_date(date)}: {outing_title(day.outing)}"
              on.click={@proposing = day}
            >
              {date.day}
            </button>
          } else {
            <span class="day">{date.day}</span>
          }
        }
      </Months>
    }
  </div>
  if @proposing is some(day) {
    <ProposalDialog
      other={comparison.other}
      day={day}
      clashes={plans_on(day.date)}
      on.close={@proposing = none}
    />
  }
}

view Legend(dates: [SharedDay]) {
  <ul class="legend">
    for outing in Outing.all {
      count = dates.count(day => day.outing == outing)
      if count == 0 { continue }
      <li>
        <span class="day {outing.name}"></span>
        "{outing_title(outing)}: {count.with_noun("day", "days")}"
      </li>
    }
    <li><span class="day planned"></span>"You have a plan"</li>
    <li class="muted">"Tap a day to propose it."</li>
  </ul>
}

view ProposalDialog(other: OtherParent, day: SharedDay, clashes: [ShownPlan], on.close) {
  <dialog.Dialog aria-label="Propose a date" on.close={on.close()}>
    <form
      on.submit={
        await Server.plans.propose(other.id, day, form)
        toasts.show("Your proposal has gone to {other.profile.name}.", kind: :success)
        on.close()
      }
    >
      <h2>"{short_date(day.date)} with {other.profile.name}"</h2>
      <p class="muted">
        match day.outing {
          :playdate => "You'll both have your children that day."
          :company => "You'll both be child-free that day."
        }
      </p>
      for plan in clashes {
        <p class="alert warning">"Already on that day: {plan_title(plan)}"</p>
      }
      <Field label="Where" name="place" placeholder="Somewhere public is best at first"/>
      <Field label="Time, if you have one in mind" name="time" type="time"/>
      <div><label>"Message" <textarea name="note" rows="2"></textarea></label></div>
      <footer>
        <button type="button" on.click={on.close()}>"Cancel"</button>
        <button class="primary">"Propose this date"</button>
      </footer>
    </form>
  </dialog.Dialog>
}
