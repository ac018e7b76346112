// One plan, with what the user can do about it.
import browser
import icons { Icon }
import locale
import widgets/dialog
import ../../src/plans { ShownPlan }
import ./calendar_file
import ./words { short_date }

pub fn needs_my_answer(plan: ShownPlan) -> Bool {
  plan.status is :proposed and not plan.is_my_proposal
}

pub fn is_open(plan: ShownPlan) -> Bool { plan.status is :proposed | :accepted }

pub fn has_warning(plan: ShownPlan) -> Bool { is_open(plan) and not plan.is_open_without_warning }

pub fn plan_title(plan: ShownPlan) -> Text {
  match plan.meeting.day.outing {
    :playdate => "Playdate with {plan.other_name}"
    :company => "Child-free time with {plan.other_name}"
  }
}

// Draws nothing if there are no plans.
pub view PlanSection(title: Str, listed: [ShownPlan], ...section) {
  if listed.is_empty() { return }
  <section ...>
    <h2>{title}</h2>
    <ul class="cards">
      for plan in listed { <PlanCard plan={plan}/> }
    </ul>
  </section>
}

view PlanCard(plan: ShownPlan) {
  live meeting = plan.meeting
  live date = plan.meeting.day.date

  <li class="card entry">
    <time
      class="date-tile {@meeting.day.outing.name}"
      class.closed={not is_open(plan)}
      datetime="{@date}"
    >
      <span>{locale.date(@date, :short_weekday)}</span>
      <strong>" {@date.day} "</strong>
      <span>{locale.date(@date, :short_month)}</span>
    </time>
    <div class="entry-text">
      <h3>
        if is_open(plan) {
          <a href="/parents/{plan.other_id}">{plan_title(plan)}</a>
        } else {
          {plan_title(plan)}
        }
      </h3>
      <ul class="facts">
        <li>
          <Icon name={icons.clock}/>
          if @meeting.time is some(start) { {locale.time(start)} } else { "Any time" }
        </li>
        if not @meeting.place.is_blank() { <li><Icon name={icons.map_pin}/>{@meeting.place}</li> }
      </ul>
      if not @meeting.note.is_blank() { <p class="quote">{@meeting.note}</p> }
      if has_warning(plan) {
        <p class="alert warning">
          "One of you has made a change, and this day is no longer shared {@meeting.day.outing.for_what()}."
        </p>
      }
    </div>
    <div class="row entry-buttons"><PlanButtons plan={plan}/></div>
  </li>
}

view PlanButtons(plan: ShownPlan) {
  live which = "{short_date(plan.meeting.day.date)} with {plan.other_name}"

  action call_off() {
    skip if running

    if await dialog.confirm(
      "Call off {@which}?",
      accept: "Call it off",
      decline: "Keep it",
      is_destructive: true,
    ) {
      await Server.plans.call_off(plan.id)
    }
  }

  if needs_my_answer(plan) {
    <button aria-label="Decline {@which}" on.click={await Server.plans.decline(plan.id)}>
      "Decline"
    </button>
    if not has_warning(plan) {
      <button
        class="primary"
        aria-label="Accept {@which}"
        on.click={await Server.plans.accept(plan.id)}
      >
        "Accept"
      </button>
    }
    return
  }

  match plan.status {
    :proposed => <span class="badge">"Proposed"</span>
    :accepted if has_warning(plan) => <span class="badge">"Accepted"</span>
    :accepted => {
      <span class="badge success">"It's on"</span>
      <button aria-label="Add {@which} to my calendar" on.click={download(plan)}>
        <Icon name={icons.calendar_plus}/>"Add to calendar"
      </button>
    }
    :declined => <span class="badge">"Declined"</span>
    :called_off => <span class="badge danger">"Called off"</span>
  }
  if is_open(plan) {
    <button class="ghost" aria-label="Call off {@which}" on.click={call_off()}>"Call off"</button>
  }
}

fn download(plan: ShownPlan) {
  (meeting, date) = (plan.meeting, plan.meeting.day.date)
  event = calendar_file.Event {
    id: plan.id,
    title: plan_title(plan),
    place: meeting.place,
    date,
    start: meeting.time,
  }

  Files.download(File([calendar_file.write(event, Clock.now())], "plan-{date}.ics"))
}
