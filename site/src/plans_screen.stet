// Everything that the user has proposed, been asked to or agreed to, from today on.
import icons { Icon }
import ../../src/plans
import ./layout { Shell }
import ./plan_card { is_open, needs_my_answer, PlanSection }

view PlansScreen() at "/plans" in Shell {
  live upcoming = await Server.plans.upcoming()
  live accepted = @upcoming.filter(plan => plan.status is :accepted)
  live sent = @upcoming.filter(plan => plan.status is :proposed and plan.is_my_proposal)
  live closed = @upcoming.filter(plan => not is_open(plan))

  <title>"Your plans"</title>
  <main class="flow">
    <hgroup>
      <h1>"Your plans"</h1>
      <p>"Each one is seen only by you and the other parent."</p>
    </hgroup>
    if @upcoming.is_empty() {
      <div class="empty">
        <Icon name={icons.calendar_heart}/>
        <h2>"Nothing is planned yet"</h2>
        <p>"Connect with a parent, and then pick one of the days you share."</p>
        <a class="button primary" href="/">"See your matches"</a>
      </div>
    }
    <PlanSection id="asked" title="For you to answer" listed={@upcoming.filter(needs_my_answer)}/>
    <PlanSection id="accepted" title="Coming up" listed={@accepted}/>
    <PlanSection id="sent" title="Waiting for their answer" listed={@sent}/>
    <PlanSection id="closed" title="Not going ahead" listed={@closed}/>
  </main>
}
