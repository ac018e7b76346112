// One other parent: a count of shared days, and the dates too once both have agreed to connect.
import avatar { Avatar }
import icons { Icon }
import ../../src/matches { OtherParent }
import ../../src/plans
import ./allowance { HeldBackNotice }
import ./connecting { ConnectButtons, PartingMenu }
import ./layout { Shell }
import ./plan_card { PlanSection }
import ./profile_parts { ProfileFacts }
import ./shared_calendar { SharedCalendar }
import ./shared_count { SharedCount }

view ParentScreen(id: Text) at "/parents/{id}" in Shell {
  live comparison = await Server.matches.compare(id)
  live my_plans = await Server.plans.upcoming()
  live other = @comparison.other

  <title>{@other.profile.name}</title>
  <main class="flow">
    <nav><a href="/">"← All matches"</a></nav>
    <div class="card entry">
      <Avatar name={@other.profile.name}/>
      <div class="entry-text">
        <h1>{@other.profile.name}</h1>
        <ProfileFacts profile={@other.profile}/>
        if not @other.greeting.is_blank() { <p class="quote">{@other.greeting}</p> }
      </div>
      <SharedCount count={@other.shared_days}/>
      <PartingMenu id={id} name={@other.profile.name} relation={@other.relation}/>
    </div>
    if @other.shared_days is :held_back { <HeldBackNotice/> }
    if @other.relation is :connected {
      <SharedCalendar comparison={@comparison} my_plans={@my_plans}/>
    } else {
      <HiddenDates other={@other}/>
    }
    <PlanSection
      title="Your plans together"
      listed={@my_plans.filter(plan => plan.other_id == id)}
    />
  </main>
}

view HiddenDates(other: OtherParent) {
  <div class="empty">
    <Icon name={icons.lock}/>
    <h2>"Dates stay hidden until you both agree"</h2>
    if other.shared_days is :held_back {
      <p>"If you and {other.profile.name} connect, you won't have to wait until Monday."</p>
    } else {
      <p>"For now, you and {other.profile.name} see only how many days you share."</p>
    }
    <div class="row">
      <ConnectButtons id={other.id} name={other.profile.name} relation={other.relation}/>
    </div>
  </div>
}
