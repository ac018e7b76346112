// The first screen: the other parents, with those who share the most days first, or the soonest.
import avatar { Avatar }
import icons { Icon }
import widgets/tabs
import ../../src/account
import ../../src/matches { Match }
import ./allowance { HeldBackNotice }
import ./connecting { ConnectButtons }
import ./first_steps { FirstSteps }
import ./layout { Shell }
import ./match_order { Order, OrderChoice }
import ./profile_parts { ProfileFacts }
import ./shared_count { SharedCount }
import ./words { outing_title, short_date }

view MatchesScreen() at "/" in Shell {
  live me = await Server.account.me()

  <main class="flow">
    match @me.standing {
      :admitted => {
        <hgroup>
          <h1>"Who has the same days as you?"</h1>
          <p>
            "Ranked by the days that suit you both in the next twelve weeks. Dates stay hidden until you've both agreed to connect."
          </p>
        </hgroup>
        if not @me.has_calendar { <FirstSteps me={@me}/> }
        if @me.usually_meets_any_day { <UsualWeekHint/> }
        <Matches/>
      }
      :waiting | :invited => {
        <hgroup>
          <h1>"Welcome, {@me.name}"</h1>
          <p>
            "Your request to join is with the group's leaders. You can get ready while you wait."
          </p>
        </hgroup>
        <FirstSteps me={@me}/>
        if @me.usually_meets_any_day { <UsualWeekHint/> }
      }
      :turned_away => <hgroup>
        <h1>"You aren't in the group at the moment"</h1>
        <p>
          "No member can see you. If you think this is a mistake, please talk to the group's leader."
        </p>
      </hgroup>
    }
  </main>
}

view UsualWeekHint() {
  <p class="muted">
    "Not free every day? " <a href="/calendar/week">"Choose the days when you can meet"</a>
  </p>
}

table Showing | title: Str  | if_empty: Str {
  everyone    | "Everyone"  | "There's nobody else here yet."
  connected   | "Connected" | "You haven't connected with anyone yet. Invite one of your matches."
}

view Matches() {
  live ranked = Server.matches.ranked()
  var showing = Showing.everyone
  var order = Order.most_days

  if @ranked is some(everyone) {
    if everyone.any(other => other.shared_days is :held_back) { <HeldBackNotice/> }
    <Invitations inviters={everyone.filter(other => other.relation is :invited_me)}/>
    <tabs.Tabs
      id="matches"
      aria-label="Show"
      items={Showing.all}
      selected={@showing}
      on.select={@showing = value}
    >
      view label(tab) { {tab.title} }
    </tabs.Tabs>
    <tabs.Panel id="matches" class="stack">
      shown = everyone.filter(other => @showing is :everyone or other.relation is :connected)
      if shown.is_empty() {
        <p class="empty">{@showing.if_empty}</p>
      } else {
        <OrderChoice order={edit @order}/>
        <Ranking others={shown} order={@order}/>
      }
    </tabs.Panel>
  } else if @ranked.failure is some(error) {
    <p class="alert danger">{error.message}</p>
  } else {
    <div class="skeleton loading-list"></div>
  }
}

view Invitations(inviters: [Match]) {
  for other in inviters {
    <div class="entry invitation">
      <Icon name={icons.mail}/>
      <div class="entry-text">
        <strong>
          <a href="/parents/{other.id}">"{other.profile.name} would like to connect"</a>
        </strong>
        if not other.greeting.is_blank() { <p>"“{other.greeting}”"</p> }
      </div>
      <div class="row">
        <ConnectButtons id={other.id} name={other.profile.name} relation={other.relation}/>
      </div>
    </div>
  }
}

view Ranking(others: [Match], order: Order) {
  live matched = others.filter(other => other.shared_days is :exactly(count) and count > 0)
  live unmatched = others.filter(other => other.shared_days is :exactly(0))
  live uncounted = others.filter(other => other.shared_days is not :exactly(_))

  if not @matched.is_empty() {
    <MatchCards class="cards ranking" others={order.arrange(@matched)}/>
  }
  if not @unmatched.is_empty() {
    <section>
      <h2>"No shared days for now"</h2>
      <MatchCards class="cards unmatched" others={@unmatched}/>
    </section>
  }
  if not @uncounted.is_empty() {
    <section>
      if @uncounted.any(other => other.shared_days is :held_back) {
        <h2>"No count for now"</h2>
      } else {
        <h2>"Not compared yet"</h2>
        <p class="muted">"You'll get a count once you've both set a pattern."</p>
      }
      <MatchCards class="cards uncounted" others={@uncounted}/>
    </section>
  }
}

view MatchCards(others: [Match], ...ol) {
  <ol ...>
    for other in others { <MatchCard other={other}/> }
  </ol>
}

view MatchCard(other: Match) {
  <li class="card entry">
    <Avatar name={other.profile.name}/>
    <div class="entry-text">
      <h3><a href="/parents/{other.id}">{other.profile.name}</a></h3>
      <ProfileFacts profile={other.profile}/>
    </div>
    if other.next_day is some(day) {
      <p class="next-day">
        <span class={day.outing.name}>
          "Next: {short_date(day.date)} · {outing_title(day.outing)}"
        </span>
      </p>
    }
    <SharedCount count={other.shared_days}/>
    <div class="row entry-buttons">
      match other.relation {
        :connected => <a
          class="button primary"
          href="/parents/{other.id}"
          aria-label="See your dates with {other.profile.name}"
        >
          <Icon name={icons.calendar_heart}/>"See your dates"
        </a>
        :invited_me => <a class="button" href="/parents/{other.id}">"Answer invitation"</a>
        else => <ConnectButtons id={other.id} name={other.profile.name} relation={other.relation}/>
      }
    </div>

    // Block is on their page, and a name can be invisible, so it mustn't be the only way there.
    <a
      class="button ghost icon open-page"
      href="/parents/{other.id}"
      aria-label="Open {other.profile.name}'s page"
    >
      <Icon name={icons.chevron_right}/>
    </a>
  </li>
}
