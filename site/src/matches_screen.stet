// The first screen: the other parents, with those who share the most days first.
import avatar { Avatar }
import ../../src/account
import ../../src/matches { Match }
import ./first_steps { FirstSteps }
import ./layout { Shell }
import ./profile_parts { ProfileFacts }
import ./shared_count { SharedCount }

view MatchesScreen() at "/" in Shell {
  live me = await Server.account.me()

  <main class="flow">
    match @me.standing {
      :admitted => {
        <hgroup>
          <h1>"Who has the same days as you?"</h1>
          <p>
            "Ranked by the days that suit you both in the next twelve weeks. Dates stay hidden until you've both agreed to connect."
          </p>
        </hgroup>
        if not @me.has_calendar { <FirstSteps me={@me}/> }
        <Matches/>
      }
      :waiting | :invited => {
        <hgroup>
          <h1>"Welcome, {@me.name}"</h1>
          <p>
            "Your request to join is with the group's leaders. You can get ready while you wait."
          </p>
        </hgroup>
        <FirstSteps me={@me}/>
      }
      :turned_away => <hgroup>
        <h1>"You aren't in the group at the moment"</h1>
        <p>
          "No member can see you. If you think this is a mistake, please talk to the group's leader."
        </p>
      </hgroup>
    }
  </main>
}

view Matches() {
  live everyone = Server.matches.ranked()

  if @everyone is some(everyone) {
    <Ranking others={everyone}/>
  } else {
    <div class="skeleton loading-list"></div>
  }
}

fn shares_a_day(other: Match) -> Bool { (other.shared_days else 0) > 0 }

view Ranking(others: [Match]) {
  live matched = others.filter(shares_a_day)
  live unmatched = others.filter(other => not shares_a_day(other))

  if others.is_empty() { <p class="empty">"There's nobody here yet."</p> }
  <ol class="cards ranking">
    for other in @matched { <MatchCard other={other}/> }
  </ol>
  if not @unmatched.is_empty() {
    <section>
      <h2>"No shared days for now"</h2>
      <ul class="cards unmatched">
        for other in @unmatched { <MatchCard other={other}/> }
      </ul>
    </section>
  }
}

view MatchCard(other: Match) {
  <li class="card entry">
    <Avatar name={other.profile.name}/>
    <div class="entry-text">
      <h3>{other.profile.name}</h3>
      <ProfileFacts profile={other.profile}/>
    </div>
    <SharedCount days={other.shared_days}/>
  </li>
}
