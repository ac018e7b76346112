// The leaders' screen. For anyone else its query is refused, and they get the error page.
import avatar { Avatar }
import calls
import icons { Icon }
import widgets/dialog
import widgets/toasts
import ../../src/account
import ../../src/people { Person }
import ../../src/time_zone
import ./layout { Field, Shell }
import ./people_table { may_admit, membership, PeopleTable, put_out_warning }
import ./profile_parts { ProfileFacts }
import ./time_zone_form { TimeZoneForm }

view GroupScreen() at "/group" in Shell {
  live everyone = await Server.people.list()
  live me = await Server.account.me()
  live zone = await Server.time_zone.current()
  live waiting = @everyone.filter(person => person.standing is :waiting)
  live others = @everyone.filter(person => person.standing is not :waiting)
  var is_inviting = false

  <title>"Your group"</title>
  <main class="flow">
    <header>
      <hgroup>
        <h1>"Your group"</h1>
        <p>
          "You decide who's in. Members' calendars, connections and plans stay private to them."
        </p>
      </hgroup>
      <button on.click={@is_inviting = true}><Icon name={icons.mail}/>"Invite a parent"</button>
    </header>
    <section>
      <h2>"Waiting to join"</h2>
      if @waiting.is_empty() {
        <p class="muted">"Nobody is waiting to join."</p>
      } else {
        <ul class="cards">
          for person in @waiting { <Newcomer person={person}/> }
        </ul>
      }
    </section>
    <section>
      <h2>"People"</h2>
      <PeopleTable everyone={@others} is_admin={@me.is_admin}/>
    </section>
    <section>
      <h2>"The group's clock"</h2>
      <p class="muted">
        "Each day begins at midnight in this time zone. Type a large city near you."
      </p>
      <TimeZoneForm current={@zone}/>
    </section>
    if @is_inviting { <InviteDialog on.close={@is_inviting = false}/> }
  </main>
}

view Newcomer(person: Person) {
  live name = person.profile.name
  live admission = calls.deciding_on(person)
  live removal = calls.deciding_on(membership(person))

  <li class="card entry newcomer">
    <Avatar name={@name}/>
    <div class="entry-text">
      <h3>{@name}</h3>
      <p class="muted">{person.email}</p>
      <ProfileFacts profile={person.profile}/>
      if person.was_put_out { <p class="alert warning">{put_out_warning}</p> }
    </div>
    <div class="row">
      <button
        aria-label="Turn {@name} away"
        on.click={
          detail = "They won't see any members. You can still admit them later."
          if await dialog.confirm(
            "Turn {@name} away?",
            detail,
            accept: "Turn away",
            is_destructive: true,
          ) {
            await Server.people.turn_away(@removal.seen)
          }
        }
      >
        "Turn away"
      </button>
      <button
        class="primary"
        aria-label="Admit {@name}"
        on.click={if await may_admit(person) { await Server.people.admit(@admission.seen) }}
      >
        "Admit"
      </button>
    </div>
  </li>
}

view InviteDialog(on.close) {
  <dialog.Dialog aria-label="Invite a parent to the group" on.close={on.close()}>
    <form
      on.submit={
        await Server.people.invite(form)
        toasts.show("Their invitation is on its way.", kind: :success)
        on.close()
      }
    >
      <h2>"Invite a parent to the group"</h2>
      <p class="muted">"They'll get a link by email, and will be a member once they've used it."</p>
      <Field label="Their name" name="name" required autocomplete="off"/>
      <Field label="Their email" name="email" type="email" required autocomplete="off"/>
      <footer>
        <button type="button" on.click={on.close()}>"Cancel"</button>
        <button class="primary">"Send invitation"</button>
      </footer>
    </form>
  </dialog.Dialog>
}
