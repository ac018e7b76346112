// A user's own account.
import ../../src/account
import ../../src/connections { Blocked }
import ./layout { Field, Shell }

view AccountScreen() at "/account" in Shell {
  live me = await Server.account.me()
  live blocked = await Server.connections.blocked()

  <title>"Account settings"</title>
  <main class="flow narrow">
    <h1>"Account settings"</h1>
    <section><h2>"Email"</h2><MailSwitch is_saved_on={@me.wants_mail}/></section>
    <section><h2>"Password"</h2><PasswordForm/></section>
    <section><h2>"Blocked parents"</h2><BlockedList everyone={@blocked}/></section>
  </main>
}

view MailSwitch(is_saved_on: Bool) {
  live is_on = Server.account.set_wants_mail.pending.last()?.args.wants_mail else is_saved_on

  <label>
    <input
      type="checkbox"
      role="switch"
      checked={@is_on}
      on.change={Server.account.set_wants_mail(checked)}
    />
    "Email me about invitations and plans"
  </label>
  <p class="muted">"These emails never include a name, a date or a place."</p>
}

view PasswordForm() {
  var is_changed = false

  <form
    class="card"
    on.submit={
      @is_changed = false
      await Server.account.change_password(form)
      form.reset()
      @is_changed = true
    }
  >
    <Field
      label="Current password"
      name="old_password"
      type="password"
      required
      autocomplete="current-password"
    />
    <Field
      label="New password"
      name="new_password"
      type="password"
      required
      autocomplete="new-password"
    />
    <button class="primary">"Change password"</button>
    <p role="status">
      if @is_changed { "Your password has been changed." }
    </p>
  </form>
}

view BlockedList(everyone: [Blocked]) {
  if everyone.is_empty() {
    <p class="muted">
      "You haven't blocked anyone. To hide from someone, open their page and choose Block from its menu."
    </p>
  }
  <ul class="list">
    for other in everyone {
      <li>
        <div>{other.name}</div>
        <button
          aria-label="Unblock {other.name}"
          on.click={await Server.connections.unblock(other.id)}
        >
          "Unblock"
        </button>
      </li>
    }
  </ul>
}
