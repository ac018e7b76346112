// A user's own account.
import ../../src/account
import ../../src/connections { Blocked }
import ./layout { Field, Shell }

view AccountScreen() at "/account" in Shell {
  live blocked = await Server.connections.blocked()

  <title>"Account settings"</title>
  <main class="flow narrow">
    <h1>"Account settings"</h1>
    <section><h2>"Password"</h2><PasswordForm/></section>
    <section><h2>"Blocked parents"</h2><BlockedList everyone={@blocked}/></section>
  </main>
}

view PasswordForm() {
  var is_changed = false

  <form
    class="card"
    on.submit={
      @is_changed = false
      await Server.account.change_password(form)
      form.reset()
      @is_changed = true
    }
  >
    <Field
      label="Current password"
      name="old_password"
      type="password"
      required
      autocomplete="current-password"
    />
    <Field
      label="New password"
      name="new_password"
      type="password"
      required
      autocomplete="new-password"
    />
    <button class="primary">"Change password"</button>
    <p role="status">
      if @is_changed { "Your password has been changed." }
    </p>
  </form>
}

view BlockedList(everyone: [Blocked]) {
  if everyone.is_empty() {
    <p class="muted">
      "You haven't blocked anyone. To hide from someone, open their page and choose Block from its menu."
    </p>
  }
  <ul class="list">
    for other in everyone {
      <li>
        <div>{other.name}</div>
        <button
          aria-label="Unblock {other.name}"
          on.click={await Server.connections.unblock(other.id)}
        >
          "Unblock"
        </button>
      </li>
    }
  </ul>
}
