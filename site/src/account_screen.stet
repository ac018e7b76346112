// A user's own account.
import locale
import widgets/dialog
import ../../src/account
import ../../src/blocks { Blocked }
import ../../src/connections
import ../../src/leaving
import ./layout { Field, Shell }

view AccountScreen() at "/account" in Shell {
  live me = await Server.account.me()
  live blocked = await Server.connections.blocked()
  var is_leaving = false

  <title>"Account settings"</title>
  <main class="flow narrow">
    <h1>"Account settings"</h1>
    <section><h2>"Email"</h2><MailSwitch is_saved_on={@me.wants_mail}/></section>
    <section><h2>"Password"</h2><PasswordForm/></section>
    <section><h2>"Blocked parents"</h2><BlockedList everyone={@blocked}/></section>
    <section>
      <h2>"Leaving"</h2>
      <div><button on.click={@is_leaving = true}>"Delete my account…"</button></div>
    </section>
    if @is_leaving { <LeavingDialog on.close={@is_leaving = false}/> }
  </main>
}

view MailSwitch(is_saved_on: Bool) {
  live is_on = Server.account.set_wants_mail.pending.last()?.args.wants_mail else is_saved_on

  <label>
    <input
      type="checkbox"
      role="switch"
      checked={@is_on}
      on.change={Server.account.set_wants_mail(checked)}
    />
    "Email me about invitations and plans"
  </label>
  <p class="muted">"These emails never include a name, a date or a place."</p>
}

view PasswordForm() {
  var is_changed = false

  <form
    class="card"
    on.submit={
      @is_changed = false
      await Server.account.change_password(form)
      form.reset()
      @is_changed = true
    }
  >
    <Field
      label="Current password"
      name="old_password"
      type="password"
      required
      autocomplete="current-password"
    />
    <Field
      label="New password"
      name="new_password"
      type="password"
      required
      autocomplete="new-password"
    />
    <button class="primary">"Change password"</button>
    <p role="status">
      if @is_changed { "Your password has been changed." }
    </p>
  </form>
}

view BlockedList(everyone: [Blocked]) {
  if everyone.is_empty() {
    <p class="muted">
      "You haven't blocked anyone. To hide from someone, open their page and choose Block from its menu."
    </p>
  }
  <ul class="list">
    for other in everyone { <BlockedRow other={other}/> }
  </ul>
}

view BlockedRow(other: Blocked) {
  action ask_to_unblock() {
    skip if running

    detail = "They'll be able to see you at once, and to invite or block you. You'll have to wait seven days to see or invite them, unless they invite you first. Until then, you can block them again from this list."
    if await dialog.confirm("Unblock {other.name}?", detail, accept: "Unblock") {
      await Server.connections.unblock(other.id)
    }
  }

  <li>
    if other.wait_ends is some(end) {
      <div>
        {other.name}
        <p class="muted">"Unblocked. Your wait to see them ends {locale.date_time(end)}."</p>
      </div>
      <button
        aria-label="Block {other.name} again"
        on.click={await Server.connections.block(other.id)}
      >
        "Block again"
      </button>
    } else {
      <div>{other.name}</div>
      <button aria-label="Unblock {other.name}" on.click={ask_to_unblock()}>"Unblock"</button>
    }
  </li>
}

view LeavingDialog(on.close) {
  <dialog.Dialog aria-label="Delete your account?" on.close={on.close()}>
    <form
      on.submit={
        await Server.leaving.delete_account(form)
        Server.sign_out("/")
      }
    >
      <h2>"Delete your account?"</h2>
      <p>
        "Your profile, calendar and connections will be deleted, and your plans called off. This can't be undone."
      </p>
      <p>
        "Any blocks against you will remain, and will hold if you join again with the same email address."
      </p>
      <p>
        "If you've been removed or turned away, that's remembered too, and leaders will be told if you ask to join again with that address. For both, we keep a scrambled form of the address, and not the address itself."
      </p>
      <Field
        label="Your password"
        name="password"
        type="password"
        required
        autocomplete="current-password"
      />
      <footer>
        <button type="button" on.click={on.close()}>"Cancel"</button>
        <button class="danger">"Delete my account"</button>
      </footer>
    </form>
  </dialog.Dialog>
}
