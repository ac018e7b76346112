// The buttons by which two parents connect, and part again.
import icons { Icon }
import router
import widgets/dialog
import widgets/menus
import widgets/toasts
import ../../src/access { Relation }
import ../../src/connections

// The next step toward a connection. There's none once the two are connected.
pub view ConnectButtons(id: Text, name: Str, relation: Relation) {
  var is_inviting = false

  action decline() {
    skip if running

    detail = "They won't be able to invite you again, but you can still invite them."
    if await dialog.confirm("Decline {name}'s invitation?", detail, accept: "Decline") {
      await Server.connections.decline(id)
    }
  }

  match relation {
    :strangers => <button aria-label="Invite {name} to connect" on.click={@is_inviting = true}>
      <Icon name={icons.user_plus}/>"Invite to connect"
    </button>
    :invited_by_me => {
      <span class="badge">"Invited"</span>
      <button
        class="ghost"
        aria-label="Withdraw your invitation to {name}"
        on.click={await Server.connections.withdraw(id)}
      >
        "Withdraw"
      </button>
    }
    :invited_me => {
      <button aria-label="Decline {name}'s invitation" on.click={decline()}>"Decline"</button>
      <button class="primary" aria-label="Connect with {name}" on.click={accept(id)}>
        "Connect"
      </button>
    }
    :declined_me => <span class="muted">"Not connecting for now"</span>
    :connected => {}
  }
  if @is_inviting {
    <InviteDialog id={id} name={name} on.close={@is_inviting = false}/>
  }
}

// This isn't in the view, since the invitation's card is gone by the time that it's saved.
action accept(id: Text) {
  skip if running

  await Server.connections.accept(id)
  router.push("/parents/{id}")
}

view InviteDialog(id: Text, name: Str, on.close) {
  <dialog.Dialog aria-label="Invitation" on.close={on.close()}>
    <form
      on.submit={
        await Server.connections.invite(id, form)
        on.close()
      }
    >
      <h2>"Connect with {name}?"</h2>
      <p class="muted">
        "If they agree, you'll both see the dates that you share, and either of you can propose one. You can disconnect at any time."
      </p>
      <div><label>"Say hello, if you like" <textarea name="note" rows="3"></textarea></label></div>
      <footer>
        <button type="button" on.click={on.close()}>"Cancel"</button>
        <button class="primary">"Send invitation"</button>
      </footer>
    </form>
  </dialog.Dialog>
}

pub view PartingMenu(id: Text, name: Str, relation: Relation) {
  action disconnect() {
    skip if running

    detail = "You'll stop seeing each other's dates, and your plans together will be called off."
    if await dialog.confirm(
      "Disconnect from {name}?",
      detail,
      accept: "Disconnect",
      is_destructive: true,
    ) {
      await Server.connections.disconnect(id)
    }
  }

  action ask_to_block() {
    skip if running

    detail =
      "You'll disappear from each other's matches, and any plans together will be called off."
    if await dialog.confirm("Block {name}?", detail, accept: "Block", is_destructive: true) {
      block(id)
    }
  }

  <menus.Menu aria-label="More" class="icon end">
    view label() { <Icon name={icons.ellipsis}/> }
    if relation is :connected {
      <menus.MenuItem on.click={disconnect()}>"Disconnect…"</menus.MenuItem>
    }
    <menus.MenuItem on.click={ask_to_block()}>"Block…"</menus.MenuItem>
  </menus.Menu>
}

// This outlasts the parent's screen, which is refused as soon as they're blocked.
action block(id: Text) {
  skip if running

  await Server.connections.block(id)
  router.replace("/")
  toasts.show("They're blocked. You can undo that in your account settings.")
}
