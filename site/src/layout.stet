// The frames that go around the screens.
import avatar { Avatar }
import icons { Icon }
import router
import widgets/dialog
import widgets/menus
import widgets/toasts
import ../../src/account
import ../../src/connections
import ../../src/plans
import ./plan_card { has_warning, needs_my_answer }
import ./sign_in { SignInAgain }

// Goes around every screen, including those for visitors.
pub view Layout(children: view()) {
  <title>"Same Weekends as Us"</title>
  if Server.session_ended { <SignInAgain/> }

  // An invisible screen keeps its typing and its scroll position.
  <div class.signed-out={Server.session_ended}>children()</div>
  <dialog.ConfirmDialog/>
  <toasts.ToastList/>

  // The last title wins, and the screen's may be private.
  if Server.session_ended { <title>"Sign in again"</title> }
}

// Goes around a small form that needs no account.
pub view VisitorFrame(children: view()) in Layout {
  <main class="flow narrow"><Brand/> children()</main>
}

// Goes around the screens that need an account.
pub view Shell(children: view()) in Layout {
  live me = await Server.account.me()
  live invitations = await Server.connections.unanswered()
  live upcoming = await Server.plans.upcoming()

  task live { await Server.follow_changes() }

  <div class="shell">
    <header>
      <Brand/>
      <nav>
        <NavLink href="/" is_current={is_at("") or is_at("parents")} unanswered={@invitations}>
          <Icon name={icons.blend}/>"Matches"
        </NavLink>
        <NavLink
          href="/plans"
          is_current={is_at("plans")}
          unanswered={@upcoming.count(plan => needs_my_answer(plan) or has_warning(plan))}
          to_do={if @upcoming.any(has_warning) { "check" } else { "answer" }}
        >
          <Icon name={icons.calendar_heart}/>"Plans"
        </NavLink>
        <NavLink href="/calendar" is_current={is_at("calendar")}>
          <Icon name={icons.calendar_days}/>"Calendar"
        </NavLink>
        <NavLink href="/profile" is_current={is_at("profile")}>
          <Icon name={icons.smile}/>"Profile"
        </NavLink>
        if @me.is_leader {
          <NavLink href="/group" is_current={is_at("group")} unanswered={@me.newcomers}>
            <Icon name={icons.users}/>"Group"
          </NavLink>
        }
      </nav>
      <div class="row"><AccountMenu name={@me.name}/></div>
    </header>
    children()
  </div>
}

fn is_at(section: Str) -> Bool { (router.segments().first() else "") == section }

view NavLink(is_current: Bool, unanswered: Int = 0, to_do: Str = "answer", children: view(), ...a) {
  <a aria-current={if is_current { "page" }} ...>
    children()
    if unanswered > 0 {
      <span class="unanswered">{unanswered}</span>
      <span class="sr-only">" to {to_do}"</span>
    }
  </a>
}

pub view Brand() {
  <a class="brand" href="/"><span class="logo" aria-hidden="true"></span>"Same Weekends as Us"</a>
}

view AccountMenu(name: Str) {
  <menus.Menu aria-label="Your account" class="ghost account-menu">
    view label() {
      <Avatar name={name}/> <span class="wide-only">{name}</span>
    }
    <menus.MenuLink href="/account">"Account settings"</menus.MenuLink>
    <menus.MenuItem on.click={Server.sign_out("/")}>"Sign out"</menus.MenuItem>
  </menus.Menu>
}

// An input and its label. If what's typed is refused, Stet puts the reason after the label, inside
// the div.
pub view Field(label: Str, ...input) {<div><label>{label} <input .../></label></div>}
