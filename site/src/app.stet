// The page. Each screen is a view with an address. To add one, write it in a file of its own and
// import that file here.
import calls { CallError }
import site
import ./layout { Brand, Layout }
import ./account_screen
import ./calendar_screen
import ./group_screen
import ./matches_screen
import ./parent_screen
import ./pattern_screen
import ./plans_screen
import ./profile_screen
import ./reset_screens
import ./week_screen
import ./welcome { Welcome }

// The page's settings, which an ordinary app leaves as they are.
const config = site.Config {}

// This takes a screen's place if there's no such address, or if a query that the screen awaits is
// refused.
view ErrorPage(error: CallError) at else in Layout {
  // If a session has just ended, the layout is already offering a sign-in.
  if error.kind is :signed_out and not Server.session_ended {
    <Welcome/>
  } else {
    <main class="flow narrow">
      <Brand/>
      <h1>{error.message}</h1>
      <p><a class="button" href="/">"Back to your matches"</a></p>
    </main>
  }
}
