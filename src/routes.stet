// The server's routes.
import server/backend
import server/http
import server/jobs
import ./account
import ./account_mail
import ./blocks
import ./calendars
import ./connections
import ./leaving
import ./matches
import ./notices
import ./old_plans
import ./people
import ./plans
import ./profiles
import ./reset
import ./state { database }
import ./time_zone

// To keep one user from filling the server, add `calls_per_tenant` (`stet doc OVERLOAD`).
pub fn config() -> http.Config { http.Config {} }

// The log says whom a leader acted on. Whom a member invites, blocks or meets is private.
const for_leaders = http.Options { logged_params: ["id"] }

// A file's add_routes serves its queries and mutations.
pub fn add(edit router: backend.Router) {
  account.add_routes(edit router)
  calendars.add_routes(edit router)
  connections.add_routes(edit router)
  leaving.add_routes(edit router)
  matches.add_routes(edit router)
  router.with(for_leaders, group => people.add_routes(edit group))
  plans.add_routes(edit router)
  profiles.add_routes(edit router)
  reset.add_routes(edit router)
  time_zone.add_routes(edit router)
  backend.add_sign_out(edit router, database)
  router.background(() => account_mail.send_codes(database))
  router.background(() => account_mail.send_links(database))
  router.background(() => notices.send_all())
  router.background(() => jobs.every(database, "delete old plans", 1h, old_plans.delete))
  router.background(() => {
    jobs.when_due(database, db => db.blocks.times(it => it.wait_ends), blocks.clear_finished_wait)
  })
}

// Says who sent each request.
pub fn identify(request: backend.Credentials) -> backend.Identity {
  backend.identify(request, database.members())
}
