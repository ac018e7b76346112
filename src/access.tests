import calls { Edit, Seen }
import time { TimeOfDay }
import server/access_test { Customer }
import server/scenarios { TestClient }
import ../share/custody { away, day, Exception }
import ../share/meeting_days { busy, Mark, week_of }
import ../share/profile { Profile }
import ../share/shared_days { SharedDay }
import ./calendars
import ./cast { connect, member, newcomer, parent, signed_in }
import ./main { play }
import ./people { person, removal_of }
import ./plans { proposed }
import ./profiles

// This fails if a user can see or change what's another's, or use what's only for staff. It finds
// each export by itself, so only those that are meant for everyone are listed here.
test "each route keeps users apart" with scenarios {
  set_time_limit(5m)
  access_test.run(play, set_up_users, [
    :shared("/_calls/account/join"),
    :shared("/_calls/reset/*"),
    // Any member may see and invite any other. secrets.tests covers what these must not give away.
    :shared("/_calls/matches/*"),
    :shared("/_calls/connections/*"),
  ])
}

// List what a lower role may use after `except`, so that a route that's added later is refused too.
const only_for_admins = """
  /_calls/people/* except /_calls/people/list /_calls/people/invite /_calls/people/withdraw
  /_calls/people/admit /_calls/people/turn_away
  """

// This is called for each of two users, on one server. If the test can't make an export work, it
// prints a line to add here, and a release waits for that.
fn set_up_users(name: Str) -> Customer {
  (signed_out, admin) = (newcomer("old-{name}"), signed_in("admin"))
  expect signed_out.client.post("/_calls/sign_out", "").status() == 204
  (clerk, leaver) = (member("clerk-{name}", :leader), member("left-{name}", :leader))
  Customer {
    people: busy_friends(name),
    staff: [copy admin.client, copy clerk.client],  // They may see every user's data.
    staff_only: ["/_calls/people/*", "/_calls/time_zone/*"],
    refused: [(signed_out.client, "/_calls/account/me"), (clerk.client, only_for_admins)],
    leavers: [(leaver.client, admin.client.new_call(removal_of(person(admin, "left-{name}"))))],
  }
}

// Two connected parents, who have used every part of the app between them.
fn busy_friends(name: Str) -> List<TestClient> {
  (user, friend) = (parent(name, "K", :company), parent("friend-{name}", "K"))
  _ = user.send(
    Server.profiles.save(Edit.of(Profile { name, seeking: :company }, Profile { name }))
  )
  connect(user, friend)
  trip = Exception { ..away(day(4, 1), day(4, 2)), label: "Trip for {name}" }
  user.add_exception(trip)
  user.send(Server.calendars.remove_exception(trip))
  user.add_exception(trip)
  user.send(Server.calendars.save_exception(trip, Exception { ..trip, last: day(4, 3) }))
  user.set_usual_week(week_of(playdates: "xxx-xxx", company: "xxxxxxx"))
  visit = Mark { ..busy(day(5, 1), day(5, 2)), label: "Visit for {name}" }
  user.add_mark(visit)
  user.send(Server.calendars.remove_mark(visit))
  user.add_mark(visit)
  user.send(Server.calendars.save_mark(visit, Mark { ..visit, last: day(5, 3) }))
  friend.add_exception(away(day(4, 1), day(4, 3)))
  night_out = SharedDay { date: day(4, 2), outing: :company }
  user.send(Server.plans.propose(friend.id, night_out, TimeOfDay.of(19, 0, 0), "The pub", ""))
  user.send(Server.plans.accept(proposed(friend, user, day(3, 6))))
  user.send(Server.plans.decline(proposed(friend, user, day(3, 7))))
  _ = (proposed(friend, user, day(3, 8)), proposed(user, friend, day(3, 9)))
  [user.client, friend.client]
}
