// Each of these plays a scene twice, changing only a secret, and fails if any route then sends an
// outsider something different.
import calls { Edit, Seen }
import server/scenarios { anonymous, checkpoint }
import server/two_worlds
import ../share/custody { away, day, repeating }
import ../share/meeting_days { any_day, available, busy, Mark, week_of, weekends_only }
import ../share/profile { Profile }
import ../share/shared_days { SharedDay }
import ./calendars
import ./cast { connect, member, newcomer, parent, signed_in, TestParent }
import ./connections
import ./main { play }
import ./next_day { next_date }
import ./people { person, removal_of }
import ./plans { friends, plans_of, playdate, proposed }
import ./profiles
import ./time_zone

// A member who tries everything with a friend of their own, so that the test knows how to call
// each route.
fn nosy_member() -> TestParent {
  (mal, pal, trip) = (parent("mal", "K"), parent("pal", "K"), away(day(9, 1), day(9, 2)))
  mal.send(Server.connections.invite(pal.id, ""))
  mal.send(Server.connections.withdraw(pal.id))
  pal.send(Server.connections.invite(mal.id, ""))
  mal.send(Server.connections.decline(pal.id))
  connect(mal, pal)
  mal.send(Server.connections.disconnect(pal.id))
  connect(mal, pal)
  mal.add_exception(trip)
  mal.send(Server.calendars.remove_exception(trip))
  mal.set_usual_week(any_day)
  mal.add_mark(busy(trip.first, trip.last))
  mal.send(Server.calendars.remove_mark(busy(trip.first, trip.last)))
  _ = proposed(mal, pal)
  mal
}

// Likewise for the leaders' routes.
fn nosy_admin() -> TestParent {
  (admin, _) = (signed_in("admin"), newcomer("zed"))
  admin.send(Server.people.admit(Seen.of(person(admin, "zed"))))
  admin.send(removal_of(person(admin, "zed")))
  _ = admin.send(Server.time_zone.choose(Edit.of(some("UTC"), some("Europe/London"))))
  admin
}

// If Mal changes his own calendar he gets a new count, as he's meant to, and allowance.tests covers
// the limit on those.
const own_calendar_changes: [Str] = [
  "POST /_calls/calendars/set_pattern",
  "POST /_calls/calendars/save_exception",
  "POST /_calls/calendars/set_usual_week",
  "POST /_calls/calendars/save_mark",
]

// Both of Ann's patterns share 24 days with Mal's, but no date is in both.
test "without my agreement, not even an admin who has invited me learns a date" with scenarios {
  set_time_limit(5m)
  two_worlds.run(play, worlds => {
    (ann, mal) = (member("ann"), nosy_member())
    nosy_admin().send(Server.people.set_role(mal.id, :admin))
    mal.send(Server.connections.invite(ann.id, ""))
    _ = worlds.secretly_either(
      owner: ann.client,
      outsiders: [mal.client, anonymous()],
      () => ann.post_call(Server.calendars.set_pattern(Seen.of(none), repeating("-----KK"))),
      () => ann.post_call(Server.calendars.set_pattern(Seen.of(none), repeating("KK-----"))),
    )
    _ = mal.post_call(playdate(ann, day(3, 6)))
  }, except: own_calendar_changes)
}

type Parting =
  | declined
  | disconnected
  | blocked
  | blocked_and_unblocked
  | blocked_and_removed
  | removed
  | readmitted

// Whatever is done, the leaver does it, or has it done to them by a leader.
fn part(how: Parting, leaver: TestParent, other: TestParent) {
  match how {
    :declined => leaver.send(Server.connections.decline(other.id))
    :disconnected => leaver.send(Server.connections.disconnect(other.id))
    :blocked | :blocked_and_unblocked | :blocked_and_removed =>
      leaver.send(Server.connections.block(other.id))
    :removed | :readmitted => {}
  }

  (admin, name) = (signed_in("admin"), leaver.client.name)
  if how is :blocked_and_unblocked { leaver.send(Server.connections.unblock(other.id)) }
  if how is :blocked_and_removed | :removed | :readmitted {
    admin.send(removal_of(person(admin, name)))
  }

  if how is :readmitted {
    admin.send(Server.people.admit(Seen.of(person(admin, name))))
  }
}

type Leaver = ann | mal

// Returns the leaver, and then the other.
fn Leaver.first(self, ann: TestParent, mal: TestParent) -> (TestParent, TestParent) {
  if self is :ann { (ann, mal) } else { (mal, ann) }
}

// Unless it's a decline, the two have been connected, and had a plan for Saturday, March 13. Ann
// changes her pattern afterward, and that Saturday would still suit Mal in only one world.
test "no date gets through after a decline, a disconnection, a block or a removal" with scenarios {
  set_time_limit(10m)
  (how, who) =
    (each(Parting.declined, :disconnected, :blocked, :removed, :readmitted), each(Leaver.all))
  two_worlds.run(play, worlds => {
    (ann, mal, seen) = (parent("ann", "K"), nosy_member(), Seen.of(some(repeating("K"))))
    (leaver, other) = who.first(ann, mal)
    if how is :declined {
      other.send(Server.connections.invite(leaver.id, ""))
    } else {
      connect(leaver, other)
      other.send(Server.plans.accept(proposed(leaver, other, day(3, 13))))
    }

    part(how, leaver, other)
    _ = worlds.secretly_either(
      owner: ann.client,
      outsiders: [mal.client],
      () => ann.post_call(Server.calendars.set_pattern(seen, repeating("-----KK"))),
      () => ann.post_call(Server.calendars.set_pattern(seen, repeating("KK-----"))),
    )
    _ = mal.post_call(playdate(ann, day(3, 6)))
  }, except: own_calendar_changes)
}

// Ann's count would put her above Bo in one world. In the other she'd be below him, or have none.
test "while my counts are held back, nothing I'm sent depends on a stranger's days" with scenarios {
  set_time_limit(5m)
  has_calendar_in_both = each(true, false)
  two_worlds.run(play, worlds => {
    (ann, _, mal) = (member("ann"), parent("bo", "K-"), nosy_member())
    for date in day(4, 1).through(day(4, 12)) { mal.add_exception(away(date, date)) }
    mal.send(Server.connections.invite(ann.id, ""))
    _ = worlds.secretly_either(
      owner: ann.client,
      outsiders: [mal.client],
      () => ann.post_call(Server.calendars.set_pattern(Seen.of(none), repeating("K"))),
      () => if has_calendar_in_both {
        ann.post_call(Server.calendars.set_pattern(Seen.of(none), repeating("-")))
      } else {
        ann.post_call(Server.calendars.mine())
      },
    )
    _ = mal.post_call(playdate(ann, day(3, 6)))
  })
}

test "a connected parent can't tell a pattern from an exception, or read its name" with scenarios {
  set_time_limit(5m)
  two_worlds.run(play, worlds => {
    (ann, mal) = (parent("ann", "-----KK"), nosy_member())
    connect(ann, mal)
    (court, rest) = (
      custody.Exception { ..away(day(3, 2), day(3, 2)), label: "Court" },
      away(day(3, 9), day(3, 10)),
    )
    _ = worlds.secretly_either(
      owner: ann.client,
      outsiders: [mal.client],
      () => ann.post_call(Server.calendars.save_exception(none, court)),
      () => ann.post_call(Server.calendars.save_exception(none, rest)),
    )
  })
}

// Mal always has his children, so in both worlds he shares the same days with Ann. She can't meet
// on the others in one world, and is child-free on them in the other. They had a plan for one.
test "to a friend or an admin, a day on which I can't meet is like any other that we don't share"
    with scenarios {
  set_time_limit(5m)
  is_a_mark = each(true, false)
  two_worlds.run(play, worlds => {
    (ann, mal, admin) = (parent("ann", "K"), nosy_member(), nosy_admin())
    connect(ann, mal)
    _ = proposed(ann, mal, day(3, 9))
    (visit, seen) =
      (Mark { ..busy(day(3, 6), day(3, 14)), label: "Grandma's" }, Seen.of(some(repeating("K"))))
    _ = worlds.secretly_either(
      owner: ann.client,
      outsiders: [mal.client, admin.client],
      () => ann.post_call(
        if is_a_mark {
          Server.calendars.save_mark(none, visit)
        } else {
          Server.calendars.set_usual_week(Seen.of(any_day), weekends_only)
        }
      ),
      () => ann.post_call(
        if is_a_mark {
          Server.calendars.save_exception(none, away(visit.first, visit.last))
        } else {
          Server.calendars.set_pattern(seen, repeating("-----KK"))
        }
      ),
    )
    _ = mal.post_call(playdate(ann, day(3, 10)))
  }, except: own_calendar_changes)
}

// Neither change alters whether Ann can meet, so Mal may change his own calendar too.
test "nobody else is sent my usual week, a mark or its label" with scenarios {
  set_time_limit(5m)
  two_worlds.run(play, worlds => {
    (ann, mal, admin) = (parent("ann", "K"), nosy_member(), nosy_admin())
    connect(ann, mal)
    visit = Mark { ..available(day(3, 6), day(3, 14)), label: "Grandma's" }
    week = week_of(playdates: "xxxxxxx", company: "----x--")
    _ = worlds.secretly_either(
      owner: ann.client,
      outsiders: [mal.client, admin.client],
      () => ann.post_call(Server.calendars.save_mark(none, visit)),
      () => ann.post_call(Server.calendars.set_usual_week(Seen.of(any_day), week)),
    )
  })
}

test "nobody else learns when or where two parents will meet" with scenarios {
  set_time_limit(5m)
  two_worlds.run(play, worlds => {
    ((ann, bo), mal, admin) = (friends(), nosy_member(), nosy_admin())
    connect(ann, mal)
    _ = worlds.secretly_either(
      owner: ann.client,
      outsiders: [mal.client, admin.client],
      () => ann.post_call(playdate(bo, day(3, 6), place: "The zoo")),
      () => ann.post_call(playdate(bo, day(3, 13), place: "The beach")),
    )
  })
}

test "only leaders can tell what a member's email address is" with scenarios {
  set_time_limit(5m)
  two_worlds.run(play, worlds => {
    (admin, mal) = (nosy_admin(), nosy_member())
    _ = worlds.secretly_either(
      owner: admin.client,
      outsiders: [mal.client, anonymous()],
      () => admin.post_call(Server.people.invite("Ann", "ann@example.com")),
      () => admin.post_call(Server.people.invite("Ann", "amy@example.com")),
    )
  })
}

// Max's first account is deleted in both worlds, but is turned away first in just one.
test "only leaders can tell that an address was put out, and not even its owner can"
    with scenarios {
  set_time_limit(5m)
  two_worlds.run(play, worlds => {
    (admin, mal, max) = (nosy_admin(), nosy_member(), newcomer("max"))
    _ = worlds.secretly(
      owner: admin.client,
      outsiders: [mal.client],
      () => admin.post_call(removal_of(person(admin, "max"))),
    )
    max.delete_account()
    matt = newcomer("Matt", "max@example.com")
    _ = worlds.secretly(
      owner: admin.client,
      outsiders: [mal.client, matt.client, anonymous()],
      () => admin.post_call(Server.people.list()),
    )
  })
}

test "not even an admin can tell that two parents have a plan" with scenarios {
  set_time_limit(5m)
  two_worlds.run(play, worlds => {
    ((ann, bo), mal, admin) = (friends(), nosy_member(), nosy_admin())
    connect(ann, mal)
    _ = worlds.secretly(
      owner: ann.client,
      outsiders: [mal.client, admin.client],
      () => ann.post_call(playdate(bo, day(3, 6))),
    )
    _ = proposed(mal, ann, day(3, 13))
  })
}

// Mal's own plan is for the 6th, so his next day with Ann is the 7th.
test "a friend can't tell that I have a plan with someone else on our next day" with scenarios {
  set_time_limit(5m)
  two_worlds.run(play, worlds => {
    (ann, bo, mal) = (parent("ann", "-----KK"), parent("bo", "K"), nosy_member())
    connect(ann, bo)
    connect(ann, mal)
    expect next_date(mal, ann) == day(3, 7)
    _ = worlds.secretly(
      owner: ann.client,
      outsiders: [mal.client],
      () => ann.post_call(playdate(bo, day(3, 7))),
    )
  })
}

test "not even an admin can tell that two parents are connected" with scenarios {
  set_time_limit(5m)
  two_worlds.run(play, worlds => {
    (ann, bo, mal, admin) = (parent("ann", "K"), parent("bo", "K"), nosy_member(), nosy_admin())
    bo.send(Server.connections.invite(ann.id, ""))
    _ = worlds.secretly(
      owner: ann.client,
      outsiders: [mal.client, admin.client],
      () => ann.post_call(Server.connections.accept(bo.id)),
    )
  })
}

// The two patterns give different counts.
test "someone who is blocked, or isn't in the group, doesn't even get a count" with scenarios {
  set_time_limit(5m)
  two_worlds.run(play, worlds => {
    (ann, mal, former) = (member("ann"), nosy_member(), parent("ex", "K"))
    (admin, waiting) = (signed_in("admin"), newcomer("new"))
    waiting.send(Server.calendars.set_pattern(Seen.of(none), repeating("K")))
    admin.send(removal_of(person(admin, "ex")))
    ann.send(Server.connections.block(mal.id))
    _ = worlds.secretly_either(
      owner: ann.client,
      outsiders: [mal.client, former.client, waiting.client],
      () => ann.post_call(Server.calendars.set_pattern(Seen.of(none), repeating("K"))),
      () => ann.post_call(Server.calendars.set_pattern(Seen.of(none), repeating("-"))),
    )
  })
}

test "unblocking me or coming back in a new account doesn't get anyone a count" with scenarios {
  set_time_limit(5m)
  two_worlds.run(play, worlds => {
    (ann, mal, max) = (member("ann"), nosy_member(), parent("max", "K"))
    mal.send(Server.connections.block(ann.id))
    mal.send(Server.connections.unblock(ann.id))
    ann.send(Server.connections.block(max.id))
    max.delete_account()
    sam = parent("sam", "K", way: :joining, email: "max@example.com")
    _ = worlds.secretly_either(
      owner: ann.client,
      outsiders: [mal.client, sam.client],
      () => ann.post_call(Server.calendars.set_pattern(Seen.of(none), repeating("K"))),
      () => ann.post_call(Server.calendars.set_pattern(Seen.of(none), repeating("-"))),
    )
  })
}

test "someone who is waiting to see me can't tell that I've blocked them" with scenarios {
  set_time_limit(5m)
  two_worlds.run(play, worlds => {
    (ann, mal) = (parent("ann", "K"), nosy_member())
    mal.send(Server.connections.block(ann.id))
    mal.send(Server.connections.unblock(ann.id))
    _ = worlds.secretly(
      owner: ann.client,
      outsiders: [mal.client],
      () => ann.post_call(Server.connections.block(mal.id)),
    )
  })
}

// After any of these, Mal can't see Ann.
const hiding_her: [(Parting, Leaver)] = [
  (:blocked, :ann),
  (:blocked, :mal),
  (:blocked_and_unblocked, :mal),
  (:blocked_and_removed, :mal),
  (:removed, :mal),
  (:removed, :ann),
]

// The two have had a plan.
test "nothing that's sent to someone who can't see me depends on my new name" with scenarios {
  set_time_limit(10m)
  (how, who) = each(hiding_her)
  two_worlds.run(play, worlds => {
    (ann, mal) = (parent("ann", "K"), nosy_member())
    connect(ann, mal)
    _ = proposed(ann, mal, day(3, 13))
    (leaver, other) = who.first(ann, mal)
    part(how, leaver, other)
    was = ann.send(Server.profiles.mine())
    _ = worlds.secretly_either(
      owner: ann.client,
      outsiders: [mal.client],
      () => ann.post_call(Server.profiles.save(Edit.of(was, Profile { ..was, name: "Nina" }))),
      () => ann.post_call(Server.profiles.save(Edit.of(was, Profile { ..was, name: "Zelda" }))),
    )
  })
}

test "nothing that's sent to someone who can't see me has the place or message of our plan"
    with scenarios {
  set_time_limit(10m)
  (how, who) = each(hiding_her)
  two_worlds.run(play, worlds => {
    (ann, mal) = (parent("ann", "K"), nosy_member())
    connect(ann, mal)
    saturday = SharedDay { date: day(3, 13), outing: :playdate }
    _ = worlds.secretly_either(
      owner: ann.client,
      outsiders: [mal.client],
      () => ann.post_call(Server.plans.propose(mal.id, saturday, none, "Home", "Blue door")),
      () => ann.post_call(Server.plans.propose(mal.id, saturday, none, "The zoo", "Hello")),
    )
    _ = plans_of(ann)  // She may not be sent it afterward either.
    (leaver, other) = who.first(ann, mal)
    part(how, leaver, other)
  })
}

// Whoever runs the server is usually an admin, whose list of people puts a name to each id.
test "the log says whom a leader removed, but not whom a member blocked" with scenarios {
  play(() => {
    (ann, mal, admin) = (member("ann"), member("mal"), signed_in("admin"))
    since_block = checkpoint()
    ann.send(Server.connections.block(mal.id))
    expect since_block.places_reached(mal.id) == []

    since_removal = checkpoint()
    admin.send(removal_of(person(admin, "mal")))
    expect since_removal.log_lines().any(line => line.contains("target") and line.contains(mal.id))
  })
}
