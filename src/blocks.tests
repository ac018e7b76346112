// Ways in which someone might get around a block.
import tasks
import test_tabs { css }
import time { Date }
import server/scenarios {
  becomes_true, checkpoint, count_files_containing, kill, move_clock, start, stored_rows, wait,
}
import ../share/custody { day }
import ./access { Count }
import ./cast { connect, parent, refusal, signed_in, TestParent, WayIn }
import ./connections
import ./main { play }
import ./matches
import ./notices { notices_to }
import ./people { person, removal_of }
import ./plans { plans_of, playdate }
import ./state { PlanStatus }

// Each pair of them has a count of 84.
fn trio() -> (TestParent, TestParent, TestParent) {
  (parent("Nia", "K"), parent("Max", "K"), parent("Ann", "K"))
}

fn block(me: TestParent, other: TestParent) { me.send(Server.connections.block(other.id)) }
fn unblock(me: TestParent, other: TestParent) { me.send(Server.connections.unblock(other.id)) }
fn invite(me: TestParent, other: TestParent) { me.send(Server.connections.invite(other.id, "")) }

fn blocked_names(me: TestParent) -> List<Text> {
  me.send(Server.connections.blocked()).map(other => other.name)
}

fn count_on_card(me: TestParent, other: TestParent) -> Count? {
  me.send(Server.matches.ranked()).first_where(it => it.id == other.id)?.shared_days
}

fn sees(me: TestParent, other: TestParent) -> Bool {
  count_on_card(me, other) is some(:exactly(84))
}

// They have no card and no page, and can't be invited.
fn is_kept_from(me: TestParent, other: TestParent) -> Bool {
  not_available = "That parent isn't available."
  count_on_card(me, other) is none
    and refusal(() => _ = me.send(Server.matches.compare(other.id))) == not_available
    and refusal(() => invite(me, other)) == not_available
}

// ## The wait after unblocking

test "whoever unblocks waits seven days, and the other parent sees them at once" with scenarios {
  play(() => {
    (nia, max, ann) = trio()
    since = checkpoint()
    block(max, nia)
    unblock(max, nia)
    expect is_kept_from(max, nia) and sees(max, ann) and blocked_names(max) == ["Nia"]
    expect wait_ends(max) == [some(day(3, 8))]
    expect sees(nia, max) and notices_to("nia", since).is_empty()

    kill()
    start([])
    move_clock(167h)
    expect is_kept_from(max, nia)
    move_clock(2h)
    expect sees(max, nia) and blocked_names(max).is_empty()
    invite(max, nia)
  })
}

fn wait_ends(me: TestParent) -> List<Date?> {
  me.send(Server.connections.blocked()).map(other => other.wait_ends.map(end => time.date(end)))
}

test "the other parent can block during the wait, and the unblocker can't tell" with scenarios {
  play(() => {
    (nia, max, _) = trio()
    block(max, nia)
    unblock(max, nia)
    listed = max.send(Server.connections.blocked())
    move_clock(24h)
    block(nia, max)
    unblock(max, nia)  // A second press doesn't move the wait.
    expect max.send(Server.connections.blocked()) == listed and wait_ends(max) == [some(day(3, 8))]
    move_clock(7 * 24h)
    expect is_kept_from(max, nia) and blocked_names(max).is_empty()
  })
}

test "blocking again hides the unblocker, and the next wait is a full seven days" with scenarios {
  play(() => {
    (nia, max, _) = trio()
    block(max, nia)
    unblock(max, nia)
    move_clock(3 * 24h)
    block(max, nia)
    expect is_kept_from(nia, max) and wait_ends(max) == [none]
    unblock(max, nia)
    wait(6 * 24h)
    expect is_kept_from(max, nia) and wait_ends(max) == [some(day(3, 11))]
    wait(2 * 24h)
    expect sees(max, nia) and stored_rows("blocks").is_empty()
  })
}

test "the other parent's invitation ends the wait" with scenarios {
  play(() => {
    (nia, max, _) = trio()
    block(max, nia)
    unblock(max, nia)
    invite(nia, max)
    expect sees(max, nia) and blocked_names(max).is_empty()
    expect max.send(Server.matches.compare(nia.id)).other.relation is :invited_me
    max.send(Server.connections.accept(nia.id))
    expect max.send(Server.matches.compare(nia.id)).dates.size == 84
    expect nia.send(Server.matches.compare(max.id)).dates.size == 84
  })
}

test "an invitation that races a second block doesn't lift it" with scenarios {
  play(() => {
    (nia, max) = (parent("Nia", "K"), parent("Max", "K"))
    block(max, nia)
    unblock(max, nia)
    statuses = simulate(only: [], () => tasks.map_index(2, i => match i {
      0 => max.post_call(Server.connections.block(nia.id)).status()
      else => nia.post_call(Server.connections.invite(max.id, "")).status()
    }))

    expect statuses[0] == 200 and statuses[1] is 200 | 404
    expect is_kept_from(nia, max) and wait_ends(max) == [none]
  })
}

test "the page explains the wait before it unblocks, and then shows when it ends"
    with scenarios, test_tabs {
  play(() => {
    (nia, max, _) = trio()
    block(max, nia)
    tab = max.open_tab("/account")
    tab.click("Unblock Nia")
    expect tab.has_text(css("dialog"), "You'll have to wait seven days to see or invite them")
    tab.click("Cancel")
    expect is_kept_from(nia, max)

    tab.click("Unblock Nia")
    tab.click("Unblock")
    expect tab.texts(css(".list p"))
      == ["Unblocked. Your wait to see them ends Mar 8, 2027, 9:00 AM."]
    expect sees(nia, max)

    tab.click("Block Nia again")
    expect is_kept_from(nia, max) and tab.count(css(".list p")) == 0

    // The list follows the wait's end without a reload.
    tab.click("Unblock Nia")
    tab.click("Unblock")
    move_clock(168h)
    expect becomes_true(10s, () => tab.count(css(".list li")) == 0)
  })
}

// ## New names

fn plans_with(me: TestParent) -> List<(Text, PlanStatus)> {
  plans_of(me).map(plan => (plan.other_name, plan.status))
}

test "a plan with someone whom I can't see has the name that they had when it was proposed"
    with scenarios, test_tabs {
  play(() => {
    (nia, max, ann) = trio()
    connect(nia, max)
    nia.send(playdate(max, day(3, 6), place: "Oak Park"))
    nia.rename("Nina")
    expect plans_with(max) == [("Nina", :proposed)]

    block(nia, max)
    nia.rename("Nell")
    expect plans_with(max) == [("Nia", :called_off)]
    expect max.open_tab("/plans").is_visible("Playdate with Nia")
    expect ann.send(Server.matches.compare(nia.id)).other.profile.name == "Nell"

    nia.delete_account()
    expect plans_with(max) == [("a former member", :called_off)]
  })
}

test "my list of blocks has each name as I could last see it" with scenarios {
  play(() => {
    ((nia, max, _), admin) = (trio(), signed_in("admin"))
    block(max, nia)
    nia.rename("Nina")
    expect blocked_names(max) == ["Nia"]
    unblock(max, nia)
    block(max, nia)
    expect blocked_names(max) == ["Nia"]

    admin.send(removal_of(person(admin, "max")))
    nia.rename("Nell")
    expect blocked_names(max) == ["Nia"] and person(admin, "nia").profile.name == "Nell"
  })
}

// ## A new account with the same address

test "my block holds against a later account with that address, until I lift it" with scenarios {
  way = each(WayIn.all)
  play(() => {
    (nia, max, ann) = trio()
    block(nia, max)
    (listed, since) = (nia.send(Server.connections.blocked()), checkpoint())
    max.delete_account()
    expect blocked_names(nia) == ["Max"]

    kill()
    start([])
    sam = parent("Sam", "K", way: way, email: "MAX@example.com")
    expect sees(sam, ann) and is_kept_from(sam, nia) and is_kept_from(nia, sam)
    expect nia.send(Server.connections.blocked()) == listed and notices_to("nia", since).is_empty()

    unblock(nia, max)
    expect sees(sam, nia)
    move_clock(167h)
    expect is_kept_from(nia, sam)
    move_clock(1h)
    expect sees(nia, sam)
  })
}

test "my wait outlasts their account, so I can still block again" with scenarios {
  play(() => {
    (nia, max, _) = trio()
    block(nia, max)
    unblock(nia, max)
    listed = nia.send(Server.connections.blocked())
    max.delete_account()
    sam = parent("Sam", "K", way: :joining, email: "max@example.com")
    expect sees(sam, nia) and is_kept_from(nia, sam)

    // His new id is refused as any hidden parent's is, and so doesn't give away who he was.
    expect refusal(() => block(nia, sam)) == "That parent isn't available."
    expect nia.send(Server.connections.blocked()) == listed
    block(nia, max)
    unblock(nia, sam)
    expect is_kept_from(sam, nia)
  })
}

test "a block holds against an admin whom the settings add with that address" with scenarios {
  play(() => {
    (nia, max, _) = trio()
    block(nia, max)
    max.delete_account()
    kill()
    start(["ADMIN_EMAIL=Max@example.com"])
    expect is_kept_from(signed_in("max"), nia)
  })
}

test "my blocks and waits go with my account, and a no goes with either" with scenarios {
  play(() => {
    ((nia, max, ann), bo) = (trio(), parent("Bo", "K"))
    block(max, nia)
    block(max, ann)
    unblock(max, ann)
    invite(max, bo)
    bo.send(Server.connections.decline(max.id))
    max.delete_account()
    expect stored_rows("blocks").is_empty() and stored_rows("ties").is_empty()
  })
}

test "everyone who leaves is told that blocks remain, and their address isn't kept"
    with scenarios, test_tabs {
  is_blocked = each(true, false)
  play(() => {
    (nia, max, _) = trio()
    if is_blocked { block(nia, max) }
    expect count_files_containing("max@example.com") > 0
    (tab, since) = (max.open_tab("/account"), checkpoint())
    tab.click("Delete my account…")
    expect tab.has_text(css("dialog"), "Any blocks against you will remain")
    tab.type("Your password", "a-password")
    tab.click("Delete my account")
    tab.close()
    wait(24h)
    expect count_files_containing("max@example.com") == 0
    expect since.places_reached("max@example.com").is_empty()
    expect stored_rows("blocks").size == if is_blocked { 1 } else { 0 }
  })
}
