// Ways in which someone might get around a block.
import server/scenarios { checkpoint, kill, move_clock, start }
import ./access { Count }
import ./cast { parent, refusal, TestParent }
import ./connections
import ./main { play }
import ./matches
import ./notices { notices_to }

// Each pair of them has a count of 84.
fn trio() -> (TestParent, TestParent, TestParent) {
  (parent("Nia", "K"), parent("Max", "K"), parent("Ann", "K"))
}

fn block(me: TestParent, other: TestParent) { me.send(Server.connections.block(other.id)) }
fn unblock(me: TestParent, other: TestParent) { me.send(Server.connections.unblock(other.id)) }
fn invite(me: TestParent, other: TestParent) { me.send(Server.connections.invite(other.id, "")) }

fn blocked_names(me: TestParent) -> List<Text> {
  me.send(Server.connections.blocked()).map(other => other.name)
}

fn count_on_card(me: TestParent, other: TestParent) -> Count? {
  me.send(Server.matches.ranked()).first_where(it => it.id == other.id)?.shared_days
}

fn sees(me: TestParent, other: TestParent) -> Bool {
  count_on_card(me, other) is some(:exactly(84))
}

// They have no card and no page, and can't be invited.
fn is_kept_from(me: TestParent, other: TestParent) -> Bool {
  not_available = "That parent isn't available."
  count_on_card(me, other) is none
    and refusal(() => _ = me.send(Server.matches.compare(other.id))) == not_available
    and refusal(() => invite(me, other)) == not_available
}

// ## The wait after unblocking

test "whoever unblocks waits seven days, and the other parent sees them at once" with scenarios {
  play(() => {
    (nia, max, ann) = trio()
    since = checkpoint()
    block(max, nia)
    unblock(max, nia)
    expect is_kept_from(max, nia) and sees(max, ann) and blocked_names(max) == ["Nia"]
    expect sees(nia, max) and notices_to("nia", since).is_empty()

    kill()
    start([])
    move_clock(167h)
    expect is_kept_from(max, nia)
    move_clock(2h)
    expect sees(max, nia) and blocked_names(max).is_empty()
    invite(max, nia)
  })
}
