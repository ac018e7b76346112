// What's left of two parents' plans once they've parted.
import test_tabs { css }
import time { TimeOfDay }
import server/scenarios { move_clock }
import ../share/custody { day }
import ../share/shared_days { SharedDay }
import ./cast { connect, nia_cy_and_max, parent, signed_in, TestParent }
import ./connections
import ./main { play }
import ./people { person, removal_of }
import ./plans { plans_of, proposed }

const all_four: [Str] = ["12 Oak Road", "Blue door", "The zoo", "I'll be there"]

// Each proposes a playdate to the other, with a place and a message.
fn propose_both_ways(nia: TestParent, max: TestParent) {
  saturday = SharedDay { date: day(3, 20), outing: :playdate }
  sunday = SharedDay { date: day(3, 21), outing: :playdate }
  nia.send(
    Server.plans.propose(max.id, saturday, TimeOfDay.of(10, 0, 0), "12 Oak Road", "Blue door")
  )
  max.send(
    Server.plans.propose(nia.id, sunday, TimeOfDay.of(14, 30, 0), "The zoo", "I'll be there")
  )
}

// How many plans they're sent, and how many of the four texts.
fn sent_to(one: TestParent) -> (Int, Int) {
  reply = one.post_call(Server.plans.upcoming())
  (plans_of(one).size, all_four.count(text => reply.contains(text)))
}

test "a block takes our plans off my list, and their places and messages off theirs"
    with scenarios, test_tabs {
  play(() => {
    (nia, _, max) = nia_cy_and_max()
    propose_both_ways(nia, max)
    nia.send(Server.connections.block(max.id))
    expect sent_to(nia) == (0, 0) and sent_to(max) == (2, 0)
    expect nia.open_tab("/plans").is_visible("Nothing is planned yet")

    tab = max.open_tab("/plans")
    expect tab.texts(css("#closed time")) == ["Sat 20 Mar", "Sun 21 Mar"]
    expect tab.texts(css("#closed h3")) == ["Playdate with Nia", "Playdate with Nia"]
    expect tab.texts(css("#closed .badge")) == ["Called off", "Called off"]
    expect tab.texts(css("#closed .facts li")) == ["10:00 AM", "2:30 PM"]
    tab.close()

    max.delete_account()
    expect sent_to(nia) == (0, 0)
    back = parent("Max", "K", way: :joining)
    expect sent_to(nia) == (0, 0) and sent_to(back) == (0, 0)
  })
}

test "blocking someone who has come back leaves the plans with their old account" with scenarios {
  play(() => {
    (nia, _, max) = nia_cy_and_max()
    saturday = SharedDay { date: day(3, 20), outing: :playdate }
    sunday = SharedDay { date: day(3, 21), outing: :playdate }
    max.send(Server.plans.propose(nia.id, saturday, none, "12 Oak Road", "Blue door"))
    max.delete_account()
    back = parent("Max", "K", way: :joining)
    connect(back, nia)
    back.send(Server.plans.propose(nia.id, sunday, none, "The zoo", "I'll be there"))
    nia.send(Server.connections.block(back.id))
    expect plans_of(nia).map(plan => (plan.meeting.day, plan.other_name, plan.status))
      == [(saturday, "a former member", :called_off)]
    expect plans_of(back).map(plan => (plan.meeting.day, plan.other_name, plan.status))
      == [(sunday, "Nia", :called_off)]
    expect sent_to(nia) == (1, 0) and sent_to(back) == (1, 0)
  })
}

test "a block leaves my plans with everyone else" with scenarios {
  play(() => {
    (nia, cy, max) = nia_cy_and_max()
    propose_both_ways(nia, max)
    id = proposed(nia, cy, day(3, 6))
    nia.send(Server.connections.block(max.id))
    expect plans_of(nia).map(plan => (plan.id, plan.meeting.place)) == [(id, "The park")]
  })
}

test "after a disconnection, both still see their plans whole" with scenarios {
  play(() => {
    (nia, _, max) = nia_cy_and_max()
    propose_both_ways(nia, max)
    nia.send(Server.connections.disconnect(max.id))
    expect sent_to(nia) == (2, 4) and sent_to(max) == (2, 4)
  })
}

test "after a removal or a deletion, plans are listed without places or messages" with scenarios {
  play(() => {
    ((nia, _, max), admin) = (nia_cy_and_max(), signed_in("admin"))
    propose_both_ways(nia, max)
    admin.send(removal_of(person(admin, "max")))
    expect sent_to(nia) == (2, 0) and sent_to(max) == (2, 0)
    max.delete_account()
    expect sent_to(nia) == (2, 0)
  })
}

test "an unblocking shows them our plans at once, and me when my wait is over" with scenarios {
  play(() => {
    (nia, _, max) = nia_cy_and_max()
    propose_both_ways(nia, max)
    nia.send(Server.connections.block(max.id))
    nia.send(Server.connections.unblock(max.id))
    expect sent_to(nia) == (0, 0) and sent_to(max) == (2, 4)
    move_clock(167h)
    expect sent_to(nia) == (0, 0)
    move_clock(1h)
    expect sent_to(nia) == (2, 4)
  })
}
