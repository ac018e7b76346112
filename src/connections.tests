import calls { Seen }
import tasks
import test_tabs { BrowserTab, css }
import server/scenarios { becomes_true, move_clock, wait }
import ../share/custody { day }
import ./access { Relation }
import ./calendar_screen { march_days }
import ./cast { connect, member, newcomer, parent, refusal, signed_in, TestParent }
import ./main { play }
import ./matches { Comparison }
import ./people { person, removal_of }

fn pair() -> (TestParent, TestParent) {
  (parent("ann", "K------", :playdates), parent("bo", "K-------"))
}

fn view_of(one: TestParent, other: TestParent) -> Comparison {
  one.send(Server.matches.compare(other.id))
}

fn relation(one: TestParent, other: TestParent) -> Relation { view_of(one, other).other.relation }

fn see_only_a_count(one: TestParent, other: TestParent) -> Bool {
  [view_of(one, other), view_of(other, one)].all(
    seen => seen.other.shared_days is :exactly(2) and seen.dates.is_empty()
  )
}

test "dates appear once both have agreed, and go when either disconnects" with scenarios {
  play(() => {
    (ann, bo) = pair()
    expect see_only_a_count(ann, bo)
    ann.send(Server.connections.invite(bo.id, "Hello!"))
    expect see_only_a_count(ann, bo)
    expect ann.send(Server.connections.accept(bo.id)) fails e and e.kind is :invalid

    bo.send(Server.connections.accept(ann.id))
    expect view_of(ann, bo).dates.map(shared => shared.date) == [day(3, 1), day(4, 26)]
    expect view_of(bo, ann).dates == view_of(ann, bo).dates

    bo.send(Server.connections.disconnect(ann.id))
    expect see_only_a_count(ann, bo)

    // Ann's earlier agreement doesn't carry over to a new invitation.
    bo.send(Server.connections.invite(ann.id, ""))
    expect see_only_a_count(ann, bo)
  })
}

test "two parents who invite each other at the same time are connected" with scenarios {
  play(() => {
    simulate(only: [], () => {
      (ann, bo) = pair()
      both = [copy ann, copy bo]
      replies =
        tasks.map_index(2, i => both[i].post_call(Server.connections.invite(both[1 - i].id, "")))
      expect replies.all(reply => reply.status() == 200) and relation(ann, bo) is :connected
    })
  })
}

test "an invitation that was withdrawn can't be accepted from an old screen" with scenarios {
  play(() => {
    (ann, bo) = pair()
    ann.send(Server.connections.invite(bo.id, ""))
    ann.send(Server.connections.withdraw(bo.id))
    expect refusal(() => bo.send(Server.connections.accept(ann.id)))
      .ends_with("It may have been withdrawn.")
    expect relation(ann, bo) is :strangers
  })
}

test "an old screen can't repeat, withdraw or decline an invitation that has moved on"
    with scenarios {
  play(() => {
    (nia, bo) = (parent("Nia", "-----KK-------"), member("Bo"))
    nia.send(Server.connections.invite(bo.id, ""))
    expect refusal(() => nia.send(Server.connections.invite(bo.id, "")))
      == "You've already invited them."
    bo.send(Server.connections.accept(nia.id))
    expect refusal(() => nia.send(Server.connections.withdraw(bo.id)))
      == "They've already accepted. You can disconnect instead."
    expect refusal(() => bo.send(Server.connections.decline(nia.id))) == "You're already connected."
    expect relation(nia, bo) is :connected and relation(bo, nia) is :connected
  })
}

test "a no stands until the parent who said it sends an invitation" with scenarios {
  play(() => {
    (ann, bo) = pair()
    ann.send(Server.connections.invite(bo.id, ""))
    bo.send(Server.connections.decline(ann.id))
    ann.send(Server.connections.block(bo.id))
    ann.send(Server.connections.unblock(bo.id))
    move_clock(168h)
    expect refusal(() => ann.send(Server.connections.invite(bo.id, "")))
      == "They'd rather not connect for now."
    connect(bo, ann)
    expect relation(ann, bo) is :connected
  })
}

test "a block hides each from the other, and only its maker can lift it" with scenarios {
  play(() => {
    (ann, bo) = pair()
    connect(ann, bo)
    ann.send(Server.connections.block(bo.id))
    bo.send(Server.connections.unblock(ann.id))
    for one in [copy ann, copy bo] {
      expect one.send(Server.matches.ranked()).map(other => other.profile.name) == ["Admin"]
    }

    expect view_of(bo, ann) fails e and e.kind is :not_found
    expect bo.send(Server.connections.invite(ann.id, "")) fails e and e.kind is :not_found
    expect bo.send(Server.connections.blocked()).is_empty()

    ann.send(Server.connections.unblock(bo.id))
    expect relation(bo, ann) is :strangers
    move_clock(168h)
    expect relation(ann, bo) is :strangers
  })
}

test "only two different members can connect" with scenarios {
  play(() => {
    (ann, mal) = (parent("ann", "K"), newcomer("mal"))
    expect mal.send(Server.connections.invite(ann.id, "")) fails e and e.kind is :forbidden
    expect mal.send(Server.matches.compare(ann.id)) fails e and e.kind is :forbidden
    for id in [copy ann.id, copy mal.id, "nobody"] {
      expect ann.send(Server.connections.invite(id, "")) fails e and e.kind is :not_found
    }
  })
}

test "a member who is removed loses their connections for good" with scenarios {
  play(() => {
    ((ann, bo), admin) = (pair(), signed_in("admin"))
    connect(ann, bo)
    admin.send(removal_of(person(admin, "bo")))
    expect view_of(bo, ann) fails e and e.kind is :forbidden
    expect view_of(ann, bo) fails e and e.kind is :not_found
    admin.send(Server.people.admit(Seen.of(person(admin, "bo"))))
    expect relation(ann, bo) is :strangers
  })
}

// ## Through the page

test "one parent invites another, who accepts, sees the dates and disconnects"
    with scenarios, test_tabs {
  play(() => {
    ann = parent("ann", "KKKKK--").open_tab("/")
    bo = parent("bo", "KK---K-").open_tab("/")
    wait(3s)
    ann.click("Invite bo to connect")
    ann.type("Say hello, if you like", "We met on Tuesday")
    ann.click("Send invitation")
    ann.click("bo")
    expect becomes_true(5s, () => bo.is_visible("“We met on Tuesday”"))
    expect ann.texts(css(".count strong")) == ["36"] and ann.count(css(".day")) == 0
    expect ann.attribute(css("circle.shared"), "stroke-dasharray") == "36 84"
    expect not ann.received_text().contains("2027-03-07")

    wait(1s)
    bo.click("Connect with ann")
    expect march_days(bo, "playdate") == "1 2 8 9 15 16 22 23 29 30"
      and march_days(bo, "company") == "7 14 21 28"
    expect bo.is_visible("Playdate: 24 days") and bo.is_visible("Adult company: 12 days")
    expect becomes_true(5s, () => march_days(ann, "company") == "7 14 21 28")

    bo.click("More")
    bo.click("Disconnect…")
    bo.click("Disconnect")
    expect becomes_true(5s, () => ann.count(css(".day")) == 0)
    expect ann.is_visible("Not connecting for now")
  })
}

test "a parent declines one invitation, withdraws another, and lists their connections"
    with scenarios, test_tabs {
  play(() => {
    ((ann, bo), cy, di) = (pair(), parent("cy", "K"), parent("di", "K"))
    bo.send(Server.connections.invite(ann.id, ""))
    ann.send(Server.connections.invite(cy.id, ""))
    connect(ann, di)

    tab = ann.open_tab("/")
    tab.click("Connected")
    expect tab.texts(css(".cards h3")) == ["di"]
    tab.click("Everyone")
    tab.click("Decline bo's invitation")
    tab.click("Decline")
    tab.click("Withdraw your invitation to cy")
    expect relation(bo, ann) is :declined_me and relation(cy, ann) is :strangers
  })
}

test "a parent blocks someone, and later unblocks them" with scenarios, test_tabs {
  play(() => {
    (ann, bo) = pair()
    tab = ann.open_tab("/parents/{bo.id}")
    tab.click("More")
    tab.click("Block…")
    tab.click("Block")
    expect tab.address() == "/" and tab.texts(css(".cards h3")) == ["Admin"]
    tab.visit("/account")
    tab.click("Unblock bo")
    tab.click("Unblock")
    expect relation(bo, ann) is :strangers
  })
}

// A name may take up no room on the screen, so this doesn't use the link that's made of it.
fn open_page_of(tab: BrowserTab, other: TestParent) {
  tab.click(css(".cards > li > a[href='/parents/{other.id}']"))
}

test "someone whose name is invisible can still be blocked" with scenarios, test_tabs {
  play(() => {
    (ann, mal) = pair()
    mal.rename("\u{200e}")
    tab = ann.open_tab("/")
    open_page_of(tab, mal)
    tab.click("More")
    tab.click("Block…")
    tab.click("Block")
    expect view_of(mal, ann) fails e and e.kind is :not_found
  })
}

test "every card leads to Block without its name, even if they change as I confirm"
    with scenarios, test_tabs {
  how = each(Relation.all)
  cycle = each(some("K"), some("-"), none)  // a count, no shared days, and no calendar
  play(() => {
    (ann, mal) = (parent("ann", "K"), member("mal"))
    if cycle is some(letters) { mal.set_cycle(letters) }
    if how is :invited_by_me | :connected | :declined_me {
      ann.send(Server.connections.invite(mal.id, ""))
    }

    if how is :invited_me | :connected { mal.send(Server.connections.invite(ann.id, "")) }
    if how is :declined_me { mal.send(Server.connections.decline(ann.id)) }
    expect relation(ann, mal) == how

    tab = ann.open_tab("/")
    open_page_of(tab, mal)
    tab.click("More")
    tab.click("Block…")
    mal.rename("Someone else")
    mal.set_cycle("K-")
    wait(3s)
    tab.click("Block")
    expect view_of(mal, ann) fails e and e.kind is :not_found
  })
}
