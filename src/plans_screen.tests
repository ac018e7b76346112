// Scenes of proposing and answering, through the page.
import test_tabs { BrowserTab, css }
import server/scenarios { becomes_true, move_clock, wait }
import ../share/custody { day }
import ./calendar_screen { march_days }
import ./cast { connect, parent }
import ./connections
import ./main { play }
import ./plans { friends, plans_of, proposed }

fn dates_in(tab: BrowserTab, section: Str) -> List<Text> { tab.texts(css("#{section} time")) }

fn badge(tab: BrowserTab, address: Str) -> Text {
  tab.texts(css("nav a[href='{address}'] .unanswered")).join("")
}

test "one parent proposes a date, and the other accepts it and then calls it off"
    with scenarios, test_tabs {
  play(() => {
    (host, guest) = friends()
    (ann, bo) = (host.open_tab("/"), guest.open_tab("/plans"))
    expect bo.is_visible("Nothing is planned yet")
    ann.click("See your dates with bo")
    ann.click("Sat, Mar 13: Playdate")
    ann.type("Where", "The zoo")
    ann.type("Time, if you have one in mind", "14:30")
    ann.set_network(each(:ok, :lost_reply(1)))
    ann.click("Propose this date")
    wait(45s)
    expect march_days(ann, "planned") == "13" and badge(ann, "/plans") == ""

    expect dates_in(bo, "asked") == ["Sat 13 Mar"] and badge(bo, "/plans") == "1"
    expect bo.is_visible("Playdate with ann")
      and bo.is_visible("The zoo")
      and bo.has_text(css(".facts"), "2:30")
    bo.click("Accept Sat, Mar 13 with ann")
    expect becomes_true(5s, () => ann.is_visible("It's on"))
    bo.click("Add Sat, Mar 13 with ann to my calendar")
    expect bo.downloads()[0].text().contains("LOCATION:The zoo\r\nDTSTART:20270313T143000")

    bo.click("Call off Sat, Mar 13 with ann")
    bo.click("Call it off")
    expect becomes_true(5s, () => ann.is_visible("Called off")) and march_days(ann, "planned") == ""
  })
}

test "plans are listed by what they need, soonest first, until their day is over"
    with scenarios, test_tabs {
  play(() => {
    (ann, bo) = friends()
    for date in [day(4, 3), day(3, 6), day(3, 13)] {
      bo.send(Server.plans.accept(proposed(ann, bo, date)))
    }

    _ = (
      proposed(ann, bo, day(3, 20)),
      proposed(bo, ann, day(3, 27)),
      proposed(bo, ann, day(4, 10)),
    )
    move_clock(12 * 24h)  // It's now March 13.

    tab = ann.open_tab("/plans")
    tab.click("Decline Sat, Apr 10 with bo")
    expect dates_in(tab, "accepted") == ["Sat 13 Mar", "Sat 3 Apr"]
    expect dates_in(tab, "sent") == ["Sat 20 Mar"] and dates_in(tab, "asked") == ["Sat 27 Mar"]
    expect dates_in(tab, "closed") == ["Sat 10 Apr"]

    tab.visit("/parents/{parent("cy", "K").id}")
    expect tab.count(css("time")) == 0
  })
}

test "an answer that crosses with a call-off is refused, in plain words" with scenarios, test_tabs {
  play(() => {
    (ann, bo) = friends()
    id = proposed(ann, bo)
    tab = bo.open_tab("/plans")
    tab.set_network(:late_request(2s))
    tab.click("Accept Sat, Mar 6 with ann")
    ann.send(Server.plans.call_off(id))
    expect becomes_true(10s, () => tab.is_visible("That plan has been called off."))
    expect plans_of(ann)[0].status is :called_off
  })
}

test "the bar counts the invitations that the user has yet to answer" with scenarios, test_tabs {
  play(() => {
    ((ann, _), cy, di) = (friends(), parent("cy", "K"), parent("di", "K"))
    cy.send(Server.connections.invite(ann.id, ""))
    ann.send(Server.connections.invite(di.id, ""))
    expect badge(ann.open_tab("/plans"), "/") == "1" and badge(cy.open_tab("/plans"), "/") == ""
  })
}

test "a parent is reminded of a plan with someone else on the day they pick"
    with scenarios, test_tabs {
  play(() => {
    ((ann, bo), cy) = (friends(), parent("cy", "K"))
    connect(ann, cy)
    _ = proposed(ann, bo)
    tab = ann.open_tab("/parents/{cy.id}")
    tab.click("Sat, Mar 6: Playdate")
    expect tab.texts(css("dialog .alert")) == ["Already on that day: Playdate with bo"]
  })
}
