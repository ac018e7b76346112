// Scenes of our next day on the match cards, and of their two orders.
import test_tabs { BrowserTab, css }
import server/scenarios { checkpoint, move_clock, wait }
import ../share/custody { away, day }
import ../share/meeting_days { available, busy, week_of, weekends_only }
import ../share/shared_days { SharedDay }
import ./calendars
import ./cast { connect, nia_bo_and_cy, parent, TestParent }
import ./main { play }
import ./notices { notices_to }
import ./plans { proposed }

fn nia_and_friends() -> (TestParent, TestParent, TestParent) {
  (nia, bo, cy) = nia_bo_and_cy()
  connect(nia, bo)
  connect(nia, cy)
  (nia, bo, cy)
}

// Each ranked card's name, count and any next day, once the page has had time to follow a change.
fn cards(tab: BrowserTab) -> List<Text> {
  wait(5s)
  List.filled_by(tab.count(css(".ranking > li")), i => {
    ["h3", ".count strong", ".next-day"]
      .flat_map(part => tab.texts(css(".ranking > li:nth-child({i + 1}) {part}")))
      .join(" ")
  })
}

const bo_today = "Bo 60 Next: Mon, Mar 1 · Adult company"
const cy_on_saturday = "Cy 54 Next: Sat, Mar 6 · Playdate"

test "a card has our next day only once we've both agreed" with scenarios, test_tabs {
  play(() => {
    (nia, _, cy) = nia_bo_and_cy()
    tab = nia.open_tab("/")
    expect cards(tab) == ["Bo 60", "Cy 54"] and tab.count(css(".next-day")) == 0
    connect(nia, cy)
    expect cards(tab) == ["Bo 60", cy_on_saturday]
  })
}

test "an open plan moves our next day on, and leaves the count" with scenarios, test_tabs {
  play(() => {
    (nia, _, cy) = nia_and_friends()
    (tab, cy_on_sunday) = (nia.open_tab("/"), "Cy 54 Next: Sun, Mar 7 · Playdate")
    first = proposed(cy, nia, day(3, 6))
    expect cards(tab) == [bo_today, cy_on_sunday]
    nia.send(Server.plans.decline(first))
    expect cards(tab) == [bo_today, cy_on_saturday]

    second = proposed(cy, nia, day(3, 6))
    nia.send(Server.plans.accept(second))
    expect cards(tab) == [bo_today, cy_on_sunday]
    nia.send(Server.plans.call_off(second))
    expect cards(tab) == [bo_today, cy_on_saturday]
  })
}

test "a plan with one parent moves my next day with another" with scenarios, test_tabs {
  play(() => {
    (nia, bo, _) = nia_and_friends()
    tab = nia.open_tab("/")
    nia.add_mark(busy(day(3, 1), day(3, 7)))
    monday = SharedDay { date: day(3, 8), outing: :company }
    nia.send(Server.plans.propose(bo.id, monday, none, "", ""))
    expect cards(tab)
      == ["Bo 55 Next: Tue, Mar 9 · Adult company", "Cy 52 Next: Tue, Mar 9 · Adult company"]
  })
}

test "our next day follows their calendar, and what I'm looking for" with scenarios, test_tabs {
  play(() => {
    (nia, _, cy) = nia_and_friends()
    tab = nia.open_tab("/")
    cy.add_exception(away(day(3, 3), day(3, 3)))
    expect cards(tab) == [bo_today, "Cy 55 Next: Wed, Mar 3 · Adult company"]
    nia.look_for(:playdates)
    expect cards(tab) == ["Cy 12 Next: Sat, Mar 6 · Playdate"]
  })
}

// ## The order

fn cards_under(tab: BrowserTab, order: Str) -> List<Text> {
  tab.click(order)
  cards(tab)
}

fn chosen_order(tab: BrowserTab) -> List<Text> {
  tab.texts(css("[role=group][aria-label=Order] [aria-pressed=true]"))
}

test "the screen opens with the most days, and looking uses no allowance and sends no email"
    with scenarios, test_tabs {
  play(() => {
    (nia, _, cy) = nia_and_friends()
    wait(10s)
    (since, tab) = (checkpoint(), nia.open_tab("/"))
    expect cards(tab) == [bo_today, cy_on_saturday] and chosen_order(tab) == ["Most days"]
    expect cards_under(tab, "Soonest") == [bo_today, cy_on_saturday]
    expect chosen_order(tab) == ["Soonest"]
    expect cards(cy.open_tab("/")) == ["Nia 54 Next: Sat, Mar 6 · Playdate", "Bo 30"]
    expect nia.send(Server.calendars.mine()).changes_left == 11
    for name in ["nia", "bo", "cy"] { expect notices_to(name, since) == [] }
  })
}

test "the soonest comes first on either tab, and a tie goes by the count"
    with scenarios, test_tabs {
  play(() => {
    (nia, _, _) = nia_and_friends()
    (tab, weekdays) = (nia.open_tab("/"), busy(day(3, 1), day(3, 5)))
    nia.add_mark(weekdays)
    bo_next_monday = "Bo 55 Next: Mon, Mar 8 · Adult company"
    expect cards(tab) == [bo_next_monday, cy_on_saturday]
    expect cards_under(tab, "Soonest") == [cy_on_saturday, bo_next_monday]
    tab.click("Connected")
    expect cards(tab) == [cy_on_saturday, bo_next_monday] and chosen_order(tab) == ["Soonest"]

    nia.send(Server.calendars.save_mark(weekdays, busy(day(3, 1), day(3, 7))))
    expect cards(tab) == [bo_next_monday, "Cy 52 Next: Mon, Mar 8 · Adult company"]
  })
}

test "a parent with no shared days stays under that heading in both orders"
    with scenarios, test_tabs {
  play(() => {
    (nia, _, _) = nia_and_friends()
    nia.set_usual_week(weekends_only)
    tab = nia.open_tab("/")
    for order in ["Soonest", "Most days"] {
      expect cards_under(tab, order) == ["Cy 24 Next: Sat, Mar 6 · Playdate"]
      expect tab.texts(css("main h2")) == ["No shared days for now", "Not compared yet"]
      expect tab.texts(css(".unmatched h3")) == ["Bo"] and tab.count(css(".next-day")) == 1
    }

    move_clock(7 * 24h)
    tab.reload()
    expect cards(tab) == ["Cy 24 Next: Sat, Mar 13 · Adult company"]
  })
}

test "a parent whose shared days are all taken keeps their count, and follows the others"
    with scenarios, test_tabs {
  play(() => {
    (nia, bo, _) = nia_and_friends()
    nia.set_usual_week(week_of(playdates: "-------", company: "-------"))
    nia.add_mark(available(day(3, 5), day(3, 6)))
    (tab, cy_card) = (nia.open_tab("/"), "Cy 1 Next: Sat, Mar 6 · Playdate")
    for order in ["Soonest", "Most days"] {
      expect cards_under(tab, order) == ["Bo 1 Next: Fri, Mar 5 · Adult company", cy_card]
    }

    friday = SharedDay { date: day(3, 5), outing: :company }
    nia.send(Server.plans.propose(bo.id, friday, none, "", ""))
    expect cards(tab) == ["Bo 1", cy_card] and tab.count(css(".next-day")) == 1
    expect cards_under(tab, "Soonest") == [cy_card, "Bo 1"]
    expect not tab.is_visible("No shared days for now")
  })
}

// By their first shared days, the strangers would go Al, Di and Zed, and all before Cy.
test "strangers follow by their counts, however soon they share a day" with scenarios, test_tabs {
  play(() => {
    (nia, cy) = (parent("Nia", "K"), parent("Cy", "-----K-"))
    _ = (parent("Al", "K------"), parent("Di", "-KK----"), parent("Zed", "--KKK--"))
    connect(nia, cy)
    expect cards_under(nia.open_tab("/"), "Soonest")
      == ["Cy 12 Next: Sat, Mar 6 · Playdate", "Zed 36", "Di 24", "Al 12"]
  })
}

test "the order stays chosen through a tab that has nobody on it" with scenarios, test_tabs {
  play(() => {
    tab = nia_bo_and_cy().0.open_tab("/")
    tab.click("Soonest")
    tab.click("Connected")
    expect not tab.is_visible("Soonest")
    tab.click("Everyone")
    expect chosen_order(tab) == ["Soonest"]
  })
}
