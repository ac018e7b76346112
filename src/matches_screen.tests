// Scenes of our next day on the match cards.
import test_tabs { BrowserTab, css }
import server/scenarios { move_clock, wait }
import ../share/custody { away, day }
import ../share/meeting_days { busy }
import ../share/shared_days { SharedDay }
import ./cast { connect, nia_bo_and_cy, TestParent }
import ./main { play }
import ./plans { proposed }

fn nia_and_friends() -> (TestParent, TestParent, TestParent) {
  (nia, bo, cy) = nia_bo_and_cy()
  connect(nia, bo)
  connect(nia, cy)
  (nia, bo, cy)
}

// Each ranked card's name, count and any next day, once the page has had time to follow a change.
fn cards(tab: BrowserTab) -> List<Text> {
  wait(5s)
  List.filled_by(tab.count(css(".ranking > li")), i => {
    ["h3", ".count strong", ".next-day"]
      .flat_map(part => tab.texts(css(".ranking > li:nth-child({i + 1}) {part}")))
      .join(" ")
  })
}

const bo_today = "Bo 60 Next: Mon, Mar 1 · Adult company"
const cy_on_saturday = "Cy 54 Next: Sat, Mar 6 · Playdate"

test "a card has our next day only once we've both agreed" with scenarios, test_tabs {
  play(() => {
    (nia, _, cy) = nia_bo_and_cy()
    tab = nia.open_tab("/")
    expect cards(tab) == ["Bo 60", "Cy 54"] and tab.count(css(".next-day")) == 0
    connect(nia, cy)
    expect cards(tab) == ["Bo 60", cy_on_saturday]
  })
}

test "an open plan moves our next day on, and leaves the count" with scenarios, test_tabs {
  play(() => {
    (nia, _, cy) = nia_and_friends()
    (tab, cy_on_sunday) = (nia.open_tab("/"), "Cy 54 Next: Sun, Mar 7 · Playdate")
    first = proposed(cy, nia, day(3, 6))
    expect cards(tab) == [bo_today, cy_on_sunday]
    nia.send(Server.plans.decline(first))
    expect cards(tab) == [bo_today, cy_on_saturday]

    second = proposed(cy, nia, day(3, 6))
    nia.send(Server.plans.accept(second))
    expect cards(tab) == [bo_today, cy_on_sunday]
    nia.send(Server.plans.call_off(second))
    expect cards(tab) == [bo_today, cy_on_saturday]
  })
}

test "a plan with one parent moves my next day with another" with scenarios, test_tabs {
  play(() => {
    (nia, bo, _) = nia_and_friends()
    tab = nia.open_tab("/")
    nia.add_mark(busy(day(3, 1), day(3, 7)))
    monday = SharedDay { date: day(3, 8), outing: :company }
    nia.send(Server.plans.propose(bo.id, monday, none, "", ""))
    expect cards(tab)
      == ["Bo 55 Next: Tue, Mar 9 · Adult company", "Cy 52 Next: Tue, Mar 9 · Adult company"]
  })
}

test "our next day follows their calendar, and what I'm looking for" with scenarios, test_tabs {
  play(() => {
    (nia, _, cy) = nia_and_friends()
    tab = nia.open_tab("/")
    cy.add_exception(away(day(3, 3), day(3, 3)))
    expect cards(tab) == [bo_today, "Cy 55 Next: Wed, Mar 3 · Adult company"]
    nia.look_for(:playdates)
    expect cards(tab) == ["Cy 12 Next: Sat, Mar 6 · Playdate"]
  })
}
