import test_tabs { css }
import server/scenarios { move_clock }
import ../share/custody { day, home }
import ./cast { connect, parent }
import ./main { play }
import ./matches { ranking }

test "a stranger's count follows twelve changes a week, and a friend's follows them all"
    with scenarios, test_tabs {
  play(() => {
    (mal, _, friend) = (parent("mal", "-"), parent("stranger", "K"), parent("friend", "K"))
    connect(mal, friend)

    // Setting the pattern was the first change.
    for date in day(4, 1).through(day(4, 11)) { mal.add_exception(home(date, date)) }
    tab = mal.open_tab("/")
    expect ranking(tab) == ["friend 11", "stranger 11"] and tab.count(css(".alert")) == 0

    mal.add_exception(home(day(4, 12), day(4, 12)))
    move_clock(6 * 24h)
    tab.reload()
    expect ranking(tab) == ["friend 12", "stranger 11"]
    expect tab.has_text(css(".alert"), "will catch up on Monday")

    move_clock(24h)
    tab.reload()
    expect ranking(tab) == ["friend 12", "stranger 12"] and tab.count(css(".alert")) == 0
  })
}
