import calls { Edit }
import test_tabs { BrowserTab, css }
import server/scenarios { anonymous, becomes_true, move_clock }
import ../share/custody { away, day }
import ./cast { newcomer, parent, signed_in }
import ./main { play }
import ./profiles

// Each row's name and count, as in "bo 12".
pub fn ranking(tab: BrowserTab) -> List<Text> {
  (names, counts) = (tab.texts(css(".ranking h3")), tab.texts(css(".ranking .count strong")))
  List.filled_by(names.size, i => "{names[i]} {counts[i]}")
}

test "parents are ranked by suitable days, and then by name" with scenarios, test_tabs {
  play(() => {
    ann = parent("ann", "-----KK-------")
    _ = parent("Zed", "-----KK", :playdates)  // Ann's 12 weekend days
    _ = parent("bo", "K")                     // the same 12
    _ = parent("cy", "------------KK")        // the 60 weekdays
    _ = parent("di", "------------KK", :playdates)
    _ = parent("ed", "KKKK----", :playdates)  // March 20, April 3, 4 and 18, and May 15
    _ = newcomer("waiting")

    tab = ann.open_tab("/")
    expect ranking(tab) == ["cy 60", "bo 12", "Zed 12", "ed 5"]
    expect tab.texts(css(".unmatched h3")) == ["di"]
    expect tab.texts(css(".uncounted h3")) == ["Admin"]
  })
}

test "a count follows the other parent's exceptions, and the passing days"
    with scenarios, test_tabs {
  play(() => {
    (ann, bo) = (parent("ann", "-----KK", :playdates), parent("bo", "K"))
    tab = ann.open_tab("/")
    expect ranking(tab) == ["bo 24"]
    bo.add_exception(away(day(3, 1), day(3, 13)))
    expect becomes_true(5s, () => ranking(tab) == ["bo 21"])
    move_clock(7 * 24h)
    tab.reload()
    expect ranking(tab) == ["bo 23"]
  })
}

test "a match shows what they wrote about themselves" with scenarios, test_tabs {
  play(() => {
    (ann, bo) = (parent("ann", "K"), parent("bo", "K"))
    written = Profile {
      name: "Bo",
      seeking: :playdates,
      area: "Old Town",
      children: "7",
      about: "Bikes",
    }

    _ = bo.send(Server.profiles.save(Edit.of(Profile { name: "bo" }, written)))
    tab = ann.open_tab("/")
    expect tab.texts(css(".ranking .facts li")) == ["Old Town", "Children's ages: 7", "Playdates"]
    expect tab.is_visible("Bikes")
  })
}

test "only members see the ranking" with scenarios {
  play(() => {
    expect anonymous().send(Server.matches.ranked()) fails e and e.kind is :signed_out
    expect newcomer("mal").send(Server.matches.ranked()) fails e
      and e.message == "A leader has to admit you to the group first."
  })
}

test "a newcomer is told what's next, and sees the group once admitted" with scenarios, test_tabs {
  play(() => {
    (_, tab) = (parent("bo", "-----KK"), newcomer("ann").open_tab("/"))
    tab.click("Set your pattern")
    tab.click("Every weekend")
    tab.click("Save pattern")
    tab.click("Matches")
    expect tab.texts(css(".steps .done strong")) == ["Set your pattern"]
    expect not tab.is_visible("bo")

    signed_in("admin").open_tab("/group").click("Admit ann")
    expect becomes_true(5s, () => ranking(tab) == ["bo 84"])
  })
}
