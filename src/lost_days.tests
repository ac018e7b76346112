// A change of one parent's takes away the day of a plan: who is asked, emailed and shown what.
import test_tabs { BrowserTab, css }
import server/scenarios { checkpoint, Checkpoint, wait }
import ../share/custody { away, day, home }
import ./calendars
import ./cast { counts, nia_cy_and_max, TestParent }
import ./main { play }
import ./notices { notices_to }
import ./plans { proposed }

const the_email = "A change affects one of your plans."

// Nia has proposed a playdate to Cy for Saturday, March 6.
pub fn playdate_of_nia_and_cy(is_accepted: Bool = true) -> (TestParent, TestParent) {
  (nia, cy, _) = nia_cy_and_max()
  id = proposed(nia, cy, day(3, 6))
  if is_accepted { cy.send(Server.plans.accept(id)) }
  wait(10s)  // for the emails about that
  (nia, cy)
}

fn question(tab: BrowserTab) -> Text { tab.texts(css("dialog.confirm")).join("") }

fn emails(since: Checkpoint) -> (List<Text>, List<Text>) {
  (notices_to("nia", since), notices_to("cy", since))
}

// The badge, how many cards have the warning, and how many say "It's on" and offer a calendar file.
data Sight { badge: Text, warned: Int, on: Int, files: Int }

fn sight_of(one: TestParent) -> Sight {
  tab = one.open_tab("/plans")
  sight = Sight {
    badge: tab.texts(css("nav a[href='/plans'] .unanswered")).join(""),
    warned: tab.count(css(".card .alert")),
    on: tab.count(css(".badge", text: "It's on")),
    files: tab.count(css("button", text: "Add to calendar")),
  }

  tab.close()
  sight
}

test "a swap asks first, emails the other parent, and shows on both badges until it's removed"
    with scenarios, test_tabs {
  play(() => {
    (nia, cy) = playdate_of_nia_and_cy()
    (since, before, tab) =
      (checkpoint(), nia.send(Server.calendars.mine()), nia.open_tab("/calendar"))
    tab.click("Sat, Mar 6: With children")
    tab.click("Save exception")
    expect question(tab).contains("Sat, Mar 6: Playdate with Cy")
    expect question(tab).contains("Cy will be emailed")
    tab.click(css("dialog.confirm button", text: "Cancel"))
    expect nia.send(Server.calendars.mine()) == before and counts(cy)[0] == "Nia 54"
    expect emails(since) == ([], [])

    tab.click("Save exception")
    tab.click("Save anyway")
    expect counts(cy)[0] == "Nia 53" and emails(since) == ([], [the_email])
    expect since.outgoing_calls("MAIL cy@example.com").map(sent => Text(sent.body)) == [
      "{the_email}\n\nSign in to see more: https://app.example\n\nYou can turn these emails off in your account settings.\n",
    ]

    warned = Sight { badge: "1", warned: 1, on: 0, files: 0 }
    expect sight_of(nia) == warned and sight_of(cy) == warned

    later = checkpoint()
    tab.click("Remove Sat, Mar 6")
    back_on = Sight { badge: "", warned: 0, on: 1, files: 1 }
    expect sight_of(nia) == back_on and sight_of(cy) == back_on and emails(later) == ([], [])
  })
}

type Save =
  | pattern
  | seeking
  | mark
  | usual_week
  | new_exception
  | changed_exception
  | removed_exception

// Goes as far as pressing Save, in a way that would take March 6 away from Nia.
fn begin(save: Save, nia: TestParent) -> BrowserTab {
  if save is :changed_exception | :removed_exception {
    nia.add_exception(home(day(3, 6), day(3, 7)))
    nia.set_cycle("-")
  }

  tab = nia.open_tab("/calendar")
  match save {
    :pattern => {
      tab.click("Change pattern")
      tab.click("Swap all days")
      tab.click("Save pattern")
    }
    :seeking => {
      tab.visit("/profile")
      tab.click("Adult company")
      tab.click("Save profile")
    }
    :mark => {
      tab.click("Sat, Mar 6: With children")
      tab.click("Busy or available")
      tab.click("Save mark")
    }
    :usual_week => {
      tab.click("Change usual week")
      tab.click("Playdates on Saturday")
      tab.click("Save usual week")
    }
    :new_exception => {
      tab.click("Sat, Mar 6: With children")
      tab.click("Save exception")
    }
    :changed_exception => {
      tab.click("Change Sat, Mar 6 – Sun, Mar 7")
      tab.type("First day", "2027-03-07")
      tab.click("Save exception")
    }
    :removed_exception => tab.click("Remove Sat, Mar 6 – Sun, Mar 7")
  }

  tab
}

test "each kind of save asks first, and emails the other parent just if they've accepted"
    with scenarios, test_tabs {
  (save, is_accepted) = (each(Save.all), each(true, false))
  play(() => {
    (nia, cy) = playdate_of_nia_and_cy(is_accepted)
    (since, tab) = (checkpoint(), begin(save, nia))
    expect question(tab).contains("Sat, Mar 6: Playdate with Cy") and sight_of(cy).warned == 0
    expect question(tab)
      .contains(if is_accepted { "Cy will be emailed" } else { "Nobody is emailed" })
    expect sight_of(cy).badge == if is_accepted { "" } else { "1" }

    tab.click("Save anyway")
    expect emails(since) == ([], if is_accepted { [the_email] } else { [] })
    warned = Sight { badge: "1", warned: 1, on: 0, files: 0 }
    expect sight_of(nia) == warned and sight_of(cy) == warned
  })
}

test "a change that leaves the plan's day alone neither asks nor emails" with scenarios, test_tabs {
  play(() => {
    (nia, _) = playdate_of_nia_and_cy()
    (since, tab) = (checkpoint(), nia.open_tab("/calendar"))
    tab.click("Sat, Mar 13: Child-free")
    tab.click("Save exception")
    expect nia.schedule().exceptions == [home(day(3, 13), day(3, 13))]

    tab.visit("/profile")
    tab.click("Playdates")
    tab.click("Save profile")
    expect tab.is_visible("Your profile is saved.") and emails(since) == ([], [])
  })
}

test "a plan that has the warning already neither asks nor emails" with scenarios, test_tabs {
  play(() => {
    (nia, cy) = playdate_of_nia_and_cy()
    nia.add_exception(away(day(3, 6), day(3, 6)))
    wait(10s)
    (since, tab) = (checkpoint(), cy.open_tab("/calendar"))
    tab.click("Sat, Mar 6: With children")
    tab.click("Save exception")
    expect counts(cy)[0] == "Nia 54" and emails(since) == ([], [])
  })
}
