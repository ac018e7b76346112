// A change of one parent's takes away the day of a plan: who is asked, emailed and shown what.
import random
import tasks
import test_tabs { BrowserTab, css }
import server/scenarios { checkpoint, Checkpoint, move_clock, wait }
import ../share/custody { away, day, home }
import ../share/meeting_days { busy }
import ../share/shared_days { Outing, SharedDay }
import ./account
import ./calendars
import ./cast { connect, counts, nia_cy_and_max, parent, TestParent }
import ./main { play }
import ./notices { notices_to }
import ./plans { plans_of, proposed }
import ./profiles

const the_email = "A change affects one of your plans."

// Nia has proposed a playdate to Cy for Saturday, March 6.
pub fn playdate_of_nia_and_cy(is_accepted: Bool = true) -> (TestParent, TestParent) {
  (nia, cy, _) = nia_cy_and_max()
  id = proposed(nia, cy, day(3, 6))
  if is_accepted { cy.send(Server.plans.accept(id)) }
  wait(10s)  // for the emails about that
  (nia, cy)
}

fn question(tab: BrowserTab) -> Text { tab.texts(css("dialog.confirm")).join("") }

fn emails(since: Checkpoint) -> (List<Text>, List<Text>) {
  (notices_to("nia", since), notices_to("cy", since))
}

// The badge, how many cards have the warning, and how many say "It's on" and offer a calendar file.
data Sight { badge: Text, warned: Int, on: Int, files: Int }

fn sight_of(one: TestParent) -> Sight {
  tab = one.open_tab("/plans")
  sight = Sight {
    badge: tab.texts(css("nav a[href='/plans'] .unanswered")).join(""),
    warned: tab.count(css(".card .alert")),
    on: tab.count(css(".badge", text: "It's on")),
    files: tab.count(css("button", text: "Add to calendar")),
  }

  tab.close()
  sight
}

test "a swap asks first, emails the other parent, and shows on both badges until it's removed"
    with scenarios, test_tabs {
  play(() => {
    (nia, cy) = playdate_of_nia_and_cy()
    (since, before, tab) =
      (checkpoint(), nia.send(Server.calendars.mine()), nia.open_tab("/calendar"))
    tab.click("Sat, Mar 6: With children")
    tab.click("Save exception")
    expect question(tab).contains("Sat, Mar 6: Playdate with Cy")
    expect question(tab).contains("Cy will be emailed")
    tab.click(css("dialog.confirm button", text: "Cancel"))
    expect nia.send(Server.calendars.mine()) == before and counts(cy)[0] == "Nia 54"
    expect emails(since) == ([], [])

    tab.click("Save exception")
    tab.click("Save anyway")
    expect counts(cy)[0] == "Nia 53" and emails(since) == ([], [the_email])
    expect since.outgoing_calls("MAIL cy@example.com").map(sent => Text(sent.body)) == [
      "{the_email}\n\nSign in to see more: https://app.example\n\nYou can turn these emails off in your account settings.\n",
    ]

    warned = Sight { badge: "1", warned: 1, on: 0, files: 0 }
    expect sight_of(nia) == warned and sight_of(cy) == warned

    later = checkpoint()
    tab.click("Remove Sat, Mar 6")
    back_on = Sight { badge: "", warned: 0, on: 1, files: 1 }
    expect sight_of(nia) == back_on and sight_of(cy) == back_on and emails(later) == ([], [])
  })
}

type Save =
  | pattern
  | seeking
  | mark
  | usual_week
  | new_exception
  | changed_exception
  | removed_exception

// Goes as far as pressing Save, in a way that would take March 6 away from Nia.
fn begin(save: Save, nia: TestParent) -> BrowserTab {
  if save is :changed_exception | :removed_exception {
    nia.add_exception(home(day(3, 6), day(3, 7)))
    nia.set_cycle("-")
  }

  tab = nia.open_tab("/calendar")
  match save {
    :pattern => {
      tab.click("Change pattern")
      tab.click("Swap all days")
      tab.click("Save pattern")
    }
    :seeking => {
      tab.visit("/profile")
      tab.click("Adult company")
      tab.click("Save profile")
    }
    :mark => {
      tab.click("Sat, Mar 6: With children")
      tab.click("Busy or available")
      tab.click("Save mark")
    }
    :usual_week => {
      tab.click("Change usual week")
      tab.click("Playdates on Saturday")
      tab.click("Save usual week")
    }
    :new_exception => {
      tab.click("Sat, Mar 6: With children")
      tab.click("Save exception")
    }
    :changed_exception => {
      tab.click("Change Sat, Mar 6 – Sun, Mar 7")
      tab.type("First day", "2027-03-07")
      tab.click("Save exception")
    }
    :removed_exception => tab.click("Remove Sat, Mar 6 – Sun, Mar 7")
  }

  tab
}

test "each kind of save asks first, and emails the other parent just if they've accepted"
    with scenarios, test_tabs {
  (save, is_accepted) = (each(Save.all), each(true, false))
  play(() => {
    (nia, cy) = playdate_of_nia_and_cy(is_accepted)
    (since, tab) = (checkpoint(), begin(save, nia))
    expect question(tab).contains("Sat, Mar 6: Playdate with Cy") and sight_of(cy).warned == 0
    expect question(tab)
      .contains(if is_accepted { "Cy will be emailed" } else { "Nobody is emailed" })
    expect sight_of(cy).badge == if is_accepted { "" } else { "1" }

    tab.click("Save anyway")
    expect emails(since) == ([], if is_accepted { [the_email] } else { [] })
    warned = Sight { badge: "1", warned: 1, on: 0, files: 0 }
    expect sight_of(nia) == warned and sight_of(cy) == warned
  })
}

test "a change that leaves the plan's day alone neither asks nor emails" with scenarios, test_tabs {
  play(() => {
    (nia, _) = playdate_of_nia_and_cy()
    (since, tab) = (checkpoint(), nia.open_tab("/calendar"))
    tab.click("Sat, Mar 13: Child-free")
    tab.click("Save exception")
    expect nia.schedule().exceptions == [home(day(3, 13), day(3, 13))]

    tab.visit("/profile")
    tab.click("Playdates")
    tab.click("Save profile")
    expect tab.is_visible("Your profile is saved.") and emails(since) == ([], [])
  })
}

test "a plan that has the warning already neither asks nor emails" with scenarios, test_tabs {
  play(() => {
    (nia, cy) = playdate_of_nia_and_cy()
    nia.add_exception(away(day(3, 6), day(3, 6)))
    wait(10s)
    (since, tab) = (checkpoint(), cy.open_tab("/calendar"))
    tab.click("Sat, Mar 6: With children")
    tab.click("Save exception")
    expect counts(cy)[0] == "Nia 54" and emails(since) == ([], [])
  })
}

test "each parent gets one email however many plans it is, unless they've turned emails off"
    with scenarios, test_tabs {
  wants_mail = each(true, false)
  play(() => {
    (nia, cy, max) = nia_cy_and_max()
    for date in [day(3, 6), day(3, 7)] { cy.send(Server.plans.accept(proposed(nia, cy, date))) }
    nia.send(Server.plans.accept(proposed(max, nia, day(3, 20))))
    max.send(Server.account.set_wants_mail(wants_mail))
    wait(10s)
    (since, tab) = (checkpoint(), begin(:pattern, nia))
    expect question(tab).contains("Cy and Max will be emailed, unless they've turned emails off.")
    tab.click("Save anyway")
    expect emails(since) == ([], [the_email])
    expect notices_to("max", since) == if wants_mail { [the_email] } else { [] }
  })
}

test "nobody is emailed about a plan whose day is over" with scenarios {
  play(() => {
    (nia, _) = playdate_of_nia_and_cy()
    move_clock(6 * 24h)
    since = checkpoint()
    nia.look_for(:company)
    expect emails(since) == ([], [])
  })
}

test "two parents who take the day away at once cause one email" with scenarios {
  play(() => {
    (nia, cy) = playdate_of_nia_and_cy()
    (both, since, swap) = ([nia, cy], checkpoint(), away(day(3, 6), day(3, 6)))
    statuses = simulate(only: [], () => tasks.map_index(2, i => {
      both[i].post_call(Server.calendars.save_exception(none, swap)).status()
    }))

    (to_nia, to_cy) = emails(since)
    expect statuses == [200, 200] and to_nia + to_cy == [the_email]
  })
}

test "a canceled question keeps what was typed, and a profile that doesn't fit isn't asked about"
    with scenarios, test_tabs {
  play(() => {
    (nia, _) = playdate_of_nia_and_cy()
    tab = begin(:seeking, nia)
    tab.click("Cancel")
    expect nia.send(Server.profiles.mine()).seeking is :both and tab.is_checked("Adult company")
    tab.type("Area", "x".repeat(81))
    tab.click("Save profile")
    expect question(tab) == "" and tab.is_visible("Keep this to 80 characters.")
    tab.type("Area", "Northside")
    tab.click("Save profile")
    tab.click("Save anyway")
    saved = nia.send(Server.profiles.mine())
    expect saved.seeking is :company and saved.area == "Northside"
  })
}

fn plans_link(one: TestParent) -> List<Text> {
  one.open_tab("/plans").texts(css("nav a[href='/plans']"))
}

test "one question names plans of both kinds, and both links then count them to check"
    with scenarios, test_tabs {
  play(() => {
    (nia, cy) = playdate_of_nia_and_cy()
    monday = SharedDay { date: day(3, 8), outing: :company }
    cy.send(Server.plans.propose(nia.id, monday, none, "", ""))
    expect plans_link(nia) == ["Plans 1 to answer"] and counts(nia)[0] == "Cy 54"

    tab = nia.open_tab("/calendar")
    tab.click("Add a mark")
    tab.type("First day", "2027-03-06")
    tab.type("Last day", "2027-03-08")
    tab.click("Save mark")
    expect tab.is_visible("This affects 2 plans")
    for words in [
      "Sat, Mar 6: Playdate with Cy",
      "Mon, Mar 8: Child-free time with Cy",
      "no longer shared for its kind of outing",
      "Cy will be emailed",
    ] {
      expect question(tab).contains(words)
    }

    tab.click("Save anyway")
    expect nia.schedule().marks == [busy(day(3, 6), day(3, 8))] and counts(nia)[0] == "Cy 51"
    expect plans_link(nia) == ["Plans 2 to check"] and plans_link(cy) == ["Plans 2 to check"]
  })
}

test "an exception that will be refused doesn't ask, but one over an exception that's past does"
    with scenarios, test_tabs {
  play(() => {
    (nia, _) = playdate_of_nia_and_cy()
    nia.add_exception(away(day(3, 1), day(3, 2)))
    tab = nia.open_tab("/calendar")
    tab.click("Add an exception")
    tab.type("First day", "2027-03-02")
    tab.type("Last day", "2027-03-06")
    tab.type("On those days I'm", "child_free")
    tab.click("Save exception")
    expect question(tab) == ""
    expect tab.is_visible(
      "Another exception already covers some of those days. Change that one first."
    )

    move_clock(48h)
    tab.click("Save exception")
    expect question(tab).contains("Sat, Mar 6: Playdate with Cy")
  })
}

// ## Any change

// Making one a second time takes it back.
type Part = pattern | seeking | usual_week | exception | mark
data Change { who: Int, part: Part, date: Int }

// March 5 to 8, on which there are plans.
const weekdays = [("Fri", "Friday"), ("Sat", "Saturday"), ("Sun", "Sunday"), ("Mon", "Monday")]

fn press_save(tab: BrowserTab, me: TestParent, change: Change) {
  (date, (short, weekday), schedule) =
    (day(3, change.date), weekdays[change.date - 5], me.schedule())
  is_for_playdates = change.date <= 6
  match change.part {
    :pattern => {
      tab.click("Change pattern")
      tab.click("Swap all days")
      tab.click("Save pattern")
    }
    :seeking => {
      tab.visit("/profile")
      one_kind = if is_for_playdates { "Adult company" } else { "Playdates" }
      tab.click(if me.send(Server.profiles.mine()).seeking is :both { one_kind } else { "Both" })
      tab.click("Save profile")
    }
    :usual_week => {
      tab.click("Change usual week")
      tab.click("{if is_for_playdates { "Playdates" } else { "Adult company" }} on {weekday}")
      tab.click("Save usual week")
    }
    :exception if schedule.exception_on(date) is not none =>
      tab.click("Remove {short}, Mar {change.date}")
    :mark if schedule.mark_on(date) is not none =>
      tab.click("Remove the mark for {short}, Mar {change.date}")
    :exception | :mark => {
      tab.click(css(".month:first-child .day[aria-label^='{short}, Mar {change.date}:']"))
      tab.click(if change.part is :mark { "Busy or available" } else { "Holiday or swap" })
      tab.click("Save {change.part.name}")
    }
  }
}

// Which plans have the warning is taken from the server, where it's proved.
test "any change asks about, emails of and shows just the plans that it gives the warning"
    with scenarios, test_tabs {
  set_time_limit(5m)
  var rng = random.new(each(0..6))
  play(() => {
    both = [parent("Nia", "KK--"), parent("Cy", "KK--")]
    connect(both[0], both[1])
    for date in 5..=8 {
      shared = SharedDay {
        date: day(3, date),
        outing: if date <= 6 { Outing.playdate } else { :company },
      }

      both[0].send(Server.plans.propose(both[1].id, shared, none, "", ""))
      if date % 2 == 1 {
        both[1].send(Server.plans.accept(plans_of(both[1])[date - 5].id))
      }
    }

    var made = List<Change>()
    for _ in 0..25 {
      var change = Change {
        who: rng.below(2),
        part: Part.all[rng.below(5)],
        date: 5 + rng.below(4),
      }

      if not made.is_empty() and rng.chance(0.55) {
        change = made.remove(rng.below(made.size))
      } else {
        made.push(change)
      }

      me = both[change.who]
      (since, before, tab) = (checkpoint(), plans_of(me), me.open_tab("/calendar"))
      press_save(tab, me, change)
      asked = question(tab)
      if not asked.is_empty() {
        expect plans_of(me) == before
        tab.click("Save anyway")
      }

      tab.close()
      after = plans_of(me)
      var is_email_due = false
      for i, plan in after {
        has_lost_its_day = before[i].still_suits and not plan.still_suits
        expect (change, asked.contains("Mar {5 + i}: ")) == (change, has_lost_its_day)
        if has_lost_its_day and plan.status is :accepted { is_email_due = true }
      }

      due: List<Text> = if is_email_due { [the_email] } else { [] }
      expect asked.contains("will be emailed") == is_email_due
      expect emails(since) == if change.who == 0 { ([], due) } else { (due, []) }

      warned = after.count(plan => not plan.still_suits)
      on = after.count(plan => plan.status is :accepted and plan.still_suits)
      badge = if warned == 0 { "" } else { "{warned}" }
      expect sight_of(both[0]) == Sight { badge, warned, on, files: on }
      expect sight_of(both[1]) == Sight { badge: "{4 - on}", warned, on, files: on }
      if is_email_due { wait(1h) }  // so that the next isn't held back
    }
  })
}
