// A plan's warning: who is asked before a change gives it one, who is emailed, and what's shown.
import random
import tasks
import test_tabs { BrowserTab, css }
import server/scenarios { becomes_true, checkpoint, Checkpoint, move_clock, wait }
import ../share/custody { away, day, home, Schedule }
import ../share/meeting_days { any_day, available, busy, week_of }
import ../share/shared_days { Outing, SharedDay }
import ./account
import ./calendars
import ./cast { connect, counts, nia_cy_and_max, parent, refusal, TestParent }
import ./main { play }
import ./notices { notices_to }
import ./plans { friends, plans_of, proposed }
import ./profiles

const the_email = "A change affects one of your plans."

// Nia has proposed a playdate to Cy for Saturday, March 6.
fn playdate_of_nia_and_cy(is_accepted: Bool = true) -> (TestParent, TestParent) {
  (nia, cy, _) = nia_cy_and_max()
  id = proposed(nia, cy, day(3, 6))
  if is_accepted { cy.send(Server.plans.accept(id)) }
  wait(10s)  // for the emails about that
  (nia, cy)
}

fn question(tab: BrowserTab) -> Text { tab.texts(css("dialog.confirm")).join("") }

// The days in March whose plans the question names.
fn named_days(tab: BrowserTab) -> List<Int> {
  asked = question(tab)
  day(3, 1)
    .through(day(3, 31))
    .map(date => Int(date.day))
    .filter(date => asked.contains("Mar {date}: Playdate with Cy"))
}

fn emails(since: Checkpoint) -> (List<Text>, List<Text>) {
  (notices_to("nia", since), notices_to("cy", since))
}

// The badge, how many cards have the warning, and how many say "It's on" and offer a calendar file.
data Sight { badge: Text, warned: Int, on: Int, files: Int }

fn sight_of(one: TestParent) -> Sight {
  tab = one.open_tab("/plans")
  sight = Sight {
    badge: tab.texts(css("nav a[href='/plans'] .unanswered")).join(""),
    warned: tab.count(css(".card .alert")),
    on: tab.count(css(".badge", text: "It's on")),
    files: tab.count(css("button", text: "Add to calendar")),
  }

  tab.close()
  sight
}

// ## Exceptions

test "a swap asks first, emails the other parent, and shows on both badges until it's removed"
    with scenarios, test_tabs {
  play(() => {
    (nia, cy) = playdate_of_nia_and_cy()
    (since, before, tab) =
      (checkpoint(), nia.send(Server.calendars.mine()), nia.open_tab("/calendar"))
    tab.click("Sat, Mar 6: With children")
    tab.click("Save exception")
    expect question(tab).contains("Sat, Mar 6: Playdate with Cy")
    expect question(tab).contains("Cy will be emailed")
    tab.click(css("dialog.confirm button", text: "Cancel"))
    expect nia.send(Server.calendars.mine()) == before and counts(cy)[0] == "Nia 54"
    expect emails(since) == ([], [])

    tab.click("Save exception")
    tab.click("Save anyway")
    expect counts(cy)[0] == "Nia 53" and emails(since) == ([], [the_email])
    expect since.outgoing_calls("MAIL cy@example.com").map(sent => Text(sent.body)) == [
      "{the_email}\n\nSign in to see more: https://app.example\n\nYou can turn these emails off in your account settings.\n",
    ]

    warned = Sight { badge: "1", warned: 1, on: 0, files: 0 }
    expect sight_of(nia) == warned and sight_of(cy) == warned

    later = checkpoint()
    tab.click("Remove Sat, Mar 6")
    back_on = Sight { badge: "", warned: 0, on: 1, files: 1 }
    expect sight_of(nia) == back_on and sight_of(cy) == back_on and emails(later) == ([], [])
  })
}

test "both are warned if a swap takes away a plan's day" with scenarios, test_tabs {
  play(() => {
    (ann, bo) = friends()
    bo.send(Server.plans.accept(proposed(ann, bo)))
    _ = (proposed(ann, bo, day(3, 13)), proposed(ann, bo, day(3, 20)))
    ann.add_exception(away(day(3, 6), day(3, 13)))

    expect ann.open_tab("/calendar").texts(css(".alert")) == [
      "Sat, Mar 6 is no longer shared for a playdate: Playdate with bo",
      "Sat, Mar 13 is no longer shared for a playdate: Playdate with bo",
    ]

    tab = bo.open_tab("/plans")
    expect tab.count(css(".alert")) == 2 and ann.open_tab("/plans").count(css(".alert")) == 2
    expect not tab.is_visible("Accept Sat, Mar 13 with ann")
      and tab.is_visible("Accept Sat, Mar 20 with ann")
  })
}

test "an exception that will be refused doesn't ask, but one over an exception that's past does"
    with scenarios, test_tabs {
  play(() => {
    (nia, _) = playdate_of_nia_and_cy()
    nia.add_exception(away(day(3, 1), day(3, 2)))
    tab = nia.open_tab("/calendar")
    tab.click("Add an exception")
    tab.type("First day", "2027-03-02")
    tab.type("Last day", "2027-03-06")
    tab.type("On those days I'm", "child_free")
    tab.click("Save exception")
    expect question(tab) == ""
    expect tab.is_visible(
      "Another exception already covers some of those days. Change that one first."
    )

    move_clock(48h)
    tab.click("Save exception")
    expect question(tab).contains("Sat, Mar 6: Playdate with Cy")
  })
}

// ## Marks and the usual week

fn fill_in_mark(tab: BrowserTab, first: Str, last: Str) {
  tab.click("Add a mark")
  tab.type("First day", "2027-{first}")
  tab.type("Last day", "2027-{last}")
}

test "a mark names the plans that it affects first, and they stay with a warning"
    with scenarios, test_tabs {
  play(() => {
    (nia, cy) = playdate_of_nia_and_cy()
    _ = proposed(cy, nia, day(3, 7))
    wait(10s)
    (since, tab) = (checkpoint(), nia.open_tab("/calendar"))
    fill_in_mark(tab, "03-06", "03-07")
    tab.click("Save mark")
    expect named_days(tab) == [6, 7]
    tab.click(css("dialog.confirm button", text: "Cancel"))
    expect nia.schedule().marks.is_empty() and tab.value("Last day") == "2027-03-07"

    tab.click("Save mark")
    tab.click("Save anyway")
    expect nia.schedule().marks == [busy(day(3, 6), day(3, 7))]
    expect plans_of(nia).map(plan => plan.status) == [:accepted, :proposed]
    expect sight_of(nia).warned == 2 and sight_of(cy).warned == 2
    expect emails(since) == ([], [the_email])
    expect refusal(() => nia.send(Server.plans.accept(plans_of(nia)[1].id)))
      .starts_with("That isn't one of your shared days for a playdate.")

    tab.click("Remove the mark for Sat, Mar 6 – Sun, Mar 7")
    expect sight_of(nia).warned == 0 and sight_of(cy).warned == 0
    tab.visit("/plans")
    tab.click("Accept Sun, Mar 7 with Cy")
    expect plans_of(cy).map(plan => plan.status) == [:accepted, :accepted]
  })
}

test "a usual week names just the open plans whose day it takes away" with scenarios, test_tabs {
  play(() => {
    (nia, cy) = playdate_of_nia_and_cy()
    _ = proposed(cy, nia, day(3, 7))
    nia.send(Server.plans.decline(proposed(cy, nia, day(3, 20))))
    _ = proposed(nia, cy, day(4, 3))
    _ = proposed(nia, cy, day(4, 17))
    nia.add_mark(available(day(4, 3), day(4, 3)))
    cy.add_exception(away(day(4, 17), day(4, 17)))

    tab = nia.open_tab("/calendar/week")
    tab.click("Playdates on Saturday")
    tab.click("Adult company on Sunday")
    tab.click("Save usual week")
    expect named_days(tab) == [6] and tab.is_visible("This affects 1 plan")
    tab.press("escape")
    expect nia.schedule().usual_week == any_day

    tab.click("Save usual week")
    tab.click("Save anyway")
    expect nia.schedule().usual_week == week_of(playdates: "xxxxx-x", company: "xxxxxx-")
  })
}

test "shortening or removing the available dates that a plan relies on asks first"
    with scenarios, test_tabs {
  play(() => {
    (nia, cy) = playdate_of_nia_and_cy()
    _ = proposed(cy, nia, day(3, 7))
    nia.add_mark(available(day(3, 6), day(3, 7)))
    nia.set_usual_week(week_of(playdates: "xxxxx--", company: "xxxxxxx"))
    tab = nia.open_tab("/calendar")
    tab.click("Remove the mark for Sat, Mar 6 – Sun, Mar 7")
    expect named_days(tab) == [6, 7]
    tab.click("Cancel")

    tab.click("Change the mark for Sat, Mar 6 – Sun, Mar 7")
    tab.type("Last day", "2027-03-06")
    tab.click("Save mark")
    expect named_days(tab) == [7]
    tab.click("Save anyway")

    tab.click("Remove the mark for Sat, Mar 6")
    expect named_days(tab) == [6]
    tab.click("Save anyway")
    expect nia.schedule().marks.is_empty()
  })
}

test "a mark that will be refused doesn't ask, but one over a mark that's past does"
    with scenarios, test_tabs {
  play(() => {
    (nia, cy) = playdate_of_nia_and_cy()
    _ = proposed(cy, nia, day(3, 7))
    nia.add_mark(busy(day(3, 1), day(3, 2)))
    tab = nia.open_tab("/calendar")
    fill_in_mark(tab, "03-02", "03-06")
    tab.click("Save mark")
    expect named_days(tab).is_empty() and tab.has_text(css("dialog"), "Another mark already covers")

    move_clock(48h)
    tab.click("Save mark")
    expect named_days(tab) == [6]
  })
}

test "a proposal that came after the form was opened is named too" with scenarios, test_tabs {
  play(() => {
    (nia, cy) = playdate_of_nia_and_cy()
    _ = proposed(cy, nia, day(3, 7))
    tab = nia.open_tab("/calendar")
    fill_in_mark(tab, "03-20", "03-21")
    _ = proposed(cy, nia, day(3, 20))
    tab.click("Save mark")
    expect named_days(tab) == [20]

    // The mark is saved once, even if the reply is lost.
    tab.set_network(:lost_reply(1))
    tab.click("Save anyway")
    expect becomes_true(45s, () => not tab.is_visible("Save mark"))
    expect nia.schedule().marks == [busy(day(3, 20), day(3, 21))]
  })
}

fn plans_link(one: TestParent) -> List<Text> {
  one.open_tab("/plans").texts(css("nav a[href='/plans']"))
}

test "one question names plans of both kinds, and both links then count them to check"
    with scenarios, test_tabs {
  play(() => {
    (nia, cy) = playdate_of_nia_and_cy()
    monday = SharedDay { date: day(3, 8), outing: :company }
    cy.send(Server.plans.propose(nia.id, monday, none, "", ""))
    expect plans_link(nia) == ["Plans 1 to answer"] and counts(nia)[0] == "Cy 54"

    tab = nia.open_tab("/calendar")
    fill_in_mark(tab, "03-06", "03-08")
    tab.click("Save mark")
    expect tab.is_visible("This affects 2 plans")
    for words in [
      "Sat, Mar 6: Playdate with Cy",
      "Mon, Mar 8: Child-free time with Cy",
      "no longer shared for its kind of outing",
      "Cy will be emailed",
    ] {
      expect question(tab).contains(words)
    }

    tab.click("Save anyway")
    expect nia.schedule().marks == [busy(day(3, 6), day(3, 8))] and counts(nia)[0] == "Cy 51"
    expect plans_link(nia) == ["Plans 2 to check"] and plans_link(cy) == ["Plans 2 to check"]
  })
}

// ## Each kind of save

type Save =
  | pattern
  | seeking
  | usual_week
  | new_exception
  | changed_exception
  | removed_exception
  | new_mark
  | removed_mark

// March 5 to 8.
const weekdays = [("Fri", "Friday"), ("Sat", "Saturday"), ("Sun", "Sunday"), ("Mon", "Monday")]

// Goes as far as pressing Save, in a way that turns over that day of March. The plans in these
// scenes are playdates up to the 6th, and for adult company after it.
fn press_save(me: TestParent, save: Save, date: Int = 6) -> BrowserTab {
  (short, weekday) = weekdays[date - 5]
  (named, tab) = ("{short}, Mar {date}", me.open_tab("/calendar"))
  (this_kind, other_kind) = if date <= 6 {
    ("Playdates", "Adult company")
  } else {
    ("Adult company", "Playdates")
  }

  match save {
    :pattern => {
      tab.click("Change pattern")
      tab.click("Swap all days")
      tab.click("Save pattern")
    }
    :seeking => {
      tab.visit("/profile")
      tab.click(if me.send(Server.profiles.mine()).seeking is :both { other_kind } else { "Both" })
      tab.click("Save profile")
    }
    :usual_week => {
      tab.click("Change usual week")
      tab.click("{this_kind} on {weekday}")
      tab.click("Save usual week")
    }
    :new_exception | :new_mark => {
      tab.click(css(".month:first-child .day[aria-label^='{named}:']"))
      tab.click(if save is :new_mark { "Busy or available" } else { "Holiday or swap" })
      tab.click(if save is :new_mark { "Save mark" } else { "Save exception" })
    }
    :changed_exception => {
      tab.click(css("[aria-label^='Change {named}']"))
      tab.type("First day", "{day(3, date + 1)}")
      tab.click("Save exception")
    }
    :removed_exception => tab.click(css("[aria-label^='Remove {named}']"))
    :removed_mark => tab.click(css("[aria-label^='Remove the mark for {named}']"))
  }

  tab
}

// Has March 6 depend on the exception or the mark that this save will change.
fn prepare_for(save: Save, nia: TestParent) {
  if save is :changed_exception | :removed_exception {
    nia.add_exception(home(day(3, 6), day(3, 7)))
    nia.set_cycle("-")
  }

  if save is :removed_mark {
    nia.add_mark(available(day(3, 6), day(3, 7)))
    nia.set_usual_week(week_of(playdates: "-------", company: "xxxxxxx"))
  }
}

test "each kind of save asks first, and emails the other parent just if they've accepted"
    with scenarios, test_tabs {
  (save, is_accepted) = (each(Save.all), each(true, false))
  play(() => {
    (nia, cy) = playdate_of_nia_and_cy(is_accepted)
    since = checkpoint()
    prepare_for(save, nia)
    tab = press_save(nia, save)
    expect question(tab).contains("Sat, Mar 6: Playdate with Cy") and sight_of(cy).warned == 0
    expect question(tab)
      .contains(if is_accepted { "Cy will be emailed" } else { "Nobody is emailed" })
    expect sight_of(cy).badge == if is_accepted { "" } else { "1" }

    tab.click("Save anyway")
    expect emails(since) == ([], if is_accepted { [the_email] } else { [] })
    warned = Sight { badge: "1", warned: 1, on: 0, files: 0 }
    expect sight_of(nia) == warned and sight_of(cy) == warned
  })
}

test "a plan is sent under the names that an earlier page reads" with scenarios {
  play(() => {
    (nia, _) = playdate_of_nia_and_cy()
    expect nia.post_call(Server.plans.upcoming()).contains(`"still_suits":true`)
  })
}

test "a change that leaves the plan's day alone neither asks nor emails" with scenarios, test_tabs {
  play(() => {
    (nia, _) = playdate_of_nia_and_cy()
    (since, tab) = (checkpoint(), nia.open_tab("/calendar"))
    tab.click("Sat, Mar 13: Child-free")
    tab.click("Save exception")
    expect nia.schedule().exceptions == [home(day(3, 13), day(3, 13))]

    tab.visit("/profile")
    tab.click("Playdates")
    tab.click("Save profile")
    expect tab.is_visible("Your profile is saved.") and emails(since) == ([], [])
  })
}

test "a plan that has the warning already neither asks nor emails" with scenarios, test_tabs {
  play(() => {
    (nia, cy) = playdate_of_nia_and_cy()
    nia.add_exception(away(day(3, 6), day(3, 6)))
    wait(10s)
    (since, tab) = (checkpoint(), cy.open_tab("/calendar"))
    tab.click("Sat, Mar 6: With children")
    tab.click("Save exception")
    expect counts(cy)[0] == "Nia 54" and emails(since) == ([], [])
  })
}

test "each parent gets one email however many plans it is, unless they've turned emails off"
    with scenarios, test_tabs {
  wants_mail = each(true, false)
  play(() => {
    (nia, cy, max) = nia_cy_and_max()
    for date in [day(3, 6), day(3, 7)] { cy.send(Server.plans.accept(proposed(nia, cy, date))) }
    nia.send(Server.plans.accept(proposed(max, nia, day(3, 20))))
    max.send(Server.account.set_wants_mail(wants_mail))
    wait(10s)
    (since, tab) = (checkpoint(), press_save(nia, :pattern))
    expect question(tab).contains("Cy and Max will be emailed, unless they've turned emails off.")
    tab.click("Save anyway")
    expect emails(since) == ([], [the_email])
    expect notices_to("max", since) == if wants_mail { [the_email] } else { [] }
  })
}

test "nobody is emailed about a plan whose day is over" with scenarios {
  play(() => {
    (nia, _) = playdate_of_nia_and_cy()
    move_clock(6 * 24h)
    since = checkpoint()
    nia.look_for(:company)
    expect emails(since) == ([], [])
  })
}

test "two parents who take the day away at once cause one email" with scenarios {
  play(() => {
    (nia, cy) = playdate_of_nia_and_cy()
    (both, since, swap) = ([nia, cy], checkpoint(), away(day(3, 6), day(3, 6)))
    statuses = simulate(only: [], () => tasks.map_index(2, i => {
      both[i].post_call(Server.calendars.save_exception(none, swap)).status()
    }))

    (to_nia, to_cy) = emails(since)
    expect statuses == [200, 200] and to_nia + to_cy == [the_email]
  })
}

test "a canceled question keeps what was typed, and a profile that doesn't fit isn't asked about"
    with scenarios, test_tabs {
  play(() => {
    (nia, _) = playdate_of_nia_and_cy()
    tab = press_save(nia, :seeking)
    tab.click("Cancel")
    expect nia.send(Server.profiles.mine()).seeking is :both and tab.is_checked("Adult company")
    tab.type("Area", "x".repeat(81))
    tab.click("Save profile")
    expect question(tab) == "" and tab.is_visible("Keep this to 80 characters.")
    tab.type("Area", "Northside")
    tab.click("Save profile")
    tab.click("Save anyway")
    saved = nia.send(Server.profiles.mine())
    expect saved.seeking is :company and saved.area == "Northside"
  })
}

// ## Any change

// Making one a second time takes it back.
type Part = pattern | seeking | usual_week | exception | mark
data Change { who: Int, part: Part, date: Int }

fn Change.save_over(self, schedule: Schedule) -> Save {
  match @part {
    :pattern => :pattern
    :seeking => :seeking
    :usual_week => :usual_week
    :exception if schedule.exception_on(day(3, @date)) is none => :new_exception
    :exception => :removed_exception
    :mark if schedule.mark_on(day(3, @date)) is none => :new_mark
    :mark => :removed_mark
  }
}

// Which plans have the warning is taken from the server, where it's proved.
test "any change asks about, emails of and shows just the plans that it gives the warning"
    with scenarios, test_tabs {
  set_time_limit(5m)
  var rng = random.new(each(0..6))
  play(() => {
    both = [parent("Nia", "KK--"), parent("Cy", "KK--")]
    connect(both[0], both[1])
    for date in 5..=8 {
      shared = SharedDay {
        date: day(3, date),
        outing: if date <= 6 { Outing.playdate } else { :company },
      }

      both[0].send(Server.plans.propose(both[1].id, shared, none, "", ""))
      if date % 2 == 1 {
        both[1].send(Server.plans.accept(plans_of(both[1])[date - 5].id))
      }
    }

    var made = List<Change>()
    for _ in 0..25 {
      var change = Change {
        who: rng.below(2),
        part: Part.all[rng.below(5)],
        date: 5 + rng.below(4),
      }

      if not made.is_empty() and rng.chance(0.55) {
        change = made.remove(rng.below(made.size))
      } else {
        made.push(change)
      }

      me = both[change.who]
      (since, before) = (checkpoint(), plans_of(me))
      tab = press_save(me, change.save_over(me.schedule()), change.date)
      asked = question(tab)
      if not asked.is_empty() {
        expect plans_of(me) == before
        tab.click("Save anyway")
      }

      tab.close()
      after = plans_of(me)
      var is_email_due = false
      for i, plan in after {
        is_newly_warned = before[i].is_open_without_warning and not plan.is_open_without_warning
        expect (change, asked.contains("Mar {5 + i}: ")) == (change, is_newly_warned)
        if is_newly_warned and plan.status is :accepted { is_email_due = true }
      }

      due: List<Text> = if is_email_due { [the_email] } else { [] }
      expect asked.contains("will be emailed") == is_email_due
      expect emails(since) == if change.who == 0 { ([], due) } else { (due, []) }

      warned = after.count(plan => not plan.is_open_without_warning)
      on = after.count(plan => plan.status is :accepted and plan.is_open_without_warning)
      badge = if warned == 0 { "" } else { "{warned}" }
      expect sight_of(both[0]) == Sight { badge, warned, on, files: on }
      expect sight_of(both[1]) == Sight { badge: "{4 - on}", warned, on, files: on }
      if is_email_due { wait(1h) }  // so that the next isn't held back
    }
  })
}

// ## A day that's now shared for the other kind of outing

test "the warning names the kind of outing, and a proposal is told to call that plan off first"
    with scenarios, test_tabs {
  play(() => {
    (nia, cy) = playdate_of_nia_and_cy()
    for one in [copy nia, copy cy] { one.add_exception(away(day(3, 6), day(3, 6))) }
    expect counts(nia)[0] == "Cy 54"
    for (one, other) in [(copy nia, "Cy"), (copy cy, "Nia")] {
      expect one.open_tab("/plans").texts(css(".alert"))
        == ["One of you has made a change, and this day is no longer shared for a playdate."]
      expect one.open_tab("/calendar").texts(css(".alert"))
        == ["Sat, Mar 6 is no longer shared for a playdate: Playdate with {other}"]
    }

    tab = nia.open_tab("/parents/{cy.id}")
    tab.click("Sat, Mar 6: Adult company")
    tab.click("Propose this date")
    expect tab.has_text(css("dialog"), "Call off the playdate first")
    tab.click("Cancel")
    tab.click("Call off Sat, Mar 6 with Cy")
    tab.click("Call it off")
    tab.click("Sat, Mar 6: Adult company")
    tab.click("Propose this date")
    expect plans_of(cy).map(plan => (plan.meeting.day.outing, plan.status))
      == [(:company, :proposed)]
  })
}

// Its days' pattern, how a sentence names it, and what a plan for it is called.
table words_for(outing: Outing) -> (Str, Str, Str) {
  :playdate => ("K", "for a playdate", "the playdate")
  :company  => ("-", "for adult company", "the child-free time")
}

type Side = host | asked | has_accepted

test "whatever says that a day isn't shared says for what, and the way out that it gives works"
    with scenarios, test_tabs {
  (was, now) = each((Outing.playdate, Outing.company), (:company, :playdate))
  my_side = each(Side.all)
  play(() => {
    (cycle, for_what, the_plan) = words_for(was)
    (me, other) = (parent("Nia", cycle), parent("Cy", cycle))
    (host, guest) = if my_side is :host { (copy me, copy other) } else { (copy other, copy me) }
    (old_day, new_day) =
      (SharedDay { date: day(3, 6), outing: was }, SharedDay { date: day(3, 6), outing: now })
    connect(me, other)
    host.send(Server.plans.propose(guest.id, old_day, none, "", ""))
    id = plans_of(me)[0].id
    if my_side is :has_accepted { me.send(Server.plans.accept(id)) }
    propose_old = Server.plans.propose(other.id, old_day, none, "", "")
    propose_new = Server.plans.propose(other.id, new_day, none, "", "")
    expect refusal(() => me.send(propose_old))
      .starts_with("One of you has already proposed that day.")

    tab = me.open_tab("/calendar/pattern")
    tab.click("Swap all days")
    tab.click("Save pattern")
    var said = tab.texts(css("dialog.confirm"))
    tab.click("Save anyway")
    other.set_cycle(words_for(now).0)
    for address in ["/calendar", "/parents/{other.id}", "/plans"] {
      tab.visit(address)
      said += tab.texts(css(".alert"))
    }

    said.push(refusal(() => me.send(propose_old)))
    if my_side is not :has_accepted {
      said.push(refusal(() => guest.send(Server.plans.accept(id))))
    }

    expect said.size == if my_side is :has_accepted { 5 } else { 6 }
    expect said.filter(sentence => not sentence.contains(for_what)) == []

    // Whoever has yet to answer has no button for calling it off.
    advice = refusal(() => me.send(propose_new))
    expect advice.contains(for_what) and advice.contains("Call off {the_plan} first")
    expect advice.contains("by declining it") == (my_side is :asked)
    if my_side is :asked {
      tab.click("Decline Sat, Mar 6 with Cy")
    } else {
      tab.click("Call off Sat, Mar 6 with Cy")
      tab.click("Call it off")
    }

    me.send(propose_new)
    expect plans_of(other).map(plan => plan.meeting.day) == [new_day]
  })
}
