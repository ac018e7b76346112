// A plan's day is still shared, but now for the other kind of outing.
import test_tabs { css }
import server/scenarios
import ../share/custody { away, day }
import ../share/shared_days { Outing, SharedDay }
import ./cast { connect, counts, parent, refusal }
import ./lost_days { playdate_of_nia_and_cy }
import ./main { play }
import ./plans { plans_of }

test "the warning names the kind of outing, and a proposal is told to call that plan off first"
    with scenarios, test_tabs {
  play(() => {
    (nia, cy) = playdate_of_nia_and_cy()
    for one in [copy nia, copy cy] { one.add_exception(away(day(3, 6), day(3, 6))) }
    expect counts(nia)[0] == "Cy 54"
    for (one, other) in [(copy nia, "Cy"), (copy cy, "Nia")] {
      expect one.open_tab("/plans").texts(css(".alert"))
        == ["One of you has made a change, and this day is no longer shared for a playdate."]
      expect one.open_tab("/calendar").texts(css(".alert"))
        == ["Sat, Mar 6 is no longer shared for a playdate: Playdate with {other}"]
    }

    tab = nia.open_tab("/parents/{cy.id}")
    tab.click("Sat, Mar 6: Adult company")
    tab.click("Propose this date")
    expect tab.has_text(css("dialog"), "Call off the playdate first")
    tab.click("Cancel")
    tab.click("Call off Sat, Mar 6 with Cy")
    tab.click("Call it off")
    tab.click("Sat, Mar 6: Adult company")
    tab.click("Propose this date")
    expect plans_of(cy).map(plan => (plan.meeting.day.outing, plan.status))
      == [(:company, :proposed)]
  })
}

// Its days' pattern, how a sentence names it, and what a plan for it is called.
table words_for(outing: Outing) -> (Str, Str, Str) {
  :playdate => ("K", "for a playdate", "the playdate")
  :company  => ("-", "for adult company", "the child-free time")
}

type Part = host | asked | has_accepted

test "whatever says that a day isn't shared says for what, and the way out that it gives works"
    with scenarios, test_tabs {
  (was, now) = each((Outing.playdate, Outing.company), (:company, :playdate))
  my_part = each(Part.all)
  play(() => {
    (cycle, for_what, the_plan) = words_for(was)
    (me, other) = (parent("Nia", cycle), parent("Cy", cycle))
    (host, guest) = if my_part is :host { (copy me, copy other) } else { (copy other, copy me) }
    (old_day, new_day) =
      (SharedDay { date: day(3, 6), outing: was }, SharedDay { date: day(3, 6), outing: now })
    connect(me, other)
    host.send(Server.plans.propose(guest.id, old_day, none, "", ""))
    id = plans_of(me)[0].id
    if my_part is :has_accepted { me.send(Server.plans.accept(id)) }
    propose_old = Server.plans.propose(other.id, old_day, none, "", "")
    propose_new = Server.plans.propose(other.id, new_day, none, "", "")
    expect refusal(() => me.send(propose_old))
      .starts_with("One of you has already proposed that day.")

    tab = me.open_tab("/calendar/pattern")
    tab.click("Swap all days")
    tab.click("Save pattern")
    var said = tab.texts(css("dialog.confirm"))
    tab.click("Save anyway")
    other.set_cycle(words_for(now).0)
    for address in ["/calendar", "/parents/{other.id}", "/plans"] {
      tab.visit(address)
      said += tab.texts(css(".alert"))
    }

    said.push(refusal(() => me.send(propose_old)))
    if my_part is not :has_accepted {
      said.push(refusal(() => guest.send(Server.plans.accept(id))))
    }

    expect said.size == if my_part is :has_accepted { 5 } else { 6 }
    expect said.filter(sentence => not sentence.contains(for_what)) == []

    // Whoever has yet to answer has no button for calling it off.
    advice = refusal(() => me.send(propose_new))
    expect advice.contains(for_what) and advice.contains("Call off {the_plan} first")
    expect advice.contains("by declining it") == (my_part is :asked)
    if my_part is :asked {
      tab.click("Decline Sat, Mar 6 with Cy")
    } else {
      tab.click("Call off Sat, Mar 6 with Cy")
      tab.click("Call it off")
    }

    me.send(propose_new)
    expect plans_of(other).map(plan => plan.meeting.day) == [new_day]
  })
}
