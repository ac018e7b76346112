// Scenes of a usual week, and of busy and available dates.
import calls { Seen }
import server/scenarios
import ../share/meeting_days { any_day, week_of, weekends_only }
import ./account { joined, signed_in }
import ./calendars
import ./cast { connect, member, parent, refusal, TestParent }
import ./main { play }
import ./matches
import ./people { person }

// Nia has her children on March 6 and 7, Bo on the 13th and 14th, and Cy from the 1st to the 7th.
pub fn nia_bo_and_cy() -> (TestParent, TestParent, TestParent) {
  (parent("Nia", "-----KK-------"), parent("Bo", "------------KK"), parent("Cy", "KKKKKKK-------"))
}

// Everyone for whom they get a count, in order, as in "Bo 60".
pub fn counts(one: TestParent) -> List<Text> {
  one.send(Server.matches.ranked()).filter_map(other => {
    if other.shared_days is :exactly(count) { some("{other.profile.name} {count}") } else { none }
  })
}

test "choosing weekends only changes my counts, for me and for the others" with scenarios {
  play(() => {
    (nia, bo, cy) = nia_bo_and_cy()
    expect counts(nia) == ["Bo 60", "Cy 54"]
    nia.set_usual_week(weekends_only)
    expect counts(nia) == ["Cy 24", "Bo 0"]
    expect counts(cy) == ["Bo 30", "Nia 24"] and counts(bo) == ["Cy 30", "Nia 0"]
  })
}

test "playdates and company each have their own days, and there may be none" with scenarios {
  play(() => {
    (nia, _, cy) = nia_bo_and_cy()
    nia.set_usual_week(week_of(playdates: "-----x-", company: "----x--"))
    expect counts(nia) == ["Bo 12", "Cy 12"]

    cy.set_usual_week(week_of(playdates: "xxxxxxx", company: "xxxx-xx"))
    expect counts(nia) == ["Bo 12", "Cy 6"]
    connect(nia, cy)
    dates = nia.send(Server.matches.compare(cy.id)).dates
    expect dates.size == 6 and dates.all(day => day.outing is :playdate and day.date.weekday() == 6)

    nia.set_usual_week(week_of(playdates: "-------", company: "-------"))
    expect counts(nia) == ["Bo 0", "Cy 0"]
  })
}

test "a usual week needs a pattern first, and outlasts a change of pattern" with scenarios {
  play(() => {
    ann = member("ann")
    expect refusal(() => ann.set_usual_week(weekends_only)) == "Set your usual pattern first."
    ann.set_cycle("K")
    expect ann.schedule().usual_week == any_day
    ann.set_usual_week(weekends_only)
    ann.set_cycle("K-")
    expect ann.schedule().usual_week == weekends_only
  })
}

test "an old screen can't undo a newer usual week" with scenarios {
  play(() => {
    ann = parent("ann", "K")
    ann.set_usual_week(weekends_only)
    expect ann.send(Server.calendars.set_usual_week(Seen.of(any_day), any_day)) fails e
      and e.code == "changed_elsewhere"
    expect ann.schedule().usual_week == weekends_only
  })
}

test "someone who is waiting to be admitted can say when they can meet" with scenarios {
  play(() => {
    (client, admin, _) = (joined("nia"), signed_in("admin"), parent("Ann", "K"))
    nia = TestParent { client, id: person(admin, "nia").id }
    nia.set_cycle("K")
    nia.set_usual_week(weekends_only)
    admin.send(Server.people.admit(Seen.of(person(admin, "nia"))))
    expect counts(nia) == ["Ann 24"]
    expect nia.send(Server.calendars.mine()).changes_left == 12
  })
}
