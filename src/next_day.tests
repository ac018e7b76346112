// Which day the server gives as our next.
import time { Date, TimeOfDay }
import server/scenarios { move_clock }
import ../share/custody { away, day }
import ../share/meeting_days { busy }
import ../share/shared_days { SharedDay }
import ./cast { connect, counts, parent, TestParent }
import ./connections
import ./main { play }
import ./matches
import ./plans { plans_of, playdate, proposed }

fn next_day(one: TestParent, other: TestParent) -> SharedDay? {
  (one.send(Server.matches.ranked()).first_where(it => it.id == other.id) else never).next_day
}

pub fn next_date(one: TestParent, other: TestParent) -> Date? { next_day(one, other)?.date }

// Ann is connected with Bo and with Cy, and all three always have their children.
fn ann_and_friends() -> (TestParent, TestParent, TestParent) {
  (ann, bo, cy) = (parent("ann", "K"), parent("bo", "K"), parent("cy", "K"))
  connect(ann, bo)
  connect(ann, cy)
  (ann, bo, cy)
}

test "there's a next day only while we're connected" with scenarios {
  play(() => {
    (ann, bo) = (parent("ann", "-----KK"), parent("bo", "K"))
    expect next_day(ann, bo) is none
    ann.send(Server.connections.invite(bo.id, ""))
    expect next_day(ann, bo) is none and next_day(bo, ann) is none

    bo.send(Server.connections.accept(ann.id))
    saturday = SharedDay { date: day(3, 6), outing: :playdate }
    expect next_day(ann, bo) == saturday and next_day(bo, ann) == saturday

    bo.send(Server.connections.disconnect(ann.id))
    expect next_day(ann, bo) is none and next_day(bo, ann) is none
  })
}

test "my plan takes a day from all my matches, and from nobody else's" with scenarios {
  play(() => {
    (ann, bo, cy) = ann_and_friends()
    _ = proposed(bo, ann, day(3, 1))
    expect next_date(ann, bo) == day(3, 2) and next_date(ann, cy) == day(3, 2)
    expect next_date(bo, ann) == day(3, 2) and next_date(cy, ann) == day(3, 1)
    expect counts(ann) == ["bo 84", "cy 84"]
  })
}

test "a day is free again once the last of its plans has fallen through" with scenarios {
  play(() => {
    (ann, bo, cy) = ann_and_friends()
    (with_bo, _) = (proposed(ann, bo, day(3, 1)), proposed(ann, cy, day(3, 1)))
    bo.send(Server.plans.decline(with_bo))
    expect next_date(ann, bo) == day(3, 2)
    cy.send(Server.connections.block(ann.id))
    expect next_date(ann, bo) == day(3, 1)
  })
}

test "a plan with the warning takes its day, even for another kind of outing" with scenarios {
  play(() => {
    (ann, bo, cy) = ann_and_friends()
    _ = proposed(ann, bo, day(3, 1))
    for one in [ann, cy] { one.add_exception(away(day(3, 1), day(3, 2))) }
    expect not plans_of(ann)[0].is_open_without_warning
    expect next_day(ann, cy) == SharedDay { date: day(3, 2), outing: :company }
  })
}

test "a plan takes its day even once its time has passed" with scenarios {
  play(() => {
    (ann, bo, _) = ann_and_friends()
    ann.send(playdate(bo, day(3, 1), at: TimeOfDay.of(10, 0, 0)))
    move_clock(3h)
    expect next_date(ann, bo) == day(3, 2)
  })
}

test "the next day may be the last of the twelve weeks, and no later" with scenarios {
  play(() => {
    (ann, bo, _) = ann_and_friends()
    bo.add_mark(busy(day(3, 1), day(5, 22)))
    expect next_date(ann, bo) == day(5, 23)
    _ = proposed(ann, bo, day(5, 23))
    expect next_date(ann, bo) is none and counts(ann) == ["cy 84", "bo 1"]
    move_clock(24h)
    expect next_date(ann, bo) == day(5, 24)
  })
}

test "my friends keep their next day while my counts are held back" with scenarios {
  play(() => {
    ((ann, bo, _), di) = (ann_and_friends(), parent("di", "K"))
    for date in day(3, 1).through(day(3, 12)) { ann.add_exception(away(date, date)) }
    expect counts(ann) == ["bo 72", "cy 72"]
    expect next_date(ann, bo) == day(3, 13) and next_date(ann, di) is none
  })
}
