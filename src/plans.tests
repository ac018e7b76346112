import calls { ExportCall }
import tasks
import server/scenarios { checkpoint, move_clock }
import ../share/custody { away, day }
import ./cast { connect, nia_cy_and_max, parent, refusal, signed_in, TestParent }
import ./main { play }
import ./notices { notices_to }
import ./people { person, removal_of }
import ./connections

// Ann and Bo are connected. They share every Saturday with children, and every weekday without.
pub fn friends() -> (TestParent, TestParent) {
  (ann, bo) = (parent("ann", "-----KK"), parent("bo", "-----K-"))
  connect(ann, bo)
  (ann, bo)
}

pub fn playdate(
  guest: TestParent,
  date: Date,
  at: TimeOfDay? = none,
  place: Line = "The park",
) -> ExportCall<()> {
  Server.plans.propose(guest.id, SharedDay { date, outing: :playdate }, at, place, "")
}

pub fn plans_of(one: TestParent) -> List<ShownPlan> { one.send(Server.plans.upcoming()) }

fn statuses(one: TestParent) -> List<PlanStatus> { plans_of(one).map(plan => plan.status) }

// Returns the new plan's id.
pub fn proposed(host: TestParent, guest: TestParent, date: Date = day(3, 6)) -> Text {
  host.send(playdate(guest, date))
  found = plans_of(guest).first_where(plan => plan.meeting.day.date == date)
  found?.id else panic("the guest can't see it")
}

test "only the parent who was asked can answer, and only once" with scenarios {
  play(() => {
    ((ann, bo), admin) = (friends(), signed_in("admin"))
    id = proposed(ann, bo)
    expect ann.send(Server.plans.accept(id)) fails e and e.kind is :forbidden
    for call in [Server.plans.accept(id), Server.plans.decline(id), Server.plans.call_off(id)] {
      expect admin.send(call) fails e and e.kind is :not_found
    }

    bo.send(Server.plans.accept(id))
    expect refusal(() => bo.send(Server.plans.decline(id))) == "You've already answered."
    expect statuses(ann) == [:accepted] and admin.send(Server.plans.upcoming()).is_empty()
  })
}

test "proposing to someone who hasn't agreed tells nothing about their days" with scenarios {
  play(() => {
    (ann, bo) = (parent("ann", "K"), parent("bo", "K-"))
    ann.send(Server.connections.invite(bo.id, ""))
    for date in [day(3, 2), day(3, 3)] {
      expect refusal(() => ann.send(playdate(bo, date)))
        == "You can propose a date once you've both agreed to connect."
    }
  })
}

test "a proposal has to be for a shared day of that kind, in the next twelve weeks" with scenarios {
  play(() => {
    (ann, bo) = friends()
    for date in [day(3, 7), day(3, 8), day(5, 29)] {
      expect refusal(() => ann.send(playdate(bo, date)))
        .starts_with("That isn't one of your shared days for a playdate.")
    }

    ann.send(playdate(bo, day(5, 22)))
    move_clock(5 * 24h)  // It's now just after nine on Saturday, March 6.
    expect refusal(() => ann.send(playdate(bo, day(3, 6), TimeOfDay.of(8, 0, 0))))
      == "That time has already passed."
    ann.send(playdate(bo, day(3, 6), TimeOfDay.of(10, 0, 0)))
  })
}

test "a proposal can't be accepted once it's called off, has stopped suiting or has passed"
    with scenarios {
  play(() => {
    (ann, bo) = friends()
    (missed, swapped, dropped) =
      (proposed(ann, bo), proposed(ann, bo, day(3, 13)), proposed(ann, bo, day(3, 20)))
    ann.add_exception(away(day(3, 13), day(3, 13)))
    ann.send(Server.plans.call_off(dropped))
    move_clock(6 * 24h)
    expect refusal(() => bo.send(Server.plans.accept(missed))) == "That time has already passed."
    expect refusal(() => bo.send(Server.plans.accept(swapped))).ends_with("may have changed.")
    expect refusal(() => bo.send(Server.plans.accept(dropped))) == "That plan has been called off."
    expect statuses(bo) == [:proposed, :called_off]
  })
}

test "two parents who propose the same day at once get one plan" with scenarios {
  play(() => {
    simulate(only: [], () => {
      (ann, bo) = friends()
      both = [copy ann, copy bo]
      replies = tasks.map_index(2, i => both[i].post_call(playdate(both[1 - i], day(3, 6))))
      expect replies.count(reply => reply.status() == 200) == 1 and statuses(ann) == [:proposed]
    })
  })
}

test "a proposal or an acceptance that races a parting leaves no plan open" with scenarios {
  is_removal = each(false, true)
  play(() => {
    ((ann, bo), admin) = (friends(), signed_in("admin"))
    (id, removal) = (proposed(ann, bo), removal_of(person(admin, "ann")))
    statuses_sent = simulate(only: [], () => tasks.map_index(3, i => match i {
      0 => bo.post_call(Server.plans.accept(id)).status()
      1 => bo.post_call(playdate(ann, day(3, 13))).status()
      _ if is_removal => admin.post_call(removal).status()
      else => ann.post_call(Server.connections.block(bo.id)).status()
    }))

    expect statuses_sent[2] == 200 and statuses_sent.all(status => status < 500)
    plan_count = if statuses_sent[1] == 200 { 2 } else { 1 }
    expect statuses(bo) == List.filled(plan_count, PlanStatus.called_off)
  })
}

test "a day that was declined can be proposed again" with scenarios {
  play(() => {
    (ann, bo) = friends()
    bo.send(Server.plans.decline(proposed(ann, bo)))
    bo.send(playdate(ann, day(3, 6)))
    expect statuses(ann) == [:proposed]
  })
}

test "calling off a plan that's already closed changes nothing, and emails nobody" with scenarios {
  play(() => {
    (nia, _, max) = nia_cy_and_max()
    (saturday, sunday) = (proposed(nia, max, day(3, 6)), proposed(nia, max, day(3, 7)))
    max.send(Server.plans.decline(sunday))
    since = checkpoint()
    for id in [copy saturday, saturday, sunday] {
      nia.send(Server.plans.call_off(id))
      expect notices_to("max", since).count(line => line.contains("called off")) == 1
    }

    expect statuses(nia) == [:called_off, :declined]
  })
}

test "parting calls off the plans with that parent, and no others" with scenarios {
  way = each("disconnect", "block", "removal")
  play(() => {
    ((ann, bo), cy, admin) = (friends(), parent("cy", "K"), signed_in("admin"))
    connect(ann, cy)
    bo.send(Server.plans.accept(proposed(ann, bo)))
    _ = proposed(ann, cy, day(3, 7))
    match way {
      "disconnect" => ann.send(Server.connections.disconnect(bo.id))
      "block" => ann.send(Server.connections.block(bo.id))
      else => admin.send(removal_of(person(admin, "bo")))
    }

    expect statuses(ann) == if way == "block" { [:proposed] } else { [:called_off, :proposed] }
    expect statuses(bo) == [:called_off]
  })
}

test "a proposal is saved once, even if the server crashes or its disk fails" with scenarios {
  play(() => {
    (ann, bo) = friends()
    same_call = ann.client.with_header("idempotency-key", "first-proposal")
    _ = simulate(() => same_call.post_call(playdate(bo, day(3, 6))))
    same_call.send(playdate(bo, day(3, 6)))
    expect statuses(bo) == [:proposed]
  })
}
