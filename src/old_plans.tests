import calls { Edit }
import server/scenarios {
  checkpoint, count_files_containing, kill, move_clock, start, stored_rows, wait,
}
import ../share/custody { day }
import ./cast { connect, parent, signed_in }
import ./main { play }
import ./plans { friends, plans_of, playdate, proposed }
import ./time_zone

test "old plans go though nobody signs in, and nobody is emailed" with scenarios {
  play(() => {
    (nia, ann) = (parent("nia", "K"), parent("ann", "K"))
    connect(nia, ann)
    ann.send(Server.plans.accept(proposed(nia, ann, day(3, 6))))
    ann.send(Server.plans.decline(proposed(nia, ann, day(3, 7))))
    ann.send(Server.plans.accept(proposed(nia, ann, day(3, 20))))
    wait(10s)
    since = checkpoint()
    wait(14 * 24h + 14h)  // until eleven at night on March 15
    expect stored_rows("plans").size == 1 and since.outgoing_calls("MAIL").is_empty()
    for one in [copy nia, copy ann] {
      expect plans_of(one).map(plan => (plan.meeting.day.date, plan.status))
        == [(day(3, 20), :accepted)]
    }
  })
}

// The scene starts at nine in the morning UTC, and this many hours later it's midnight there.
test "a plan of any status is kept through the seventh day after its own, in the group's zone"
    with scenarios {
  (zone, to_midnight) = each(("UTC", 15h), ("Pacific/Kiritimati", 1h), ("Pacific/Honolulu", 25h))
  play(() => {
    (ann, bo) = friends()
    _ = signed_in("admin").send(Server.time_zone.choose(Edit.of(some("UTC"), some(zone))))
    for answer in ["accept", "decline", "call off", "none"] {
      guest = parent(answer.replace(" ", "-"), "K")
      connect(ann, guest)
      id = proposed(ann, guest, day(3, 6))
      match answer {
        "accept" => guest.send(Server.plans.accept(id))
        "decline" => guest.send(Server.plans.decline(id))
        "call off" => guest.send(Server.plans.call_off(id))
        else => {}
      }
    }

    _ = proposed(ann, bo, day(3, 13))
    move_clock(12 * 24h + to_midnight - 30m)  // to half past eleven on March 13
    wait(10s)
    expect stored_rows("plans").size == 5
    move_clock(1h)
    wait(10s)
    expect stored_rows("plans").size == 1
  })
}

test "a plan that grew old while the server was down goes, and is off the disk a day later"
    with scenarios {
  play(() => {
    (ann, bo) = friends()
    ann.send(playdate(bo, day(3, 6), place: "Oak Park"))
    wait(2h)
    expect count_files_containing("Oak Park") > 0
    kill()
    move_clock(30 * 24h)
    start([])
    wait(10s)
    expect stored_rows("plans").is_empty()
    wait(24h)
    expect count_files_containing("Oak Park") == 0
  })
}
