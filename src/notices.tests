import calls { Seen }
import test_tabs
import server/scenarios { Checkpoint, checkpoint, move_clock, set_peer, wait }
import ../share/custody { day }
import ./cast { connect, member, newcomer, parent, signed_in }
import ./connections
import ./main { play }
import ./people { person, removal_of }
import ./plans { friends, proposed }

// The first line of each notice that they've been sent.
pub fn notices_to(name: Str, since: Checkpoint) -> List<Text> {
  wait(10s)
  mails = since.outgoing_calls("MAIL {name}@example.com").filter(sent => sent.contains(how_to_stop))
  mails.map(sent => Text(sent.body.lines()[0]))
}

test "leaders hear of a newcomer, who hears when they're admitted" with scenarios {
  play(() => {
    (since, _, admin) = (checkpoint(), newcomer("ann"), signed_in("admin"))
    admin.send(Server.people.admit(Seen.of(person(admin, "ann"))))
    expect notices_to("admin", since) == ["Someone is waiting to join your group."]
    expect notices_to("ann", since) == ["You've been admitted to the group."]
  })
}

test "each parent hears of the other's steps, but not of a past plan's end" with scenarios {
  play(() => {
    (since, (ann, bo)) = (checkpoint(), friends())
    bo.send(Server.plans.accept(proposed(ann, bo)))
    expect notices_to("ann", since)
      == ["You have a new connection.", "Your proposal has an answer."]
    expect notices_to("bo", since)
      == ["Someone would like to connect.", "Someone has proposed a plan."]

    bo.send(Server.plans.accept(proposed(ann, bo, day(3, 13))))
    wait(10s)
    move_clock(7 * 24h)
    later = checkpoint()
    ann.send(Server.connections.disconnect(bo.id))
    expect notices_to("bo", later) == ["One of your plans has been called off."]
    expect notices_to("ann", later).is_empty() and since.places_reached("The park").is_empty()
  })
}

test "an email says nothing but its news, and where to sign in" with scenarios {
  play(() => {
    (ann, bo) = friends()
    wait(10s)
    since = checkpoint()
    _ = proposed(ann, bo)
    wait(10s)
    expect since.outgoing_calls("MAIL bo@example.com").map(sent => Text(sent.body)) == [
      "Someone has proposed a plan.\n\nSign in to see more: https://app.example\n\n{how_to_stop}\n",
    ]
  })
}

test "a parent turns the emails off" with scenarios, test_tabs {
  play(() => {
    (ann, bo) = friends()
    bo.open_tab("/account").click("Email me about invitations and plans")
    wait(10s)
    since = checkpoint()
    _ = proposed(ann, bo)
    expect notices_to("bo", since).is_empty()
  })
}

test "inviting and withdrawing over and over doesn't fill someone's inbox" with scenarios {
  play(() => {
    (ann, mal, since) = (member("ann"), member("mal"), checkpoint())
    for _ in 0..40 {
      mal.send(Server.connections.invite(ann.id, ""))
      mal.send(Server.connections.withdraw(ann.id))
      wait(1s)
    }

    expect notices_to("ann", since).size == 5
  })
}

// A new kind of news fails this until the loop causes it too.
test "any news that keeps coming is mailed five times, and the rest in one email within the hour"
    with scenarios {
  play(() => {
    (ann, bo, admin, since) =
      (parent("ann", "K"), parent("bo", "K"), signed_in("admin"), checkpoint())
    for round in 0..9 {
      _ = newcomer("new{round}")
      connect(ann, bo)
      bo.send(Server.plans.accept(proposed(ann, bo)))
      ann.look_for(:company)
      ann.look_for(:both)
      ann.send(Server.connections.disconnect(bo.id))
      admin.send(removal_of(person(admin, "ann")))
      admin.send(Server.people.admit(Seen.of(person(admin, "ann"))))
      wait(1s)
    }

    for expected in [5, 6, 6] {
      sent = ["ann", "bo", "admin"].flat_map(name => notices_to(name, since))
      for news in News.all {
        expect (news, sent.count(line => line == "{news.sentence}.")) == (news, expected)
      }

      wait(1h)
    }
  })
}

// After three days the queue gives up on the first mail, which mustn't stand in for the second.
test "a relay that was down doesn't hold up the news that follows" with scenarios {
  (outage, expected) = each((5m, 2), (80h, 1))
  play(() => {
    (ann, bo) = friends()
    wait(10s)
    set_peer("smtp", :down)
    _ = proposed(ann, bo)
    wait(outage)
    set_peer("smtp", :ok)
    since = checkpoint()
    wait(11m)
    _ = proposed(ann, bo, day(3, 13))
    expect notices_to("bo", since).size == expected
  })
}
