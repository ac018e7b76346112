import calls { Edit, ExportCall }
import tasks
import test_tabs { css }
import server/scenarios { anonymous, checkpoint, wait }
import ./account { mailed_code }
import ./cast { address_of, member, newcomer, signed_in, TestParent }
import ./main { play }
import ./matches
import ./profiles
import ./reset

pub fn person(leader: TestParent, name: Str) -> Person {
  cast.listed(leader.client, address_of(name))
}

pub fn removal_of(listed: Person) -> ExportCall<()> {
  Person { id, role, standing, .. } = listed
  Server.people.turn_away(Seen.of(Membership { id, role, standing }))
}

test "a newcomer waits until a leader admits them" with scenarios {
  play(() => {
    (ann, bo, lea) = (newcomer("ann"), member("bo"), member("lea", :leader))
    admitting = Server.people.admit(Seen.of(person(lea, "ann")))
    expect ann.send(admitting) fails e and e.kind is :forbidden
    expect bo.send(admitting) fails e and e.kind is :forbidden
    expect ann.standing() is :waiting
    lea.send(admitting)
    expect ann.standing() is :admitted and bo.standing() is :admitted
  })
}

test "one leader doesn't admit someone whom another has just turned away" with scenarios {
  play(() => {
    (ann, admin, lea) = (newcomer("ann"), signed_in("admin"), member("lea", :leader))
    seen = Seen.of(person(lea, "ann"))
    admin.send(removal_of(seen.value))
    expect lea.send(Server.people.admit(seen)) fails e and e.code == "changed_elsewhere"
    expect ann.standing() is :turned_away
  })
}

test "one leader doesn't turn away someone whom another has just admitted" with scenarios {
  play(() => {
    (ann, admin, lea) = (newcomer("ann"), signed_in("admin"), member("lea", :leader))
    listed = person(lea, "ann")
    admin.send(Server.people.admit(Seen.of(listed)))
    expect lea.send(removal_of(listed)) fails e and e.code == "changed_elsewhere"
    expect ann.standing() is :admitted
  })
}

test "neither a new password nor a role gets a newcomer in" with scenarios {
  play(() => {
    (_, admin, since) = (newcomer("ann"), signed_in("admin"), checkpoint())
    anonymous().send(Server.reset.send_link("ann@example.com"))
    anonymous().send(Server.reset.set_password(mailed_code("ann", since), "a-password"))
    expect admin.send(Server.people.set_role(person(admin, "ann").id, :leader)) fails e
      and e.message == "Only a member of the group can be given a role."
    expect signed_in("ann").standing() is :waiting
  })
}

test "a leader can't give a role, or remove their equals or an admin" with scenarios {
  play(() => {
    (ann, _, cy) = (member("ann", :leader), member("bo", :leader), member("cy"))
    expect ann.send(Server.people.set_role(cy.id, :leader)) fails e and e.kind is :forbidden
    for name in ["ann", "bo", "admin"] {
      expect ann.send(removal_of(person(ann, name))) fails e and e.kind is :forbidden
    }
  })
}

test "an admin can remove another, even the first, but not themselves" with scenarios {
  play(() => {
    (ann, first) = (member("ann", :admin), signed_in("admin"))
    ann.send(removal_of(person(ann, "admin")))
    expect first.send(Server.people.list()) fails e and e.kind is :forbidden
    expect ann.send(removal_of(person(ann, "ann"))) fails e and e.kind is :forbidden
  })
}

test "two admins who remove each other at once leave one admin" with scenarios {
  play(() => {
    admins = [member("ann", :admin), signed_in("admin")]
    removals = [removal_of(person(admins[0], "admin")), removal_of(person(admins[1], "ann"))]
    statuses =
      simulate(only: [], () => tasks.map_index(2, i => admins[i].post_call(removals[i]).status()))
    expect statuses.count(status => status == 200) == 1 and statuses.all(status => status < 500)
    expect admins.count(admin => admin.send(Server.account.me()).is_admin) == 1
  })
}

// The access test can't try this, since a leader has no rows of their own to lose.
test "a leader who has been removed can't use the ids that they saw" with scenarios {
  play(() => {
    (lea, admin, _, _) = (member("lea", :leader), signed_in("admin"), newcomer("new"), member("bo"))
    admin.send(Server.people.invite("zoe", "zoe@example.com"))
    [herself, waiting, bo, zoe] =
      ["lea", "new", "bo", "zoe"].map(name => person(lea, name)) else never
    admin.send(removal_of(herself))
    attempts = [
      Server.people.admit(Seen.of(person(admin, "lea"))),
      Server.people.admit(Seen.of(waiting)),
      Server.people.set_role(herself.id, :leader),
      Server.people.invite("cy", "cy@example.com"),
      Server.people.withdraw(zoe.id),
      removal_of(bo),
    ]

    for call in attempts { expect lea.send(call) fails e and e.kind is :forbidden }
    expect lea.send(Server.matches.compare(bo.id)) fails e and e.kind is :forbidden
  })
}

test "someone who is invited stays unseen, and a withdrawn link doesn't work" with scenarios {
  play(() => {
    (admin, since) = (signed_in("admin"), checkpoint())
    admin.send(Server.people.invite("ann", "ann@example.com"))
    code = mailed_code("ann", since)
    expect admin.send(Server.matches.ranked()).is_empty()
    expect admin.send(Server.people.admit(Seen.of(person(admin, "ann")))) fails e
      and e.kind is :invalid
    admin.send(Server.people.withdraw(person(admin, "ann").id))
    expect anonymous().send(Server.reset.set_password(code, "a-password")) fails _
  })
}

// ## Through the page

test "a leader admits one newcomer, and turns another away" with scenarios, test_tabs {
  play(() => {
    (ann, bo, tab) = (newcomer("ann"), newcomer("bo"), signed_in("admin").open_tab("/group"))
    expect tab.texts(css(".newcomer h3")).sorted() == ["ann", "bo"]
    tab.click("Admit ann")
    expect tab.texts(css(".unanswered")) == ["1"] and ann.send(Server.account.me()).newcomers == 0
    tab.click("Turn bo away")
    tab.click("Turn away")
    expect tab.is_visible("Nobody is waiting to join.")
    expect ann.standing() is :admitted and bo.standing() is :turned_away
  })
}

test "an admin invites someone, makes them a leader, and removes them" with scenarios, test_tabs {
  play(() => {
    (tab, since) = (signed_in("admin").open_tab("/group"), checkpoint())
    tab.click("Invite a parent")
    tab.type("Their name", "ann")
    tab.type("Their email", "ann@example.com")
    tab.click("Send invitation")
    expect tab.texts(css("td .badge")) == ["In the group", "Invited"]
    anonymous().send(Server.reset.set_password(mailed_code("ann", since), "a-password"))

    ann = signed_in("ann")
    tab.reload()
    tab.click("Manage ann")
    tab.click("Change role to Leader")
    expect ann.send(Server.people.list()).size == 2 and tab.has_text(css("tbody"), "Leader")
    tab.click("Manage ann")
    tab.click("Remove from the group")
    tab.click("Remove")
    expect tab.texts(css("td .badge")) == ["In the group", "Not in the group"]
    expect ann.send(Server.people.list()) fails e and e.kind is :forbidden
  })
}

fn edit_profile(one: TestParent) {
  was = one.send(Server.profiles.mine())
  _ = one.send(Server.profiles.save(Edit.of(was, Profile { ..was, about: "Still here" })))
  wait(3s)  // for the leader's screen to follow
}

test "nobody can stop their removal by editing their profile while the leader confirms"
    with scenarios, test_tabs {
  play(() => {
    (mal, zed, tab) = (member("mal"), newcomer("zed"), signed_in("admin").open_tab("/group"))
    tab.click("Manage mal")
    tab.click("Remove from the group")
    edit_profile(mal)
    tab.click("Remove")
    expect mal.standing() is :turned_away

    tab.click("Turn zed away")
    edit_profile(zed)
    tab.click("Turn away")
    expect zed.standing() is :turned_away
  })
}
