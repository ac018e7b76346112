// Someone who was put out deletes their account, and comes back with the same address.
import calls { Seen }
import random
import test_tabs { BrowserTab, css }
import server/scenarios {
  anonymous, checkpoint, Checkpoint, count_files_containing, kill, start, TestClient, wait,
}
import ./account { code_mailed_to, joined, signed_in }
import ./cast { ask_to_join, member, newest }
import ./leaving
import ./main { play }
import ./people { person, removal_of }
import ./reset
import ./state { Standing }

const warning = "This address was removed or turned away before."

fn delete_account(me: TestClient) { me.send(Server.leaving.delete_account("a-password")) }

fn standing_of(me: TestClient) -> Standing { me.send(Server.account.me()).standing }

fn put_out_and_delete(max: TestClient) {
  admin = signed_in("admin")
  admin.send(removal_of(person(admin, "max")))
  delete_account(max)
}

fn warnings(tab: BrowserTab) -> List<Text> {
  tab.reload()
  tab.texts(css(".newcomer .alert"))
}

test "leaders are told that an address was put out, and Admit asks, until it's admitted"
    with scenarios, test_tabs {
  was_a_member = each(true, false)
  play(() => {
    put_out_and_delete(if was_a_member { member("max").client } else { joined("max") })
    kill()
    start([])
    (first, tab) = (ask_to_join("Matt", "MAX@EXAMPLE.COM"), signed_in("admin").open_tab("/group"))
    expect warnings(tab) == [warning]
    tab.click("Admit Matt")
    expect tab.has_text(css("dialog"), warning)
    tab.click("Cancel")
    expect standing_of(first) is :waiting

    delete_account(first)
    second = ask_to_join("Matt", "max@example.com")
    expect warnings(tab) == [warning]
    tab.click("Admit Matt")
    tab.click("Admit anyway")
    expect standing_of(second) is :admitted

    delete_account(second)
    third = ask_to_join("Matt", "max@example.com")
    expect warnings(tab).is_empty()
    tab.click("Admit Matt")
    expect standing_of(third) is :admitted
  })
}

test "Admit asks from the table too, if they've come back and been turned away again"
    with scenarios, test_tabs {
  play(() => {
    put_out_and_delete(joined("max"))
    (matt, admin) = (ask_to_join("Matt", "max@example.com"), signed_in("admin"))
    admin.send(removal_of(newest(admin)))
    tab = admin.open_tab("/group")
    tab.click("Manage Matt")
    tab.click("Admit")
    expect standing_of(matt) is :turned_away and tab.has_text(css("dialog"), warning)
    tab.click("Admit anyway")
    expect standing_of(matt) is :admitted
  })
}

test "everyone who leaves is told what's remembered, and it isn't their address"
    with scenarios, test_tabs {
  is_removed = each(true, false)
  play(() => {
    (max, admin) = (member("max"), signed_in("admin"))
    if is_removed { admin.send(removal_of(person(admin, "max"))) }
    (tab, since) = (max.open_tab("/account"), checkpoint())
    tab.click("Delete my account…")
    expect tab.has_text(css("dialog"), "If you've been removed or turned away, that's remembered")
    tab.type("Your password", "a-password")
    tab.click("Delete my account")
    tab.close()
    wait(24h)
    expect count_files_containing("max@example.com") == 0
    expect since.places_reached("max@example.com").is_empty()
  })
}

test "an admin whom the settings add with that address is admitted like anyone else"
    with scenarios, test_tabs {
  play(() => {
    put_out_and_delete(joined("max"))
    kill()
    start(["ADMIN_EMAIL=max@example.com"])
    admin = signed_in("admin")
    admin.send(Server.people.set_role(person(admin, "max").id, :member))
    delete_account(signed_in("max"))
    _ = joined("max")
    expect warnings(admin.open_tab("/group")).is_empty()
  })
}

// ## Any history of one address

type Act = join | invite | withdraw | accept | admit | put_out | reset_password | delete | restart

// What can happen next to an address whose account has this standing, if it has one.
table acts_after(standing: Standing?) -> List<Act> {
  none               => [:join, :join, :invite, :restart]
  some(:invited)     => [:accept, :withdraw, :invite]
  some(:waiting)     => [:admit, :put_out, :reset_password, :delete, :delete]
  some(:admitted)    => [:put_out, :delete]
  some(:turned_away) => [:admit, :reset_password, :delete, :delete, :delete]
}

fn carry_out(act: Act, email: Str, invited_at: Checkpoint) {
  (admin, since) = (signed_in("admin"), checkpoint())
  match act {
    :join => _ = ask_to_join("max", email)
    :invite => admin.send(Server.people.invite("max", email))
    :withdraw => admin.send(Server.people.withdraw(newest(admin).id))
    :accept =>
      anonymous().send(Server.reset.set_password(code_mailed_to(email, invited_at), "a-password"))
    :admit => admin.send(Server.people.admit(Seen.of(newest(admin))))
    :put_out => admin.send(removal_of(newest(admin)))
    :reset_password => {
      anonymous().send(Server.reset.send_link(email))
      anonymous().send(Server.reset.set_password(code_mailed_to(email, since), "a-password"))
    }
    :delete => delete_account(signed_in("max"))
    :restart => {
      kill()
      start([])
    }
  }

  wait(1h)  // Codes are rationed.
}

test "a request has the warning just if the address was deleted while out, and hasn't got in since"
    with scenarios, test_tabs {
  set_time_limit(5m)
  var rng = random.new(each(0..8))
  play(() => {
    var standing: Standing? = none, is_remembered = false, invited_at = checkpoint(), email = ""
    for _ in 0..40 {
      acts = acts_after(standing)
      act = acts[rng.below(acts.size)]
      if act is :invite { invited_at = checkpoint() }
      if standing is none {
        email = if rng.chance(0.5) { "MAX@example.com" } else { "max@example.com" }
      }

      carry_out(act, email, invited_at)
      if act is :delete and standing is some(:turned_away) { is_remembered = true }
      if act is :admit | :accept { is_remembered = false }
      standing = match act {
        :join => some(Standing.waiting)
        :invite => some(:invited)
        :admit | :accept => some(:admitted)
        :put_out => some(:turned_away)
        :withdraw | :delete => none
        :reset_password | :restart => standing
      }

      if standing is some(:waiting) {
        tab = signed_in("admin").open_tab("/group")
        expect warnings(tab).size == if is_remembered { 1 } else { 0 }
        tab.close()
      }
    }
  })
}
