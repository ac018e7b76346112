// Someone who was put out deletes their account, and comes back with the same address.
import calls { Seen }
import random
import test_tabs { BrowserTab, css }
import server/scenarios {
  anonymous, checkpoint, Checkpoint, count_files_containing, kill, start, wait,
}
import ./account { code_mailed_to }
import ./cast { member, newcomer, signed_in, TestParent }
import ./main { play }
import ./people { person, removal_of }
import ./reset
import ./state { Standing }

const warning = "This address was removed or turned away before."

fn put_out_and_delete(max: TestParent) {
  admin = signed_in("admin")
  admin.send(removal_of(person(admin, "max")))
  max.delete_account()
}

fn warnings(tab: BrowserTab) -> List<Text> {
  tab.reload()
  tab.texts(css(".newcomer .alert"))
}

test "leaders are told that an address was put out, and Admit asks, until it's admitted"
    with scenarios, test_tabs {
  was_a_member = each(true, false)
  play(() => {
    put_out_and_delete(if was_a_member { member("max") } else { newcomer("max") })
    kill()
    start([])
    (first, tab) = (newcomer("Matt", "MAX@EXAMPLE.COM"), signed_in("admin").open_tab("/group"))
    expect warnings(tab) == [warning]
    tab.click("Admit Matt")
    expect tab.has_text(css("dialog"), warning)
    tab.click("Cancel")
    expect first.standing() is :waiting

    first.delete_account()
    second = newcomer("Matt", "max@example.com")
    expect warnings(tab) == [warning]
    tab.click("Admit Matt")
    tab.click("Admit anyway")
    expect second.standing() is :admitted

    second.delete_account()
    third = newcomer("Matt", "max@example.com")
    expect warnings(tab).is_empty()
    tab.click("Admit Matt")
    expect third.standing() is :admitted
  })
}

test "Admit asks from the table too, if they've come back and been turned away again"
    with scenarios, test_tabs {
  play(() => {
    put_out_and_delete(newcomer("max"))
    (matt, admin) = (newcomer("Matt", "max@example.com"), signed_in("admin"))
    admin.send(removal_of(person(admin, "max")))
    tab = admin.open_tab("/group")
    tab.click("Manage Matt")
    tab.click("Admit")
    expect matt.standing() is :turned_away and tab.has_text(css("dialog"), warning)
    tab.click("Admit anyway")
    expect matt.standing() is :admitted
  })
}

test "everyone who leaves is told what's remembered, and it isn't their address"
    with scenarios, test_tabs {
  is_removed = each(true, false)
  play(() => {
    (max, admin) = (member("max"), signed_in("admin"))
    if is_removed { admin.send(removal_of(person(admin, "max"))) }
    (tab, since) = (max.open_tab("/account"), checkpoint())
    tab.click("Delete my account…")
    expect tab.has_text(css("dialog"), "If you've been removed or turned away, that's remembered")
    tab.type("Your password", "a-password")
    tab.click("Delete my account")
    tab.close()
    wait(24h)
    expect count_files_containing("max@example.com") == 0
    expect since.places_reached("max@example.com").is_empty()
  })
}

test "an admin whom the settings add with that address is admitted like anyone else"
    with scenarios, test_tabs {
  play(() => {
    put_out_and_delete(newcomer("max"))
    kill()
    start(["ADMIN_EMAIL=max@example.com"])
    admin = signed_in("admin")
    admin.send(Server.people.set_role(person(admin, "max").id, :member))
    signed_in("max").delete_account()
    _ = newcomer("max")
    expect warnings(admin.open_tab("/group")).is_empty()
  })
}

// ## Any history of one address

type Act = join | invite | withdraw | accept | admit | put_out | reset_password | delete | restart

// What can happen next to an address whose account has this standing, if it has one.
table acts_after(standing: Standing?) -> List<Act> {
  none               => [:join, :join, :invite, :restart]
  some(:invited)     => [:accept, :withdraw, :invite]
  some(:waiting)     => [:admit, :put_out, :reset_password, :delete, :delete]
  some(:admitted)    => [:put_out, :delete]
  some(:turned_away) => [:admit, :reset_password, :delete, :delete, :delete]
}

fn carry_out(act: Act, email: Str, invited_at: Checkpoint) {
  (admin, since) = (signed_in("admin"), checkpoint())
  match act {
    :join => _ = newcomer("max", email)
    :invite => admin.send(Server.people.invite("max", email))
    :withdraw => admin.send(Server.people.withdraw(person(admin, "max").id))
    :accept =>
      anonymous().send(Server.reset.set_password(code_mailed_to(email, invited_at), "a-password"))
    :admit => admin.send(Server.people.admit(Seen.of(person(admin, "max"))))
    :put_out => admin.send(removal_of(person(admin, "max")))
    :reset_password => {
      anonymous().send(Server.reset.send_link(email))
      anonymous().send(Server.reset.set_password(code_mailed_to(email, since), "a-password"))
    }
    :delete => signed_in("max").delete_account()
    :restart => {
      kill()
      start([])
    }
  }

  wait(1h)  // Codes are rationed.
}

test "a request has the warning just if the address was deleted while out, and hasn't got in since"
    with scenarios, test_tabs {
  set_time_limit(5m)
  var rng = random.new(each(0..8))
  play(() => {
    var standing: Standing? = none, is_remembered = false, invited_at = checkpoint(), email = ""
    for _ in 0..40 {
      acts = acts_after(standing)
      act = acts[rng.below(acts.size)]
      if act is :invite { invited_at = checkpoint() }
      if standing is none {
        email = if rng.chance(0.5) { "MAX@example.com" } else { "max@example.com" }
      }

      carry_out(act, email, invited_at)
      if act is :delete and standing is some(:turned_away) { is_remembered = true }
      if act is :admit | :accept { is_remembered = false }
      standing = match act {
        :join => some(Standing.waiting)
        :invite => some(:invited)
        :admit | :accept => some(:admitted)
        :put_out => some(:turned_away)
        :withdraw | :delete => none
        :reset_password | :restart => standing
      }

      if standing is some(:waiting) {
        tab = signed_in("admin").open_tab("/group")
        expect warnings(tab).size == if is_remembered { 1 } else { 0 }
        tab.close()
      }
    }
  })
}
