// Someone who was put out deletes their account, and comes back with the same address.
import calls { Seen }
import test_tabs { BrowserTab, css }
import server/scenarios { checkpoint, count_files_containing, kill, start, TestClient, wait }
import ./account { joined, signed_in }
import ./cast { ask_to_join, member, newest }
import ./leaving
import ./main { play }
import ./people { person, removal_of }
import ./state { Standing }

const warning = "This address was removed or turned away before."

fn delete_account(me: TestClient) { me.send(Server.leaving.delete_account("a-password")) }

fn standing_of(me: TestClient) -> Standing { me.send(Server.account.me()).standing }

fn put_out_and_delete(max: TestClient) {
  admin = signed_in("admin")
  admin.send(removal_of(person(admin, "max")))
  delete_account(max)
}

fn warnings(tab: BrowserTab) -> List<Text> {
  tab.reload()
  tab.texts(css(".newcomer .alert"))
}

test "leaders are told that an address was put out, and Admit asks, until it's admitted"
    with scenarios, test_tabs {
  was_a_member = each(true, false)
  play(() => {
    put_out_and_delete(if was_a_member { member("max").client } else { joined("max") })
    kill()
    start([])
    (first, tab) = (ask_to_join("Matt", "MAX@EXAMPLE.COM"), signed_in("admin").open_tab("/group"))
    expect warnings(tab) == [warning]
    tab.click("Admit Matt")
    expect tab.has_text(css("dialog"), warning)
    tab.click("Cancel")
    expect standing_of(first) is :waiting

    delete_account(first)
    second = ask_to_join("Matt", "max@example.com")
    expect warnings(tab) == [warning]
    tab.click("Admit Matt")
    tab.click("Admit anyway")
    expect standing_of(second) is :admitted

    delete_account(second)
    third = ask_to_join("Matt", "max@example.com")
    expect warnings(tab).is_empty()
    tab.click("Admit Matt")
    expect standing_of(third) is :admitted
  })
}

test "Admit asks from the table too, if they've come back and been turned away again"
    with scenarios, test_tabs {
  play(() => {
    put_out_and_delete(joined("max"))
    (matt, admin) = (ask_to_join("Matt", "max@example.com"), signed_in("admin"))
    admin.send(removal_of(newest(admin)))
    tab = admin.open_tab("/group")
    tab.click("Manage Matt")
    tab.click("Admit")
    expect standing_of(matt) is :turned_away and tab.has_text(css("dialog"), warning)
    tab.click("Admit anyway")
    expect standing_of(matt) is :admitted
  })
}

test "everyone who leaves is told what's remembered, and it isn't their address"
    with scenarios, test_tabs {
  is_removed = each(true, false)
  play(() => {
    (max, admin) = (member("max"), signed_in("admin"))
    if is_removed { admin.send(removal_of(person(admin, "max"))) }
    (tab, since) = (max.open_tab("/account"), checkpoint())
    tab.click("Delete my account…")
    expect tab.has_text(css("dialog"), "If you've been removed or turned away, that's remembered")
    tab.type("Your password", "a-password")
    tab.click("Delete my account")
    tab.close()
    wait(24h)
    expect count_files_containing("max@example.com") == 0
    expect since.places_reached("max@example.com").is_empty()
  })
}
