import test_tabs { open_tab }
import server/scenarios
import ./account { join_by_form }
import ./cast { newcomer }
import ./main { play }

test "a parent fills in their profile, but can't leave out their name" with scenarios, test_tabs {
  play(() => {
    ann = newcomer("ann")
    tab = ann.open_tab("/profile")
    tab.type("Name", " ")
    tab.type("Area", "Northside")
    tab.click("Playdates")
    tab.click("Save profile")
    expect tab.is_visible("Enter a name of up to 60 characters.")

    tab.type("Name", "Ann B")
    tab.click("Save profile")
    expect ann.send(Server.profiles.mine())
      == Profile { name: "Ann B", seeking: :playdates, area: "Northside" }
  })
}

test "a save from an old screen doesn't undo a newer one" with scenarios {
  play(() => {
    (ann, first) = (newcomer("ann"), Profile { name: "ann" })
    _ = ann.send(Server.profiles.save(Edit.of(first, Profile { name: "Ann B" })))
    expect ann.send(Server.profiles.save(Edit.of(first, Profile { name: "Annie" }))) fails e
      and e.code == "changed_elsewhere"
  })
}

// The access test can't try this, since it takes a name for an id.
test "sending someone else's profile as the old one changes neither" with scenarios {
  play(() => {
    (ann, mal, anns) = (newcomer("ann"), newcomer("mal"), Profile { name: "ann" })
    expect mal.send(Server.profiles.save(Edit.of(anns, Profile { name: "Annie" }))) fails e
      and e.code == "changed_elsewhere"
    expect ann.send(Server.profiles.mine()) == anns
    expect mal.send(Server.profiles.mine()) == Profile { name: "mal" }
  })
}

test "signing out clears every tab" with scenarios, test_tabs {
  play(() => {
    tab = open_tab("/profile")
    join_by_form(tab, "ann")
    expect tab.value("Name") == "ann"
    other = open_tab("/profile")
    other.click("Your account")
    other.click("Sign out")
    expect tab.is_visible("Sign in") and not tab.is_visible("Save profile")
  })
}
