import calls { Seen }
import tasks
import test_tabs
import server/scenarios { stored_rows, wait }
import ../share/custody { repeating }
import ./calendars
import ./cast { member, parent, signed_in }
import ./connections
import ./main { play }
import ./plans { friends, proposed }

test "a parent deletes their account, and their friend sees the plan called off"
    with scenarios, test_tabs {
  play(() => {
    ((ann, bo), cy) = (friends(), parent("cy", "K"))
    bo.send(Server.plans.accept(proposed(ann, bo)))
    cy.send(Server.connections.block(ann.id))
    cy.send(Server.connections.block(bo.id))

    tab = ann.open_tab("/account")
    tab.click("Delete my account…")
    tab.type("Your password", "a-wrong-one")
    tab.click("Delete my account")
    expect stored_rows("calendars").size == 3
    tab.type("Your password", "a-password")
    tab.click("Delete my account")
    expect tab.is_visible("Sign in") and not tab.is_visible("Your session has ended.")
    expect stored_rows("calendars").size == 2 and stored_rows("ties").is_empty()
    expect stored_rows("blocks").size == 2

    left_behind = bo.open_tab("/plans")
    expect left_behind.is_visible("Playdate with a former member")
      and left_behind.is_visible("Called off")
  })
}

test "an admin can't delete their own account" with scenarios {
  play(() => {
    expect signed_in("admin").delete_account() fails e
      and e.message.starts_with("The group needs an admin.")
  })
}

test "a save that races the deletion leaves no calendar behind" with scenarios {
  delay = each(0ms, 1ms, 2ms, 3ms, 4ms, 5ms, 6ms, 8ms)
  play(() => {
    ann = member("ann")
    statuses = simulate(only: [], () => tasks.map_index(2, i => {
      if i == 0 {
        return ann.post_call(Server.leaving.delete_account("a-password")).status()
      }

      wait(delay)
      ann.post_call(Server.calendars.set_pattern(Seen.of(none), repeating("K"))).status()
    }))

    expect statuses[0] == 200 and statuses[1] < 500 and stored_rows("calendars").is_empty()
  })
}
