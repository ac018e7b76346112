// Deleting one's own account.
import calls
import server/backend { After, Password, Request, Tx, User }
import server/members
import ./blocks
import ./parting
import ./plans
import ./roles { Role }
import ./state { BlockKey, database, State }

export mutation delete_account(
  request: Request,
  user: User,
  password: Password,
) -> After<Departure, ()> {
  backend.confirm_password(request, user, password, database)
  After(Departure {})
}

data Departure {}

Departure is backend.Change {
  // Plans stay, called off, so that the other parent can see not to turn up.
  fn save(self, user: User, edit db: State, edit tx: Tx) {
    claim if succeeds {
      db.parents.row(user.id) is none
        and db.addresses.row(user.id) is none
        and db.calendars.row(user.id) is none
        and every pair: (Text, Text) {
          if pair.0 == user.id or pair.1 == user.id { db.ties.row(pair) is none }
        }
    }

    claim if succeeds {
      every key: BlockKey {
        db.blocks.row(key) == (if key.0 == user.id { none } else { (old db).blocks.row(key) })
      }
    }

    claim if succeeds {
      every id: Text {
        if db.plans.row(id) is some(plan) {
          (plan.host_id != user.id or plan.host_name is none)
            and (plan.guest_id != user.id or plan.guest_name is none)
        }
      }
    }

    if tx.role >= Role.admin.rank() {
      fail calls.forbidden("The group needs an admin. Ask another admin to change your role first.")
    }

    parting.part_from_everyone(edit db, edit tx, user.id, :deletion)
    blocks.forget(edit db, user.id)
    plans.forget_name(edit db, user.id)
    db.calendars.remove(user.id)
    db.remove_parent(user.id)
    members.remove_account(edit tx, user.id, members.as_self(), database)
  }
}
