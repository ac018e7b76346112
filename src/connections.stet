// Inviting, connecting and disconnecting. Each parent's stance toward another is a row of their
// own, and two parents are connected for just as long as both rows agree.
import calls
import server/backend { Now, Tx, User }
import ../share/profile { Note }
import ./access { Viewer }
import ./blocks { Blocked }
import ./facts
import ./notices
import ./parting { part }
import ./state { BlockKey, State, Tie }

// If the other parent has invited the user meanwhile, both have agreed, and they're connected.
export mutation invite(user: User, edit db: State, edit tx: Tx, id: Text, note: Note) {
  claim if succeeds {
    facts.says(db, user.id, :agrees, id) and db.ties.differs_only_at(old db.ties, (user.id, id))
  }

  claim if facts.is_waiting_to_see(old db, user.id, id, tx.now) { fails }
  claim if succeeds { facts.block(db, id, user.id) is none }
  claim every key: BlockKey {
    is_ours = (key.0 == user.id and db.addresses.row(id) == key.1)
      or (key.0 == id and db.addresses.row(user.id) == key.1)
    is_ours or db.blocks.row(key) == (old db).blocks.row(key)
  }

  me = access.viewer(db, user, tx.now)
  match access.relation(db, me, id) {
    :strangers => notices.tell(edit tx, id, :invited)
    :invited_me => notices.tell(edit tx, id, :connected)
    :invited_by_me => fail calls.invalid("You've already invited them.")
    :connected => fail calls.invalid("You're already connected.")
    :declined_me => fail calls.forbidden("They'd rather not connect for now.")
  }

  db.ties.put((me.id, id), Tie { stance: :agrees, note })

  // This ends their wait, if they've just unblocked the user. The user's own is already over.
  db.blocks.remove(db.block_key(id, me.id))
  db.blocks.remove(db.block_key(me.id, id))
}

export mutation accept(user: User, edit db: State, edit tx: Tx, id: Text) {
  claim if succeeds {
    facts.have_both_agreed(db, user.id, id) and db.ties.differs_only_at(old db.ties, (user.id, id))
  }

  claim identical(db.blocks, old db.blocks)

  me = access.viewer(db, user, tx.now)
  check_invited_by(db, me, id)
  db.ties.put((me.id, id), Tie { stance: :agrees })
  notices.tell(edit tx, id, :connected)
}

export mutation decline(user: User, edit db: State, edit tx: Tx, id: Text) {
  claim if succeeds { facts.says(db, user.id, :declines, id) }
  claim keeps_other_ties(old db, db, user.id, id) and identical(db.blocks, old db.blocks)

  me = access.viewer(db, user, tx.now)
  check_invited_by(db, me, id)
  part(edit db, edit tx, me.id, id)
  db.ties.put((me.id, id), Tie { stance: :declines })
}

fn check_invited_by(db: State, me: Viewer, id: Str) {
  match access.relation(db, me, id) {
    :invited_me => {}
    :connected => fail calls.invalid("You're already connected.")
    else =>
      fail calls.invalid("There's no invitation from them to answer. It may have been withdrawn.")
  }
}

export mutation withdraw(user: User, edit db: State, edit tx: Tx, id: Text) {
  claim if succeeds { not facts.says(db, user.id, :agrees, id) }
  claim keeps_other_ties(old db, db, user.id, id) and identical(db.blocks, old db.blocks)

  me = access.viewer(db, user, tx.now)
  match access.relation(db, me, id) {
    :invited_by_me => db.ties.remove((me.id, id))
    :connected => fail calls.invalid("They've already accepted. You can disconnect instead.")
    else => fail calls.invalid("That invitation is no longer open.")
  }
}

// This counts as a "no", so only the user can start the connection again.
export mutation disconnect(user: User, edit db: State, edit tx: Tx, id: Text) {
  claim if facts.is_valid(old db) { succeeds == facts.have_both_agreed(old db, user.id, id) }
  claim if succeeds { facts.says(db, user.id, :declines, id) }
  claim keeps_other_ties(old db, db, user.id, id) and identical(db.blocks, old db.blocks)

  me = access.viewer(db, user, tx.now)
  if access.relation(db, me, id) is not :connected { fail calls.invalid("You aren't connected.") }
  part(edit db, edit tx, me.id, id)
  db.ties.put((me.id, id), Tie { stance: :declines })
}

// The store's rules let any call of mine change what I've said about anyone.
spec fn keeps_other_ties(before: State, after: State, one: Str, other: Str) -> Bool {
  every pair: (Text, Text) {
    is_theirs = (pair.0 == one and pair.1 == other) or (pair.0 == other and pair.1 == one)
    is_theirs or after.ties.row(pair) == before.ties.row(pair)
  }
}

export query unanswered(user: User, db: State, now: Now) -> Int {
  if access.own_row(db, user).standing is not :admitted { return 0 }
  me = access.viewer(db, user, now)
  access.fellow_members(db, me).count(id => access.relation(db, me, id) is :invited_me)
}

// ## Blocks

// A call's address comes from the file that exports it, and a page that was loaded before a deploy
// still looks for these three here. blocks.stet does the work.

export mutation block(user: User, edit db: State, edit tx: Tx, id: Text) {
  claim succeeds == blocks.may_block(old db, user.id, id, (old tx).now)
  claim if succeeds { blocks.saves_a_block(old db, db, user.id, id, (old tx).now) }
  claim blocks.blocks_nobody_else(old db, db, user.id, id)
  claim keeps_other_ties(old db, db, user.id, id)

  blocks.make(user, edit db, edit tx, id)
}

export mutation unblock(user: User, edit db: State, edit tx: Tx, id: Text) {
  claim blocks.starts_the_wait(old db, db, user.id, id, tx.now)
  claim identical(db.ties, old db.ties)  // It neither invites them nor takes back a "no".

  blocks.lift(user, edit db, edit tx, id)
}

export query blocked(user: User, db: State, now: Now) -> List<Blocked> {
  claim succeeds and blocks.is_my_list(db, user.id, now, result)

  blocks.list(user, db, now)
}
