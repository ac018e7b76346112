// The tests behind `State.invariants`. Each says whether something that was true of all the rows
// `before` is still true `after`. One that links two tables can be broken from either side, so it
// looks at the changes to both. Only a removal, a parting or a block makes it walk a whole table.
import ./address_hash { AddressHash }
import ./facts
import ./state { State }

pub fn only_members_connect(before: State, after: State) -> Bool {
  claim if are_of_one_change(before, after) and facts.only_members_agree(before) {
    result == facts.only_members_agree(after)
  }

  only_members_agree = after.ties.all_changes(before.ties, (pair, _, new_row) => {
    (from, to) = pair
    new_row?.stance is not some(:agrees)
      or (from != to and after.is_member(from) and after.is_member(to))
  })

  nobody_left =
    after.parents.all_changes(before.parents, (id, _, _) => not has_left(before, after, id))
  only_members_agree and (nobody_left or leavers_have_no_agreements(before, after))
}

fn has_left(before: State, after: State, id: Str) -> Bool {
  before.is_member(id) and not after.is_member(id)
}

fn leavers_have_no_agreements(before: State, after: State) -> Bool {
  claim result == (every pair: (Text, Text) {
    if facts.says(after, pair.0, :agrees, pair.1) {
      not has_left(before, after, pair.0) and not has_left(before, after, pair.1)
    }
  })

  after.ties.all().keys().all(pair => {
    after.ties.get(pair)?.stance is not some(:agrees)
      or not (has_left(before, after, pair.0) or has_left(before, after, pair.1))
  })
}

// Otherwise whoever said no could later connect by an agreement that was given before it.
pub fn a_no_ends_an_invitation(before: State, after: State) -> Bool {
  claim if are_of_one_change(before, after) and facts.no_agreement_meets_a_no(before) {
    result == facts.no_agreement_meets_a_no(after)
  }

  after.ties.all_changes(before.ties, (pair, _, new_row) => {
    (from, to) = pair
    (some(mine), some(theirs)) = (new_row?.stance, after.stance(to, from)) else return true
    (mine is :agrees) == (theirs is :agrees)
  })
}

// A block that has been lifted counts too, so an invitation has to clear it away.
pub fn a_block_ends_an_invitation(before: State, after: State) -> Bool {
  claim if result
      and are_of_one_change(before, after)
      and facts.only_members_agree(before)
      and facts.no_agreement_meets_a_block(before) {
    facts.no_agreement_meets_a_block(after)
  }

  ties_are_clear = after.ties.all_changes(before.ties, (pair, _, _) => {
    (from, to) = pair
    before.stance(to, from) is some(:agrees) or is_clear_of_blocks(after, from, to)
  })

  nobody_blocked = after.blocks.all_changes(before.blocks, (_, old_row, _) => old_row is not none)
  blocks_are_clear = nobody_blocked or new_blocks_meet_no_agreement(before, after)

  // A newcomer has no agreements yet. A member only gains an address at the upgrade.
  addresses_are_clear = after.addresses.all_changes(before.addresses, (id, _, new_row) => {
    new_row is none or not before.is_member(id) or after.blocks.size() == 0
  })

  // These spell out what two of the tests show of every row, changed or not.
  spec is_one_change = are_of_one_change(before, after)
  prove if is_one_change and ties_are_clear {
    every pair: (Text, Text) {
      (from, to) = pair
      facts.says(before, from, :agrees, to)
        or facts.says(before, to, :agrees, from)
        or is_clear_of_blocks(after, from, to)
    }
  }

  prove if is_one_change and addresses_are_clear {
    every pair: (Text, Text) {
      (from, to) = pair
      if facts.is_admitted(before, to) and facts.block(after, from, to) is not none {
        after.addresses.row(to) == before.addresses.row(to)
      }
    }
  }

  ties_are_clear and blocks_are_clear and addresses_are_clear
}

fn new_blocks_meet_no_agreement(before: State, after: State) -> Bool {
  claim result == (every pair: (Text, Text) {
    (from, to) = pair
    if after.addresses.row(to) is some(address)
        and before.blocks.row((from, address)) is none
        and after.blocks.row((from, address)) is not none {
      not facts.says(after, from, :agrees, to) and not facts.says(after, to, :agrees, from)
    }
  })

  after.blocks.all()
    .keys()
    .all(key => before.blocks.has(key) or is_clear_of_agreements(after, key.0, key.1))
}

pub fn is_clear_of_agreements(db: State, from: Str, address: AddressHash) -> Bool {
  claim result == (every to: Text {
    if db.addresses.row(to) == address {
      not facts.says(db, from, :agrees, to) and not facts.says(db, to, :agrees, from)
    }
  })

  (to, _) = db.addresses.find(it => it.hash, address) else return true
  db.stance(from, to) is not some(:agrees) and db.stance(to, from) is not some(:agrees)
}

fn is_clear_of_blocks(db: State, from: Str, to: Str) -> Bool {
  db.stance(from, to) is not some(:agrees)
    or (db.block(from, to) is none and db.block(to, from) is none)
}

pub fn plans_need_a_connection(before: State, after: State) -> Bool {
  claim if are_of_one_change(before, after) and facts.open_plans_are_between_friends(before) {
    result == facts.open_plans_are_between_friends(after)
  }

  only_friends_plan = after.plans.all_changes(before.plans, (_, old_row, new_row) => {
    plan = new_row else return true
    was_the_same = old_row is some(was)
      and was.status == plan.status
      and was.host_id == plan.host_id
      and was.guest_id == plan.guest_id
    was_the_same
      or plan.status is :declined | :called_off
      or after.are_connected(plan.host_id, plan.guest_id)
  })

  nobody_parted = after.ties.all_changes(
    before.ties,
    (pair, _, _) => not have_parted(before, after, pair.0, pair.1),
  )
  only_friends_plan and (nobody_parted or partings_leave_no_open_plan(before, after))
}

fn have_parted(before: State, after: State, one: Str, other: Str) -> Bool {
  before.are_connected(one, other) and not after.are_connected(one, other)
}

fn partings_leave_no_open_plan(before: State, after: State) -> Bool {
  claim result == (every id: Text {
    if after.plans.row(id) is some(plan) and plan.status is :proposed | :accepted {
      not have_parted(before, after, plan.host_id, plan.guest_id)
    }
  })

  after.plans.all().keys().all(id => {
    plan = after.plans.get(id) else return true
    plan.status is :declined | :called_off
      or not have_parted(before, after, plan.host_id, plan.guest_id)
  })
}

// A plan is read as its host, so neither parent could open one that was saved under another name.
pub fn meetings_are_the_hosts(before: State, after: State) -> Bool {
  claim if are_of_one_change(before, after) and facts.meetings_are_the_hosts(before) {
    result == facts.meetings_are_the_hosts(after)
  }

  after.plans.all_new_values(
    before.plans,
    plan => plan.meeting.owner == plan.host_id,
    is_the_hosts => is_the_hosts,
  )
}

// `all_changes` only finds the differences between two states of one change.
pub spec fn are_of_one_change(before: State, after: State) -> Bool {
  after.parents.has_same_origin(before.parents)
    and after.addresses.has_same_origin(before.addresses)
    and after.ties.has_same_origin(before.ties)
    and after.blocks.has_same_origin(before.blocks)
    and after.plans.has_same_origin(before.plans)
}
