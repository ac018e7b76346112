// What the server saves, and the rules that every change has to follow. Rows are held in memory,
// and each change is synced to a log on disk before the reply is sent.
import time { Date, TimeOfDay }
import tzdata
import zone { Zone }
import server/members
import server/private_rows { Private }
import server/saved_state
import server/store
import ../share/custody { Schedule }
import ../share/profile { Line, Name, Note, Profile }
import ../share/shared_days { SharedDay }
import ./address_hash { AddressHash }
import ./facts
import ./invariants
import ./roles { Role }
import ./rules
import ./warnings

// Someone who joins by themselves waits for a leader. Someone whom a leader invites is admitted
// once they've chosen a password, so that nobody is shown to the group without having agreed to it.
//
// `turned_away` is both a newcomer who was refused and a member who was removed. The two are
// treated alike, and either is said to be "put out".
pub type Standing = waiting | invited | admitted | turned_away

pub data Parent { profile: Profile, standing: Standing, wants_mail: Bool = true }

pub fn Parent.new(name: Name, standing: Standing) -> Parent {
  Parent { profile: Profile { name }, standing }
}

pub data AddressIndexes { hash: store.Index<AddressHash> }

pub AddressIndexes is store.Indexes<Text, AddressHash> {
  fn add_keys(edit self, _id: Text, hash: AddressHash) { @hash.add_unique(hash) }
}

// Nothing is kept of someone who was put out but the row's key.
pub data PutOut {}

// `changes` is how many used the allowance in the week that began on `week`. See allowance.stet.
pub data Calendar { schedule: Schedule, week: Date, changes: Int }

// An early release kept a second copy of each schedule in `counted`. Listing it lets a row that
// still has one be read, without the copy.
pub Calendar is store.Row { removed = ["counted"] }

// What one parent has said about connecting with another. An invitation can have a note.
// Earlier releases saved a block as a stance too, and upgrade.stet moves those.
pub type Stance = agrees | declines | old_block
pub Stance is store.Row { old_block as "blocks" }
pub data Tie { stance: Stance, note: Note = "" }

// A block is saved under its maker and the address that it's against, so it holds against any later
// account with that address. `id` and `name` are those that its maker could last see.
//
// One that has been lifted has a `wait_ends`. Until then it hides the other parent from its maker,
// but not its maker from them.
pub data Block { id: Text, name: Name, wait_ends: Moment? = none }
pub type BlockKey = (Text, AddressHash)

pub fn Block.stands(self) -> Bool { @wait_ends is none }
pub fn Block.is_over(self, now: Moment) -> Bool { @wait_ends is some(end) and end <= now }

pub data BlockIndexes { wait_ends: store.Due }

pub BlockIndexes is store.Indexes<BlockKey, Block> {
  fn add_keys(edit self, _key: BlockKey, block: Block) { @wait_ends.add(block.wait_ends) }
}

pub data Meeting { day: SharedDay, time: TimeOfDay?, place: Line, note: Note }

pub type PlanStatus = proposed | accepted | declined | called_off

// The host is the parent who proposed it. Each name is as it was then, and goes with its account.
pub data Plan {
  host_id: Text,
  guest_id: Text,
  status: PlanStatus,
  meeting: Private<Meeting>,
  host_name: Name? = none,
  guest_name: Name? = none,
}

pub fn Plan.involves(self, id: Str) -> Bool {
  // The rules and the mutations both call this.
  claim result == [@host_id[..], @guest_id[..]].has(id)

  @host_id == id or @guest_id == id
}

pub fn Plan.other_than(self, id: Str) -> Text {
  if @host_id == id { @guest_id } else { @host_id }
}

pub fn Plan.is_open(self) -> Bool { @status is :proposed | :accepted }

pub data PlanIndexes { parent: store.Index<Text> }

pub PlanIndexes is store.Indexes<Text, Plan> {
  fn add_keys(edit self, _id: Text, plan: Plan) {
    @parent.add(plan.host_id)
    @parent.add(plan.guest_id)
  }
}

pub type State {
  pub time_zone: Text = "UTC",
  pub parents: store.Table<Text, Parent> = store.Table(),  // by account id
  pub addresses: store.Table<Text, AddressHash, store.InMemory, AddressIndexes> = store.Table(),
  pub calendars: store.Table<Text, Private<Calendar>> = store.Table(),  // by account id
  pub ties: store.Table<(Text, Text), Tie> = store.Table(),             // by (from, to)
  pub blocks: store.Table<BlockKey, Block, store.InMemory, BlockIndexes> = store.Table(),
  pub plans: store.Table<Text, Plan, store.InMemory, PlanIndexes> = store.Table(),

  // The addresses of accounts that were deleted while they were removed or turned away.
  pub put_out: store.Table<AddressHash, PutOut> = store.Table(),
}

pub State is store.Tables

pub fn State.add_parent(edit self, id: Str, email: Str, parent: Parent) {
  address = AddressHash.of(email)
  if parent.standing is :admitted { @put_out.remove(address) }
  @parents.insert(id, parent)
  @addresses.insert(id, address)
}

pub fn State.admit(edit self, id: Str) {
  _ = @parents.update(id, parent => { parent.standing = :admitted })
  @put_out.remove(@address_of(id))
}

pub fn State.remove_parent(edit self, id: Str) {
  if @parents.get(id)?.standing is some(:turned_away) { @put_out.put(@address_of(id), PutOut {}) }
  @parents.remove(id)
  @addresses.remove(id)
}

pub fn State.is_member(self, id: Str) -> Bool {
  // The rules and the mutations both call this, so only this claim would notice a mistake in it.
  claim result == (@parents.row(id) is some(parent) and parent.standing == :admitted)

  @parents.get(id)?.standing is some(:admitted)
}

pub fn State.name_of(self, id: Str) -> Name? { @parents.get(id)?.profile.name }

pub fn State.stance(self, from: Str, to: Str) -> Stance? { @ties.get((from, to))?.stance }

pub fn State.address_of(self, id: Str) -> AddressHash {
  @addresses.get(id) else panic("every account has an address")
}

pub fn State.block_key(self, from: Str, to: Str) -> BlockKey { (Text(from), @address_of(to)) }

pub fn State.block(self, from: Str, to: Str) -> Block? {
  @blocks.get((from, try @addresses.get(to)))
}

pub fn State.are_connected(self, one: Str, other: Str) -> Bool {
  claim result
    == (@ties.row((one, other))?.stance is some(:agrees)
      and @ties.row((other, one))?.stance is some(:agrees))

  @stance(one, other) is some(:agrees) and @stance(other, one) is some(:agrees)
}

fn State.zone(self) -> Zone {
  tzdata.load(@time_zone) else panic("only a known time zone is saved")
}

pub fn State.today(self, now: Moment) -> Date { @zone().to_local(now).date }

// A meeting that has no time lasts all day.
pub fn State.has_passed(self, meeting: Meeting, now: Moment) -> Bool {
  local = @zone().to_local(now)
  meeting.day.date < local.date
    or (meeting.day.date == local.date and meeting.time is some(start) and start < local.time)
}

pub const database = saved_state.Database<State>.new()

// Users sign in with an email address that they've shown is theirs. Their session is in a cookie.
pub const store_options: saved_state.Options = saved_state.Options {
  members: members.Options {
    token_transport: :cookie,
    names: :confirmed_emails,
    top_role: Role.admin.rank(),  // This lets one admin remove another who has left.
  },
}

pub State is saved_state.Stored {
  keeps_members = true
  keeps_jobs = true
  staff_role = Role.leader.rank()  // The lowest rank for an export that takes `Staff`.

  fn add_to_change(before: State, edit after: State, edit tx: saved_state.Tx) {
    warnings.tell_other_parents(before, after, edit tx)
  }

  // This runs after every change, and nothing is saved if a rule is broken. Each `proved require`
  // has `stet prove` show that no mutation can break that rule.
  fn rules(before: State, after: State, edit tx: saved_state.Tx) {
    // A new table won't compile until it's listed here.
    State {
      time_zone: _,
      parents: _,
      addresses: _,
      calendars: _,
      ties: _,
      blocks: _,
      plans: _,
      put_out: _,
    } = after

    own_profile = rules.profiles_are_own(before, after, tx)
    kept_own_profile = tx.keeps_rule("only I can change my profile", own_profile)
    proved require kept_own_profile

    addressed = rules.accounts_keep_their_address(before, after)
    kept_addressed = tx.keeps_rule("an account has one address for as long as it lasts", addressed)
    proved require kept_addressed

    own_calendar = rules.calendars_are_own(before, after, tx)
    kept_own_calendar = tx.keeps_rule("only I can change my calendar", own_calendar)
    proved require kept_own_calendar

    tallied = rules.changes_are_tallied(before, after, tx.now)
    kept_tallied = tx.keeps_rule("each change to my next 84 days is tallied", tallied)
    proved require kept_tallied

    admission = rules.leaders_decide_who_is_in(before, after, tx)
    kept_admission = tx.keeps_rule("only a leader lets anyone in or puts them out", admission)
    proved require kept_admission

    invited = rules.invitations_are_for_newcomers(before, after, tx)
    kept_invited = tx.keeps_rule("only someone new is invited, and only they can accept", invited)
    proved require kept_invited

    remembered = rules.those_put_out_are_remembered(before, after, tx)
    kept_remembered = tx.keeps_rule("whoever was put out is remembered until admitted", remembered)
    proved require kept_remembered

    leaders_zone = rules.leaders_choose_the_time_zone(before, after, tx)
    kept_leaders_zone = tx.keeps_rule("only a leader chooses the time zone", leaders_zone)
    proved require kept_leaders_zone

    own_stance = rules.stances_are_own(before, after, tx)
    kept_own_stance = tx.keeps_rule("nobody agrees for me, or undoes my no", own_stance)
    proved require kept_own_stance

    own_blocks = rules.blocks_are_own(before, after, tx)
    kept_own_blocks = tx.keeps_rule("only I can end my block", own_blocks)
    proved require kept_own_blocks

    waited = rules.unblockers_wait(before, after, tx)
    kept_waited = tx.keeps_rule("whoever lifts a block waits seven days", waited)
    proved require kept_waited

    fixed_plans = rules.plans_keep_their_details(before, after)
    kept_fixed_plans = tx.keeps_rule("a plan's day, time and place never change", fixed_plans)
    proved require kept_fixed_plans

    fixed_names = rules.saved_names_stay(before, after, tx.now)
    kept_fixed_names = tx.keeps_rule("a plan or a block doesn't follow a new name", fixed_names)
    proved require kept_fixed_names

    own_answers = rules.plans_are_decided_by_their_parents(before, after, tx)
    kept_own_answers = tx.keeps_rule("nobody proposes or answers for me", own_answers)
    proved require kept_own_answers

    shared_day = rules.plans_are_on_shared_days(before, after, tx.now)
    kept_shared_day = tx.keeps_rule("a plan is made for a shared day", shared_day)
    proved require kept_shared_day
  }

  // These are true of all the rows, and not just of those that change. A release also tests them
  // on the rows that it finds, and doesn't start if one is false. So a claim may rest on
  // `facts.is_valid`.
  fn invariants(before: State, after: State, edit checks: saved_state.Checks) {
    members_connect = invariants.only_members_connect(before, after)
    kept_members_connect = checks.keeps_rule("only members connect", members_connect)
    proved require kept_members_connect

    no_means_no = invariants.a_no_ends_an_invitation(before, after)
    kept_no_means_no = checks.keeps_rule("no invitation stands against a no", no_means_no)
    proved require kept_no_means_no

    apart = invariants.a_block_ends_an_invitation(before, after)
    kept_apart = checks.keeps_rule("no invitation stands against a block", apart)
    proved require kept_apart

    connected = invariants.plans_need_a_connection(before, after)
    kept_connected = checks.keeps_rule("only connected parents have open plans", connected)
    proved require kept_connected

    owners = invariants.meetings_are_the_hosts(before, after)
    kept_owners = checks.keeps_rule("a plan's details belong to its host", owners)
    proved require kept_owners

    // The first two are steps toward the third, which then follows from the claims on those tests.
    proved require if checks.have_passed() {
      members_connect and no_means_no and apart and connected and owners
    }

    proved require if checks.have_passed() { invariants.are_of_one_change(before, after) }
    proved require if facts.is_valid(before) and checks.have_passed() { facts.is_valid(after) }
  }
}
