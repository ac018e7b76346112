// Three members take random steps, on the real server and on a plain model of NOTES.md. The two
// have to agree on which steps are refused, and on all that each member is then shown. The model
// uses none of the server's code, and numbers its days from Monday, March 1.
import calls { Edit, ExportCall, Seen }
import random { Rng }
import time
import server/scenarios { checkpoint, Checkpoint, kill, move_clock, start }
import ../share/custody { away, day, home }
import ../share/meeting_days { available, busy, Mark, week_of }
import ../share/profile { Name, Profile, Seeking }
import ../share/shared_days { Outing, SharedDay }
import ./access { Count, Relation }
import ./calendars
import ./cast { parent, signed_in, TestParent, WayIn }
import ./connections
import ./main { play }
import ./matches
import ./people { person, Person, removal_of }
import ./plans { plans_of }
import ./profiles
import ./state { PlanStatus }

type Who = ann | bo | cy
type Stance = agrees | declines | blocks | waits(until: Int)

// Usually the acts that build something up are likelier than those that end it. A feud is mostly
// blocks, and the weeks pass faster.
table Act      | usually: F64 | in_a_feud: F64 {
  invite       | 10.0         | 8.0
  accept       | 10.0         | 6.0
  decline      | 2.0          | 2.0
  withdraw     | 2.0          | 2.0
  disconnect   | 1.0          | 1.0
  block        | 1.0          | 8.0
  unblock      | 8.0          | 10.0
  propose      | 10.0         | 6.0
  accept_plan  | 6.0          | 1.0
  decline_plan | 2.0          | 0.5
  call_off     | 2.0          | 0.5
  set_pattern  | 4.0          | 0.5
  swap         | 12.0         | 0.5
  set_week     | 4.0          | 0.5
  mark         | 10.0         | 0.5
  seek         | 2.0          | 0.5
  rename       | 2.0          | 8.0
  remove       | 1.0          | 1.0
  admit        | 8.0          | 6.0
  start_over   | 0.3          | 2.5
  wait         | 3.0          | 14.0
  restart      | 1.0          | 1.0
}

// `choice` picks the pattern, the usual week, what's sought, the name, the way back in, or how many
// days ahead.
data Step { act: Act, me: Who, other: Who, choice: Int }

const cycles: [Str] = ["K", "KK-", "K--KKKK"]

// The days for playdates, and then those for company.
const weeks: [(Str, Str)] = [("xxxxxxx", "xxxxxxx"), ("x-xx-xx", "-xx-xx-"), ("-x-xxx-", "xxxxxxx")]

data ModelParent {
  id: Text,
  name: Text,
  is_member: Bool = true,
  seeking: Seeking = :both,
  cycle: Text = "K",
  swaps: Map<Int, Bool> = Map(),
  week: Int = 0,
  marks: Map<Int, Bool> = Map(),  // Each is for that day and the next, and is true if available.
  changes: Int = 1,
}

// `ids` and `names` have everyone's, as they were when it was proposed. `gone` is those who have
// deleted their account since.
data ModelPlan {
  host: Who,
  guest: Who,
  date: Int,
  outing: Outing,
  status: PlanStatus,
  ids: List<Text>,
  names: List<Text>,
  gone: List<Who> = [],
}

type Model {
  today: Int = 0,
  parents: List<ModelParent>,
  said: Map<(Who, Who), Stance> = Map(),
  plans: List<ModelPlan> = [],
  last_seen: Map<(Who, Who), (Text, Text)> = Map(),  // their id and name
}

// ## What the model shows

fn Model.has_children(self, who: Who, date: Int) -> Bool {
  ModelParent { cycle, swaps, .. } = @parents[Int(who)]
  swaps.get(date) else (cycle[date % cycle.size] == 'K')
}

fn Model.can_meet(self, who: Who, date: Int) -> Bool {
  ModelParent { week, marks, .. } = @parents[Int(who)]
  days = if @has_children(who, date) { weeks[week].0 } else { weeks[week].1 }
  marks.get(date) else marks.get(date - 1) else (days[date % 7] == 'x')
}

fn Model.outing(self, me: Who, other: Who, date: Int) -> Outing? {
  if not (@can_meet(me, date) and @can_meet(other, date)) { return none }
  sought = [@parents[Int(me)].seeking, @parents[Int(other)].seeking]
  match (@has_children(me, date), @has_children(other, date)) {
    (true, true) if not sought.has(:company) => :playdate
    (false, false) if not sought.has(:playdates) => :company
    else => none
  }
}

fn Model.shared(self, me: Who, other: Who) -> List<SharedDay> {
  var days = List<SharedDay>()
  for date in @today..@today + 84 {
    if @outing(me, other, date) is some(outing) {
      days.push(SharedDay { date: real(date), outing })
    }
  }

  days
}

// It's none if I can't see them.
fn Model.relation(self, me: Who, other: Who) -> Relation? {
  if not (@parents[Int(me)].is_member and @parents[Int(other)].is_member) { return none }
  match (@said.get((me, other)), @said.get((other, me))) {
    (some(:blocks | :waits(_)), _) | (_, some(:blocks)) => none
    (some(:agrees), some(:agrees)) => :connected
    (some(:agrees), _) => :invited_by_me
    (_, some(:agrees)) => :invited_me
    (_, some(:declines)) => :declined_me
    else => :strangers
  }
}

fn Model.count(self, me: Who, other: Who) -> Count {
  is_held_back = @parents[Int(me)].changes > 12 and @relation(me, other) is not some(:connected)
  if is_held_back { :held_back } else { :exactly(@shared(me, other).size) }
}

fn Model.next_day(self, me: Who, other: Who) -> SharedDay? {
  if @relation(me, other) is not some(:connected) { return none }
  for date in @today..@today + 84 {
    outing = @outing(me, other, date) else continue
    is_taken = @plans.any(
      plan => plan.date == date and plan.is_open() and (plan.host == me or plan.guest == me)
    )
    if not is_taken { return SharedDay { date: real(date), outing } }
  }

  none
}

fn ModelPlan.is_open(self) -> Bool { @status is :proposed | :accepted }

fn ModelPlan.other_than(self, me: Who) -> Who {
  if @host == me { @guest } else { @host }
}

fn ModelPlan.is_between(self, one: Who, other: Who) -> Bool {
  ((@host, @guest) == (one, other) or (@host, @guest) == (other, one))
    and not (@gone.has(one) or @gone.has(other))
}

fn Model.is_open_without_warning(self, plan: ModelPlan) -> Bool {
  plan.is_open() and @outing(plan.host, plan.guest, plan.date) == plan.outing
}

fn Model.name_on(self, plan: ModelPlan, me: Who) -> Text {
  other = plan.other_than(me)
  if plan.gone.has(other) { return "a former member" }
  if @relation(me, other) is none { plan.names[Int(other)] } else { @parents[Int(other)].name }
}

// A block is listed with the id that I could last see, even once that account is gone.
fn Model.is_listed(self, plan: ModelPlan, me: Who) -> Bool {
  other = plan.other_than(me)
  is_blocked = @said.get((me, other)) is some(:blocks | :waits(_))
    and @last_seen.get((me, other))?.0 == plan.ids[Int(other)]
  (plan.host == me or plan.guest == me)
    and not plan.gone.has(me)
    and plan.date >= @today
    and not is_blocked
}

// Its place and its message.
fn Model.words_on(self, plan: ModelPlan, me: Who) -> (Text, Text) {
  other = plan.other_than(me)
  if plan.gone.has(other) or @relation(me, other) is none { ("", "") } else { ("Park", "Hello") }
}

// ## How the model changes

fn Model.look_around(edit self) {
  for me in Who.all {
    for other in Who.all {
      if @relation(me, other) is not none {
        @last_seen[(me, other)] = (copy @parents[Int(other)].id, copy @parents[Int(other)].name)
      }
    }
  }
}

fn Model.part(edit self, one: Who, other: Who) {
  @said.retain(
    (pair, stance) => stance is not :agrees or (pair != (one, other) and pair != (other, one))
  )
  for edit plan in @plans {
    if plan.is_between(one, other) and plan.is_open() { plan.status = :called_off }
  }
}

// Returns whether the step is allowed. If it isn't, nothing changes.
fn Model.try_step(edit self, step: Step) -> Bool {
  Step { act, me, other, choice } = step
  match (act, @relation(me, other)) {
    (:invite, some(:strangers | :invited_me)) | (:accept, some(:invited_me)) => {
      @said[(me, other)] = :agrees
      if @said.get((other, me)) is some(:waits(_)) { _ = @said.swap_remove((other, me)) }
    }
    (:withdraw, some(:invited_by_me)) => @part(me, other)
    (:decline, some(:invited_me)) | (:disconnect, some(:connected)) | (:block, some(_)) => {
      @part(me, other)
      @said[(me, other)] = if act is :block { :blocks } else { :declines }
    }
    (:block, none) if @said.get((me, other)) is some(:waits(_)) => @said[(me, other)] = :blocks
    (:unblock, _) => {
      if @said.get((me, other)) is some(:blocks) { @said[(me, other)] = :waits(@today + 7) }
    }
    (:propose, some(:connected)) => return @try_proposing(me, other, @today + choice)
    (:accept_plan | :decline_plan | :call_off, _) => return @try_answering(step)
    (:set_pattern | :swap | :set_week | :mark, _) => return @try_changing_calendar(step)
    (:seek, _) => @parents[Int(me)].seeking = Seeking.all[choice]
    (:rename, _) => @parents[Int(me)].name = "{me.name} {choice}"
    (:remove | :admit, _) => {
      @parents[Int(me)].is_member = act is :admit
      if act is :remove {
        for who in Who.all { @part(me, who) }
      }
    }
    (:start_over, _) => {
      for who in Who.all { @part(me, who) }
      for edit plan in @plans { plan.gone.push(me) }
      @said.retain((pair, stance) => pair.0 != me and (pair.1 != me or stance is not :declines))
      @parents[Int(me)] = ModelParent { id: "", name: me.name }
    }
    (:wait, _) => {
      if (@today + choice) / 7 > @today / 7 {
        for edit one in @parents { one.changes = 0 }
      }

      @today += choice
      today = @today
      @said.retain((_, stance) => stance is not :waits(until) or until > today)
    }
    (:restart, _) => {}
    else => return false
  }

  true
}

fn Model.try_proposing(edit self, host: Who, guest: Who, date: Int) -> Bool {
  outing = @outing(host, guest, date) else return false
  if @plans.any(plan => plan.is_between(host, guest) and plan.date == date and plan.is_open()) {
    return false
  }

  @plans.retain(plan => not (plan.is_between(host, guest) and plan.date == date))
  (ids, names) = (@parents.map(one => one.id), @parents.map(one => one.name))
  @plans.push(ModelPlan { host, guest, date, outing, status: :proposed, ids, names })
  true
}

fn Model.try_answering(edit self, step: Step) -> Bool {
  at = @plans.find_where(
    plan => plan.is_between(step.me, step.other) and plan.date == @today + step.choice
  ) else return false
  plan = copy @plans[at]
  may_answer = plan.guest == step.me and plan.status is :proposed
  @plans[at].status = match step.act {
    :accept_plan if may_answer and @is_open_without_warning(plan) => :accepted
    :decline_plan if may_answer => :declined
    :call_off if @is_listed(plan, step.me) => if plan.is_open() { :called_off } else { plan.status }
    else => return false
  }

  true
}

// A swap turns a day over, or takes back an earlier swap of it. A mark does the same for whether I
// can meet.
fn Model.try_changing_calendar(edit self, step: Step) -> Bool {
  (before, me, date) = (copy self, step.me, @today + step.choice)
  edit mine = @parents[Int(me)]
  match step.act {
    :set_pattern => mine.cycle = cycles[step.choice]
    :set_week => mine.week = step.choice
    :swap => if mine.swaps.swap_remove(date) is none {
      mine.swaps[date] = not before.has_children(me, date)
    }
    else => if mine.marks.swap_remove(date) is none {
      if mine.marks.has(date - 1) or mine.marks.has(date + 1) { return false }
      mine.marks[date] = not before.can_meet(me, date)
    }
  }

  alters_a_day = any next in @today..@today + 84 {
    before.has_children(me, next) != @has_children(me, next)
      or before.can_meet(me, next) != @can_meet(me, next)
  }

  if alters_a_day and @parents[Int(me)].is_member { @parents[Int(me)].changes += 1 }
  true
}

// ## The server

fn real(date: Int) -> time.Date { day(3, 1).plus_days(date) else never }

// Takes the step as someone who has just been shown what `model` shows. A refusal is a failure.
// A removal is sent from a list that's as old as the leader's last decision about that parent,
// since nothing that a member does in the meantime may stop it.
fn send(edit group: List<TestParent>, edit listed: List<Person>, model: Model, step: Step) {
  (me, date) = (copy group[Int(step.me)], model.today + step.choice)

  // My list of blocks may still have the id of an account that's gone.
  pair = (step.me, step.other)
  is_from_list = step.act is :block | :unblock and model.said.get(pair) is some(:blocks | :waits(_))
  id = if is_from_list {
    (model.last_seen.get(pair) else never).0
  } else {
    copy group[Int(step.other)].id
  }

  plan_id = plans_of(me)
      .first_where(plan => plan.other_id == id and plan.meeting.day.date == real(date))?.id
    else "none"
  match step.act {
    :invite => me.send(Server.connections.invite(id, ""))
    :accept => me.send(Server.connections.accept(id))
    :decline => me.send(Server.connections.decline(id))
    :withdraw => me.send(Server.connections.withdraw(id))
    :disconnect => me.send(Server.connections.disconnect(id))
    :block => me.send(Server.connections.block(id))
    :unblock => me.send(Server.connections.unblock(id))
    :propose => {
      outing = if model.has_children(step.me, date) { Outing.playdate } else { :company }
      me.send(
        Server.plans.propose(id, SharedDay { date: real(date), outing }, none, "Park", "Hello")
      )
    }
    :accept_plan => me.send(Server.plans.accept(plan_id))
    :decline_plan => me.send(Server.plans.decline(plan_id))
    :call_off => me.send(Server.plans.call_off(plan_id))
    :set_pattern => me.set_cycle(cycles[step.choice])
    :swap => match model.parents[Int(step.me)].swaps.get(date) {
      some(has_children) => me.send(Server.calendars.remove_exception(swap(date, has_children)))
      none => me.add_exception(swap(date, not model.has_children(step.me, date)))
    }
    :set_week => me.set_usual_week(week_of(weeks[step.choice].0, weeks[step.choice].1))
    :mark => match model.parents[Int(step.me)].marks.get(date) {
      some(is_available) => me.send(Server.calendars.remove_mark(mark(date, is_available)))
      none => me.add_mark(mark(date, not model.can_meet(step.me, date)))
    }
    :seek => {
      was = me.send(Server.profiles.mine())
      _ = me.send(Server.profiles.save(Edit.of(was, Profile {
        ..was,
        seeking: Seeking.all[step.choice],
      })))
    }
    :rename => me.rename(Name.of("{step.me.name} {step.choice}") else never)
    :remove | :admit => {
      admin = signed_in("admin")
      if step.act is :admit {
        admin.send(Server.people.admit(Seen.of(person(admin, step.me.name))))
      } else {
        admin.send(removal_of(listed[Int(step.me)]))
      }

      listed[Int(step.me)] = person(admin, step.me.name)
    }
    :start_over => {
      me.delete_account()
      name = step.me.name
      group[Int(step.me)] = parent(name, "K", way: WayIn.all[step.choice])
      listed[Int(step.me)] = person(signed_in("admin"), name)
    }
    :wait => move_clock(step.choice * 24h)
    :restart => {
      kill()
      start([])
    }
  }
}

fn swap(date: Int, has_children: Bool) -> custody.Exception {
  if has_children { home(real(date), real(date)) } else { away(real(date), real(date)) }
}

fn mark(date: Int, is_available: Bool) -> Mark {
  (first, last) = (real(date), real(date + 1))
  if is_available { available(first, last) } else { busy(first, last) }
}

fn expect_same_matches(group: [TestParent], model: Model, me: Who) {
  client = group[Int(me)]
  others = Who.all.filter(other => other != me and model.relation(me, other) is not none)
  best_first = others.sorted_by(other => if model.count(me, other) is :exactly(count) {
    -Int(count)
  } else {
    1
  })

  listed = client.send(Server.matches.ranked()) catch error {
    expect error.kind is :forbidden and not model.parents[Int(me)].is_member
    []
  }

  expect listed
      .filter(it => it.profile.name != "Admin")
      .map(it => (it.id, it.shared_days, it.next_day, some(it.relation)))
    == best_first.map(
      other => (
        group[Int(other)].id,
        model.count(me, other),
        model.next_day(me, other),
        model.relation(me, other),
      )
    )

  for other in Who.all.filter(who => not others.has(who)) {
    expect client.send(Server.matches.compare(group[Int(other)].id)) fails e
      and e.kind is :forbidden | :not_found
  }

  for other in others {
    dates = if model.relation(me, other) is some(:connected) { model.shared(me, other) } else { [] }
    expect client.send(Server.matches.compare(group[Int(other)].id)).dates == dates
  }

  expect client.send(Server.calendars.mine()).changes_left
    == max(0, 12 - model.parents[Int(me)].changes)
}

fn expect_same_plans(group: [TestParent], model: Model, me: Who) {
  mine = model.plans.filter(plan => model.is_listed(plan, me))
  expect plans_of(group[Int(me)]).map(
    plan => (
      plan.meeting.day.date,
      plan.is_my_proposal,
      plan.status,
      plan.is_open_without_warning,
      plan.other_name,
      (Text(plan.meeting.place), Text(plan.meeting.note)),
    )
  )
    == mine
      .sorted_by(plan => plan.date)
      .map(
        plan => (
          real(plan.date),
          plan.host == me,
          plan.status,
          model.is_open_without_warning(plan),
          model.name_on(plan, me),
          model.words_on(plan, me),
        )
      )
}

fn expect_same_blocks(group: [TestParent], model: Model, me: Who) {
  listed = group[Int(me)].send(Server.connections.blocked())
  others = Who.all
    .filter(other => model.said.get((me, other)) is some(:blocks | :waits(_)))
    .sorted_by(other => model.last_seen.get((me, other))?.0 else "")
  expect listed.map(it => some((copy it.id, copy it.name)))
    == others.map(other => copy model.last_seen.get((me, other)))
  for at, other in others {
    end = if model.said.get((me, other)) is some(:waits(until)) { some(real(until)) } else { none }
    expect listed[at].wait_ends.map(moment => time.date(moment)) == end
  }
}

// The log may say who took a step, but not with whom, or about which plan.
fn expect_discreet_log(group: [TestParent], step: Step, since: Checkpoint) {
  me = group[Int(step.me)]
  others = group.map(it => it.id).filter(id => id != me.id)
  for id in others + plans_of(me).map(plan => plan.id) {
    expect (step, since.was_logged(id)) == (step, false)
  }
}

// ## The test

// Most steps would be refused, so this first chooses the act, and then looks for a way to do it.
fn random_step(edit rng: Rng, model: Model, is_a_feud: Bool) -> Step {
  weights = Act.all.map(it => if is_a_feud { it.in_a_feud } else { it.usually })
  act = Act.all[rng.weighted(weights) else never]
  var step = Step { act, me: :ann, other: :bo, choice: 0 }
  for _ in 0..(if rng.chance(0.8) { 20 } else { 1 }) {
    pair = rng.sample(Who.all, 2)
    step = Step { act, me: pair[0], other: pair[1], choice: rng.below(3) }
    var tried = copy model
    if tried.try_step(step) and tried != model { break }
  }

  step
}

test "the server agrees with a plain model of the rules" with scenarios {
  set_time_limit(5m)
  seed = each(0..24)
  var rng = random.new(seed)
  play(() => {
    var group = Who.all.map(who => parent(who.name, "K"))
    var model = Model {
      parents: Who.all.map(who => ModelParent { id: group[Int(who)].id, name: who.name }),
    }

    var listed = Who.all.map(who => person(signed_in("admin"), who.name))
    for _ in 0..200 {
      step = random_step(edit rng, model, is_a_feud: seed >= 16)
      if step.act is :wait {  // A feud outlasts a session.
        for who in Who.all { group[Int(who)] = signed_in(who.name) }
      }

      since = checkpoint()
      is_accepted = {
        send(edit group, edit listed, model, step)
        true
      } catch error {
        expect error.kind is :invalid | :forbidden | :not_found
        false
      }

      model.look_around()
      expect (step, is_accepted) == (step, model.try_step(step))
      model.parents[Int(step.me)].id = group[Int(step.me)].id
      expect_discreet_log(group, step, since)
      for who in Who.all {
        expect_same_matches(group, model, who)
        expect_same_plans(group, model, who)
        expect_same_blocks(group, model, who)
      }
    }
  })
}
