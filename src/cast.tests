// The people in a scene. Each is a TestParent, and comes from `newcomer`, `member`, `parent` or
// `signed_in`.
import calls { Edit, ExportCall, Seen }
import test_tabs { BrowserTab }
import server/scenarios { anonymous, as_user, checkpoint, Reply, TestClient, wait }
import ../share/custody { Exception, repeating, Schedule }
import ../share/meeting_days { any_day, Mark, UsualWeek }
import ../share/profile { Name, Profile, Seeking }
import ./account { code_mailed_to }
import ./calendars
import ./connections
import ./leaving
import ./matches
import ./people { Person }
import ./profiles
import ./reset
import ./roles { Role }
import ./state { Standing }

pub data TestParent { client: TestClient, id: Text }

// `Server.FILE.NAME(…)` makes the call that the page would. `send` sends it and returns the
// result, or fails as it would on the page. `post_call` returns the whole reply.
pub fn TestParent.send<T: Owned>(self, call: ExportCall<T>) -> T { @client.send(call) }

pub fn TestParent.post_call<T: Owned>(self, call: ExportCall<T>) -> Reply {
  @client.post_call(call)
}

pub fn TestParent.open_tab(self, address: Str) -> BrowserTab { @client.open_tab(address) }

// ## Bringing people in

// Everyone has this address, unless they're given another `email`.
pub fn address_of(name: Str) -> Text { "{name.lower_ascii()}@example.com" }

// Someone who has asked to join, and is waiting.
pub fn newcomer(name: Str, email: Text? = none) -> TestParent {
  (address, since) = (email else address_of(name), checkpoint())
  _ = anonymous().post_call(Server.account.join(name, address, "a-password", none))
  code = code_mailed_to(address.lower_ascii(), since)
  login = anonymous().post_call(Server.account.join(name, address, "a-password", code))
  TestParent { client: as_user(name).with_login(login), id: listed(session("admin"), address).id }
}

pub type WayIn = joining | invitation | withdrawn_invitation

// A member who has no calendar yet.
pub fn member(
  name: Str,
  role: Role = :member,
  way: WayIn = :invitation,
  email: Text? = none,
) -> TestParent {
  (admin, address) = (session("admin"), email else address_of(name))
  if way is :withdrawn_invitation {
    admin.send(Server.people.invite(name, address))
    admin.send(Server.people.withdraw(listed(admin, address).id))
    wait(10s)
  }

  if way is :invitation {
    since = checkpoint()
    admin.send(Server.people.invite(name, address))
    anonymous().send(Server.reset.set_password(code_mailed_to(address, since), "a-password"))
  } else {
    _ = newcomer(name, address)
    admin.send(Server.people.admit(Seen.of(listed(admin, address))))
  }

  id = listed(admin, address).id
  if role is not :member { admin.send(Server.people.set_role(id, role)) }
  TestParent { client: session(name, address), id }
}

// A member whose cycle begins on the scene's first day, which is a Monday.
pub fn parent(
  name: Str,
  cycle: Str,
  seeking: Seeking = :both,
  way: WayIn = :invitation,
  email: Text? = none,
) -> TestParent {
  new = member(name, way: way, email: email)
  _ = new.send(Server.profiles.save(Edit.of(Profile { name }, Profile { name, seeking })))
  new.set_cycle(cycle)
  new
}

// Someone who has an account already. The settings in `play` add one for "admin".
pub fn signed_in(name: Str) -> TestParent {
  client = session(name)
  admin = if name == "admin" { copy client } else { session("admin") }
  TestParent { client, id: listed(admin, address_of(name)).id }
}

// This has no id, and so works on a server that has no admin to ask for one.
pub fn session(name: Str, email: Text? = none) -> TestClient {
  signing_in = Server.account.sign_in(email else address_of(name), "a-password")
  as_user(name).with_login(anonymous().post_call(signing_in))
}

// The leaders' list is the only place that gives the id for an address.
pub fn listed(leader: TestClient, email: Str) -> Person {
  everyone = leader.send(Server.people.list())
  everyone.first_where(it => it.email.equals_no_case_ascii(email)) else panic("not listed")
}

// ## What they do

pub fn TestParent.standing(self) -> Standing { @send(Server.account.me()).standing }
pub fn TestParent.delete_account(self) { @send(Server.leaving.delete_account("a-password")) }

pub fn TestParent.set_cycle(self, cycle: Str) {
  seen = @send(Server.calendars.mine()).schedule?.pattern
  @send(Server.calendars.set_pattern(Seen.of(seen), repeating(cycle)))
}

pub fn TestParent.rename(self, name: Name) {
  was = @send(Server.profiles.mine())
  _ = @send(Server.profiles.save(Edit.of(was, Profile { ..was, name })))
}

pub fn TestParent.look_for(self, seeking: Seeking) {
  was = @send(Server.profiles.mine())
  _ = @send(Server.profiles.save(Edit.of(was, Profile { ..was, seeking })))
}

pub fn TestParent.add_exception(self, exception: Exception) {
  @send(Server.calendars.save_exception(none, exception))
}

pub fn TestParent.schedule(self) -> Schedule {
  @send(Server.calendars.mine()).schedule else panic("they have no pattern")
}

pub fn TestParent.set_usual_week(self, week: UsualWeek) {
  seen = @send(Server.calendars.mine()).schedule?.usual_week else any_day
  @send(Server.calendars.set_usual_week(Seen.of(seen), week))
}

pub fn TestParent.add_mark(self, mark: Mark) { @send(Server.calendars.save_mark(none, mark)) }

pub fn connect(inviter: TestParent, invitee: TestParent) {
  inviter.send(Server.connections.invite(invitee.id, ""))
  invitee.send(Server.connections.accept(inviter.id))
}

// Nia has her children on March 6 and 7, Bo on the 13th and 14th, and Cy from the 1st to the 7th.
pub fn nia_bo_and_cy() -> (TestParent, TestParent, TestParent) {
  (parent("Nia", "-----KK-------"), parent("Bo", "------------KK"), parent("Cy", "KKKKKKK-------"))
}

// Nia is connected with Cy, and with Max, who always has his children.
pub fn nia_cy_and_max() -> (TestParent, TestParent, TestParent) {
  (nia, cy, max) =
    (parent("Nia", "-----KK-------"), parent("Cy", "KKKKKKK-------"), parent("Max", "K"))
  connect(nia, cy)
  connect(nia, max)
  (nia, cy, max)
}

// Everyone for whom they get a count, in order, as in "Bo 60".
pub fn counts(one: TestParent) -> List<Text> {
  one.send(Server.matches.ranked()).filter_map(other => {
    if other.shared_days is :exactly(count) { some("{other.profile.name} {count}") } else { none }
  })
}

// What the person is told when an attempt is refused, or "" if it works.
pub fn refusal(attempt: fn() fails calls.CallError) -> Text {
  attempt() catch error { return "{error.message}" }
  ""
}
