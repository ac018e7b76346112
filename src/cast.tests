// Helpers that bring members into a scene.
import calls { Edit, ExportCall, Seen }
import test_tabs { BrowserTab }
import server/scenarios { anonymous, as_user, checkpoint, TestClient, wait }
import ../share/custody { Exception, repeating, Schedule }
import ../share/meeting_days { any_day, Mark, UsualWeek }
import ../share/profile { Name, Profile, Seeking }
import ./account { code_mailed_to, signed_in }
import ./calendars
import ./connections
import ./matches
import ./people { invited, Person }
import ./profiles
import ./reset

pub data TestParent { client: TestClient, id: Text }

pub fn TestParent.send<T: Owned>(self, call: ExportCall<T>) -> T { @client.send(call) }
pub fn TestParent.open_tab(self, address: Str) -> BrowserTab { @client.open_tab(address) }

// A member who has no calendar yet.
pub fn member(name: Str) -> TestParent {
  (client, id) = invited(name)
  TestParent { client, id }
}

// A member whose cycle begins on the scene's first day, which is a Monday.
pub fn parent(name: Str, cycle: Str, seeking: Seeking = :both) -> TestParent {
  new = member(name)
  _ = new.send(Server.profiles.save(Edit.of(Profile { name }, Profile { name, seeking })))
  new.set_cycle(cycle)
  new
}

pub fn TestParent.set_cycle(self, cycle: Str) {
  seen = @send(Server.calendars.mine()).schedule?.pattern
  @send(Server.calendars.set_pattern(Seen.of(seen), repeating(cycle)))
}

pub fn TestParent.rename(self, name: Name) {
  was = @send(Server.profiles.mine())
  _ = @send(Server.profiles.save(Edit.of(was, Profile { ..was, name })))
}

pub fn TestParent.look_for(self, seeking: Seeking) {
  was = @send(Server.profiles.mine())
  _ = @send(Server.profiles.save(Edit.of(was, Profile { ..was, seeking })))
}

pub fn TestParent.add_exception(self, exception: Exception) {
  @send(Server.calendars.save_exception(none, exception))
}

pub fn TestParent.schedule(self) -> Schedule {
  @send(Server.calendars.mine()).schedule else panic("they have no pattern")
}

pub fn TestParent.set_usual_week(self, week: UsualWeek) {
  seen = @send(Server.calendars.mine()).schedule?.usual_week else any_day
  @send(Server.calendars.set_usual_week(Seen.of(seen), week))
}

pub fn TestParent.add_mark(self, mark: Mark) { @send(Server.calendars.save_mark(none, mark)) }

pub fn connect(inviter: TestParent, invitee: TestParent) {
  inviter.send(Server.connections.invite(invitee.id, ""))
  invitee.send(Server.connections.accept(inviter.id))
}

// Nia has her children on March 6 and 7, Bo on the 13th and 14th, and Cy from the 1st to the 7th.
pub fn nia_bo_and_cy() -> (TestParent, TestParent, TestParent) {
  (parent("Nia", "-----KK-------"), parent("Bo", "------------KK"), parent("Cy", "KKKKKKK-------"))
}

// Nia is connected with Cy, and with Max, who always has his children.
pub fn nia_cy_and_max() -> (TestParent, TestParent, TestParent) {
  (nia, cy, max) =
    (parent("Nia", "-----KK-------"), parent("Cy", "KKKKKKK-------"), parent("Max", "K"))
  connect(nia, cy)
  connect(nia, max)
  (nia, cy, max)
}

// Everyone for whom they get a count, in order, as in "Bo 60".
pub fn counts(one: TestParent) -> List<Text> {
  one.send(Server.matches.ranked()).filter_map(other => {
    if other.shared_days is :exactly(count) { some("{other.profile.name} {count}") } else { none }
  })
}

// What the person is told when an attempt is refused, or "" if it works.
pub fn refusal(attempt: fn() fails calls.CallError) -> Text {
  attempt() catch error { return "{error.message}" }
  ""
}

pub type WayIn = joining | invitation | withdrawn_invitation

// A new member with this address, who has their children every day.
pub fn arrive(way: WayIn, name: Name, email: Str) -> TestParent {
  admin = signed_in("admin")
  if way is :withdrawn_invitation {
    admin.send(Server.people.invite(name, email))
    admin.send(Server.people.withdraw(newest(admin).id))
    wait(10s)
  }

  if way is :invitation {
    since = checkpoint()
    admin.send(Server.people.invite(name, email))
    anonymous().send(Server.reset.set_password(code_mailed_to(email, since), "a-password"))
  } else {
    _ = ask_to_join(name, email)
    admin.send(Server.people.admit(Seen.of(newest(admin))))
  }

  login = anonymous().post_call(Server.account.sign_in(email, "a-password"))
  new = TestParent { client: as_user(name).with_login(login), id: newest(admin).id }
  new.set_cycle("K")
  new
}

pub fn ask_to_join(name: Name, email: Str) -> TestClient {
  since = checkpoint()
  _ = anonymous().post_call(Server.account.join(name, email, "a-password", none))
  code = code_mailed_to(email.lower_ascii(), since)
  as_user(name)
    .with_login(anonymous().post_call(Server.account.join(name, email, "a-password", code)))
}

pub fn newest(leader: TestClient) -> Person {
  leader.send(Server.people.list()).max_by(it => it.id) else never
}
