// Helpers that bring members into a scene.
import calls { Edit, ExportCall, Seen }
import test_tabs { BrowserTab }
import server/scenarios { TestClient }
import ../share/custody { Exception, repeating }
import ../share/profile { Name, Profile, Seeking }
import ./calendars
import ./connections
import ./people { invited }
import ./profiles

pub data TestParent { client: TestClient, id: Text }

pub fn TestParent.send<T: Owned>(self, call: ExportCall<T>) -> T { @client.send(call) }
pub fn TestParent.open_tab(self, address: Str) -> BrowserTab { @client.open_tab(address) }

// A member who has no calendar yet.
pub fn member(name: Str) -> TestParent {
  (client, id) = invited(name)
  TestParent { client, id }
}

// A member whose cycle begins on the scene's first day, which is a Monday.
pub fn parent(name: Str, cycle: Str, seeking: Seeking = :both) -> TestParent {
  new = member(name)
  _ = new.send(Server.profiles.save(Edit.of(Profile { name }, Profile { name, seeking })))
  new.set_cycle(cycle)
  new
}

pub fn TestParent.set_cycle(self, cycle: Str) {
  seen = @send(Server.calendars.mine()).schedule?.pattern
  @send(Server.calendars.set_pattern(Seen.of(seen), repeating(cycle)))
}

pub fn TestParent.rename(self, name: Name) {
  was = @send(Server.profiles.mine())
  _ = @send(Server.profiles.save(Edit.of(was, Profile { ..was, name })))
}

pub fn TestParent.add_exception(self, exception: Exception) {
  @send(Server.calendars.save_exception(none, exception))
}

pub fn connect(inviter: TestParent, invitee: TestParent) {
  inviter.send(Server.connections.invite(invitee.id, ""))
  invitee.send(Server.connections.accept(inviter.id))
}

// What the person is told when an attempt is refused, or "" if it works.
pub fn refusal(attempt: fn() fails calls.CallError) -> Text {
  attempt() catch error { return "{error.message}" }
  ""
}
