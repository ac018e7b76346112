// Proofs that a stranger's days reach me only as a count, and not at all while my counts are held
// back. A stranger is anyone I'm not connected with, however that came about. A friend's days
// reach me only as those that we share.
//
// Nothing calls these. Each makes a reply, gives the other parent any other calendar, and makes the
// reply again. It returns early where the two replies are allowed to differ.
import time { TimeOfDay }
import server/backend { Now, Tx, User }
import server/private_rows { Private }
import ../share/profile { Line, Note }
import ../share/shared_days { SharedDay }
import ./access { Count, Viewer }
import ./allowance
import ./matches
import ./plans
import ./state { Calendar, State }

pub fn a_page_shows_only_a_count(
  edit db: State,
  user: User,
  now: Now,
  asked_id: Text,
  id: Text,
  other_calendar: Calendar,
) -> ProofOnly<Bool> fails nothing {
  claim result

  if not is_stranger(db, user, id) { return proof_only(true) }
  (count, before) =
    (count_due(db, user, now, id), reply(() => matches.compare(user, db, now, asked_id)))
  db.calendars.put(id, Private(id, other_calendar))
  if count_due(db, user, now, id) != count { return proof_only(true) }
  after = reply(() => matches.compare(user, db, now, asked_id))
  proof_only(identical(before, after))
}

pub fn the_list_shows_only_a_count(
  edit db: State,
  user: User,
  now: Now,
  id: Text,
  other_calendar: Calendar,
) -> ProofOnly<Bool> fails nothing {
  claim result

  if not is_stranger(db, user, id) { return proof_only(true) }
  me = access.viewer(db, user, now) catch _ { return proof_only(true) }
  (ids, planned) = (access.fellow_members(db, me), access.planned_dates(db, user))
  (count, before) = (count_due(db, user, now, id), reply(() => matches.ranked(user, db, now)))
  db.calendars.put(id, Private(id, other_calendar))
  if count_due(db, user, now, id) != count { return proof_only(true) }
  ids_after = access.fellow_members(db, me)
  prove identical(ids, ids_after)
  prove every other in ids {
    if matches.card_for(old db, me, other, db.today(now), planned) returns first {
      if matches.card_for(db, me, other, db.today(now), planned) returns second {
        identical(first, second)
      }
    }
  }

  after = reply(() => matches.ranked(user, db, now))
  proof_only(identical(before, after))
}

// A refusal that said whether the day was shared would let anyone try each date in turn.
pub fn a_proposal_shows_nothing(
  edit db: State,
  user: User,
  edit tx: Tx,
  id: Text,
  day: SharedDay,
  time: TimeOfDay?,
  place: Line,
  note: Note,
  other_calendar: Calendar,
) -> ProofOnly<Bool> fails nothing {
  claim result

  if not is_stranger(db, user, id) { return proof_only(true) }
  before = reply(() => plans.propose(user, edit db, edit tx, id, day, time, place, note))
  db.calendars.put(id, Private(id, other_calendar))
  after = reply(() => plans.propose(user, edit db, edit tx, id, day, time, place, note))
  proof_only(before is :refused(_) and identical(before, after))
}

// So a day on which a friend can't meet is like any other that we don't share.
pub fn a_friends_page_shows_only_our_days(
  edit db: State,
  user: User,
  now: Now,
  id: Text,
  other_calendar: Calendar,
) -> ProofOnly<Bool> fails nothing {
  claim result

  if id == user.id { return proof_only(true) }
  me = access.viewer(db, user, now) catch _ { return proof_only(true) }
  (shared, before) = (days_due(db, me, id), reply(() => matches.compare(user, db, now, id)))
  db.calendars.put(id, Private(id, other_calendar))
  if days_due(db, me, id) != shared { return proof_only(true) }
  after = reply(() => matches.compare(user, db, now, id))
  proof_only(identical(before, after))
}

// Nor does our next day, or their place in my list, tell me any more than their page does.
pub fn the_list_shows_only_our_days(
  edit db: State,
  user: User,
  now: Now,
  id: Text,
  other_calendar: Calendar,
) -> ProofOnly<Bool> fails nothing {
  claim result

  if id == user.id { return proof_only(true) }
  me = access.viewer(db, user, now) catch _ { return proof_only(true) }
  (ids, planned) = (access.fellow_members(db, me), access.planned_dates(db, user))
  (shared, before) = (days_due(db, me, id), reply(() => matches.ranked(user, db, now)))
  db.calendars.put(id, Private(id, other_calendar))
  if days_due(db, me, id) != shared { return proof_only(true) }
  ids_after = access.fellow_members(db, me)
  prove identical(ids, ids_after)
  prove every other in ids {
    if matches.card_for(old db, me, other, db.today(now), planned) returns first {
      if matches.card_for(db, me, other, db.today(now), planned) returns second {
        identical(first, second)
      }
    }
  }

  after = reply(() => matches.ranked(user, db, now))
  proof_only(identical(before, after))
}

// All that I may learn of a friend's calendar.
fn days_due(db: State, me: Viewer, id: Str) -> (Count, List<SharedDay>) {
  today = db.today(me.now)
  (access.shared_count(db, me, id, today), access.shared_dates(db, me, id, today))
}

fn is_stranger(db: State, user: User, id: Str) -> Bool {
  id != user.id and not db.are_connected(user.id, id)
}

// All that I may learn of a stranger's calendar.
fn count_due(db: State, user: User, now: Now, id: Str) -> Count? {
  me = access.viewer(db, user, now) catch _ { return none }
  if allowance.are_held_back(access.own_calendar(db, user), db.today(now)) { return none }
  access.shared_count(db, me, id, db.today(now))
}

type Reply<T, E> = sent(T) | refused(E)

fn reply<T, E>(ask: fn() -> T fails E) -> Reply<T, E> {
  :sent(ask() catch failure { return :refused(failure) })
}
