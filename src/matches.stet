// The other members, ranked by the days that they share with the user.
import json { Json }
import time { Date }
import unicode
import server/backend { Now, User }
import ../share/profile { Profile }
import ../share/shared_days { SharedDay }
import ./access { Count, Relation, Viewer }
import ./facts
import ./state { State }

// A parent as their own page shows them. It has no next day, since that page lists all our dates.
pub data OtherParent {
  id: Text,
  profile: Profile,
  shared_days: Count,
  relation: Relation,
  greeting: Text,
  never_sent: SharedDay? = none,
}

// A page that was loaded before a deploy is refused as out of date unless this name is declared.
pub OtherParent is Json { never_sent as "next_day" }

// `dates` is empty unless the two are connected.
pub data Comparison { other: OtherParent, today: Date, dates: List<SharedDay> }

// A card on the list of matches. `next_day` is the first shared day on which the user has no open
// plan. It's none just if there's no such day, or the two aren't connected.
pub data Match {
  key id: Text,
  profile: Profile,
  shared_days: Count,
  relation: Relation,
  greeting: Text,
  next_day: SharedDay?,
}

// It's someone whom I may see, with their profile, the count that I'm due and their note to me.
spec fn is_shown_right(
  db: State,
  my_id: Str,
  today: Date,
  now: Moment,
  other: OtherParent,
) -> Bool {
  facts.is_visible_to(db, my_id, other.id, now)
    and db.parents.row(other.id)?.profile == other.profile
    and other.greeting == (db.ties.row((other.id, my_id))?.note else "")
    and access.is_right_count(db, my_id, other.id, today, other.shared_days)
    and (other.relation is :connected) == facts.have_both_agreed(db, my_id, other.id)
    and other.never_sent is none
}

spec fn is_right_match(db: State, my_id: Str, today: Date, now: Moment, other: Match) -> Bool {
  Match { id, profile, shared_days, relation, greeting, next_day: _ } = other
  is_shown_right(db, my_id, today, now, OtherParent {
    id,
    profile,
    shared_days,
    relation,
    greeting,
  })
}

spec fn is_free_for(db: State, my_id: Str, id: Str, today: Date, day: SharedDay) -> Bool {
  facts.is_shared(db, my_id, id, today, day) and not facts.has_open_plan_on(db, my_id, day.date)
}

// It's the earliest day that we share and on which I have no open plan. It's missing only if there
// is no such day, or we haven't both agreed to connect.
spec fn has_right_next_day(db: State, my_id: Str, today: Date, other: Match) -> Bool {
  if not facts.have_both_agreed(db, my_id, other.id) { return other.next_day is none }
  (other.next_day is not some(next) or is_free_for(db, my_id, other.id, today, next))
    and every day: SharedDay {
      if is_free_for(db, my_id, other.id, today, day) {
        other.next_day is some(shown) and shown.date <= day.date
      }
    }
}

export query ranked(user: User, db: State, now: Now) -> List<Match> {
  claim succeeds == facts.is_admitted(db, user.id)
  claim if succeeds {
    every other in result { is_right_match(db, user.id, db.today(now), now, other) }
  }

  claim if succeeds {
    every other in result { has_right_next_day(db, user.id, db.today(now), other) }
  }

  // No card has a date before both have agreed, or among those that share no days.
  claim if succeeds {
    every other in result {
      if other.next_day is not none {
        other.relation is :connected and other.shared_days is :exactly(count) and count > 0
      }
    }
  }

  // Everyone whom I may see is listed once, and the best come first.
  claim if succeeds {
    every id: Text {
      result.map(other => other.id).count_of(id)
        == (if facts.is_visible_to(db, user.id, id, now) { 1 } else { 0 })
    }
  }

  claim if succeeds {
    every i in 1..result.size { may_precede(result[i - 1], result[i]) }
  }

  (me, today) = (access.viewer(db, user, now), db.today(now))
  ids = access.fellow_members(db, me)
  planned = access.planned_dates(db, user)
  found = ids.map(id => card_for(db, me, id, today, planned))
  prove found.map(other => other.id) == ids
  prove every other in found { is_right_match(db, user.id, today, now, other) }
  sorted = best_first(found)
  prove is_permutation(sorted.map(other => other.id), ids)
  sorted
}

export query compare(user: User, db: State, now: Now, id: Text) -> Comparison {
  claim succeeds == (facts.is_admitted(db, user.id) and facts.is_visible_to(db, user.id, id, now))
  claim if succeeds {
    result.other.id == id and is_shown_right(db, user.id, db.today(now), now, result.other)
  }

  claim if succeeds {
    result.dates == access.right_dates(db, user.id, id, db.today(now), now)
  }

  // The page never shows a date before both have agreed, or a count that its dates don't add up to.
  claim if succeeds {
    match (result.other.relation, result.other.shared_days) {
      (:connected, :exactly(count)) => result.dates.size == count
      else => result.dates.is_empty()
    }
  }

  (me, today) = (access.viewer(db, user, now), db.today(now))
  Comparison {
    other: other_parent(db, me, id, today),
    today,
    dates: access.shared_dates(db, me, id, today),
  }
}

fn other_parent(db: State, me: Viewer, id: Str, today: Date) -> OtherParent {
  claim succeeds == facts.is_visible_to(db, me.id, id, me.now)
  claim if succeeds {
    result.id == id and is_shown_right(db, me.id, today, me.now, result)
  }

  OtherParent {
    id,
    profile: access.profile_of(db, me, id),
    shared_days: access.shared_count(db, me, id, today),
    relation: access.relation(db, me, id),
    greeting: access.greeting_from(db, me, id),
  }
}

pub fn card_for(db: State, me: Viewer, id: Str, today: Date, planned: Set<Date>) -> Match {
  claim succeeds == facts.is_visible_to(db, me.id, id, me.now)
  claim if succeeds {
    result.id == id and is_right_match(db, me.id, today, me.now, result)
  }

  claim if succeeds
      and every date: Date { planned.has(date) == facts.has_open_plan_on(db, me.id, date) } {
    has_right_next_day(db, me.id, today, result)
  }

  claim if succeeds and result.next_day is not none {
    result.relation is :connected and result.shared_days is :exactly(count) and count > 0
  }

  OtherParent { profile, shared_days, relation, greeting, .. } = other_parent(db, me, id, today)
  dates = access.shared_dates(db, me, id, today)
  next_day = dates.first_where(day => not planned.has(day.date))
  Match { id, profile, shared_days, relation, greeting, next_day }
}

spec fn may_precede(first: Match, next: Match) -> Bool {
  is_by_name = unicode.name_key(first.profile.name) <= unicode.name_key(next.profile.name)
  match (first.shared_days, next.shared_days) {
    (:exactly(above), :exactly(below)) => above > below or (above == below and is_by_name)
    (:exactly(_), _) => true
    (_, :exactly(_)) => false
    else => is_by_name
  }
}

// Ties go by name. Breaking them by the soonest shared day would give away something about dates.
fn best_first(found: [Match]) -> List<Match> {
  claim is_permutation(result, found)
  claim every i in 1..result.size { may_precede(result[i - 1], result[i]) }

  by_name = found.sorted_by(other => unicode.name_key(other.profile.name))
  by_name.sorted_by(other => if other.shared_days is :exactly(count) { -Int(count) } else { 1 })
}
