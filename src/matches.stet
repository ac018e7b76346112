// The other members, ranked by the days that they share with the user.
import time { Date }
import unicode
import server/backend { Now, User }
import ../share/profile { Profile }
import ../share/shared_days { SharedDay }
import ./access { Count, Relation, Viewer }
import ./facts
import ./state { State }

// `next_day` is the first shared day on which the user has no open plan. Like any date, it's only
// for two who are connected. A parent's own page lists all their dates, and so leaves it out.
pub data Match {
  key id: Text,
  profile: Profile,
  shared_days: Count,
  relation: Relation,
  greeting: Text,
  next_day: SharedDay? = none,
}

// `dates` is empty unless the two are connected.
pub data Comparison { other: Match, today: Date, dates: List<SharedDay> }

// It's someone whom I may see, with their profile, the count that I'm due and their note to me.
spec fn is_right_match(db: State, my_id: Str, today: Date, now: Moment, other: Match) -> Bool {
  facts.is_visible_to(db, my_id, other.id, now)
    and db.parents.row(other.id)?.profile == other.profile
    and other.greeting == (db.ties.row((other.id, my_id))?.note else "")
    and access.is_right_count(db, my_id, other.id, today, other.shared_days)
    and (other.relation is :connected) == facts.have_both_agreed(db, my_id, other.id)
}

export query ranked(user: User, db: State, now: Now) -> List<Match> {
  claim succeeds == facts.is_admitted(db, user.id)
  claim if succeeds {
    every other in result { is_right_match(db, user.id, db.today(now), now, other) }
  }

  // Everyone whom I may see is listed once, and the best come first.
  claim if succeeds {
    every id: Text {
      result.map(other => other.id).count_of(id)
        == (if facts.is_visible_to(db, user.id, id, now) { 1 } else { 0 })
    }
  }

  claim if succeeds {
    every i in 1..result.size { may_precede(result[i - 1], result[i]) }
  }

  (me, today) = (access.viewer(db, user, now), db.today(now))
  ids = access.fellow_members(db, me)
  planned = access.planned_dates(db, user)
  found = ids.map(id => card_for(db, me, id, today, planned))
  prove found.map(other => other.id) == ids
  sorted = best_first(found)
  prove is_permutation(sorted.map(other => other.id), ids)
  sorted
}

export query compare(user: User, db: State, now: Now, id: Text) -> Comparison {
  claim succeeds == (facts.is_admitted(db, user.id) and facts.is_visible_to(db, user.id, id, now))
  claim if succeeds {
    result.other.id == id and is_right_match(db, user.id, db.today(now), now, result.other)
  }

  claim if succeeds {
    result.dates == access.right_dates(db, user.id, id, db.today(now), now)
  }

  // The page never shows a date before both have agreed, or a count that its dates don't add up to.
  claim if succeeds {
    match (result.other.relation, result.other.shared_days) {
      (:connected, :exactly(count)) => result.dates.size == count
      else => result.dates.is_empty()
    }
  }

  (me, today) = (access.viewer(db, user, now), db.today(now))
  Comparison {
    other: match_with(db, me, id, today),
    today,
    dates: access.shared_dates(db, me, id, today),
  }
}

fn match_with(db: State, me: Viewer, id: Str, today: Date) -> Match {
  claim succeeds == facts.is_visible_to(db, me.id, id, me.now)
  claim if succeeds {
    result.id == id and is_right_match(db, me.id, today, me.now, result)
  }

  Match {
    id,
    profile: access.profile_of(db, me, id),
    shared_days: access.shared_count(db, me, id, today),
    relation: access.relation(db, me, id),
    greeting: access.greeting_from(db, me, id),
  }
}

pub fn card_for(db: State, me: Viewer, id: Str, today: Date, planned: Set<Date>) -> Match {
  Match {
    ..match_with(db, me, id, today),
    next_day: access.shared_dates(db, me, id, today).first_where(day => not planned.has(day.date)),
  }
}

spec fn may_precede(first: Match, next: Match) -> Bool {
  is_by_name = unicode.name_key(first.profile.name) <= unicode.name_key(next.profile.name)
  match (first.shared_days, next.shared_days) {
    (:exactly(above), :exactly(below)) => above > below or (above == below and is_by_name)
    (:exactly(_), _) => true
    (_, :exactly(_)) => false
    else => is_by_name
  }
}

// Ties go by name. Breaking them by the soonest shared day would give away something about dates.
fn best_first(found: [Match]) -> List<Match> {
  claim is_permutation(result, found)
  claim every i in 1..result.size { may_precede(result[i - 1], result[i]) }

  by_name = found.sorted_by(other => unicode.name_key(other.profile.name))
  by_name.sorted_by(other => if other.shared_days is :exactly(count) { -Int(count) } else { 1 })
}
