// The other members, ranked by the days that they share with the user.
import unicode
import server/backend { Now, User }
import ../share/profile { Profile }
import ./access
import ./state { State }

// `shared_days` is none until both parents have a calendar.
pub data Match { key id: Text, profile: Profile, shared_days: Size? }

export query ranked(user: User, db: State, now: Now) -> List<Match> {
  (viewer, today) = (access.viewer(db, user), db.today(now))
  best_first(access.fellow_members(db, viewer).map(id => Match {
    id,
    profile: access.profile_of(db, viewer, id),
    shared_days: access.shared_count(db, viewer, id, today),
  }))
}

// Ties go by name. Breaking them by the soonest shared day would give away something about dates.
fn best_first(found: [Match]) -> List<Match> {
  claim is_permutation(result, found)
  claim every i in 1..result.size {
    (result[i - 1].shared_days else -1) >= (result[i].shared_days else -1)
  }

  by_name = found.sorted_by(other => unicode.name_key(other.profile.name))
  by_name.sorted_by(other => if other.shared_days is some(count) { -Int(count) } else { 1 })
}
