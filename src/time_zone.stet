// The group has one time zone, so that every member agrees on which day is today.
import calls { Edit }
import text_search
import tzdata
import server/backend { Staff }
import ./state { State }

export query current(_: Staff, db: State) -> Text { db.time_zone }

export query search(_: Staff, words: Text) -> List<Text> {
  var names = tzdata.names().filter(name => text_search.contains(name, words.replace(" ", "_")))
  names.truncate(20)
  names
}

export mutation choose(_: Staff, edit db: State, change: Edit<Text?>) -> Text? {
  zone = change.over(some(db.time_zone)) else ""
  if tzdata.load(zone) is none { fail calls.invalid("Choose a time zone from the list.") }
  db.time_zone = zone
  zone
}
