// What a parent tells the rest of the group about themselves.

// A form shows the message that follows each `where`.
pub type Name = Text
  where not it.is_blank() and it.char_count() <= 60, "Enter a name of up to 60 characters."

pub type Line = Text where it.char_count() <= 80, "Keep this to 80 characters."
pub type Note = Text where it.char_count() <= 400, "Keep this to 400 characters."

pub type Seeking = playdates | company | both

pub data Profile {
  name: Name,
  seeking: Seeking = :both,
  area: Line = "",
  children: Line = "",
  about: Note = "",
}
