// The rows that the server saves. A form shows the message that follows each `where`.
import unicode

pub type UserName = Text
  where not it.is_blank() and it.char_count() <= 100, "Enter a name of up to 100 characters."

pub type Name = Text
  where not unicode.trim(it).is_empty() and it.char_count() <= 200,
    "Enter a name of up to 200 characters."

// A product area or a test suite. It may be empty.
pub type Group = Text where it.char_count() <= 200, "Keep this to 200 characters."

pub type Note = Text where it.char_count() <= 1_000, "Keep this to 1,000 characters."

pub data Behavior { name: Name, area: Group = "", description: Note = "" }
