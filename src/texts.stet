// The kinds of text that people type. A form shows the message that follows each `where`.
import unicode

pub type Name = Text
  where not unicode.trim(it).is_empty() and it.char_count() <= 100,
    "Enter a name of up to 100 characters."

pub type Line = Text where it.char_count() <= 200, "Keep this to 200 characters."
pub type Note = Text where it.char_count() <= 2_000, "Keep this to 2,000 characters."

pub type Place = Line where not unicode.trim(it).is_empty(), "Say where the form is filed."

pub type Wording = Text
  where not it.is_blank() and it.char_count() <= 50_000,
    "Enter the wording, in up to 50,000 characters."
