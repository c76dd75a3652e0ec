// The kinds of text that people type.
import unicode

pub type Name = Text
  where not unicode.trim(it).is_empty() and it.char_count() <= 60,
    "Enter a name of up to 60 characters."

pub type Description = Text where it.char_count() <= 200, "Keep this to 200 characters."

// A reason or a comment.
pub type Message = Text
  where not unicode.trim(it).is_empty() and it.char_count() <= 1_000,
    "Write a few words, up to 1,000 characters."
