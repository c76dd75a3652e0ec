// The kinds of text that people type.
import unicode

pub type Name = Text
  where not unicode.trim(it).is_empty() and it.char_count() <= 60,
    "Enter a name of up to 60 characters."

pub type Description = Text where it.char_count() <= 200, "Keep this to 200 characters."

// A reason or a comment.
pub type Message = Text
  where not unicode.trim(it).is_empty() and it.char_count() <= 1_000,
    "Write a few words, up to 1,000 characters."

// Joins names for a sentence.
pub fn listed(names: [Text], last_word: Str = "and") -> Text {
  if names.size <= 1 { return names.join("") }
  "{names[..names.size - 1].join(", ")} {last_word} {names[names.size - 1]}"
}

expect listed([]) == "" and listed(["D3"]) == "D3"
expect listed(["D3", "React", "Consent"], "or") == "D3, React or Consent"
