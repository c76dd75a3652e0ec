// Keeps a name from misleading its reader: by showing nothing, by turning text around, or by
// looking like another.
import calls
import unicode

// Returns why nobody and nothing may be given this name, if that's so.
pub fn fault(name: Str) -> Text? {
  if name.chars.any(c => c is '\u{202a}'..='\u{202e}' | '\u{2066}'..='\u{2069}') {
    return "That name has a hidden character that changes the direction of text. Type it again without it."
  }

  if as_read(name).is_empty() { return "Enter a name." }
  none
}

pub fn check_is_legible(name: Str) {
  if fault(name) is some(why) { fail calls.invalid(why, field: "name") }
}

// `noun` is what's being named, as in "helper".
pub fn check_is_free(name: Str, others: [Text], noun: Str) {
  check_is_legible(name)
  key = as_read(name)
  if others.any(other => as_read(other) == key) {
    fail calls.invalid("There's already a {noun} with that name.", field: "name")
  }
}

// A browser draws any run of spaces as one, and some characters not at all. U+2800 is the blank
// Braille pattern, which looks like a space.
fn as_read(name: Str) -> Text {
  drawn = unicode.split_where(name, unicode.is_default_ignorable).join("")
  unicode.name_key(unicode.words(drawn.replace("\u{2800}", " ")).join(" "))
}
