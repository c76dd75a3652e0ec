// Keeps a name from misleading its reader: by showing nothing, by turning text around, or by
// looking like another.
import calls
import unicode
import server/store

// Returns why nobody and nothing may be given this name, if that's so.
pub fn fault(name: Str) -> Text? {
  if name.chars.any(c => c is '\u{202a}'..='\u{202e}' | '\u{2066}'..='\u{2069}') {
    return "That name has a hidden character that changes the direction of text. Type it again without it."
  }

  if as_read(name).is_empty() { return "Enter a name." }
  none
}

pub fn check_is_legible(name: Str) {
  if fault(name) is some(why) { fail calls.invalid(why, field: "name") }
}

// Judges the name that the row with this id is about to be saved under, which has to be legible and
// unlike the others'. One that the row has already is let through, since an earlier release may
// have saved any. `noun` is what's being named, as in "helper".
pub fn check_row_name<Row: Copy + Owned>(
  rows: store.Table<Text, Row>,
  name_of: fn(Row) -> Text,
  id: Text,
  name: Str,
  noun: Str,
) {
  if rows.get(id) is some(saved) and name_of(saved) == name { return }
  check_is_legible(name)
  key = as_read(name)
  if rows.all().to_list().any(((other_id, it)) => other_id != id and as_read(name_of(it)) == key) {
    fail calls.invalid("There's already a {noun} with that name.", field: "name")
  }
}

// A browser draws any run of spaces as one, and some characters not at all. U+2800 is the blank
// Braille pattern, which looks like a space.
fn as_read(name: Str) -> Text {
  drawn = unicode.split_where(name, unicode.is_default_ignorable).join("")
  unicode.name_key(unicode.words(drawn.replace("\u{2800}", " ")).join(" "))
}
