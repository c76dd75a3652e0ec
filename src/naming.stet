// Keeps two things from having names that a reader would take for the same.
import calls
import unicode

// `noun` is what's being named, as in "helper".
pub fn check_is_free(name: Str, others: [Text], noun: Str) {
  key = as_read(name)
  if key.is_empty() { fail calls.invalid("Enter a name.", field: "name") }
  if others.any(other => as_read(other) == key) {
    fail calls.invalid("There's already a {noun} with that name.", field: "name")
  }
}

// A browser draws any run of spaces as one, and some characters not at all.
fn as_read(name: Str) -> Text {
  drawn = unicode.split_where(name, unicode.is_default_ignorable).join("")
  unicode.name_key(unicode.words(drawn).join(" "))
}
