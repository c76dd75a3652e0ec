// Keeps two things from having names that a reader would take for the same.
import calls
import unicode

// `noun` is what's being named, as in "helper".
pub fn check_is_free(name: Str, others: [Text], noun: Str) {
  key = unicode.name_key(name)
  if others.any(other => unicode.name_key(other) == key) {
    fail calls.invalid("There's already a {noun} with that name.", field: "name")
  }
}
