// The parts of the newspaper that can ask for a script, and then sponsor it.
pub table Team | label: Str {
  advertising  | "Advertising"
  audience     | "Audience"
  editorial    | "Editorial"
  engineering  | "Engineering"
}
