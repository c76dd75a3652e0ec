// The parts of the newspaper that can ask for a script, and then sponsor it.
pub table Team | label: Str {
  advertising  | "Advertising"
  audience     | "Audience"
  editorial    | "Editorial"
  engineering  | "Engineering"
}

pub fn Team.may_withdraw_for(self, sponsor: Team) -> Bool {
  self == sponsor or self is :engineering
}
