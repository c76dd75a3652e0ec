// Where a request stands. A waiting one is approved, declined or canceled, and an approved one may
// later be withdrawn. `verb` is what someone did to bring it there.
pub table Status | label: Str    | verb: Str {
  waiting        | "Waiting"     | "made this request"
  approved       | "On the page" | "approved it"
  declined       | "Declined"    | "declined it"
  canceled       | "Canceled"    | "canceled it"
  withdrawn      | "Withdrawn"   | "took it off the page"
}
