// Each account has one role, which is saved as its rank (`user.role`). An export that takes `Staff`
// in place of `User` refuses anyone whose rank is below an engineer's.
import ./teams { Team }

// Everyone who joins by themselves starts out `waiting`. The three desks are equals, whatever their
// ranks. The gaps are for later roles, since a saved rank can't change its meaning.
pub table Role | rank: Int | label: Str      | team: Team? {
  waiting      | 0         | "No team yet"   | none
  advertising  | 10        | "Advertising"   | :advertising
  audience     | 11        | "Audience"      | :audience
  editorial    | 12        | "Editorial"     | :editorial
  engineer     | 20        | "Engineer"      | :engineering
  lead         | 30        | "Lead engineer" | :engineering
}

pub table with_rank(rank: Int) -> Role {
  10   => :advertising
  11   => :audience
  12   => :editorial
  20   => :engineer
  30   => :lead
  else => :waiting
}

claim every role: Role { with_rank(role.rank) == role }

// A rank that this build doesn't know gives no rights.
claim every rank: Int { with_rank(rank).rank == rank or with_rank(rank) is :waiting }

pub fn Role.is_engineer(self) -> Bool { self is :engineer | :lead }

// The rules and the mutations both ask that, so this says who it means.
claim every role: Role { role.is_engineer() == (role.team == Team.engineering) }
claim every role: Role { role.is_engineer() == (role.rank >= Role.engineer.rank) }

// An engineer can put people on the desks, and only a lead can make another engineer.
pub fn Role.may_give(self, role: Role) -> Bool {
  self is :lead or (self is :engineer and not role.is_engineer())
}
