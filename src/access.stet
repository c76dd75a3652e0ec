// Who may see and do what. Queries and mutations get their rows from these functions, and don't
// test the user themselves.
import calls
import server/backend { Tx, User }
import ../share/catalog { Helper, Script }
import ../share/page_kinds { PageKind }
import ../share/roles
import ../share/teams { Team }
import ../share/website { Website }
import ./state { State }

// A caller who is on a team. Only this module can make one, so an export can't skip the check.
pub check Member { pub readonly id: Text, pub readonly team: Team }

// Who is reading, in a query.
pub fn viewer(user: User) -> Member { member(user.id, user.role) }

// Who is making a change. It comes from the Tx, since that's who `State.rules` judges.
pub fn actor(tx: Tx) -> Member { member(tx.user_id, tx.role) }

fn member(id: Str, rank: Int) -> Member {
  claim succeeds == (roles.with_rank(rank) is not :waiting)

  team = roles.with_rank(rank).team
    else fail calls.forbidden("An engineer has to put you on a team first.").with_code("no_team")

  Member { id, team }
}

pub fn Member.is_engineer(self) -> Bool { @team is :engineering }

// `doing` ends the sentence "Only engineers can…".
pub fn engineer(tx: Tx, doing: Str) -> Member {
  claim succeeds == roles.with_rank(tx.role).is_engineer()

  caller = actor(tx)
  if not caller.is_engineer() { fail calls.forbidden("Only engineers can {doing}.") }
  caller
}

// ## What every member may read

pub fn website(db: State, _: Member) -> Website {
  Website { catalog: db.catalog(), pages: db.pages.all().values() }
}

pub fn page(db: State, _: Member, id: Str) -> PageKind {
  db.pages.get(id) else fail calls.not_found("That kind of page has been deleted.")
}

pub fn script(db: State, _: Member, id: Str) -> Script {
  db.scripts.get(id) else fail calls.not_found("That script is no longer in the catalog.")
}

pub fn helper(db: State, _: Member, id: Str) -> Helper {
  db.helpers.get(id) else fail calls.not_found("That helper is no longer in the catalog.")
}
