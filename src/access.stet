// Who may see and do what. Queries and mutations get their rows from these functions, and don't
// test the user themselves.
import calls
import server/backend { Tx, User }
import server/private_rows
import server/store
import ../share/catalog { Catalog, Helper, Script }
import ../share/page_kinds { Offer, PageKind }
import ../share/roles
import ../share/teams { Team }
import ../share/website { Website }
import ./rows { Entry, Event, Request }
import ./state { State }

// A caller who is on a team. Only this module can make one, so an export can't skip the check.
pub check Member { pub readonly id: Text, pub readonly team: Team }

// Who is reading, in a query.
pub fn viewer(user: User) -> Member { member(user.id, user.role) }

// Who is making a change. It comes from the Tx, since that's who `State.rules` judges.
pub fn actor(tx: Tx) -> Member { member(tx.user_id, tx.role) }

fn member(id: Str, rank: Int) -> Member {
  claim succeeds == (roles.with_rank(rank) is not :waiting)

  team = roles.with_rank(rank).team
    else fail calls.forbidden("An engineer has to put you on a team first.").with_code("no_team")

  Member { id, team }
}

pub fn Member.is_engineer(self) -> Bool { @team is :engineering }

// `doing` ends the sentence "Only engineers can…".
pub fn engineer(tx: Tx, doing: Str) -> Member {
  claim succeeds == roles.with_rank(tx.role).is_engineer()

  caller = actor(tx)
  if not caller.is_engineer() { fail calls.forbidden("Only engineers can {doing}.") }
  caller
}

// ## What every member may read

pub fn website(db: State, _: Member) -> Website {
  Website { catalog: db.catalog(), pages: db.pages.all().values() }
}

pub fn catalog(db: State, _: Member) -> Catalog { db.catalog() }

pub fn page(db: State, _: Member, id: Str) -> PageKind {
  db.pages.get(id) else fail calls.not_found("That kind of page has been deleted.")
}

pub fn script(db: State, _: Member, id: Str) -> Script {
  db.scripts.get(id) else fail calls.not_found("That script is no longer in the catalog.")
}

pub fn helper(db: State, _: Member, id: Str) -> Helper {
  db.helpers.get(id) else fail calls.not_found("That helper is no longer in the catalog.")
}

pub fn request(db: State, _: Member, id: Str) -> Request {
  db.requests.get(id) else fail calls.not_found("There's no such request.")
}

// Gives them with their ids, oldest first.
pub fn waiting_requests(db: State, _: Member) -> List<(Text, Request)> {
  // A deletion looks here for what's in use, so none may be left out.
  claim every id: Text {
    if db.requests.row(id) is some(saved) and saved.status is :waiting { result.has((id, saved)) }
  }

  open = db.requests.all_by(it => it.open).to_list()
  open.filter(((_, it)) => it.status is :waiting).sorted_by(((id, _)) => id)
}

// Gives them with their ids, oldest first.
pub fn decided_requests(db: State, _: Member) -> List<(Text, Request)> {
  db.requests.all().to_list().filter(((_, it)) => it.status is not :waiting)
}

// Gives a request's entries with their words, oldest first.
pub fn thread(db: State, user: User, request_id: Str) -> List<(Entry, Text?)> {
  claim if succeeds { roles.with_rank(user.role) is not :waiting }

  _ = viewer(user)
  db.threads.all().under(request_id).values().map(entry => {
    words = entry.words.read(private_rows.read_as(entry.words.owner)) else panic("it's their own")
    (copy entry, words.map(it => Text(it)))
  })
}

pub fn history(
  db: State,
  _: Member,
  page_id: Str,
) -> store.Iter<(Text, Text), Event, store.InMemory> {
  from db
  claim not result.has_started

  db.history.all().under(page_id)
}

// ## What only some may change

pub fn request_to_cancel(db: State, caller: Member, id: Str) -> Request {
  saved = request(db, caller, id)
  if saved.team != caller.team {
    fail calls.forbidden("Only {saved.team.label} can cancel this request.")
  }

  saved
}

pub fn request_to_withdraw(db: State, caller: Member, id: Str) -> Request {
  saved = request(db, caller, id)
  if not caller.team.may_withdraw_for(saved.team) {
    fail calls.forbidden("Only {saved.team.label} or an engineer can withdraw this script.")
  }

  saved
}

// An engineer may take off any script, but like anyone else only offers their own team's.
pub fn check_may_offer(caller: Member, on_page: PageKind, offered: Script) {
  placement = on_page.placement(offered.id)
    else fail calls.invalid("{offered.name} isn't on {on_page.name} now, so it can't be offered.")

  if placement.sponsor != caller.team {
    fail calls.forbidden("Only {placement.sponsor.label} can offer {offered.name}.")
  }
}

pub fn offer_to_take_back(caller: Member, on_page: PageKind, request_id: Str, id: Str) -> Offer {
  offer = on_page.offers.first_where(it => it.id == id and it.request_id == request_id)
    else fail calls.invalid("That offer has already ended.")

  if offer.team != caller.team {
    fail calls.forbidden("Only {offer.team.label} can take back this offer.")
  }

  offer
}
