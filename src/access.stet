// Who may see and do what. Queries and mutations get their rows from these functions, and don't
// test the user themselves.
import server/backend { User }
import ../share/page_kinds { PageKind }
import ./state { State }

pub fn pages(db: State, _user: User) -> List<PageKind> { db.pages.all().values() }
