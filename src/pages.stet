// The kinds of page, and their limits.
import server/backend { Staff, Tx, User }
import ../share/page_kinds { PageKind }
import ../share/sizes { Limit }
import ../share/words { Description, Name }
import ./access
import ./state { State }

pub data PageDetails { name: Name, description: Description = "", limit: Limit }

// Gives the pages in the order that they were added.
export query list(user: User, db: State) -> List<PageKind> { access.pages(db, user) }

export mutation add(_: Staff, edit db: State, edit tx: Tx, details: PageDetails) -> Text {
  id = tx.new_id()
  PageDetails { name, description, limit } = details
  db.pages.insert(id, PageKind { id, name, description, limit })
  id
}
