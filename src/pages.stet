// The kinds of page, and their limits.
import server/backend { Tx, User }
import ../share/page_kinds { PageKind }
import ../share/sizes { Limit }
import ../share/words { Description, Name }
import ./access
import ./state { State }

pub data PageDetails { name: Name, description: Description = "", limit: Limit }

export query list(user: User, db: State) -> List<PageKind> { access.pages(db, access.viewer(user)) }

export mutation add(edit db: State, edit tx: Tx, details: PageDetails) -> Text {
  _ = access.engineer(tx, "add a kind of page")
  id = tx.new_id()
  PageDetails { name, description, limit } = details
  db.pages.insert(id, PageKind { id, name, description, limit })
  id
}
