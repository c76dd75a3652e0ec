// The kinds of page, and their limits.
import calls { Edit, Seen }
import server/backend { Tx, User }
import ../share/catalog { Catalog }
import ../share/forms { PageDetails }
import ../share/page_kinds { PageKind }
import ../share/sizes { kb }
import ../share/website { Website }
import ./access
import ./history
import ./naming
import ./state { State }

export query website(user: User, db: State) -> Website { access.website(db, access.viewer(user)) }

pub data PageFile { page: PageKind, catalog: Catalog }

export query one(user: User, db: State, id: Text) -> PageFile {
  viewer = access.viewer(user)
  PageFile { page: access.page(db, viewer, id), catalog: access.catalog(db, viewer) }
}

export mutation add(edit db: State, edit tx: Tx, details: PageDetails) -> Text {
  _ = access.engineer(tx, "add a kind of page")
  id = tx.new_id()
  PageDetails { name, description, limit } = details
  naming.check_row_name(db.pages, it => it.name, id, name, "kind of page")
  db.pages.insert(id, PageKind { id, name, description, limit })
  id
}

export mutation update(
  edit db: State,
  edit tx: Tx,
  id: Text,
  change: Edit<PageDetails>,
) -> PageDetails {
  page = access.page(db, access.engineer(tx, "change a page or its limit"), id)
  PageDetails { name, description, limit } = change.over(PageDetails(page))
  edited = PageKind { ..page, name, description, limit }
  naming.check_row_name(db.pages, it => it.name, id, name, "kind of page")
  catalog = db.catalog()
  if limit < page.limit and not edited.fits(catalog) {
    weight = kb(page.weight(catalog))
    fail calls.invalid("It already weighs {weight}. Withdraw a script first.", field: "limit")
  }

  db.pages.put(id, edited)
  if limit != page.limit {
    history.record(edit db.history, edit tx, id, :limit_set, page.limit, limit)
  }

  PageDetails { name, description, limit }
}

export mutation delete(edit db: State, edit tx: Tx, id: Text, seen: Seen<PageDetails>) {
  engineer = access.engineer(tx, "delete a kind of page")
  page = access.page(db, engineer, id)
  seen.check_unchanged(PageDetails(page))
  if not page.placements.is_empty() {
    fail calls.invalid("{page.name} can't be deleted while it has scripts on it.")
  }

  if access.waiting_requests(db, engineer).any(((_, request)) => request.page_id == id) {
    fail calls.invalid("{page.name} can't be deleted while a request for it is waiting.")
  }

  db.pages.remove(id)
}
