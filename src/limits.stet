// Keeps an edit to the catalog from pushing a page past its limit, unless it's been confirmed.
import calls
import ../share/catalog { Catalog }
import ../share/overruns { Overrun }
import ../share/website { Website }
import ./state { State }

// Every change to the catalog ends with this, and failing discards the change. `confirmed` is what
// the engineer has been shown and has agreed to, which is nothing on a first try.
pub fn check_confirmed(db: State, old_catalog: Catalog, confirmed: [Overrun]) {
  spec caused = overruns.caused_by(
    Website { catalog: old_catalog, pages: db.pages.all().values() },
    db.catalog(),
  )
  claim succeeds == (caused.is_empty() or caused == confirmed)
  claim if succeeds {
    every id: Text {
      if db.pages.row(id) is some(page) and page.excess(db.catalog()) > page.excess(old_catalog) {
        confirmed.has(Overrun { page_id: page.id, excess: page.excess(db.catalog()) })
      }
    }
  }

  website = Website { catalog: old_catalog, pages: db.pages.all().values() }
  found = overruns.caused_by(website, db.catalog())
  if found.is_empty() or found == confirmed { return }
  fail calls.invalid(overruns.in_words(website, found)).with_code(overruns.stop_code)
}
