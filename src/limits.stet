// Keeps an edit to the catalog from pushing a page past its limit.
import calls
import ../share/sizes { kb }
import ../share/words { listed }
import ./state { State }

// Every edit to the catalog ends with this, and failing discards the edit.
pub fn check_pages_fit(db: State) {
  claim succeeds == db.pages_fit()

  if db.pages_fit() { return }
  catalog = db.catalog()
  overfull = db.pages.all().values().filter(page => not page.fits(catalog))
  overruns = overfull.map(page => "{page.name} {kb(-page.room(catalog))} over its limit")
  fail calls.invalid("That would put {listed(overruns)}. Make room, or raise the limit first.")
}
