// What an engineer has to confirm, when an edit to the catalog would take pages over their limits.
import ./catalog { Catalog }
import ./sizes { Kb, kb }
import ./website { Website }
import ./words { listed }

// A page that an edit would leave both heavier and over its limit, and how far over.
pub data Overrun { page_id: Text, excess: Kb }

// The code of the refusal that stops such an edit.
pub const stop_code = "over_limit"

// What would come of giving the website the `edited` catalog, in the order of its pages.
pub fn caused_by(website: Website, edited: Catalog) -> List<Overrun> {
  claim every overrun: Overrun {
    result.has(overrun) == any page in website.pages {
      overrun.page_id == page.id
        and overrun.excess == edited.exact_weight(page.loaded()) - Kb(page.limit)
        and overrun.excess > 0.0
        and edited.exact_weight(page.loaded()) > website.catalog.exact_weight(page.loaded())
    }
  }

  website.pages
    .filter(page => not page.fits(edited) and page.weight(edited) > page.weight(website.catalog))
    .map(page => Overrun { page_id: page.id, excess: page.excess(edited) })
}

pub fn in_words(website: Website, overruns: [Overrun]) -> Text {
  phrases = overruns.map(overrun => {
    page = website.page(overrun.page_id) else panic("an overrun is of one of the website's pages")
    "{page.name} {kb(overrun.excess)} over its limit"
  })

  "That would put {listed(phrases)}."
}
