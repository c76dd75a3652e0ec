// The whole website as it stands, which is all that a screen needs to work out any figure.
import ./catalog { Catalog }
import ./page_kinds { PageKind }

// The pages are in the order that they were added.
pub data Website { catalog: Catalog, pages: List<PageKind> }

pub fn Website.page(self, id: Str) -> PageKind? { @pages.first_where(page => page.id == id) }
