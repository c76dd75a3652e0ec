// An edit to a script or a helper: what it would do to the pages, and saving it even so.
import calls { Edit }
import form_state
import widgets/dialog
import ../../share/catalog { Catalog }
import ../../share/forms { HelperDetails, ScriptDetails }
import ../../share/overruns { Overrun }
import ../../share/sizes { kb }
import ../../share/website { Website }
import ../../src/helpers
import ../../src/pages
import ../../src/scripts

pub type FileEdit =
  | script(id: Text, change: Edit<ScriptDetails>)
  | helper(id: Text, change: Edit<HelperDetails>)

// A `form` can be passed to a function, but not to a case.
pub fn script_edit(id: Text, change: Edit<ScriptDetails>) -> FileEdit { :script(id, change) }
pub fn helper_edit(id: Text, change: Edit<HelperDetails>) -> FileEdit { :helper(id, change) }

// Saves an edit, and asks each time that the server stops it. Returns false if they go back.
pub fn save_confirming(file_edit: FileEdit) -> Bool {
  var confirmed = List<Overrun>()
  loop {
    await file_edit.send(confirmed) catch refusal {
      if refusal.code != overruns.stop_code { fail refusal }

      // The screen may be behind, so this looks afresh. What it shows is just what gets confirmed.
      website = await Server.pages.website()
      found = overruns.caused_by(website, file_edit.applied_to(website.catalog))
      if found.is_empty() { fail refusal }
      is_agreed = await dialog.confirm(
        if confirmed.is_empty() { "Go over the limit?" } else { "The figures have changed" },
        detail: overruns.in_words(website, found),
        accept: "Save anyway",
        decline: "Go back",
        is_destructive: true,
      )

      if not is_agreed { return false }
      confirmed = found
      continue
    }

    return true
  }
}

fn FileEdit.send(self, confirmed: List<Overrun>) {
  match self {
    :script(id, change) => await Server.scripts.update(id, change, confirmed: confirmed)
    :helper(id, change) => await Server.helpers.update(id, change, confirmed: confirmed)
  }
}

fn FileEdit.applied_to(self, catalog: Catalog) -> Catalog {
  match self {
    :script(id, change) => with_script(catalog, id, form_state.typed(change))
    :helper(id, change) => with_helper(catalog, id, form_state.typed(change))
  }
}

pub fn with_script(catalog: Catalog, id: Text, typed: ScriptDetails) -> Catalog {
  Catalog {
    ..catalog,
    scripts: catalog.scripts.map(it => if it.id == id { typed.with_id(id) } else { it }),
  }
}

pub fn with_helper(catalog: Catalog, id: Text, typed: HelperDetails) -> Catalog {
  Catalog {
    ..catalog,
    helpers: catalog.helpers.map(it => if it.id == id { typed.with_id(id) } else { it }),
  }
}

// Shows, while an edit is being typed, each page whose weight it would change.
pub view Impact(website: Website, edited: Catalog) {
  live changed = website.pages.filter(it => it.weight(edited) != it.weight(website.catalog))

  if not @changed.is_empty() {
    <ul class="list impact" aria-label="Pages that would change">
      for page in @changed {
        <li>
          <div>"{page.name}: {kb(page.weight(website.catalog))} → {kb(page.weight(edited))}"</div>
          if not page.fits(edited) {
            <span class="badge danger">"{kb(page.excess(edited))} over"</span>
          }
        </li>
      }
    </ul>
  }
}
