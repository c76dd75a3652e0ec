// What a request would really add to a page, and whether it fits.
import ../../share/catalog { Catalog, Script }
import ../../share/page_kinds { PageKind }
import ../../share/sizes { Kb, kb, room_in_words }
import ../../share/words { listed }

pub view Verdict(room_after: Kb) {
  if room_after < 0.0 {
    <span class="badge danger verdict">"{kb(-room_after)} over"</span>
  } else if room_after == 0.0 {
    <span class="badge success verdict">"Fits exactly"</span>
  } else {
    <span class="badge success verdict">"Fits, {kb(room_after)} to spare"</span>
  }
}

// Itemizes a quote, as a receipt would.
pub view Bill(page: PageKind, catalog: Catalog, script: Script) {
  live quote = page.quote(catalog, script.id)
  live on_page = catalog.files(page.loaded()).scripts

  <dl class="bill">
    <div><dt>{script.name} <small>"The script itself"</small></dt><dd>{kb(script.size)}</dd></div>
    for needed in catalog.files([script.id]).helpers {
      if @quote.added.helpers.has(needed) {
        <div>
          <dt>{needed.name} <small>"A helper that's new to this page"</small></dt>
          <dd>{kb(needed.size)}</dd>
        </div>
      } else {
        users = @on_page.filter(it => it.helper_ids.has(needed.id)).map(it => it.name)
        <div>
          <dt>
            {needed.name} <small>
              "Its {kb(needed.size)} is already loaded, for {listed(users)}"
            </small>
          </dt>
          <dd class="success">"0 kB"</dd>
        </div>
      }
    }
    <div class="total"><dt>"Really adds"</dt><dd>{kb(@quote.added.total())}</dd></div>
    <div><dt>"Room on {page.name}"</dt><dd>{room_in_words(page.room(catalog))}</dd></div>
  </dl>
}
