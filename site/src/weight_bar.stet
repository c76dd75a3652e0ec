// A page's allowance, drawn as a bar with a piece for each file that it loads.
import ../../share/catalog { Catalog, Script }
import ../../share/page_kinds { PageKind }
import ../../share/sizes { Kb, kb }
import ../../share/teams { Team }
import ../../share/trades { Trade }

// A piece with no sponsor is a helper, which belongs to whichever scripts need it.
data Piece { key id: Text, name: Text, size: Kb, sponsor: Team? }

// Each team's scripts are next to each other, and the helpers come last.
fn pieces(page: PageKind, catalog: Catalog) -> List<Piece> {
  files = catalog.files(page.loaded())
  scripts = files.scripts.map(it => {
    Piece { id: it.id, name: it.name, size: it.size, sponsor: page.placement(it.id)?.sponsor }
  })

  helpers =
    files.helpers.map(it => Piece { id: it.id, name: it.name, size: it.size, sponsor: none })
  scripts.sorted_by(piece => piece.sponsor.map(team => Int(team)) else 0) + helpers
}

fn percent(part: Kb, whole: Kb) -> F64 {
  if whole == 0.0 { 0.0 } else { F64(part.units) * 100.0 / F64(whole.units) }
}

// `adding` is what a request would add. The bar runs on past the limit, first by the page's own
// excess, and then by whatever of the request doesn't fit.
pub view WeightBar(page: PageKind, catalog: Catalog, adding: Kb = 0.0) {
  live weight = page.weight(catalog)
  live overrun = max(@weight + adding - Kb(page.limit), Kb.units(0))
  live excess = page.excess(catalog)
  live span = Kb(page.limit) + @overrun
  live over: Text = if @excess > 0.0 { ", {kb(@excess)} over" } else { "" }
  live request: Text = if adding > 0.0 { ", and {kb(adding)} requested" } else { "" }

  <div
    class="weight-bar"
    role="img"
    aria-label="{kb(@weight)} of {kb(page.limit)} used{@over}{@request}"
  >
    <div class="allowance" style.width="{percent(page.limit, @span)}%">
      for piece in pieces(page, catalog) {
        <span
          class="piece"
          class.shared={piece.sponsor is none}
          data-team={piece.sponsor?.name}
          data-tip="{piece.name}, {kb(piece.size)}"
          style.width="{percent(piece.size, page.limit)}%"
        ></span>
      }
      if adding > @overrun {
        <span
          class="piece requested"
          style.width="{percent(adding - @overrun, page.limit)}%"
        ></span>
      }
    </div>
    if @excess > 0.0 {
      <span
        class="excess"
        data-tip="{kb(@excess)} over"
        style.width="{percent(@excess, @span)}%"
      ></span>
    }
    if @overrun > @excess {
      <span
        class="overrun"
        data-tip="{kb(@overrun)} over"
        style.width="{percent(@overrun - @excess, @span)}%"
      ></span>
    }
  </div>
}

// What a trade leaves on the page, and after it what the new script adds to that.
pub view TradeBar(page: PageKind, catalog: Catalog, script: Script, trade: Trade) {
  live remaining = page.without(trade.taken_off)
  live adding = @remaining.quote(catalog, script.id).added.total()

  <WeightBar page={@remaining} catalog={catalog} adding={@adding}/>
}

// Names the colors in the bars of these pages.
pub view Legend(pages: List<PageKind>, catalog: Catalog, has_request: Bool = false) {
  live teams =
    Team.all.filter(team => pages.any(page => page.placements.any(it => it.sponsor == team)))

  <ul class="legend" aria-label="Key">
    for team in @teams key team { <li><TeamTag team={team}/></li> }
    if not @teams.is_empty() { <li><span class="swatch shared"></span>"Helpers"</li> }
    if pages.any(page => not page.fits(catalog)) {
      <li><span class="swatch excess"></span>"Over the limit"</li>
    }
    if has_request {
      <li><span class="swatch requested"></span>"This request"</li>
    }
  </ul>
}

pub view TeamTag(team: Team) {
  <span class="team"><span class="swatch" data-team={team.name}></span>{team.label}</span>
}
