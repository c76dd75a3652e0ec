// What the first screen tells a team about pages that are short of room.
import ../../share/catalog { Catalog }
import ../../share/page_kinds { PageKind }
import ../../share/shown_requests { ShownRequest, WaitingRequest }
import ../../share/sizes { kb }
import ../../share/teams { Team }
import ../../share/trades
import ../../share/website { Website }
import ../../share/words { listed }

const max_shown = 3

// Pages that are over come first, and then the requests that the team could let through, since a
// sponsor may never open those. Each kind keeps the order that it's given in.
pub view RoomNotices(website: Website, waiting: List<WaitingRequest>, my_team: Team?) {
  live over = website.pages.filter(page => is_over_for(page, website.catalog, my_team))
  live stuck = waiting
    .map(it => Stuck { request: it.request, in_the_way: in_the_way(website, it, my_team) })
    .filter(it => not it.in_the_way.is_empty())
  live more = @over.size + @stuck.size - max_shown
  var shows_all = false

  for at, page in @over if @shows_all or at < max_shown {
    <p class="alert danger over-limit">
      <span>
        <a href="/pages/{page.id}">{page.name}</a>
        " is {kb(page.excess(website.catalog))} over its limit."
      </span>
    </p>
  }
  for at, it in @stuck if @shows_all or @over.size + at < max_shown key it.request.id {
    <p class="alert warning could-make-room">
      <span>
        "{it.request.team.label} is waiting for room for "
        <a href="/requests/{it.request.id}">"{it.request.script} on {it.request.page}"</a>
        ". It would fit if your team offered {listed(it.in_the_way, "or")}."
      </span>
    </p>
  }
  if @more > 0 {
    <p>
      <button class="link" aria-expanded={@shows_all} on.click={@shows_all = not @shows_all}>
        if @shows_all { "Show fewer" } else { "Show {@more} more" }
      </button>
    </p>
  }
}

// A page that's over is the concern of those who could take a script off it.
fn is_over_for(page: PageKind, catalog: Catalog, team: Team?) -> Bool {
  page.placements.any(it => team?.may_withdraw_for(it.sponsor) == true) and not page.fits(catalog)
}

data Stuck { request: ShownRequest, in_the_way: List<Text> }

// The names of the team's scripts that would each, together with the standing offers, let another
// team's request fit.
fn in_the_way(website: Website, waiting: WaitingRequest, team: Team?) -> List<Text> {
  request = waiting.request
  if waiting.is_ready() or team == request.team { return [] }
  page = website.page(request.page_id) else return []
  offered = trades.scripts_of(page.offers_to(request.id))

  // This runs for every waiting request, so it searches the whole catalog only once.
  catalog = website.catalog.narrowed_to(page.loaded() + [request.script_id])
  own = page.placements.filter(it => team == it.sponsor and not offered.has(it.script_id))
  own.filter_map(placement => {
    weight =
      trades.weight_after(page, catalog, request.script_id, copy offered + [placement.script_id])
    if weight > page.limit { return none }
    catalog.script(placement.script_id).map(script => Text(script.name))
  })
}
