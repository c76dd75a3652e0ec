// What the first screen tells a team about pages that are short of room.
import ../../share/catalog { Catalog, Files }
import ../../share/page_kinds { PageKind }
import ../../share/sizes { kb }
import ../../share/teams { Team }
import ../../share/website { Website }
import ../../share/words { listed }
import ../../src/inbox { WaitingRequest }

// A page that's over is the concern of those who could take a script off it.
fn is_over_for(page: PageKind, catalog: Catalog, team: Team?) -> Bool {
  page.placements.any(it => team?.may_withdraw_for(it.sponsor) == true) and not page.fits(catalog)
}

pub view OverLimit(website: Website, my_team: Team?) {
  for page in website.pages if is_over_for(page, website.catalog, my_team) {
    <p class="alert danger over-limit">
      <span>
        <a href="/pages/{page.id}">{page.name}</a>
        " is {kb(page.excess(website.catalog))} over its limit."
      </span>
    </p>
  }
}

// The names of the team's scripts whose withdrawal would, each by itself, let another team's
// request fit.
fn in_the_way(website: Website, waiting: WaitingRequest, team: Team?) -> List<Text> {
  if waiting.quote.fits() or team == waiting.request.team { return [] }
  page = website.page(waiting.request.page_id) else return []
  wanted = page.loaded() + [waiting.request.script_id]

  // This runs for every waiting request, so it searches the whole catalog only once.
  Files { scripts, helpers } = website.catalog.files(wanted)
  catalog = Catalog { scripts, helpers }
  own = page.placements.filter(it => team == it.sponsor)
  own.filter_map(placement => {
    remaining = wanted.filter(id => id != placement.script_id)
    if catalog.weight(remaining) > page.limit { return none }
    catalog.script(placement.script_id).map(script => Text(script.name))
  })
}

// Tells a sponsor when they could let a request through, since they may never open it.
pub view CouldMakeRoom(website: Website, waiting: List<WaitingRequest>, my_team: Team?) {
  for it in waiting key it.request.id {
    names = in_the_way(website, it, my_team)
    if not names.is_empty() {
      <p class="alert warning could-make-room">
        <span>
          "{it.request.team.label} is waiting for room for "
          <a href="/requests/{it.request.id}">"{it.request.script} on {it.request.page}"</a>
          ". It would fit if your team withdrew {listed(names, "or")}."
        </span>
      </p>
    }
  }
}
