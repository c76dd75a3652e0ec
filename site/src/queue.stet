// Short lists of requests.
import widgets/relative_time { RelativeTime }
import ../../share/catalog { Catalog, Files }
import ../../share/sizes { kb }
import ../../share/teams { Team }
import ../../share/website { Website }
import ../../share/words { listed }
import ../../src/inbox { ShownRequest, WaitingRequest }
import ./quote { Verdict }
import ./request_parts { Byline, StatusBadge }

pub view Queue(waiting: List<WaitingRequest>, empty: Str) {
  if waiting.is_empty() { <p class="muted">{empty}</p> }
  <ul class="queue">
    for it in waiting key it.request.id {
      <li>
        <a href="/requests/{it.request.id}">"{it.request.script} on {it.request.page}"</a>
        <p class="cost">"Adds {kb(it.quote.added.total())} " <Verdict quote={it.quote}/></p>
        <small><Byline request={it.request}/></small>
      </li>
    }
  </ul>
}

pub view Outcomes(decided: List<ShownRequest>) {
  <ul class="queue outcomes">
    for request in decided {
      <li>
        <a href="/requests/{request.id}">"{request.script} on {request.page}"</a>
        <p class="cost">
          <StatusBadge status={request.status}/>
          <small><RelativeTime at={request.status_since} is_past={true}/></small>
        </p>
      </li>
    }
  </ul>
}

// The names of the team's scripts whose withdrawal would, each by itself, let another team's
// request fit.
fn in_the_way(website: Website, waiting: WaitingRequest, team: Team?) -> List<Text> {
  if waiting.quote.fits() or team == waiting.request.team { return [] }
  page = website.page(waiting.request.page_id) else return []
  wanted = page.loaded() + [waiting.request.script_id]

  // This runs for every waiting request, so it searches the whole catalog only once.
  Files { scripts, helpers } = website.catalog.files(wanted)
  catalog = Catalog { scripts, helpers }
  own = page.placements.filter(it => team == it.sponsor)
  own.filter_map(placement => {
    remaining = wanted.filter(id => id != placement.script_id)
    if catalog.weight(remaining) > page.limit { return none }
    catalog.script(placement.script_id).map(script => Text(script.name))
  })
}

// Tells a sponsor when they could let a request through, since they may never open it.
pub view CouldMakeRoom(website: Website, waiting: List<WaitingRequest>, my_team: Team?) {
  for it in waiting key it.request.id {
    names = in_the_way(website, it, my_team)
    if not names.is_empty() {
      <p class="alert warning could-make-room">
        <span>
          "{it.request.team.label} is waiting for room for "
          <a href="/requests/{it.request.id}">"{it.request.script} on {it.request.page}"</a>
          ". It would fit if your team withdrew {listed(names, "or")}."
        </span>
      </p>
    }
  }
}
