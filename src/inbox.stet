// Reading requests: those that are waiting, those that are decided, and one with its thread.
import calls
import text_search
import extra/data_table { Query, ServerPage }
import extra/text_order
import server/backend { User }
import ../share/catalog { Catalog }
import ../share/offer_steps { OfferStep }
import ../share/page_kinds { PageKind }
import ../share/shown_requests { SentTrade, ShownRequest, WaitingRequest }
import ../share/statuses { Status }
import ../share/teams { Team }
import ../share/trades
import ../share/website { Website }
import ./access
import ./access { Member }
import ./account
import ./addresses { Addresses }
import ./rows { Request }
import ./state { database, State }
import ./trading

fn shown(db: State, id: Str, request: Request) -> ShownRequest {
  ShownRequest {
    id,
    script_id: request.script_id,
    script: db.scripts.get(request.script_id)?.name else request.script_name,
    page_id: request.page_id,
    page: db.pages.get(request.page_id)?.name else request.page_name,
    team: request.team,
    requester: account.name_of(db, request.requester_id),
    made_at: request.made_at,
    needed_by: request.needed_by,
    status: request.status,
    status_since: request.status_since,
  }
}

// Gives the oldest first. Each is quoted against its page as it is now, without the others.
export query waiting(user: User, db: State) -> List<WaitingRequest> {
  viewer = access.viewer(user)
  website = access.website(db, viewer)
  access.waiting_requests(db, viewer).map(((id, request)) => {
    page = website.page(request.page_id) else panic("a waiting request's page can't be deleted")
    trade = proposed_trade(page, website.catalog, id, request)
    WaitingRequest {
      request: shown(db, id, request),
      quote: page.quote(website.catalog, request.script_id),
      trade,
      taken_off: trade?.used.map(it => trading.name_of(db, it.script_id)) else [],
    }
  })
}

// Returns none if the desk's proposal takes nothing off.
fn proposed_trade(page: PageKind, catalog: Catalog, id: Str, request: Request) -> SentTrade? {
  standing = page.offers_to(id)
  if standing.is_empty() { return none }
  trade =
    trades.propose(page, catalog, request.script_id, request.team, trades.scripts_of(standing))
  if trade.taken_off.is_empty() { return none }
  SentTrade { used: trade.offers_used(standing), net: trade.net, room_after: trade.room_after }
}

const max_query_bytes = 1_000

// Gives one page of the requests that are no longer waiting.
export query decided(user: User, db: State, query: Query) -> ServerPage<ShownRequest> {
  viewer = access.viewer(user)
  if max(query.search.size, max(query.filter.size, query.sort.size)) > max_query_bytes {
    fail calls.invalid("That search is too long.")
  }

  (teams, statuses) = (query.filter_values("team"), query.filter_values("status"))
  words = query.search_words()
  var found = access.decided_requests(db, viewer).map(((id, it)) => shown(db, id, it))
  found.retain(it => teams.is_empty() or teams.has(it.team.name))
  found.retain(it => statuses.is_empty() or statuses.has(it.status.name))
  found.retain(
    it => words.all(word => text_search.contains("{it.script} {it.page} {it.requester}", word))
  )

  order = query.order("-status_since")
  match order.field {
    "script" => text_order.sort_by(edit found, it => it.script)
    "page" => text_order.sort_by(edit found, it => it.page)
    "requester" => text_order.sort_by(edit found, it => it.requester)
    "team" => found.sort_by(it => Int(it.team))
    "status" => found.sort_by(it => Int(it.status))
    else => found.sort_by(it => it.status_since)
  }

  if order.is_descending { found.reverse() }
  query.page_of(found)
}

const max_news = 5

// Gives the requests of the caller's team that were most recently decided or withdrawn.
export query news(user: User, db: State) -> List<ShownRequest> {
  viewer = access.viewer(user)
  var own = access.decided_requests(db, viewer).filter(((_, it)) => it.team == viewer.team)
  own.sort_by(((_, it)) => it.status_since)
  own.reverse()
  own.truncate(max_news)
  own.map(((id, it)) => shown(db, id, it))
}

pub data ShownEntry {
  at: Moment,
  author: Text,
  email: Text?,
  team: Team,
  status: Status?,
  words: Text?,
  step: OfferStep?,
}

// The website comes with it, so that the status and the figures are from the same instant.
pub data RequestFile { request: ShownRequest, thread: List<ShownEntry>, website: Website }

export query one(call: backend.Request, user: User, id: Text) -> RequestFile {
  viewer = access.viewer(user)  // first, so that a stranger's refusal can't depend on the store
  addresses = Addresses(user)
  database.read(call, db => file(user, viewer, db, addresses, id))
}

fn file(user: User, viewer: Member, db: State, addresses: Addresses, id: Text) -> RequestFile {
  request = shown(db, id, access.request(db, viewer, id))
  thread = access.thread(db, user, id).map(((entry, words)) => ShownEntry {
    at: entry.at,
    author: account.name_of(db, entry.author_id),
    email: addresses.get(entry.author_id),
    team: entry.team,
    status: entry.status,
    words,
    step: entry.step,
  })

  RequestFile { request, thread, website: access.website(db, viewer) }
}
