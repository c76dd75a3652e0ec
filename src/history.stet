// The record of how each page came to have its weight and its limit.
import server/backend { Request, Tx, User }
import ../share/catalog { Catalog }
import ../share/changes { Change }
import ../share/overruns { Overrun }
import ../share/roles
import ../share/sizes { Kb }
import ../share/teams { Team }
import ./access
import ./access { Member }
import ./account
import ./addresses { Addresses }
import ./rows { Event, History }
import ./so_far { has_only_recorded, is_same_call }
import ./state { database, State }

pub fn record(
  edit history: History,
  edit tx: Tx,
  page_id: Str,
  change: Change,
  was: Kb,
  now: Kb,
  confirmed_excess: Kb? = none,
  taken_off: List<Text> = [],
) {
  history.insert((page_id, tx.new_id()), Event {
    at: tx.now,
    author_id: tx.user_id,
    team: roles.with_rank(tx.role).team,
    change,
    was,
    now,
    confirmed_excess,
    taken_off,
  })
}

// Records an edit to the script or helper with this name, on each page whose weight it changed.
pub fn record_edit(
  edit db: State,
  edit tx: Tx,
  name: Str,
  old_catalog: Catalog,
  confirmed: [Overrun],
) {
  (new_catalog, pages) = (db.catalog(), db.pages.all().values())
  for at, page in pages {
    invariant is_same_call(old tx, tx)
    invariant has_only_recorded(
      old db.history,
      db.history,
      tx.user_id,
      roles.with_rank(tx.role).team,
    )
    invariant every done in pages[..at] {
      if done.weight(old_catalog) != done.weight(new_catalog)
          and confirmed.has(Overrun { page_id: done.id, excess: done.excess(new_catalog) }) {
        confirms(old db.history, db.history, done.id, done.excess(new_catalog))
      }
    }

    (was, now) = (page.weight(old_catalog), page.weight(new_catalog))
    if was != now {
      excess = page.excess(new_catalog)
      agreed = if confirmed.has(Overrun { page_id: page.id, excess }) { some(excess) } else { none }
      record(edit db.history, edit tx, page.id, :edited(name), was, now, confirmed_excess: agreed)
    }
  }
}

// Whether a line has been added to the page's history that confirms just this excess.
pub spec fn confirms(before: History, after: History, page_id: Text, excess: Kb) -> Bool {
  any key: (Text, Text) {
    key.0 == page_id and before.row(key) is none and after.row(key)?.confirmed_excess == excess
  }
}

pub data ShownEvent {
  key id: Text,
  at: Moment,
  author: Text,
  email: Text?,
  team: Team?,
  change: Change,
  was: Kb,
  now: Kb,
  taken_off: List<Text>,
}

// `next` is what to pass as `before` for older events, if there are any.
pub data HistoryPage { events: List<ShownEvent>, next: Text? }

const page_size = 12

export query of_page(request: Request, user: User, page_id: Text, before: Text?) -> HistoryPage {
  viewer = access.viewer(user)  // first, so that a stranger's refusal can't depend on the store
  addresses = Addresses(user)
  database.read(request, db => shown(viewer, db, addresses, page_id, before))
}

fn shown(
  viewer: Member,
  db: State,
  addresses: Addresses,
  page_id: Text,
  before: Text?,
) -> HistoryPage {
  newest_first = access.history(db, viewer, page_id).reversed()
  found = newest_first.page(before else "", page_size, (key, event) => {
    Event { at, author_id, team, change, was, now, taken_off, .. } = event
    (author, email) = (account.name_of(db, author_id), addresses.get(author_id))
    ShownEvent { id: key.1, at, author, email, team, change, was, now, taken_off }
  })

  HistoryPage { events: found.items, next: found.next }
}
