// What a change has left alone, and what it has added so far. A loop that edits rows states these
// as its invariants, so that `State.rules` can be proved after it. Only proofs use this.
import server/backend { Tx }
import ../share/page_kinds { PageKind }
import ../share/teams { Team }
import ./access { Member }
import ./consistency { is_consistent }
import ./rows { History }
import ./state { State }

// Taking a new id edits the Tx, but not who is making the change, or when.
pub spec fn is_same_call(before: Tx, after: Tx) -> Bool {
  after.user_id == before.user_id and after.role == before.role and after.now == before.now
}

// The threads' only new entries are the author's, and the old ones are intact.
pub spec fn has_only_written(before: State, after: State, author: Member) -> Bool {
  every key: (Text, Text) {
    identical(after.threads.row(key), before.threads.row(key))
      or (before.threads.row(key) is none
        and after.threads.row(key) is some(entry)
        and entry.team == author.team
        and entry.author_id == author.id)
  }
}

// The same, for the lines of the pages' histories.
pub spec fn has_only_recorded(
  before: History,
  after: History,
  author_id: Str,
  team: Team?,
) -> Bool {
  every key: (Text, Text) {
    identical(after.row(key), before.row(key))
      or (before.row(key) is none
        and after.row(key) is some(event)
        and event.author_id == author_id
        and event.team == team)
  }
}

// The caller has made requests and offers of their own, and done nothing else.
pub spec fn has_only_asked(before: State, after: State, caller: Member) -> Bool {
  has_only_requested(before, after, caller)
    and has_only_written(before, after, caller)
    and has_only_offered(before, after, caller)
    and if is_consistent(before) { is_consistent(after) }
}

spec fn has_only_requested(before: State, after: State, caller: Member) -> Bool {
  every id: Text {
    identical(after.requests.row(id), before.requests.row(id))
      or (before.requests.row(id) is none
        and after.requests.row(id) is some(request)
        and request.status is :waiting
        and request.team == caller.team
        and request.requester_id == caller.id)
  }
}

spec fn has_only_offered(before: State, after: State, caller: Member) -> Bool {
  every id: Text {
    match (before.pages.row(id), after.pages.row(id)) {
      (some(was), some(page)) => page == PageKind { ..was, offers: page.offers }
        and every offer in was.offers { page.offers.has(offer) }
        and every offer in page.offers { was.offers.has(offer) or offer.team == caller.team }
      (was, now) => was is none and now is none
    }
  }
}

// No other page has changed, and nor has this one's limit, or the catalog.
pub spec fn changes_only(before: State, after: State, page_id: Text) -> Bool {
  after.pages.differs_only_at(before.pages, page_id)
    and after.pages.row(page_id)?.limit == before.pages.row(page_id)?.limit
    and identical(after.scripts, before.scripts)
    and identical(after.helpers, before.helpers)
}
