// What the claims about one approval mean. Only proofs use this.
//
// The argument that no approval overfills a page, or takes off a script that it shouldn't, runs
// like this:
// 1. weighing.stet shows that the server's figure for a page is what its saved rows really weigh.
// 2. `trading.checked` accepts a trade only if it's fair, which `is_fair` defines below.
//    trade_proofs.stet has the lemmas for that, and shows that the rows still agree once it's
//    saved.
// 3. So `decisions.approve_one` either changes nothing, or makes a change that `is_one_approval`.
// 4. The store's rules see only the start and the end of a change, which may have many approvals.
//    turns.stet works out the page before and after each, and batch_proofs.stet shows by induction
//    that every one is fair in its turn. A single approval is a batch of one.
// 5. `rules.trades_are_as_offered` claims to pass any such change, which is what `State.rules`
//    needs.
import ../share/catalog { Catalog }
import ../share/page_kinds { Offer, PageKind, Placement }
import ../share/roles
import ./decisions { Approval }
import ./so_far { changes_only }
import ./state { State }
import ./trade_proofs { is_as_offered, is_used }
import ./turns { made_way }

// ## When one is accepted, and what it does

// An engineer approves a waiting request if they've named only standing offers to it, with all of
// its own team's. The page has to end within its limit, need each other team's script to come off,
// and change by just the amount that they saw, or with `may_be_less`, by no more than that.
pub spec fn may_approve(
  db: State,
  rank: Int,
  seen: Approval,
  offer_ids: [Text],
  may_be_less: Bool,
) -> Bool {
  request = db.requests.row(seen.request_id) else return false
  page = db.pages.row(request.page_id) else return false
  placement = Placement {
    script_id: request.script_id,
    sponsor: request.team,
    request_id: seen.request_id,
  }

  used = offers_used(page, placement, offer_ids)
  net = trade_proofs.net_change(db, page, placement, used)
  roles.with_rank(rank).is_engineer()
    and request.status is :waiting
    and offer_ids == used.map(it => it.id)
    and trade_proofs.fits_and_needs_all(db, page, placement, used)
    and if may_be_less { net <= seen.amount } else { net == seen.amount }
}

// Of the offers to this request, its own team's and those that the engineer named.
pub spec fn offers_used(page: PageKind, added: Placement, offer_ids: [Text]) -> [Offer] {
  page.offers
    .filter(it => it.request_id == added.request_id)
    .filter(it => it.team == added.sponsor or offer_ids.has(it.id))
}

// The page has the new script, and all of its old ones but those whose offers were used. Their
// requests are withdrawn, and no other page or request has changed.
pub spec fn has_approved(before: State, after: State, id: Text, offer_ids: [Text]) -> Bool {
  request = before.requests.row(id) else return false
  old_page = before.pages.row(request.page_id) else return false
  page = after.pages.row(request.page_id) else return false
  placement = Placement { script_id: request.script_id, sponsor: request.team, request_id: id }
  used = offers_used(old_page, placement, offer_ids)
  others = every other_id: Text {
    if trade_proofs.is_leaving(old_page.placements, used, other_id) {
      after.requests.row(other_id)?.status == :withdrawn
    } else {
      other_id == id or identical(after.requests.row(other_id), before.requests.row(other_id))
    }
  }

  page.placements == old_page.placements.filter(it => not is_used(used, it.script_id)) + [placement]
    and after.requests.row(id)?.status == :approved
    and others
    and changes_only(before, after, request.page_id)
}

// Each script that has left a page was offered to this request, by an offer that was named.
pub spec fn takes_off_only(before: State, after: State, id: Text, offer_ids: [Text]) -> Bool {
  opaque

  every page_id: Text {
    if before.pages.row(page_id) is some(was) and after.pages.row(page_id) is some(page) {
      every placed in was.placements {
        page.placements.has(placed) or any offer in was.offers {
          offer.script_id == placed.script_id and offer.request_id == id and offer_ids.has(offer.id)
        }
      }
    }
  }
}

// ## What the rules need to know of it

// A trade is fair if the page ends within its limit, and has lost just what `is_as_offered` allows.
// `found` is the page before it, and `left` is the page after.
pub spec fn is_fair(db: State, found: PageKind, left: PageKind, added: Placement) -> Bool {
  every catalog: Catalog {
    if db.has_catalog(catalog) { fits_as_offered(found, left, added, catalog) }
  }
}

pub spec fn fits_as_offered(
  found: PageKind,
  left: PageKind,
  added: Placement,
  catalog: Catalog,
) -> Bool {
  catalog.exact_weight(left.loaded()) <= left.limit and is_as_offered(found, left, added, catalog)
}

// Just this request has been approved, fairly, and the thread of each script that came off says so.
pub spec fn is_one_approval(before: State, after: State, id: Text) -> Bool {
  opaque

  request = before.requests.row(id) else return false
  old_page = before.pages.row(request.page_id) else return false
  page = after.pages.row(request.page_id) else return false
  added = Placement { script_id: request.script_id, sponsor: request.team, request_id: id }
  statuses = every other: Text {
    if other != id and before.requests.row(other)?.status == :waiting {
      after.requests.row(other)?.status == :waiting
    }
  }

  request.status is :waiting
    and statuses
    and has_moved_on(before, after)
    and after.requests.row(id)?.status == :approved
    and after.pages.differs_only_at(before.pages, request.page_id)
    and has_traded(old_page, page, added)
    and is_fair(after, old_page, page, added)
    and threads_say_so(before, after, old_page, page, id)
}

// The catalog is the same, entries are kept, and no request has gone back a step.
pub spec fn has_moved_on(before: State, after: State) -> Bool {
  entries = every key: (Text, Text) {
    before.threads.row(key) is none or identical(after.threads.row(key), before.threads.row(key))
  }

  requests = every id: Text {
    identical(after.requests.row(id), before.requests.row(id))
      or (before.requests.row(id)?.status == :waiting
        and after.requests.row(id)?.status == :approved)
      or (before.requests.row(id)?.status == :approved
        and after.requests.row(id)?.status == :withdrawn)
  }

  entries
    and requests
    and identical(after.scripts, before.scripts)
    and identical(after.helpers, before.helpers)
}

// The page has gained one script, and lost only ones that were offered, with the offers that ended.
pub spec fn has_traded(old_page: PageKind, page: PageKind, added: Placement) -> Bool {
  page.limit == old_page.limit
    and page.placements.has(added)
    and every it in page.placements { it == added or old_page.placements.has(it) }
    and every it in old_page.placements {
      page.placements.has(it) or any offer in old_page.offers { offer.script_id == it.script_id }
    }
    and every it in page.offers { old_page.offers.has(it) }
    and every it in old_page.offers {
      page.offers.has(it)
        or it.request_id == added.request_id
        or every placed in page.placements { placed.script_id != it.script_id }
    }
}

pub spec fn threads_say_so(
  before: State,
  after: State,
  old_page: PageKind,
  page: PageKind,
  id: Text,
) -> Bool {
  no_others = every withdrawn: Text {
    every for_id: Text {
      if made_way(before, after, withdrawn, for_id) {
        for_id == id
          and before.requests.row(withdrawn)?.status == :approved
          and after.requests.row(withdrawn)?.status == :withdrawn
      }
    }
  }

  no_others and every it in old_page.placements {
    page.placements.has(it) or made_way(before, after, it.request_id, id)
  }
}
