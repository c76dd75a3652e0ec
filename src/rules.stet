// What `State.rules` and `State.invariants` test. Each function judges the State as it was before a
// change and after it, and knows nothing of the mutation that made it.
import server/saved_state { Tx }
import ../share/catalog { Catalog }
import ../share/forms { PageDetails }
import ../share/page_kinds { Offer, PageKind, Placement }
import ../share/roles
import ../share/roles { Role }
import ../share/sizes { Kb }
import ../share/statuses { Status }
import ../share/teams { Team }
import ./batch_proofs
import ./consistency
import ./history
import ./naming
import ./rows { Request }
import ./state { State }
import ./trade_proofs
import ./turns

fn is_engineer(tx: Tx) -> Bool { roles.with_rank(tx.role).is_engineer() }

fn team_of(tx: Tx) -> Team? { roles.with_rank(tx.role).team }

// ## Who may change what

// This doesn't ask `Role.may_give`, since the mutations do, and a mistake there would be in both.
pub fn roles_are_given_rightly(tx: Tx) -> Bool {
  tx.members.new_roles().all(given => {
    tx.role == Role.lead.rank or (is_engineer(tx) and given.role < Role.engineer.rank)
  })
}

pub fn names_are_own(before: State, after: State, tx: Tx) -> Bool {
  is_engineer(tx) or after.names.all_changes(before.names, (id, _, _) => id == tx.user_id)
}

// An earlier release may have saved any name, and that can stay until it's changed.
pub fn new_names_are_legible(before: State, after: State) -> Bool {
  after.names.all_new_values(before.names, it => Text(it), is_legible)
    and after.helpers.all_new_values(before.helpers, it => Text(it.name), is_legible)
    and after.scripts.all_new_values(before.scripts, it => Text(it.name), is_legible)
    and after.pages.all_new_values(before.pages, it => Text(it.name), is_legible)
}

fn is_legible(name: Text) -> Bool { naming.fault(name) is none }

pub fn setup_is_by_engineers(before: State, after: State, tx: Tx) -> Bool {
  if is_engineer(tx) { return true }

  after.helpers.all_changes(before.helpers, (_, _, _) => false)
    and after.scripts.all_changes(before.scripts, (_, _, _) => false)
    and after.pages.all_changes(before.pages, (_, was, now) => {
      was is some(old_page) and now is some(page) and PageDetails(page) == PageDetails(old_page)
    })
}

pub fn requests_follow_steps(before: State, after: State, tx: Tx) -> Bool {
  after.requests.all_changes(before.requests, (_, was, now) => {
    request = now else return false
    is_own = team_of(tx) == request.team
    old_request =
      was else return request.status is :waiting and is_own and request.requester_id == tx.user_id

    request == Request { ..old_request, status: request.status, status_since: tx.now }
      and may_move(old_request.status, request.status, is_engineer(tx), is_own)
  })
}

// `is_own` says that the request is from the caller's team.
table may_move(old_status: Status, new_status: Status, is_engineer: Bool, is_own: Bool) -> Bool {
  :waiting  | :approved or :declined | true | _    => true
  :waiting  | :canceled              | _    | true => true
  :approved | :withdrawn             | true | _    => true
  :approved | :withdrawn             | _    | true => true
  _         | _                      | _    | _    => false
}

pub fn placements_are_by_engineers(before: State, after: State, tx: Tx) -> Bool {
  if is_engineer(tx) { return true }

  after.pages.all_changes(before.pages, (_, was, now) => {
    page = now else return true
    page.placements.all(placement => was is some(old_page) and old_page.placements.has(placement))
  })
}

pub fn removals_are_by_sponsors(before: State, after: State, tx: Tx) -> Bool {
  if is_engineer(tx) { return true }

  after.pages.all_changes(before.pages, (_, was, now) => {
    old_page = was else return true
    old_page.placements.all(placement => {
      team_of(tx) == placement.sponsor or (now is some(page) and page.placements.has(placement))
    })
  })
}

// `offers_stand` sees to it that an offer's team is its script's sponsor.
pub fn offers_are_by_their_teams(before: State, after: State, tx: Tx) -> Bool {
  after.pages.all_changes(before.pages, (_, was, now) => {
    page = now else return true
    page.offers.all(offer => {
      team_of(tx) == offer.team or (was is some(old_page) and old_page.offers.has(offer))
    })
  })
}

pub fn offers_are_taken_back_by_their_teams(before: State, after: State, tx: Tx) -> Bool {
  after.pages.all_changes(before.pages, (_, was, now) => {
    (some(old_page), some(page)) = (was, now) else return true
    old_page.offers.all(offer => {
      team_of(tx) == offer.team or page.offers.has(offer) or has_lapsed(after, page, offer)
    })
  })
}

fn has_lapsed(state: State, page: PageKind, offer: Offer) -> Bool {
  state.requests.get(offer.request_id)?.status != :waiting
    or not page.placements.any(it => it.script_id == offer.script_id)
}

// One change may have several approvals for a page. Each is judged as if they'd been saved one at a
// time, oldest request first. This doesn't ask share/trades.stet, since the mutations do, and a
// mistake there would be in both.
pub fn trades_are_as_offered(before: State, after: State) -> Bool {
  claim if batch_proofs.all_pass_their_turns(before, after) { result }

  after.pages.all_changes(before.pages, (_, was, now) => {
    (some(old_page), some(page)) = (was, now) else return true
    page.placements.all(added => {
      if not turns.is_new(old_page, added) { return true }
      (found, left) = turns.around(before, after, old_page, page, added.request_id)
      catalog = after.catalog()
      left.fits(catalog) and took_off_as_offered(found, left, added, catalog)
    })
  })
}

fn took_off_as_offered(
  old_page: PageKind,
  page: PageKind,
  added: Placement,
  catalog: Catalog,
) -> Bool {
  claim result == trade_proofs.is_as_offered(old_page, page, added, catalog)

  old_page.placements.all(placed => {
    is_own = placed.sponsor == added.sponsor
    is_offered = old_page.offers.any(it => {
      it.request_id == added.request_id
        and it.script_id == placed.script_id
        and it.team == placed.sponsor
    })

    if page.placements.has(placed) { return not (is_offered and is_own) }
    is_offered and (is_own or catalog.weight(page.loaded() + [placed.script_id]) > page.limit)
  })
}

pub fn threads_are_honest(before: State, after: State, tx: Tx) -> Bool {
  after.threads.all_changes(before.threads, (_, was, now) => {
    was is none
      and now is some(entry)
      and entry.author_id == tx.user_id
      and team_of(tx) == entry.team
  })
}

pub fn history_is_honest(before: State, after: State, tx: Tx) -> Bool {
  after.history.all_changes(before.history, (_, was, now) => {
    was is none
      and now is some(event)
      and event.author_id == tx.user_id
      and event.team is not none
      and event.team == team_of(tx)
  })
}

// ## Limits

pub fn approvals_fit(before: State, after: State) -> Bool {
  after.pages.all_changes(before.pages, (_, was, now) => {
    page = now else return true
    page.placements.all(placement => was is some(old_page) and old_page.placements.has(placement))
      or page.fits(after.catalog())
  })
}

pub fn lowered_limits_fit(before: State, after: State) -> Bool {
  after.pages.all_changes(before.pages, (_, was, now) => {
    (some(old_page), some(page)) = (was, now) else return true
    page.limit >= old_page.limit or page.fits(after.catalog())
  })
}

// With those two, nothing but a change to the catalog is left to take a page further over.
pub fn overruns_are_confirmed(before: State, after: State, tx: Tx) -> Bool {
  claim result == every id: Text {
    if after.pages.row(id) is some(page) and page.excess(after.catalog()) > 0.0 {
      (before.pages.row(id) is some(old_page)
          and page.excess(after.catalog()) <= old_page.excess(before.catalog()))
        or (is_engineer(tx)
          and history.confirms(before.history, after.history, id, page.excess(after.catalog())))
    }
  }

  catalog = after.catalog()
  after.pages.all().to_list().all(((id, page)) => {
    excess = page.excess(catalog)
    excess == 0.0
      or (before.pages.get(id) is some(old_page) and excess <= old_page.excess(before.catalog()))
      or (is_engineer(tx) and has_confirmed(before, after, id, excess))
  })
}

fn has_confirmed(before: State, after: State, page_id: Text, excess: Kb) -> Bool {
  claim result == history.confirms(before.history, after.history, page_id, excess)

  after.history.all().under(page_id).to_list().any(((key, event)) => {
    event.confirmed_excess == excess and not before.history.has(key)
  })
}

// ## How rows agree with one another
// These test each part of `consistency.is_consistent`, for the rows that a server starts on.

// So no file is in the catalog twice, where it would be weighed twice.
pub fn ids_are_keys(state: State) -> Bool {
  claim if result { consistency.ids_are_keys(state) }

  state.helpers.all().to_list().all(((id, it)) => it.id == id)
    and state.scripts.all().to_list().all(((id, it)) => it.id == id)
    and state.pages.all().to_list().all(((id, it)) => it.id == id)
}

// A helper that was missing would weigh nothing.
pub fn helpers_exist(state: State) -> Bool {
  claim result == consistency.helpers_exist(state)

  state.scripts.all().values().all(script => script.helper_ids.all(id => state.helpers.has(id)))
}

pub fn open_requests_refer(state: State) -> Bool {
  claim result == consistency.open_requests_refer(state)

  open = state.requests.all_by(it => it.open).values()
  open.all(request => state.scripts.has(request.script_id) and state.pages.has(request.page_id))
}

pub fn open_requests_differ(state: State) -> Bool {
  claim if result { consistency.open_requests_differ(state) }

  open = state.requests.all_by(it => it.open).values()
  open.all(
    request => state.requests.count_by(it => it.open, (request.page_id, request.script_id)) == 1
  )
}

pub fn approved_are_placed(state: State) -> Bool {
  claim result == consistency.approved_are_placed(state)

  state.requests.all_by(it => it.open).to_list().all(((id, request)) => {
    if request.status is not :approved { return true }
    placement = Placement { script_id: request.script_id, sponsor: request.team, request_id: id }
    state.pages.get(request.page_id) is some(page) and page.placements.has(placement)
  })
}

pub fn placements_are_approved(state: State) -> Bool {
  claim if result { consistency.placements_are_approved(state) }

  state.pages.all().to_list().all(((page_id, page)) => page.placements.all(placement => {
    state.requests.get(placement.request_id) is some(request)
      and request.status is :approved
      and request.page_id == page_id
      and request.script_id == placement.script_id
      and request.team == placement.sponsor
  }))
}

pub fn placements_differ(state: State) -> Bool {
  claim result == consistency.placements_differ(state)

  state.pages.all().values().all(page => has_no_repeats(page.placements))
}

fn has_no_repeats(placements: [Placement]) -> Bool {
  claim result == placements.all_distinct(it => it.script_id)

  for at, placement in placements {
    invariant placements[..at].all_distinct(it => it.script_id)

    if placements[..at].any(it => it.script_id == placement.script_id) { return false }
  }

  true
}

pub fn offers_stand(state: State) -> Bool {
  claim if result { consistency.offers_stand(state) }

  state.pages.all().to_list().all(((page_id, page)) => page.offers.all(offer => {
    state.requests.get(offer.request_id) is some(request)
      and request.status is :waiting
      and request.page_id == page_id
      and page.placements.any(it => it.script_id == offer.script_id and it.sponsor == offer.team)
  }))
}

pub fn offers_differ(state: State) -> Bool {
  claim result == consistency.offers_differ(state)

  state.pages.all().values().all(page => has_no_second_offers(page.offers))
}

fn has_no_second_offers(offers: [Offer]) -> Bool {
  claim result == offers.all_distinct(it => (it.request_id, it.script_id))

  for at, offer in offers {
    invariant offers[..at].all_distinct(it => (it.request_id, it.script_id))

    if offers[..at].any(
      it => it.request_id == offer.request_id and it.script_id == offer.script_id
    ) {
      return false
    }
  }

  true
}
