// Approving and declining requests, and withdrawing a script. Mutations run one at a time, so each
// is judged against the page as the one before it left it.
import calls { Seen }
import server/backend { Tx }
import ../share/catalog { Catalog }
import ../share/changes { Change }
import ../share/page_kinds { PageKind, Placement }
import ../share/roles
import ../share/sizes { Kb, kb }
import ../share/words { Message }
import ./access
import ./consistency { is_consistent }
import ./history
import ./requests
import ./state { State }
import ./weighing { true_weight }

// What someone saw when they decided: how much the script would add to its page, or free there.
pub data Terms { request_id: Text, amount: Kb }

export mutation approve(edit db: State, edit tx: Tx, seen: Seen<Terms>) {
  // Refusing everything would keep each rule too, so this says exactly when it's accepted.
  claim if is_consistent(old db) { succeeds == may_approve(old db, (old tx).role, seen.value) }
  claim if succeeds { has_approved(old db, db, seen.value.request_id) }
  claim if succeeds and is_consistent(old db) { is_consistent(db) }

  id = seen.value.request_id
  engineer = access.engineer(tx, "approve a request")
  request = access.request(db, engineer, id)
  requests.check_is_waiting(request)

  (page, catalog) = (access.page(db, engineer, request.page_id), db.catalog())
  placement = Placement { script_id: request.script_id, sponsor: request.team, request_id: id }
  adds = page.quote(catalog, request.script_id).added.total()
  prove if is_consistent(db) {
    catalog.wanted_size(page.loaded()) == true_weight(db, page.placements)
      and catalog.wanted_size(page.loaded() + [request.script_id])
        == true_weight(db, page.placements + [placement])
  } by {
    weighing.weight_is_true(db, catalog, page.placements, page.loaded())
    weighing.weight_is_true(
      db,
      catalog,
      page.placements + [placement],
      page.loaded() + [request.script_id],
    )
  }

  fuller = with_script(page, catalog, placement)
  seen.check_unchanged(
    Terms { request_id: id, amount: adds },
    message: "This would now add {kb(adds)}. Look again before you approve it.",
  )

  db.pages.put(request.page_id, fuller.without_offers_to(id))
  db.requests.put(id, request.moved_to(:approved, tx.now))
  requests.add_to_thread(edit db, edit tx, engineer, id, :approved, none)
  change: Change = :approved(access.script(db, engineer, request.script_id).name)
  history.record(
    edit db.history,
    edit tx,
    page.id,
    change,
    page.weight(catalog),
    fuller.weight(catalog),
  )
}

// Returns the page with this script on it, or refuses if it would be over its limit.
fn with_script(page: PageKind, catalog: Catalog, placement: Placement) -> PageKind {
  claim succeeds == (catalog.wanted_size(page.loaded() + [placement.script_id]) <= page.limit)
  claim if succeeds { result.fits(catalog) }
  claim if succeeds {
    result == PageKind { ..page, placements: page.placements + [placement] }
  }

  quote = page.quote(catalog, placement.script_id)
  if not quote.fits() {
    fail calls.invalid(
      "It doesn't fit now: {page.name} would be {kb(-quote.room_after)} over its limit."
    )
  }

  PageKind { ..page, placements: page.placements + [placement] }
}

export mutation decline(edit db: State, edit tx: Tx, id: Text, reason: Message) {
  claim succeeds
    == (roles.with_rank((old tx).role).is_engineer()
      and (old db).requests.row(id)?.status == :waiting)
  claim if succeeds { db.requests.row(id)?.status == :declined }

  engineer = access.engineer(tx, "decline a request")
  request = access.request(db, engineer, id)
  requests.check_is_waiting(request)
  db.requests.put(id, request.moved_to(:declined, tx.now))
  requests.end_offers(edit db, request.page_id, id)
  requests.add_to_thread(edit db, edit tx, engineer, id, :declined, reason)
}

export mutation withdraw(edit db: State, edit tx: Tx, seen: Seen<Terms>, reason: Message?) {
  claim if is_consistent(old db) {
    succeeds == may_withdraw(old db, (old tx).role, seen.value, reason is not none)
  }

  claim if succeeds and is_consistent(old db) { has_withdrawn(old db, db, seen.value.request_id) }
  claim if succeeds and is_consistent(old db) { is_consistent(db) }

  id = seen.value.request_id
  caller = access.actor(tx)
  request = access.request_to_withdraw(db, caller, id)
  if request.status is not :approved { fail calls.invalid("That script isn't on the page now.") }
  if request.team != caller.team and reason is none {
    fail calls.invalid("Tell {request.team.label} why you're taking it off.", field: "reason")
  }

  (page, catalog) = (access.page(db, caller, request.page_id), db.catalog())
  frees = page.freed_by(catalog, [request.script_id]).total()
  lighter = page.without([request.script_id])
  prove lighter.excess(catalog) <= page.excess(catalog)
  prove if is_consistent(db) {
    lighter.placements == page.placements.filter(it => it.request_id != id)
  } by {
    prove every it in page.placements {
      (it.request_id == id) == (it.script_id == request.script_id)
    }
  }

  prove if is_consistent(db) {
    frees == true_weight(db, page.placements) - true_weight(db, lighter.placements)
  } by {
    weighing.weight_is_true(db, catalog, page.placements, page.loaded())
    weighing.weight_is_true(db, catalog, lighter.placements, lighter.loaded())
  }

  seen.check_unchanged(
    Terms { request_id: id, amount: frees },
    message: "This would now free {kb(frees)}. Look again before you withdraw it.",
  )

  db.pages.put(request.page_id, lighter)
  db.requests.put(id, request.moved_to(:withdrawn, tx.now))
  requests.add_to_thread(edit db, edit tx, caller, id, :withdrawn, reason)
  change: Change = :withdrawn(access.script(db, caller, request.script_id).name)
  history.record(
    edit db.history,
    edit tx,
    page.id,
    change,
    page.weight(catalog),
    lighter.weight(catalog),
  )
}

// ## What the claims mean

// An engineer approves a waiting request if the page would be within its limit, and would grow by
// just the amount that they saw.
spec fn may_approve(db: State, rank: Int, seen: Terms) -> Bool {
  request = db.requests.row(seen.request_id) else return false
  page = db.pages.row(request.page_id) else return false
  placement = Placement {
    script_id: request.script_id,
    sponsor: request.team,
    request_id: seen.request_id,
  }

  weight = true_weight(db, page.placements + [placement])
  roles.with_rank(rank).is_engineer()
    and request.status is :waiting
    and weight <= page.limit
    and weight == true_weight(db, page.placements) + seen.amount
}

// The page has the new script and all of its old ones, and no other page or request has changed.
spec fn has_approved(before: State, after: State, id: Text) -> Bool {
  request = before.requests.row(id) else return false
  old_page = before.pages.row(request.page_id) else return false
  page = after.pages.row(request.page_id) else return false
  placement = Placement { script_id: request.script_id, sponsor: request.team, request_id: id }
  page.placements == old_page.placements + [placement]
    and after.requests.row(id)?.status == :approved
    and changes_only(before, after, id, request.page_id)
}

// Its sponsor withdraws a script, or an engineer who says why, if it frees the amount that they
// saw.
spec fn may_withdraw(db: State, rank: Int, seen: Terms, has_reason: Bool) -> Bool {
  request = db.requests.row(seen.request_id) else return false
  page = db.pages.row(request.page_id) else return false
  role = roles.with_rank(rank)
  remaining = page.placements.filter(it => it.request_id != seen.request_id)
  (role.team == request.team or (role.is_engineer() and has_reason))
    and request.status is :approved
    and true_weight(db, remaining) == true_weight(db, page.placements) - seen.amount
}

// The page has lost that request's script and no other.
spec fn has_withdrawn(before: State, after: State, id: Text) -> Bool {
  request = before.requests.row(id) else return false
  old_page = before.pages.row(request.page_id) else return false
  page = after.pages.row(request.page_id) else return false
  page.placements == old_page.placements.filter(it => it.request_id != id)
    and after.requests.row(id)?.status == :withdrawn
    and changes_only(before, after, id, request.page_id)
}

spec fn changes_only(before: State, after: State, request_id: Text, page_id: Text) -> Bool {
  after.requests.differs_only_at(before.requests, request_id)
    and after.pages.differs_only_at(before.pages, page_id)
    and after.pages.row(page_id)?.limit == before.pages.row(page_id)?.limit
    and identical(after.scripts, before.scripts)
    and identical(after.helpers, before.helpers)
}
