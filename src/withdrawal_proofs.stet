// What the claims about a withdrawal mean, and the lemmas for them. Only proofs use this.
import ../share/catalog { Catalog }
import ../share/page_kinds { PageKind }
import ../share/roles
import ./consistency { is_consistent }
import ./decisions { Withdrawal }
import ./so_far { changes_only }
import ./state { State }
import ./weighing { true_weight }

// ## What the claims mean

// Its sponsor withdraws a script, or an engineer who says why, if it frees the amount that they
// saw.
pub spec fn may_withdraw(db: State, rank: Int, seen: Withdrawal, has_reason: Bool) -> Bool {
  request = db.requests.row(seen.request_id) else return false
  page = db.pages.row(request.page_id) else return false
  role = roles.with_rank(rank)
  remaining = page.placements.filter(it => it.request_id != seen.request_id)
  (role.team == request.team or (role.is_engineer() and has_reason))
    and request.status is :approved
    and true_weight(db, remaining) == true_weight(db, page.placements) - seen.amount
}

// The page has lost that request's script and no other.
pub spec fn has_withdrawn(before: State, after: State, id: Text) -> Bool {
  request = before.requests.row(id) else return false
  old_page = before.pages.row(request.page_id) else return false
  page = after.pages.row(request.page_id) else return false
  page.placements == old_page.placements.filter(it => it.request_id != id)
    and after.requests.row(id)?.status == :withdrawn
    and after.requests.differs_only_at(before.requests, id)
    and changes_only(before, after, request.page_id)
}

// ## Proofs

// `lighter` lacks just this request's script, and the server's weights for both pages are true.
pub proof fn is_weighed_truly(
  db: State,
  catalog: Catalog,
  id: Text,
  script_id: Text,
  page: PageKind,
  lighter: PageKind,
) {
  require is_consistent(db), db.has_catalog(catalog)
  require db.requests.row(id) is some(request)
    and request.status is :approved
    and request.script_id == script_id
    and db.pages.row(request.page_id) == page
  require lighter.placements == page.placements.filter(it => it.script_id != script_id)
  claim lighter.placements == page.placements.filter(it => it.request_id != id)
  claim catalog.exact_weight(page.loaded()) == true_weight(db, page.placements)
  claim catalog.exact_weight(lighter.loaded()) == true_weight(db, lighter.placements)

  prove every it in page.placements { (it.request_id == id) == (it.script_id == script_id) }

  weighing.weight_is_true(db, catalog, page.placements, page.loaded())
  weighing.weight_is_true(db, catalog, lighter.placements, lighter.loaded())
}

// A withdrawal ends the offers of its script, and the others still stand.
pub proof fn offers_still_stand(
  before: State,
  after: State,
  id: Text,
  page_id: Text,
  script_id: Text,
) {
  require consistency.offers_stand(before), before.requests.row(id)?.status == :approved
  require after.requests.differs_only_at(before.requests, id)
  require after.pages.differs_only_at(before.pages, page_id)
  require before.pages.row(page_id) is some(was)
    and after.pages.row(page_id) is some(page)
    and every it in page.offers { was.offers.has(it) and it.script_id != script_id }
    and every it in was.placements { it.script_id == script_id or page.placements.has(it) }
  claim consistency.offers_stand(after)
}
