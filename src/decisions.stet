// Approving and declining requests, and withdrawing a script. Mutations run one at a time, so each
// is judged against the page as the one before it left it.
import calls { Seen }
import server/backend { Tx }
import ../share/changes { Change }
import ../share/page_kinds { Offer, PageKind, Placement }
import ../share/roles
import ../share/sizes { Kb, kb }
import ../share/trades
import ../share/words { Message }
import ./access
import ./access { Member }
import ./batch_proofs
import ./consistency { is_consistent }
import ./history
import ./offers
import ./so_far { is_same_call }
import ./state { State }
import ./threads
import ./trade_proofs { is_used }
import ./trading
import ./weighing { true_weight }

// What an engineer saw when they approved: how much the script would add to its page. For a trade
// it's the net change, which may be negative.
pub data Approval { request_id: Text, amount: Kb }

// What someone saw when they withdrew a script: how much that would free.
//
// It has an Approval's fields, but has to be a different type. A screen assumes that deciding on
// one value doesn't change the others of its type, and so takes any such change for someone else's.
// With one type, an engineer's own withdrawal would stop their next press of Approve.
pub data Withdrawal { request_id: Text, amount: Kb }

// `offer_ids` are of all the offers that it was shown as using, oldest first.
export mutation approve(
  edit db: State,
  edit tx: Tx,
  seen: Seen<Approval>,
  // allow(unchecked-edit): a caller who names no offers is checked as having seen none.
  offer_ids: Seen<List<Text>> = Seen.of([]),
) {
  // Refusing everything would keep each rule too, so this says exactly when it's accepted.
  claim if is_consistent(old db) {
    succeeds == may_approve(old db, (old tx).role, seen.value, offer_ids.value, may_be_less: false)
  }

  claim if succeeds {
    has_approved(old db, db, seen.value.request_id, offer_ids.value)
  }

  claim if succeeds and is_consistent(old db) { is_consistent(db) }
  claim if succeeds and is_consistent(old db) { batch_proofs.all_pass_their_turns(old db, db) }

  engineer = access.engineer(tx, "approve a request")
  approve_one(edit db, edit tx, engineer, seen, offer_ids, may_be_less: false)
  proof if is_consistent(old db) {
    batch_proofs.one_approval_is_a_batch(old db, db, seen.value.request_id)
  }
}

// With `may_be_less`, it isn't stopped if it would add less than was seen, or free more.
pub fn approve_one(
  edit db: State,
  edit tx: Tx,
  engineer: Member,
  seen: Seen<Approval>,
  offer_ids: Seen<List<Text>>,
  may_be_less: Bool,
) {
  proved require roles.with_rank(tx.role).is_engineer()
  claim if is_consistent(old db) {
    succeeds == may_approve(old db, (old tx).role, seen.value, offer_ids.value, may_be_less)
  }

  // A batch goes on after a refusal, and is saved.
  claim if fails { identical(db, old db) }
  claim is_same_call(old tx, tx)
  claim if succeeds {
    has_approved(old db, db, seen.value.request_id, offer_ids.value)
  }

  claim if succeeds {
    takes_off_only(old db, db, seen.value.request_id, offer_ids.value)
  }

  claim if succeeds and is_consistent(old db) { is_consistent(db) }
  claim if succeeds and is_consistent(old db) {
    batch_proofs.is_one_approval(old db, db, seen.value.request_id)
  }

  id = seen.value.request_id
  request = access.request(db, engineer, id)
  request.check_is_waiting()

  (page, catalog) = (access.page(db, engineer, request.page_id), db.catalog())
  placement = Placement { script_id: request.script_id, sponsor: request.team, request_id: id }
  used = trades.chosen(page.offers_to(id), request.team, offer_ids.value)
  prove used == offers_used(page, placement, offer_ids.value)
  prove if is_consistent(db) { trade_proofs.is_choice(db, page, placement, used) }
  offer_ids.check_unchanged(
    used.map(it => it.id),
    message: "Its offers have changed. Look again before you approve it.",
  )

  prove every it in used { offer_ids.value.has(it.id) }
  (traded, net) = trading.checked(db, page, catalog, placement, used)
  does: Text = if net < 0.0 { "free {kb(-net)}" } else { "add {kb(net)}" }
  if not (may_be_less and net < seen.value.amount) {
    seen.check_unchanged(
      Approval { request_id: id, amount: net },
      message: "This would now {does}. Look again before you approve it.",
    )
  }

  name = trading.name_of(db, request.script_id)
  trading.make_way(edit db, edit tx, engineer, page, used, :made_way(id, name))
  db.pages.put(request.page_id, traded)
  db.requests.put(id, request.moved_to(:approved, tx.now))
  threads.add(edit db, edit tx, engineer, id, status: :approved)
  history.record(
    edit db.history,
    edit tx,
    page.id,
    :approved(name),
    page.weight(catalog),
    traded.weight(catalog),
    taken_off: used.map(it => trading.name_of(db, it.script_id)),
  )

  proof if is_consistent(old db) {
    trade_proofs.stays_consistent(old db, db, page, traded, placement, used, tx.now)
  }

  prove if is_consistent(old db) { batch_proofs.has_moved_on(old db, db) }
  prove if is_consistent(old db) { batch_proofs.has_traded(page, traded, placement) }
  prove if is_consistent(old db) { batch_proofs.is_fair(db, page, traded, placement) }
  prove if is_consistent(old db) { batch_proofs.threads_say_so(old db, db, page, traded, id) }
}

export mutation decline(edit db: State, edit tx: Tx, id: Text, reason: Message) {
  claim succeeds
    == (roles.with_rank((old tx).role).is_engineer()
      and (old db).requests.row(id)?.status == :waiting)
  claim if succeeds { db.requests.row(id)?.status == :declined }

  engineer = access.engineer(tx, "decline a request")
  request = access.request(db, engineer, id)
  request.check_is_waiting()
  db.requests.put(id, request.moved_to(:declined, tx.now))
  offers.end_all_to(edit db, request.page_id, id)
  threads.add(edit db, edit tx, engineer, id, status: :declined, words: reason)
}

export mutation withdraw(edit db: State, edit tx: Tx, seen: Seen<Withdrawal>, reason: Message?) {
  claim if is_consistent(old db) {
    succeeds == may_withdraw(old db, (old tx).role, seen.value, reason is not none)
  }

  claim if succeeds and is_consistent(old db) { has_withdrawn(old db, db, seen.value.request_id) }
  claim if succeeds and is_consistent(old db) { is_consistent(db) }

  id = seen.value.request_id
  caller = access.actor(tx)
  request = access.request_to_withdraw(db, caller, id)
  if request.status is not :approved { fail calls.invalid("That script isn't on the page now.") }
  if request.team != caller.team and reason is none {
    fail calls.invalid("Tell {request.team.label} why you're taking it off.", field: "reason")
  }

  (page, catalog) = (access.page(db, caller, request.page_id), db.catalog())
  frees = page.freed_by(catalog, [request.script_id]).total()
  lighter = page.without([request.script_id])
  prove lighter.excess(catalog) <= page.excess(catalog)
  prove if is_consistent(db) {
    lighter.placements == page.placements.filter(it => it.request_id != id)
  } by {
    prove every it in page.placements {
      (it.request_id == id) == (it.script_id == request.script_id)
    }
  }

  prove if is_consistent(db) {
    frees == true_weight(db, page.placements) - true_weight(db, lighter.placements)
  } by {
    weighing.weight_is_true(db, catalog, page.placements, page.loaded())
    weighing.weight_is_true(db, catalog, lighter.placements, lighter.loaded())
  }

  seen.check_unchanged(
    Withdrawal { request_id: id, amount: frees },
    message: "This would now free {kb(frees)}. Look again before you withdraw it.",
  )

  db.pages.put(request.page_id, lighter)
  db.requests.put(id, request.moved_to(:withdrawn, tx.now))
  threads.add(edit db, edit tx, caller, id, status: :withdrawn, words: reason)
  change: Change = :withdrawn(access.script(db, caller, request.script_id).name)
  history.record(
    edit db.history,
    edit tx,
    page.id,
    change,
    page.weight(catalog),
    lighter.weight(catalog),
  )

  proof if is_consistent(old db) {
    offers_still_stand(old db, db, id, request.page_id, request.script_id)
  }

  prove if is_consistent(old db) { consistency.offers_differ(db) }
}

// A withdrawal ends the offers of its script, and the others still stand.
proof fn offers_still_stand(before: State, after: State, id: Text, page_id: Text, script_id: Text) {
  require consistency.offers_stand(before), before.requests.row(id)?.status == :approved
  require after.requests.differs_only_at(before.requests, id)
  require after.pages.differs_only_at(before.pages, page_id)
  require before.pages.row(page_id) is some(was)
    and after.pages.row(page_id) is some(page)
    and every it in page.offers { was.offers.has(it) and it.script_id != script_id }
    and every it in was.placements { it.script_id == script_id or page.placements.has(it) }
  claim consistency.offers_stand(after)
}

// ## What the claims mean

// An engineer approves a waiting request if they've named only standing offers to it, with all of
// its own team's. The page has to end within its limit, need each other team's script to come off,
// and change by just the amount that they saw, or with `may_be_less`, by no more than that.
spec fn may_approve(
  db: State,
  rank: Int,
  seen: Approval,
  offer_ids: [Text],
  may_be_less: Bool,
) -> Bool {
  request = db.requests.row(seen.request_id) else return false
  page = db.pages.row(request.page_id) else return false
  placement = Placement {
    script_id: request.script_id,
    sponsor: request.team,
    request_id: seen.request_id,
  }

  used = offers_used(page, placement, offer_ids)
  net = trade_proofs.net_change(db, page, placement, used)
  roles.with_rank(rank).is_engineer()
    and request.status is :waiting
    and offer_ids == used.map(it => it.id)
    and trade_proofs.fits_and_needs_all(db, page, placement, used)
    and if may_be_less { net <= seen.amount } else { net == seen.amount }
}

// Of the offers to this request, its own team's and those that the engineer named.
spec fn offers_used(page: PageKind, added: Placement, offer_ids: [Text]) -> [Offer] {
  page.offers
    .filter(it => it.request_id == added.request_id)
    .filter(it => it.team == added.sponsor or offer_ids.has(it.id))
}

// The page has the new script, and all of its old ones but those whose offers were used. Their
// requests are withdrawn, and no other page or request has changed.
spec fn has_approved(before: State, after: State, id: Text, offer_ids: [Text]) -> Bool {
  request = before.requests.row(id) else return false
  old_page = before.pages.row(request.page_id) else return false
  page = after.pages.row(request.page_id) else return false
  placement = Placement { script_id: request.script_id, sponsor: request.team, request_id: id }
  used = offers_used(old_page, placement, offer_ids)
  others = every other_id: Text {
    if trade_proofs.is_leaving(old_page.placements, used, other_id) {
      after.requests.row(other_id)?.status == :withdrawn
    } else {
      other_id == id or identical(after.requests.row(other_id), before.requests.row(other_id))
    }
  }

  page.placements == old_page.placements.filter(it => not is_used(used, it.script_id)) + [placement]
    and after.requests.row(id)?.status == :approved
    and others
    and changes_only(before, after, request.page_id)
}

// Each script that has left a page was offered to this request, by an offer that was named.
pub spec fn takes_off_only(before: State, after: State, id: Text, offer_ids: [Text]) -> Bool {
  opaque

  every page_id: Text {
    if before.pages.row(page_id) is some(was) and after.pages.row(page_id) is some(page) {
      every placed in was.placements {
        page.placements.has(placed) or any offer in was.offers {
          offer.script_id == placed.script_id and offer.request_id == id and offer_ids.has(offer.id)
        }
      }
    }
  }
}

// Its sponsor withdraws a script, or an engineer who says why, if it frees the amount that they
// saw.
spec fn may_withdraw(db: State, rank: Int, seen: Withdrawal, has_reason: Bool) -> Bool {
  request = db.requests.row(seen.request_id) else return false
  page = db.pages.row(request.page_id) else return false
  role = roles.with_rank(rank)
  remaining = page.placements.filter(it => it.request_id != seen.request_id)
  (role.team == request.team or (role.is_engineer() and has_reason))
    and request.status is :approved
    and true_weight(db, remaining) == true_weight(db, page.placements) - seen.amount
}

// The page has lost that request's script and no other.
spec fn has_withdrawn(before: State, after: State, id: Text) -> Bool {
  request = before.requests.row(id) else return false
  old_page = before.pages.row(request.page_id) else return false
  page = after.pages.row(request.page_id) else return false
  page.placements == old_page.placements.filter(it => it.request_id != id)
    and after.requests.row(id)?.status == :withdrawn
    and after.requests.differs_only_at(before.requests, id)
    and changes_only(before, after, request.page_id)
}

spec fn changes_only(before: State, after: State, page_id: Text) -> Bool {
  after.pages.differs_only_at(before.pages, page_id)
    and after.pages.row(page_id)?.limit == before.pages.row(page_id)?.limit
    and identical(after.scripts, before.scripts)
    and identical(after.helpers, before.helpers)
}
