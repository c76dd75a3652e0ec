// Approving and declining requests, and withdrawing a script. Mutations run one at a time, so each
// is judged against the page as the one before it left it.
import calls { Seen }
import server/backend { Tx }
import ../share/changes { Change }
import ../share/page_kinds { Placement }
import ../share/roles
import ../share/sizes { Kb, kb }
import ../share/words { Message }
import ./access
import ./access { Member }
import ./approval_proofs
import ./approval_proofs { has_approved, is_one_approval, may_approve, takes_off_only }
import ./batch_proofs
import ./consistency { is_consistent }
import ./history
import ./offers
import ./so_far { is_same_call }
import ./state { State }
import ./threads
import ./trade_proofs
import ./trading
import ./withdrawal_proofs
import ./withdrawal_proofs { has_withdrawn, may_withdraw }

// What an engineer saw when they approved: how much the script would add to its page. For a trade
// it's the net change, which may be negative.
pub data Approval { request_id: Text, amount: Kb }

// What someone saw when they withdrew a script: how much that would free.
//
// It has an Approval's fields, but has to be a different type. A screen assumes that deciding on
// one value doesn't change the others of its type, and so takes any such change for someone else's.
// With one type, an engineer's own withdrawal would stop their next press of Approve.
pub data Withdrawal { request_id: Text, amount: Kb }

// `offer_ids` are of all the offers that it was shown as using, oldest first.
export mutation approve(
  edit db: State,
  edit tx: Tx,
  seen: Seen<Approval>,
  // allow(unchecked-edit): a caller who names no offers is checked as having seen none.
  offer_ids: Seen<List<Text>> = Seen.of([]),
) {
  // Refusing everything would keep each rule too, so this says exactly when it's accepted.
  claim if is_consistent(old db) {
    succeeds == may_approve(old db, (old tx).role, seen.value, offer_ids.value, may_be_less: false)
  }

  claim if succeeds {
    has_approved(old db, db, seen.value.request_id, offer_ids.value)
  }

  claim if succeeds and is_consistent(old db) { is_consistent(db) }
  claim if succeeds and is_consistent(old db) { batch_proofs.all_pass_their_turns(old db, db) }

  engineer = access.engineer(tx, "approve a request")
  approve_one(edit db, edit tx, engineer, seen, offer_ids, may_be_less: false)
  proof if is_consistent(old db) {
    batch_proofs.one_approval_is_a_batch(old db, db, seen.value.request_id)
  }
}

// With `may_be_less`, it isn't stopped if it would add less than was seen, or free more.
pub fn approve_one(
  edit db: State,
  edit tx: Tx,
  engineer: Member,
  seen: Seen<Approval>,
  offer_ids: Seen<List<Text>>,
  may_be_less: Bool,
) {
  proved require roles.with_rank(tx.role).is_engineer()
  claim if is_consistent(old db) {
    succeeds == may_approve(old db, (old tx).role, seen.value, offer_ids.value, may_be_less)
  }

  // A batch goes on after a refusal, and is saved.
  claim if fails { identical(db, old db) }
  claim is_same_call(old tx, tx)
  claim if succeeds {
    has_approved(old db, db, seen.value.request_id, offer_ids.value)
  }

  claim if succeeds {
    takes_off_only(old db, db, seen.value.request_id, offer_ids.value)
  }

  claim if succeeds and is_consistent(old db) { is_consistent(db) }
  claim if succeeds and is_consistent(old db) { is_one_approval(old db, db, seen.value.request_id) }

  id = seen.value.request_id
  request = access.request(db, engineer, id)
  request.check_is_waiting()

  (page, catalog) = (access.page(db, engineer, request.page_id), db.catalog())
  placement = Placement { script_id: request.script_id, sponsor: request.team, request_id: id }
  used = trading.offers_to_use(page, placement, offer_ids)
  (traded, net) = trading.checked(db, page, catalog, placement, used)
  if not (may_be_less and net < seen.value.amount) { check_amount(seen, net) }

  name = trading.name_of(db, request.script_id)
  trading.make_way(edit db, edit tx, engineer, page, used, :made_way(id, name))
  db.pages.put(request.page_id, traded)
  db.requests.put(id, request.moved_to(:approved, tx.now))
  threads.add(edit db, edit tx, engineer, id, status: :approved)
  history.record(
    edit db.history,
    edit tx,
    page.id,
    :approved(name),
    page.weight(catalog),
    traded.weight(catalog),
    taken_off: used.map(it => trading.name_of(db, it.script_id)),
  )

  // The rows still agree, and the rest are the parts of `is_one_approval`.
  proof if is_consistent(old db) {
    trade_proofs.stays_consistent(old db, db, page, traded, placement, used, tx.now)
    prove approval_proofs.has_moved_on(old db, db)
    prove approval_proofs.has_traded(page, traded, placement)
    prove approval_proofs.is_fair(db, page, traded, placement)
    prove approval_proofs.threads_say_so(old db, db, page, traded, id)
  }
}

fn check_amount(seen: Seen<Approval>, net: Kb) {
  does: Text = if net < 0.0 { "free {kb(-net)}" } else { "add {kb(net)}" }
  seen.check_unchanged(
    Approval { request_id: seen.value.request_id, amount: net },
    message: "This would now {does}. Look again before you approve it.",
  )
}

export mutation decline(edit db: State, edit tx: Tx, id: Text, reason: Message) {
  claim succeeds
    == (roles.with_rank((old tx).role).is_engineer()
      and (old db).requests.row(id)?.status == :waiting)
  claim if succeeds { db.requests.row(id)?.status == :declined }

  engineer = access.engineer(tx, "decline a request")
  request = access.request(db, engineer, id)
  request.check_is_waiting()
  db.requests.put(id, request.moved_to(:declined, tx.now))
  offers.end_all_to(edit db, request.page_id, id)
  threads.add(edit db, edit tx, engineer, id, status: :declined, words: reason)
}

export mutation withdraw(edit db: State, edit tx: Tx, seen: Seen<Withdrawal>, reason: Message?) {
  claim if is_consistent(old db) {
    succeeds == may_withdraw(old db, (old tx).role, seen.value, reason is not none)
  }

  claim if succeeds and is_consistent(old db) { has_withdrawn(old db, db, seen.value.request_id) }
  claim if succeeds and is_consistent(old db) { is_consistent(db) }

  id = seen.value.request_id
  caller = access.actor(tx)
  request = access.request_to_withdraw(db, caller, id)
  if request.status is not :approved { fail calls.invalid("That script isn't on the page now.") }
  if request.team != caller.team and reason is none {
    fail calls.invalid("Tell {request.team.label} why you're taking it off.", field: "reason")
  }

  (page, catalog) = (access.page(db, caller, request.page_id), db.catalog())
  frees = page.freed_by(catalog, [request.script_id]).total()
  lighter = page.without([request.script_id])
  prove lighter.excess(catalog) <= page.excess(catalog)
  proof if is_consistent(db) {
    withdrawal_proofs.is_weighed_truly(db, catalog, id, request.script_id, page, lighter)
  }

  seen.check_unchanged(
    Withdrawal { request_id: id, amount: frees },
    message: "This would now free {kb(frees)}. Look again before you withdraw it.",
  )

  db.pages.put(request.page_id, lighter)
  db.requests.put(id, request.moved_to(:withdrawn, tx.now))
  threads.add(edit db, edit tx, caller, id, status: :withdrawn, words: reason)
  change: Change = :withdrawn(access.script(db, caller, request.script_id).name)
  history.record(
    edit db.history,
    edit tx,
    page.id,
    change,
    page.weight(catalog),
    lighter.weight(catalog),
  )

  proof if is_consistent(old db) {
    withdrawal_proofs.offers_still_stand(old db, db, id, request.page_id, request.script_id)
  }

  prove if is_consistent(old db) { consistency.offers_differ(db) }
}
