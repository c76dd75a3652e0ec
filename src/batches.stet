// Approving all the requests that a confirmation listed, in one change.
import calls { Seen }
import server/backend { Tx }
import ../share/roles
import ../share/sizes { Kb }
import ./access
import ./approval_proofs
import ./batch_proofs
import ./batch_proofs { all_pass_their_turns, is_batch }
import ./consistency { is_consistent }
import ./decisions
import ./decisions { Approval }
import ./so_far { has_only_recorded, has_only_written, is_same_call }
import ./state { State }

// A request as the confirmation showed it: its net change, and the offers that it uses, oldest
// first.
pub data Listed { request_id: Text, amount: Kb, offer_ids: List<Text> }

pub data Skipped { request_id: Text, why: Text }

// Approves each that it can, oldest first, and returns the others.
export mutation approve_all(edit db: State, edit tx: Tx, listed: List<Listed>) -> List<Skipped> {
  claim succeeds == roles.with_rank((old tx).role).is_engineer()
  claim if succeeds and is_consistent(old db) { all_pass_their_turns(old db, db) }

  // Nothing is approved but what was listed.
  claim every id: Text {
    if is_newly_approved(old db, db, id) {
      any it in listed { it.request_id == id }
    }
  }

  // No team loses a script unless the confirmation listed an offer of it.
  claim if succeeds { takes_off_only_listed(old db, db, listed) }

  // Each is judged by the terms that it was listed with.
  claim before decisions.approve_one(_, _, _, seen, offer_ids, _) {
    any it in listed {
      seen.value == Approval { request_id: it.request_id, amount: it.amount }
        and offer_ids.value == it.offer_ids
    }
  }

  // One that isn't reported as skipped was approved by this call, and not by an earlier one.
  claim if succeeds {
    every it in listed {
      is_newly_approved(old db, db, it.request_id)
        or any skip in result { skip.request_id == it.request_id }
    }
  }

  engineer = access.engineer(tx, "approve requests")
  in_order = listed.sorted_by(it => it.request_id)
  var approved = List<Text>(), skipped = List<Skipped>()
  proof if is_consistent(db) { batch_proofs.no_change_is_a_batch(db) }
  for at, it in in_order {
    invariant is_same_call(old tx, tx)
    invariant has_only_written(old db, db, engineer)
    invariant has_only_recorded(old db.history, db.history, engineer.id, engineer.team)
    invariant batch_proofs.has_only_approved(old db, db, approved, tx.now)
    invariant every id in approved {
      any done in in_order[..at] { done.request_id == id }
    }

    invariant every done in in_order[..at] {
      approved.has(done.request_id) or any skip in skipped { skip.request_id == done.request_id }
    }

    invariant takes_off_only_listed(old db, db, listed)
    invariant if is_consistent(old db) { is_consistent(db) and is_batch(old db, db) }

    spec before_it = db
    approval = Seen.of(Approval { request_id: it.request_id, amount: it.amount })
    offer_ids = Seen.of(it.offer_ids)
    decisions.approve_one(
      edit db,
      edit tx,
      engineer,
      approval,
      offer_ids,
      may_be_less: true,
    ) catch refusal {
      skipped.push(Skipped { request_id: it.request_id, why: refusal.message })
      continue
    }

    prove every id in approved { id < it.request_id }
    proof stays_listed(old db, before_it, db, approved, tx.now, listed, it)
    proof if is_consistent(old db) {
      batch_proofs.next_approval_joins_batch(old db, before_it, db, it.request_id)
    }

    approved.push(it.request_id)
  }

  // The rule that a request takes one step in a change is proved from any rows, which needs this.
  if not approved.all(id => db.requests.get(id)?.status == :approved) {
    panic("a script that has just gone on has no offers, so it can't come off")
  }

  skipped
}

// ## What the claims mean

spec fn is_newly_approved(before: State, after: State, id: Text) -> Bool {
  before.requests.row(id)?.status != :approved and after.requests.row(id)?.status == :approved
}

spec fn takes_off_only_listed(before: State, after: State, listed: [Listed]) -> Bool {
  opaque

  every page_id: Text {
    if before.pages.row(page_id) is some(was) and after.pages.row(page_id) is some(page) {
      every placed in was.placements {
        page.placements.has(placed) or any offer in was.offers {
          offer.script_id == placed.script_id and any it in listed {
            it.request_id == offer.request_id and it.offer_ids.has(offer.id)
          }
        }
      }
    }
  }
}

// ## Proofs

proof fn stays_listed(
  start: State,
  before: State,
  after: State,
  approved: [Text],
  now: Moment,
  listed: [Listed],
  next: Listed,
) {
  require batch_proofs.has_only_approved(start, before, approved, now)
  require takes_off_only_listed(start, before, listed), listed.has(next)
  require approval_proofs.takes_off_only(before, after, next.request_id, next.offer_ids)
  claim takes_off_only_listed(start, after, listed)
}
