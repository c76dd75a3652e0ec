// Offering a script to a waiting request, and taking an offer back. Neither changes what's loaded.
import calls
import server/backend { Tx }
import ../share/page_kinds { Offer }
import ../share/roles
import ./access
import ./consistency { is_consistent }
import ./state { State }
import ./threads

// Returns the offer's id.
export mutation make(edit db: State, edit tx: Tx, request_id: Text, script_id: Text) -> Text {
  // Refusing everything would keep each rule too, so this says exactly when it's accepted.
  claim if is_consistent(old db) {
    succeeds == may_offer(old db, (old tx).role, request_id, script_id)
  }

  caller = access.actor(tx)
  request = access.request(db, caller, request_id)
  request.check_is_waiting()
  var page = access.page(db, caller, request.page_id)
  script = access.script(db, caller, script_id)
  access.check_may_offer(caller, page, script)
  if page.offers_to(request_id).any(it => it.script_id == script_id) {
    fail calls.invalid("{script.name} has already been offered to this request.")
  }

  id = tx.new_id()
  page.offers.push(Offer { id, script_id, team: caller.team, request_id })
  db.pages.put(request.page_id, page)
  threads.add(edit db, edit tx, caller, request_id, step: :offered(script.name))
  id
}

// It goes by the offer's own id, so a late click doesn't undo a newer offer of the same script.
export mutation take_back(edit db: State, edit tx: Tx, request_id: Text, offer_id: Text) {
  caller = access.actor(tx)
  request = access.request(db, caller, request_id)
  request.check_is_waiting()
  var page = access.page(db, caller, request.page_id)
  offer = access.offer_to_take_back(caller, page, request_id, offer_id)
  script = access.script(db, caller, offer.script_id)
  page.offers.retain(it => it != offer)
  db.pages.put(request.page_id, page)
  threads.add(edit db, edit tx, caller, request_id, step: :took_back(script.name))
}

// For a request that has been canceled or declined.
pub fn end_all_to(edit db: State, page_id: Text, request_id: Text) {
  if db.pages.get(page_id) is some(page) {
    db.pages.put(page_id, page.without_offers_to(request_id))
  }
}

// The caller's team sponsors the script on a waiting request's page, and hasn't offered it that
// yet.
spec fn may_offer(db: State, rank: Int, request_id: Text, script_id: Text) -> Bool {
  request = db.requests.row(request_id) else return false
  page = db.pages.row(request.page_id) else return false
  request.status is :waiting
    and any it in page.placements {
      it.script_id == script_id and roles.with_rank(rank).team == it.sponsor
    }
    and every it in page.offers { it.request_id != request_id or it.script_id != script_id }
}
