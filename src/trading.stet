// The parts of an approval that are about its offers. With none, it's a trade that takes nothing
// off.
import calls { Seen }
import server/backend { Tx }
import ../share/catalog { Catalog }
import ../share/offer_steps { OfferStep }
import ../share/page_kinds { Offer, PageKind, Placement }
import ../share/sizes { Kb, kb }
import ../share/trades
import ../share/trades { Trade }
import ./access { Member }
import ./approval_proofs
import ./consistency { is_consistent }
import ./so_far { has_only_written, is_same_call }
import ./state { State }
import ./threads
import ./trade_proofs {
  fits_and_needs_all, has_made_way, has_said_so, is_as_offered, is_choice, is_traded, net_change,
}

pub fn name_of(db: State, script_id: Text) -> Text {
  db.scripts.get(script_id)?.name else panic("a script that's in use can't be deleted")
}

// Returns the offers that the engineer has named. Refuses if any has ended, or if the requesting
// team has made one that they haven't named.
pub fn offers_to_use(page: PageKind, added: Placement, offer_ids: Seen<List<Text>>) -> List<Offer> {
  spec wanted = approval_proofs.offers_used(page, added, offer_ids.value)
  claim succeeds == (offer_ids.value == wanted.map(it => it.id))
  claim if succeeds {
    result == wanted and every it in result { offer_ids.value.has(it.id) }
  }

  used = trades.chosen(page.offers_to(added.request_id), added.sponsor, offer_ids.value)
  offer_ids.check_unchanged(
    used.map(it => it.id),
    message: "Its offers have changed. Look again before you approve it.",
  )

  used
}

// Returns the page after the trade, and its net change. Refuses if it would be over its limit, or
// if another team's offer isn't needed.
pub fn checked(
  db: State,
  page: PageKind,
  catalog: Catalog,
  added: Placement,
  used: [Offer],
) -> (PageKind, Kb) {
  proved require db.has_catalog(catalog)
  spec is_sound = is_consistent(db) and is_choice(db, page, added, used)
  claim if is_sound { succeeds == fits_and_needs_all(db, page, added, used) }
  claim if succeeds { is_traded(page, result.0, added, used) }
  claim if succeeds { catalog.exact_weight(result.0.loaded()) <= page.limit }
  claim if succeeds and is_sound { result.1 == net_change(db, page, added, used) }
  claim if succeeds and is_sound { is_as_offered(page, result.0, added, catalog) }
  claim if succeeds and is_sound {
    every offer in page.offers {
      result.0.offers.has(offer)
        or offer.request_id == added.request_id
        or every it in result.0.placements { it.script_id != offer.script_id }
    }
  }

  spec loaded = trades.loaded_after(page, added.script_id, trades.scripts_of(used))
  proof if is_sound {
    trade_proofs.is_weighed_truly(db, catalog, page, added, used, loaded)
  }

  trade = Trade(page, catalog, added.script_id, trades.scripts_of(used))
  if not trade.fits() {
    fail calls.invalid(
      "It doesn't fit now: {page.name} would be {kb(-trade.room_after)} over its limit."
    )
  }

  if trades.unneeded(page, catalog, added.script_id, added.sponsor, used) is some(offer) {
    name = name_of(db, offer.script_id)
    fail calls.invalid("{name} isn't needed: it would fit with that still on {page.name}.")
  }

  traded = page_after(page, added, used)
  proof trade_proofs.weighs_as_checked(catalog, traded, loaded, used)
  proof if is_sound {
    trade_proofs.takes_off_as_offered(db, catalog, page, traded, added, used)
  }

  (traded, trade.net)
}

fn page_after(page: PageKind, added: Placement, used: [Offer]) -> PageKind {
  claim is_traded(page, result, added, used)

  var traded = page.without(trades.scripts_of(used)).without_offers_to(added.request_id)
  traded.placements.push(added)
  traded
}

// Withdraws the requests of the scripts that a trade takes off this page.
pub fn make_way(
  edit db: State,
  edit tx: Tx,
  engineer: Member,
  page: PageKind,
  used: [Offer],
  step: OfferStep,
) {
  claim is_same_call(old tx, tx)
  claim has_made_way(old db, db, page.placements, used, tx.now)
  claim has_only_written(old db, db, engineer)
  claim has_said_so(old db, db, page.placements, used, step)

  for at, placement in page.placements {
    invariant is_same_call(old tx, tx)
    invariant has_made_way(old db, db, page.placements[..at], used, tx.now)
    invariant has_only_written(old db, db, engineer)
    invariant has_said_so(old db, db, page.placements[..at], used, step)

    if not used.any(offer => offer.script_id == placement.script_id) { continue }
    id = placement.request_id
    request = db.requests.get(id) else panic("requests are kept for good")
    if request.status is not :approved { panic("a page loads only what's approved") }
    db.requests.put(id, request.moved_to(:withdrawn, tx.now))
    threads.add(edit db, edit tx, engineer, id, status: :withdrawn, step: step)
  }
}
