// What the claims in trading.stet mean, and the lemmas for them. It's step 2 of the outline in
// approval_proofs.stet. Only proofs use this.
import ../share/catalog { Catalog, order_weighs_nothing }
import ../share/offer_steps { OfferStep }
import ../share/page_kinds { Offer, PageKind, Placement }
import ../share/sizes { Kb }
import ./consistency { is_consistent }
import ./state { State }
import ./weighing { true_weight }

// ## What the claims mean

pub spec fn is_used(used: [Offer], script_id: Text) -> Bool {
  any offer in used { offer.script_id == script_id }
}

// `added` is for a request that's waiting for this page, and `used` are some of the offers to it,
// with all of its own team's.
pub spec fn is_choice(db: State, page: PageKind, added: Placement, used: [Offer]) -> Bool {
  db.requests.row(added.request_id) is some(request)
    and request.status is :waiting
    and request.script_id == added.script_id
    and request.team == added.sponsor
    and db.pages.row(request.page_id) == page
    and every offer in used {
      page.offers.has(offer) and offer.request_id == added.request_id
    }
    and every offer in page.offers {
      if offer.request_id == added.request_id and offer.team == added.sponsor { used.has(offer) }
    }
}

// The page would end within its limit, and be over it if any one of other teams' scripts stayed on.
pub spec fn fits_and_needs_all(db: State, page: PageKind, added: Placement, used: [Offer]) -> Bool {
  true_weight(db, page.placements.filter(it => not is_used(used, it.script_id)) + [added])
      <= page.limit
    and every offer in used {
      staying = page.placements.filter(
        it => not is_used(used, it.script_id) or it.script_id == offer.script_id
      )
      offer.team == added.sponsor or true_weight(db, staying + [added]) > page.limit
    }
}

pub spec fn net_change(db: State, page: PageKind, added: Placement, used: [Offer]) -> Kb {
  true_weight(db, page.placements.filter(it => not is_used(used, it.script_id)) + [added])
    - true_weight(db, page.placements)
}

// The new script is on, the used ones are off, and the offers of those and to that have ended.
pub spec fn is_traded(page: PageKind, traded: PageKind, added: Placement, used: [Offer]) -> Bool {
  standing = every offer: Offer {
    traded.offers.has(offer)
      == (page.offers.has(offer)
        and offer.request_id != added.request_id
        and not is_used(used, offer.script_id))
  }

  traded == PageKind { ..page, placements: traded.placements, offers: traded.offers }
    and traded.placements == page.placements.filter(it => not is_used(used, it.script_id)) + [added]
    and standing
    and if page.offers.all_distinct(it => (it.request_id, it.script_id)) {
      traded.offers.all_distinct(it => (it.request_id, it.script_id))
    }
}

pub spec fn is_leaving(placements: [Placement], used: [Offer], request_id: Text) -> Bool {
  any it in placements { it.request_id == request_id and is_used(used, it.script_id) }
}

// The requests of the used scripts have been withdrawn, and no other has changed.
pub spec fn has_made_way(
  before: State,
  after: State,
  placements: [Placement],
  used: [Offer],
  now: Moment,
) -> Bool {
  every id: Text {
    if is_leaving(placements, used, id) {
      before.requests.row(id) is some(request)
        and request.status is :approved
        and after.requests.row(id) == request.moved_to(:withdrawn, now)
    } else {
      identical(after.requests.row(id), before.requests.row(id))
    }
  }
}

// Each of those requests has a new entry with this step, and there's no other new entry.
pub spec fn has_said_so(
  before: State,
  after: State,
  placements: [Placement],
  used: [Offer],
  step: OfferStep,
) -> Bool {
  no_others = every key: (Text, Text) {
    if before.threads.row(key) is none and after.threads.row(key) is some(entry) {
      is_leaving(placements, used, key.0) and entry.step == step
    }
  }

  no_others and every it in placements {
    if is_used(used, it.script_id) {
      any key: (Text, Text) {
        key.0 == it.request_id
          and before.threads.row(key) is none
          and after.threads.row(key) is not none
      }
    }
  }
}

// Only what was offered to this request has come off. That's all that its own team offered, and
// another team's script only if leaving it on would put the page over.
pub spec fn is_as_offered(
  old_page: PageKind,
  page: PageKind,
  added: Placement,
  catalog: Catalog,
) -> Bool {
  every placed in old_page.placements {
    is_own = placed.sponsor == added.sponsor
    is_offered = any it in old_page.offers {
      it.request_id == added.request_id
        and it.script_id == placed.script_id
        and it.team == placed.sponsor
    }

    if page.placements.has(placed) {
      not (is_offered and is_own)
    } else {
      is_offered
        and (is_own or catalog.exact_weight(page.loaded() + [placed.script_id]) > page.limit)
    }
  }
}

// ## Proofs

// The page that's saved weighs the same as the `loaded` scripts that were checked.
pub proof fn weighs_as_checked(catalog: Catalog, traded: PageKind, loaded: [Text], used: [Offer]) {
  require every id: Text { traded.loaded().has(id) == loaded.has(id) }
  claim catalog.exact_weight(traded.loaded()) == catalog.exact_weight(loaded)
  claim every offer in used {
    catalog.exact_weight(traded.loaded() + [offer.script_id])
      == catalog.exact_weight(loaded + [offer.script_id])
  }

  order_weighs_nothing(catalog, traded.loaded(), loaded)
  prove every offer in used {
    catalog.exact_weight(traded.loaded() + [offer.script_id])
      == catalog.exact_weight(loaded + [offer.script_id])
  } by {
    order_weighs_nothing(catalog, traded.loaded() + [offer.script_id], loaded + [offer.script_id])
  }
}

// Each weight that a trade is checked by is the true one.
pub proof fn is_weighed_truly(
  db: State,
  catalog: Catalog,
  page: PageKind,
  added: Placement,
  used: [Offer],
  loaded: [Text],
) {
  require is_consistent(db), db.has_catalog(catalog)
  require is_choice(db, page, added, used)
  require every id: Text {
    loaded.has(id) == (id == added.script_id or (page.loaded().has(id) and not is_used(used, id)))
  }

  claim every it in page.placements { it.script_id != added.script_id }
  claim catalog.exact_weight(page.loaded()) == true_weight(db, page.placements)
  claim catalog.exact_weight(loaded)
    == true_weight(db, page.placements.filter(it => not is_used(used, it.script_id)) + [added])
  claim every offer in used {
    staying = page.placements.filter(
      it => not is_used(used, it.script_id) or it.script_id == offer.script_id
    )
    catalog.exact_weight(loaded + [offer.script_id]) == true_weight(db, staying + [added])
  }

  prove every it in page.placements {
    it.script_id != added.script_id and db.scripts.row(it.script_id) is not none
  }

  weighing.weight_is_true(db, catalog, page.placements, page.loaded())
  weighing.weight_is_true(
    db,
    catalog,
    page.placements.filter(it => not is_used(used, it.script_id)) + [added],
    loaded,
  )
  prove every offer in used {
    staying = page.placements.filter(
      it => not is_used(used, it.script_id) or it.script_id == offer.script_id
    )
    catalog.exact_weight(loaded + [offer.script_id]) == true_weight(db, staying + [added])
  } by {
    weighing.weight_is_true(
      db,
      catalog,
      page.placements.filter(
        it => not is_used(used, it.script_id) or it.script_id == offer.script_id
      ) + [added],
      loaded + [offer.script_id],
    )
  }
}

pub proof fn takes_off_as_offered(
  db: State,
  catalog: Catalog,
  page: PageKind,
  traded: PageKind,
  added: Placement,
  used: [Offer],
) {
  require is_consistent(db), is_choice(db, page, added, used), is_traded(page, traded, added, used)
  require every offer in used {
    offer.team == added.sponsor
      or catalog.exact_weight(traded.loaded() + [offer.script_id]) > page.limit
  }

  claim is_as_offered(page, traded, added, catalog)

  prove every it in page.placements { traded.placements.has(it) == not is_used(used, it.script_id) }
  prove every it in page.placements {
    every offer in page.offers {
      if offer.script_id == it.script_id { offer.team == it.sponsor }
    }
  }
}

pub proof fn stays_consistent(
  before: State,
  after: State,
  page: PageKind,
  traded: PageKind,
  added: Placement,
  used: [Offer],
  now: Moment,
) {
  require is_consistent(before),
    is_choice(before, page, added, used),
    is_traded(page, traded, added, used)
  require identical(after.scripts, before.scripts), identical(after.helpers, before.helpers)
  require before.requests.row(added.request_id) is some(request)
    and after.pages.differs_only_at(before.pages, request.page_id)
    and after.pages.row(request.page_id) == traded
    and after.requests.row(added.request_id) == request.moved_to(:approved, now)
  require every id: Text {
    if is_leaving(page.placements, used, id) {
      before.requests.row(id) is some(request)
        and after.requests.row(id) == request.moved_to(:withdrawn, now)
    } else {
      id == added.request_id or identical(after.requests.row(id), before.requests.row(id))
    }
  }

  claim is_consistent(after)

  prove every it in page.placements { it.script_id != added.script_id }
  prove every it: Placement {
    traded.placements.has(it)
      == (it == added or (page.placements.has(it) and not is_used(used, it.script_id)))
  }

  prove consistency.ids_are_keys(after) and consistency.helpers_exist(after)
  prove consistency.open_requests_refer(after)
  prove consistency.open_requests_differ(after)
  prove consistency.placements_are_approved(after)
  prove consistency.approved_are_placed(after)
  prove consistency.placements_differ(after)
  prove consistency.offers_stand(after)
  prove consistency.offers_differ(after)
}
