// The proof that approvals which are made one after another in a change keep the rules, which only
// see its start and its end. It's step 4 of the outline in approval_proofs.stet. Only proofs use
// this.
import ../share/catalog { Catalog, order_weighs_nothing }
import ../share/page_kinds { PageKind, Placement }
import ./approval_proofs { fits_as_offered, has_moved_on, is_fair, is_one_approval }
import ./consistency { is_consistent }
import ./state { State }
import ./turns { came_off_for, is_around, is_new, made_way }

// ## What the claims mean

// The approval that put `added` on this page was fair, on the page as the older ones had left it.
spec fn passes_its_turn(
  before: State,
  after: State,
  old_page: PageKind,
  page: PageKind,
  added: Placement,
) -> Bool {
  every found: PageKind {
    every left: PageKind {
      if is_around(before, after, old_page, page, added.request_id, found, left) {
        is_fair(after, found, left, added)
      }
    }
  }
}

pub spec fn all_pass_their_turns(before: State, after: State) -> Bool {
  every page_id: Text {
    if before.pages.row(page_id) is some(old_page) and after.pages.row(page_id) is some(page) {
      every added in page.placements {
        if is_new(old_page, added) { passes_its_turn(before, after, old_page, page, added) }
      }
    }
  }
}

// The requests in `approved` were waiting, and no others have changed but to be withdrawn. Each
// page is as it was, or fits and has gained no offer.
pub spec fn has_only_approved(before: State, after: State, approved: [Text], now: Moment) -> Bool {
  requests = every id: Text {
    (was, request) = (before.requests.row(id), after.requests.row(id))
    if approved.has(id) {
      was is some(it)
        and it.status is :waiting
        and (request == it.moved_to(:approved, now) or request == it.moved_to(:withdrawn, now))
    } else {
      identical(request, was)
        or (was is some(it) and it.status is :approved and request == it.moved_to(:withdrawn, now))
    }
  }

  pages = every id: Text {
    identical(after.pages.row(id), before.pages.row(id))
      or (before.pages.row(id) is some(was)
        and after.pages.row(id) is some(page)
        and page.fits(after.catalog())
        and every offer in page.offers { was.offers.has(offer) })
  }

  requests and pages
}

// ## What holds after each approval of a batch

// Any number of approvals have been made, oldest first, and each was fair in its turn.
pub spec fn is_batch(before: State, after: State) -> Bool {
  opaque

  has_moved_on(before, after)
    and entries_are_past(before, after)
    and are_accounted_for(before, after)
    and all_pass_their_turns(before, after)
}

// So no entry speaks for an approval that's still to come.
spec fn entries_are_past(before: State, after: State) -> Bool {
  every id: Text {
    every for_id: Text {
      if made_way(before, after, id, for_id) { after.requests.row(for_id)?.status != :waiting }
    }
  }
}

spec fn are_accounted_for(before: State, after: State) -> Bool {
  every page_id: Text {
    match (before.pages.row(page_id), after.pages.row(page_id)) {
      (some(old_page), some(page)) => is_accounted_for(before, after, old_page, page)
      (was, now) => was is none and now is none
    }
  }
}

// What went on was waiting, what came off made way for one of those, and only their offers ended.
spec fn is_accounted_for(before: State, after: State, old_page: PageKind, page: PageKind) -> Bool {
  page.limit == old_page.limit
    and every it in page.placements {
      old_page.placements.has(it)
        or (is_new(old_page, it) and before.requests.row(it.request_id)?.status == :waiting)
    }
    and every it in old_page.placements {
      page.placements.has(it) or any added in page.placements {
        is_new(old_page, added) and made_way(before, after, it.request_id, added.request_id)
      }
    }
    and every it in page.offers { old_page.offers.has(it) }
    and every it in old_page.offers {
      page.offers.has(it)
        or after.requests.row(it.request_id)?.status != :waiting
        or every placed in page.placements { placed.script_id != it.script_id }
    }
}

// ## Proofs

pub proof fn no_change_is_a_batch(db: State) { claim is_batch(db, db) }

pub proof fn one_approval_is_a_batch(before: State, after: State, id: Text) {
  require is_consistent(before), is_consistent(after), is_one_approval(before, after, id)
  claim is_batch(before, after)

  no_change_is_a_batch(before)
  next_approval_joins_batch(before, before, after, id)
}

// This approval follows fair ones of older requests, which took the rows from `start` to `before`.
spec fn is_next(start: State, before: State, after: State, id: Text) -> Bool {
  is_newest = every other: Text {
    if start.requests.row(other)?.status == :waiting
        and before.requests.row(other)?.status == :approved {
      other < id
    }
  }

  is_consistent(start)
    and is_consistent(before)
    and is_consistent(after)
    and is_batch(start, before)
    and is_one_approval(before, after, id)
    and is_newest
}

pub proof fn next_approval_joins_batch(start: State, before: State, after: State, id: Text) {
  require is_next(start, before, after, id)
  claim is_batch(start, after)

  entries_add_up(start, before, after)
  prove entries_are_past(start, after)
  prove every page_id: Text {
    if start.pages.row(page_id) is some(first)
        and before.pages.row(page_id) is some(was)
        and after.pages.row(page_id) is some(page) {
      is_accounted_for(start, after, first, page)
        and every it in was.placements { page.placements.has(it) or first.placements.has(it) }
    }
  } by {
    if start.pages.row(page_id) is some(first)
        and before.pages.row(page_id) is some(was)
        and after.pages.row(page_id) is some(page) {
      page_is_accounted_for(start, before, after, id, page_id, first, was, page)
    }
  }

  prove are_accounted_for(start, after)
  prove every other: Text {
    if start.requests.row(other)?.status == :waiting
        and before.requests.row(other)?.status == :approved {
      after.requests.row(other)?.status == :approved
    }
  }

  prove has_moved_on(start, after)
  prove every page_id: Text {
    if start.pages.row(page_id) is some(first) and after.pages.row(page_id) is some(page) {
      every added in page.placements {
        if is_new(first, added) { passes_its_turn(start, after, first, page, added) }
      }
    }
  } by {
    if start.pages.row(page_id) is some(first)
        and before.pages.row(page_id) is some(was)
        and after.pages.row(page_id) is some(page) {
      page_passes_each_turn(start, before, after, id, page_id, first, was, page)
    }
  }
}

proof fn entries_add_up(start: State, before: State, after: State) {
  require has_moved_on(start, before), has_moved_on(before, after)
  claim every one: Text {
    every for_id: Text {
      made_way(start, after, one, for_id)
        == (made_way(start, before, one, for_id) or made_way(before, after, one, for_id))
    }
  }
}

// The script that goes on is new to the page, and any that comes off was there at the start.
proof fn page_is_accounted_for(
  start: State,
  before: State,
  after: State,
  id: Text,
  page_id: Text,
  first: PageKind,
  was: PageKind,
  page: PageKind,
) {
  require is_next(start, before, after, id)
  require start.pages.row(page_id) == first, before.pages.row(page_id) == was
  require after.pages.row(page_id) == page
  claim is_accounted_for(start, after, first, page)
  claim every it in was.placements { page.placements.has(it) or first.placements.has(it) }
  claim every it in page.placements {
    was.placements.has(it) or (it.request_id == id and is_new(first, it))
  }

  entries_add_up(start, before, after)
  prove is_accounted_for(start, before, first, was)
  prove every it in was.placements { page.placements.has(it) or not is_new(first, it) }
  prove every it in page.placements {
    was.placements.has(it) or (it.request_id == id and is_new(first, it))
  }

  prove every it in first.placements {
    page.placements.has(it) or any added in page.placements {
      is_new(first, added) and made_way(start, after, it.request_id, added.request_id)
    }
  }

  prove every it in first.offers {
    page.offers.has(it)
      or after.requests.row(it.request_id)?.status != :waiting
      or every placed in page.placements { placed.script_id != it.script_id }
  }
}

// The earlier turns look as they did, and the new one is this approval.
proof fn page_passes_each_turn(
  start: State,
  before: State,
  after: State,
  id: Text,
  page_id: Text,
  first: PageKind,
  was: PageKind,
  page: PageKind,
) {
  require is_next(start, before, after, id)
  require start.pages.row(page_id) == first, before.pages.row(page_id) == was
  require after.pages.row(page_id) == page
  claim every added in page.placements {
    if is_new(first, added) { passes_its_turn(start, after, first, page, added) }
  }

  entries_add_up(start, before, after)
  page_is_accounted_for(start, before, after, id, page_id, first, was, page)
  prove every it in was.placements {
    if is_new(first, it) { it.request_id < id and page.placements.has(it) }
  }

  prove every it in first.placements {
    every turn: Text {
      came_off_for(start, after, first, page, it, turn)
        == if was.placements.has(it) {
          not page.placements.has(it)
            and (turn == id or came_off_for(start, after, first, page, it, turn))
        } else {
          came_off_for(start, before, first, was, it, turn)
        }
    }
  }

  prove every it in first.placements {
    if was.placements.has(it) and not page.placements.has(it) {
      came_off_for(start, after, first, page, it, id)
    }
  }

  prove every it in first.placements {
    every turn: Text {
      if came_off_for(start, after, first, page, it, turn) {
        turn <= id and (was.placements.has(it) or turn < id)
      }
    }
  }

  prove every it in first.placements {
    was.placements.has(it) or any turn: Text { came_off_for(start, after, first, page, it, turn) }
  }

  prove every added in page.placements {
    every found: PageKind {
      every left: PageKind {
        if is_new(first, added)
            and is_around(start, after, first, page, added.request_id, found, left) {
          is_fair(after, found, left, added)
        }
      }
    }
  } by {
    if was.placements.has(added) {
      prove is_around(start, before, first, was, added.request_id, found, left)
    } else {
      prove added.request_id == id and is_fair(after, was, page, added)
      prove every it: Placement { left.placements.has(it) == page.placements.has(it) }
      prove every it in found.placements { was.placements.has(it) }
      prove every catalog: Catalog {
        if after.has_catalog(catalog) { fits_as_offered(found, left, added, catalog) }
      } by {
        is_judged_alike(was, page, found, left, added, catalog)
      }
    }
  }
}

// The order of a page's scripts doesn't matter, and nor do offers that had ended.
proof fn is_judged_alike(
  found: PageKind,
  left: PageKind,
  other_found: PageKind,
  other_left: PageKind,
  added: Placement,
  catalog: Catalog,
) {
  require fits_as_offered(found, left, added, catalog), other_left.limit == left.limit
  require every it: Placement { other_left.placements.has(it) == left.placements.has(it) }
  require every it in other_found.placements { found.placements.has(it) }
  require every it in found.offers { other_found.offers.has(it) }
  require every it in other_found.offers {
    found.offers.has(it)
      or it.request_id != added.request_id
      or every placed in found.placements { placed.script_id != it.script_id }
  }

  claim fits_as_offered(other_found, other_left, added, catalog)

  order_weighs_nothing(catalog, left.loaded(), other_left.loaded())
  prove every it in found.placements {
    catalog.exact_weight(left.loaded() + [it.script_id])
      == catalog.exact_weight(other_left.loaded() + [it.script_id])
  } by {
    order_weighs_nothing(
      catalog,
      left.loaded() + [it.script_id],
      other_left.loaded() + [it.script_id],
    )
  }
}
