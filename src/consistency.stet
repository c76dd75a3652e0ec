// How the saved rows agree with one another. Only proofs use this. `State.rules` has it proved that
// every change keeps all of it true, and `State.invariants` that a server only starts on such rows.
import ../share/page_kinds { Placement }
import ./rows { Request }
import ./state { State }

pub spec fn is_consistent(db: State) -> Bool {
  ids_are_keys(db)
    and helpers_exist(db)
    and open_requests_refer(db)
    and open_requests_differ(db)
    and placements_are_approved(db)
    and approved_are_placed(db)
    and placements_differ(db)
    and offers_stand(db)
    and offers_differ(db)
}

pub proof fn new_state_is_consistent() { claim is_consistent(State {}) }

// So no two rows have one id.
pub spec fn ids_are_keys(db: State) -> Bool {
  helpers = every id: Text {
    if db.helpers.row(id) is some(shared) { shared.id == id }
  }

  scripts = every id: Text {
    if db.scripts.row(id) is some(script) { script.id == id }
  }

  pages = every id: Text {
    if db.pages.row(id) is some(page) { page.id == id }
  }

  helpers and scripts and pages
}

pub spec fn helpers_exist(db: State) -> Bool {
  every id: Text {
    if db.scripts.row(id) is some(script) {
      every helper_id in script.helper_ids { db.helpers.row(helper_id) is not none }
    }
  }
}

pub spec fn is_open(request: Request) -> Bool { request.status is :waiting | :approved }

pub spec fn open_requests_refer(db: State) -> Bool {
  every id: Text {
    if db.requests.row(id) is some(request) and is_open(request) {
      db.scripts.row(request.script_id) is not none and db.pages.row(request.page_id) is not none
    }
  }
}

// A script has at most one open request for each page.
pub spec fn open_requests_differ(db: State) -> Bool {
  every id: Text {
    every other_id: Text {
      if db.requests.row(id) is some(request)
          and db.requests.row(other_id) is some(other)
          and is_open(request)
          and is_open(other)
          and request.page_id == other.page_id
          and request.script_id == other.script_id {
        id == other_id
      }
    }
  }
}

// A script is only on a page by an approved request for it there, whose team is its sponsor.
pub spec fn placements_are_approved(db: State) -> Bool {
  every page_id: Text {
    if db.pages.row(page_id) is some(page) {
      every placement in page.placements {
        db.requests.row(placement.request_id) is some(request)
          and request.status is :approved
          and request.page_id == page_id
          and request.script_id == placement.script_id
          and request.team == placement.sponsor
      }
    }
  }
}

pub spec fn approved_are_placed(db: State) -> Bool {
  every id: Text {
    if db.requests.row(id) is some(request) and request.status is :approved {
      db.pages.row(request.page_id) is some(page) and page.placements.has(Placement {
        script_id: request.script_id,
        sponsor: request.team,
        request_id: id,
      })
    }
  }
}

// No script is on a page twice.
pub spec fn placements_differ(db: State) -> Bool {
  every page_id: Text {
    if db.pages.row(page_id) is some(page) { page.placements.all_distinct(it => it.script_id) }
  }
}

// An offer is of a script that its team has on the page, to a request that's waiting there.
pub spec fn offers_stand(db: State) -> Bool {
  every page_id: Text {
    if db.pages.row(page_id) is some(page) {
      every offer in page.offers {
        db.requests.row(offer.request_id) is some(request)
          and request.status is :waiting
          and request.page_id == page_id
          and any placement in page.placements {
            placement.script_id == offer.script_id and placement.sponsor == offer.team
          }
      }
    }
  }
}

// No script is offered twice to one request.
pub spec fn offers_differ(db: State) -> Bool {
  every page_id: Text {
    if db.pages.row(page_id) is some(page) {
      page.offers.all_distinct(it => (it.request_id, it.script_id))
    }
  }
}
