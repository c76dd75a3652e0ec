// Takes apart a change that has several approvals for one page, so that the rules can judge each in
// its turn. They go by their requests' ids, which is oldest first.
import ../share/page_kinds { PageKind, Placement }
import ./rows { Entry }
import ./state { State }

pub fn is_new(old_page: PageKind, placement: Placement) -> Bool {
  not old_page.placements.any(it => it.script_id == placement.script_id)
}

// Returns the old page less what came off before this request's turn, and the page as its approval
// left it. A script that no approval accounts for counts against every one of them.
pub fn around(
  before: State,
  after: State,
  old_page: PageKind,
  page: PageKind,
  turn: Text,
) -> (PageKind, PageKind) {
  claim is_around(before, after, old_page, page, turn, result.0, result.1)

  found = old_page.placements.filter(it => {
    ids = taken_off_by(before, after, old_page, page, it)
    ids.is_empty() or ids.any(id => id >= turn)
  })

  so_far = page.placements.filter(it => not is_new(old_page, it) or it.request_id <= turn)
  yet_to_go = old_page.placements.filter(it => {
    taken_off_by(before, after, old_page, page, it).any(id => id > turn)
  })

  (PageKind { ..old_page, placements: found }, PageKind { ..page, placements: so_far + yet_to_go })
}

// The ids of the requests that were approved here, and that this script's thread now says it came
// off for. An honest change has one at most.
fn taken_off_by(
  before: State,
  after: State,
  old_page: PageKind,
  page: PageKind,
  placed: Placement,
) -> List<Text> {
  claim every id: Text {
    result.has(id) == came_off_for(before, after, old_page, page, placed, id)
  }

  if page.placements.has(placed) { return [] }
  made_way_for(before, after, placed.request_id).filter(id => {
    page.placements.any(it => it.request_id == id and is_new(old_page, it))
  })
}

fn made_way_for(before: State, after: State, request_id: Text) -> List<Text> {
  claim every id: Text { result.has(id) == made_way(before, after, request_id, id) }

  entries = after.threads.all().under(request_id).to_list()
  new_entries = entries.filter(((key, _)) => not before.threads.has(key))
  prove every (key, entry) in new_entries {
    key.0 == request_id and before.threads.row(key) is none and after.threads.row(key) == entry
  }

  prove every (_, entry) in new_entries {
    if way_for(entry) is some(id) { made_way(before, after, request_id, id) }
  }

  new_entries.filter_map(((_, entry)) => way_for(entry))
}

fn way_for(entry: Entry) -> Text? {
  if entry.step is some(:made_way(id, _)) { id } else { none }
}

// ## What the claims mean

pub spec fn is_around(
  before: State,
  after: State,
  old_page: PageKind,
  page: PageKind,
  turn: Text,
  found: PageKind,
  left: PageKind,
) -> Bool {
  were_found = every it: Placement {
    is_unexplained = every id: Text { not came_off_for(before, after, old_page, page, it, id) }
    stays_till_now = any id: Text {
      id >= turn and came_off_for(before, after, old_page, page, it, id)
    }

    found.placements.has(it) == (old_page.placements.has(it) and (is_unexplained or stays_till_now))
  }

  were_left = every it: Placement {
    is_on = page.placements.has(it) and (not is_new(old_page, it) or it.request_id <= turn)
    goes_later = any id: Text {
      id > turn and came_off_for(before, after, old_page, page, it, id)
    }

    left.placements.has(it) == (is_on or (old_page.placements.has(it) and goes_later))
  }

  were_found and were_left and found.offers == old_page.offers and left.limit == page.limit
}

pub spec fn came_off_for(
  before: State,
  after: State,
  old_page: PageKind,
  page: PageKind,
  placed: Placement,
  id: Text,
) -> Bool {
  not page.placements.has(placed)
    and made_way(before, after, placed.request_id, id)
    and any added in page.placements { added.request_id == id and is_new(old_page, added) }
}

// Whether this request's thread has a new entry which says that it made way for that one.
pub spec fn made_way(before: State, after: State, request_id: Text, for_id: Text) -> Bool {
  any key: (Text, Text) {
    key.0 == request_id
      and before.threads.row(key) is none
      and after.threads.row(key) is some(entry)
      and way_for(entry) == for_id
  }
}
