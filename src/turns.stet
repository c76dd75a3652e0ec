// Takes apart a change that has several approvals for one page, so that the rules can judge each in
// its turn. They go by their requests' ids, which is oldest first.
import ../share/page_kinds { PageKind, Placement }
import ./state { State }

pub fn is_new(old_page: PageKind, placement: Placement) -> Bool {
  not old_page.placements.any(it => it.script_id == placement.script_id)
}

// Returns the old page less what came off before this request's turn, and the page as its approval
// left it. A script that no approval accounts for counts against every one of them.
pub fn around(
  before: State,
  after: State,
  old_page: PageKind,
  page: PageKind,
  turn: Text,
) -> (PageKind, PageKind) {
  old_ones = old_page.placements
  found = old_ones.filter(it => (taken_off_by(before, after, old_page, page, it) else turn) >= turn)
  to_go = old_ones.filter(it => (taken_off_by(before, after, old_page, page, it) else turn) > turn)
  so_far = page.placements.filter(it => not is_new(old_page, it) or it.request_id <= turn)
  (PageKind { ..old_page, placements: found }, PageKind { ..page, placements: so_far + to_go })
}

// The id of the request whose approval took this script off the page, in this change.
fn taken_off_by(
  before: State,
  after: State,
  old_page: PageKind,
  page: PageKind,
  placed: Placement,
) -> Text? {
  if page.placements.has(placed) { return none }
  id = try made_way_for(before, after, placed.request_id)
  if page.placements.any(it => it.request_id == id and is_new(old_page, it)) { id } else { none }
}

// The request that a new entry in this one's thread says it made way for.
fn made_way_for(before: State, after: State, request_id: Text) -> Text? {
  for (key, entry) in after.threads.all().under(request_id).to_list() {
    if entry.step is some(:made_way(id, _)) and not before.threads.has(key) { return id }
  }

  none
}
