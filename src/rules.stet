// What `State.rules` and `State.invariants` test. Each function judges the State as it was before a
// change and after it, and knows nothing of the mutation that made it.
import server/saved_state { Tx }
import ../share/forms { PageDetails }
import ../share/page_kinds { Placement }
import ../share/roles
import ../share/statuses { Status }
import ../share/teams { Team }
import ./rows { Request }
import ./state { State }

fn is_engineer(tx: Tx) -> Bool { roles.with_rank(tx.role).is_engineer() }

fn team_of(tx: Tx) -> Team? { roles.with_rank(tx.role).team }

// ## Who may change what

pub fn names_are_own(before: State, after: State, tx: Tx) -> Bool {
  is_engineer(tx) or after.names.all_changes(before.names, (id, _, _) => id == tx.user_id)
}

pub fn setup_is_by_engineers(before: State, after: State, tx: Tx) -> Bool {
  if is_engineer(tx) { return true }

  after.helpers.all_changes(before.helpers, (_, _, _) => false)
    and after.scripts.all_changes(before.scripts, (_, _, _) => false)
    and after.pages.all_changes(before.pages, (_, was, now) => {
      was is some(old_page) and now is some(page) and PageDetails(page) == PageDetails(old_page)
    })
}

pub fn requests_follow_steps(before: State, after: State, tx: Tx) -> Bool {
  after.requests.all_changes(before.requests, (_, was, now) => {
    request = now else return false
    is_own = team_of(tx) == request.team
    old_request =
      was else return request.status is :waiting and is_own and request.requester_id == tx.user_id

    request == Request { ..old_request, status: request.status, status_since: tx.now }
      and may_move(old_request.status, request.status, is_engineer(tx), is_own)
  })
}

// `is_own` says that the request is from the caller's team.
table may_move(old_status: Status, new_status: Status, is_engineer: Bool, is_own: Bool) -> Bool {
  :waiting  | :approved or :declined | true | _    => true
  :waiting  | :canceled              | _    | true => true
  :approved | :withdrawn             | true | _    => true
  :approved | :withdrawn             | _    | true => true
  _         | _                      | _    | _    => false
}

pub fn placements_are_by_engineers(before: State, after: State, tx: Tx) -> Bool {
  if is_engineer(tx) { return true }

  after.pages.all_changes(before.pages, (_, was, now) => {
    page = now else return true
    page.placements.all(placement => was is some(old_page) and old_page.placements.has(placement))
  })
}

pub fn threads_are_honest(before: State, after: State, tx: Tx) -> Bool {
  after.threads.all_changes(before.threads, (_, was, now) => {
    was is none
      and now is some(entry)
      and entry.author_id == tx.user_id
      and team_of(tx) == entry.team
  })
}

pub fn history_is_kept(before: State, after: State) -> Bool {
  after.history.all_old_rows(before.history, _ => false)
}

// ## How rows agree with one another

// So no file is in the catalog twice, where it would be weighed twice.
pub fn ids_are_keys(before: State, after: State) -> Bool {
  after.helpers.all_changes(before.helpers, (id, _, row) => row is none or row?.id == id)
    and after.scripts.all_changes(before.scripts, (id, _, row) => row is none or row?.id == id)
    and after.pages.all_changes(before.pages, (id, _, row) => row is none or row?.id == id)
}

// A helper that was missing would weigh nothing.
pub fn helpers_exist(state: State) -> Bool {
  state.scripts.all().values().all(script => script.helper_ids.all(id => state.helpers.has(id)))
}

pub fn open_requests_refer(state: State) -> Bool {
  open = state.requests.all_by(it => it.open).values()
  open.all(request => state.scripts.has(request.script_id) and state.pages.has(request.page_id))
}

// With `requests_follow_steps`, this also limits who can take a script off a page.
pub fn pages_match_requests(state: State) -> Bool {
  approved =
    state.requests.all_by(it => it.open).to_list().filter(((_, it)) => it.status is :approved)
  each_is_placed = approved.all(((id, request)) => {
    placement = Placement { script_id: request.script_id, sponsor: request.team, request_id: id }
    state.pages.get(request.page_id) is some(page) and page.placements.has(placement)
  })

  each_is_placed and state.pages.all().values().sum(page => page.placements.size) == approved.size
}
