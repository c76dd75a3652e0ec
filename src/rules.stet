// What `State.rules` and `State.invariants` test. Each function judges the State as it was before a
// change and after it, and knows nothing of the mutation that made it.
import server/saved_state { Tx }
import ../share/forms { PageDetails }
import ../share/roles
import ./state { State }

fn is_engineer(tx: Tx) -> Bool { roles.with_rank(tx.role).is_engineer() }

// ## Who may change what

pub fn names_are_own(before: State, after: State, tx: Tx) -> Bool {
  is_engineer(tx) or after.names.all_changes(before.names, (id, _, _) => id == tx.user_id)
}

pub fn setup_is_by_engineers(before: State, after: State, tx: Tx) -> Bool {
  if is_engineer(tx) { return true }

  after.helpers.all_changes(before.helpers, (_, _, _) => false)
    and after.scripts.all_changes(before.scripts, (_, _, _) => false)
    and after.pages.all_changes(before.pages, (_, was, now) => {
      was is some(old_page) and now is some(page) and PageDetails(page) == PageDetails(old_page)
    })
}

// ## How rows agree with one another

// So no file is in the catalog twice, where it would be weighed twice.
pub fn ids_are_keys(before: State, after: State) -> Bool {
  after.helpers.all_changes(before.helpers, (id, _, row) => row is none or row?.id == id)
    and after.scripts.all_changes(before.scripts, (id, _, row) => row is none or row?.id == id)
    and after.pages.all_changes(before.pages, (id, _, row) => row is none or row?.id == id)
}

// A helper that was missing would weigh nothing.
pub fn helpers_exist(state: State) -> Bool {
  state.scripts.all().values().all(script => script.helper_ids.all(id => state.helpers.has(id)))
}
