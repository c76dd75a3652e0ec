// The shared helpers, which engineers list.
import calls { Edit, Seen }
import server/backend { Tx }
import ../share/catalog { Helper }
import ../share/forms { HelperDetails }
import ../share/overruns { Overrun }
import ./access
import ./history
import ./limits
import ./naming
import ./state { State }

export mutation add(edit db: State, edit tx: Tx, details: HelperDetails) -> Text {
  _ = access.engineer(tx, "add a helper")
  id = tx.new_id()
  save(edit db, details.with_id(id), confirmed: [])
  id
}

export mutation update(
  edit db: State,
  edit tx: Tx,
  id: Text,
  change: Edit<HelperDetails>,
  confirmed: List<Overrun> = [],
) -> HelperDetails {
  engineer = access.engineer(tx, "edit a helper")
  details = change.over(HelperDetails(access.helper(db, engineer, id)))
  old_catalog = db.catalog()
  save(edit db, details.with_id(id), confirmed)
  history.record_edit(edit db, edit tx, details.name, old_catalog, confirmed)
  details
}

fn save(edit db: State, helper: Helper, confirmed: [Overrun]) {
  naming.check_row_name(db.helpers, it => it.name, helper.id, helper.name, "helper")
  old_catalog = db.catalog()
  db.helpers.put(helper.id, helper)
  limits.check_confirmed(db, old_catalog, confirmed)
}

export mutation delete(edit db: State, edit tx: Tx, id: Text, seen: Seen<HelperDetails>) {
  helper = access.helper(db, access.engineer(tx, "delete a helper"), id)
  seen.check_unchanged(HelperDetails(helper))
  if db.scripts.all().values().first_where(it => it.helper_ids.has(id)) is some(script) {
    fail calls.invalid("{helper.name} can't be deleted, since {script.name} needs it.")
  }

  old_catalog = db.catalog()
  db.helpers.remove(id)
  limits.check_confirmed(db, old_catalog, confirmed: [])
}
