// The scripts that pages can load, which engineers list.
import calls { Edit, Seen }
import server/backend { Tx }
import ../share/catalog { Script }
import ../share/forms { ScriptDetails }
import ../share/overruns { Overrun }
import ./access
import ./history
import ./limits
import ./naming
import ./state { State }

export mutation add(edit db: State, edit tx: Tx, details: ScriptDetails) -> Text {
  _ = access.engineer(tx, "add a script")
  id = tx.new_id()
  save(edit db, details.with_id(id), confirmed: [])
  id
}

export mutation update(
  edit db: State,
  edit tx: Tx,
  id: Text,
  change: Edit<ScriptDetails>,
  confirmed: List<Overrun> = [],
) -> ScriptDetails {
  engineer = access.engineer(tx, "edit a script")
  script = change.over(ScriptDetails(access.script(db, engineer, id))).with_id(id)
  old_catalog = db.catalog()
  save(edit db, script, confirmed)
  history.record_edit(edit db, edit tx, script.name, old_catalog, confirmed)
  ScriptDetails(script)
}

fn save(edit db: State, script: Script, confirmed: [Overrun]) {
  naming.check_row_name(db.scripts, it => it.name, script.id, script.name, "script")
  if not script.helper_ids.all(id => db.helpers.has(id)) {
    fail calls.invalid("One of those helpers has just been deleted. Take it off, and save again.")
  }

  old_catalog = db.catalog()
  db.scripts.put(script.id, script)
  limits.check_confirmed(db, old_catalog, confirmed)
}

export mutation delete(edit db: State, edit tx: Tx, id: Text, seen: Seen<ScriptDetails>) {
  engineer = access.engineer(tx, "delete a script")
  script = access.script(db, engineer, id)
  seen.check_unchanged(ScriptDetails(script))
  if db.pages.all().values().first_where(it => it.loaded().has(id)) is some(page) {
    fail calls.invalid("{script.name} can't be deleted while it's on {page.name}.")
  }

  if access.waiting_requests(db, engineer).any(((_, request)) => request.script_id == id) {
    fail calls.invalid("{script.name} can't be deleted while a request for it is waiting.")
  }

  old_catalog = db.catalog()
  db.scripts.remove(id)
  limits.check_confirmed(db, old_catalog, confirmed: [])
}
