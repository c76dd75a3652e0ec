// Rule 1, worked out straight from the saved rows, and the proof that the server's figure is the
// same. The server picks from the catalog whatever a page loads. This goes the other way, from the
// page to its scripts, so a file that the catalog left out or listed twice would show.
import ../share/catalog { Catalog, Script }
import ../share/page_kinds { PageKind, Placement }
import ../share/sizes { Kb }
import ./consistency { is_consistent }
import ./state { State }

// The size of each script on the page, and of each helper that any of them needs.
pub spec fn true_weight(db: State, placements: [Placement]) -> Kb {
  placements.sum(placement => size_of(db, placement.script_id))
    + db.helpers.entries().sum(((id, shared)) => if is_needed(db, placements, id) {
      Kb(shared.size)
    } else {
      Kb.units(0)
    })
}

spec fn size_of(db: State, script_id: Text) -> Kb {
  if db.scripts.row(script_id) is some(script) { Kb(script.size) } else { Kb.units(0) }
}

spec fn is_needed(db: State, placements: [Placement], helper_id: Text) -> Bool {
  any placement in placements {
    db.scripts.row(placement.script_id) is some(script) and script.helper_ids.has(helper_id)
  }
}

pub proof fn saved_page_weighs_all_it_loads(
  db: State,
  catalog: Catalog,
  page_id: Text,
  page: PageKind,
) {
  require is_consistent(db), db.has_catalog(catalog), db.pages.row(page_id) == page

  // Nothing that the page loads is missing, and so weighs nothing.
  claim every placement in page.placements {
    db.scripts.row(placement.script_id) is some(script)
      and every id in script.helper_ids { db.helpers.row(id) is not none }
  }

  claim page.weight(catalog) == true_weight(db, page.placements)

  weight_is_true(db, catalog, page.placements, page.loaded())
}

// The same, for a page as it would be after an approval or a withdrawal.
pub proof fn weight_is_true(db: State, catalog: Catalog, placements: [Placement], loaded: [Text]) {
  require consistency.ids_are_keys(db), db.has_catalog(catalog)
  require placements.all_distinct(it => it.script_id)
  require every placement in placements { db.scripts.row(placement.script_id) is not none }
  require every id: Text {
    loaded.has(id) == any placement in placements { placement.script_id == id }
  }

  claim catalog.exact_weight(loaded) == true_weight(db, placements)

  prove every script in catalog.scripts { db.scripts.row(script.id) == script }
  prove every shared in catalog.helpers { db.helpers.row(shared.id) == shared }
  prove every script in catalog.scripts { loaded.has(script.id) == is_placed(placements, script) }

  each_script_counts_once(db, catalog.scripts, placements)
  prove catalog.scripts.sum(script => if loaded.has(script.id) {
    Kb(script.size)
  } else {
    Kb.units(0)
  }) == placed_size(catalog.scripts, placements)

  prove every shared in catalog.helpers {
    catalog.is_wanted(loaded, shared) == is_needed(db, placements, shared.id)
  }

  prove every (id, shared) in db.helpers.entries() {
    shared.id == id and catalog.helpers.has(shared)
  }

  prove catalog.helpers.sum(shared => if catalog.is_wanted(loaded, shared) {
    Kb(shared.size)
  } else {
    Kb.units(0)
  })
    == db.helpers.entries().sum(((id, shared)) => if is_needed(db, placements, id) {
      Kb(shared.size)
    } else {
      Kb.units(0)
    })
}

spec fn is_placed(placements: [Placement], script: Script) -> Bool {
  any placement in placements { placement.script_id == script.id }
}

spec fn placed_size(scripts: [Script], placements: [Placement]) -> Kb {
  scripts.sum(script => if is_placed(placements, script) { Kb(script.size) } else { Kb.units(0) })
}

// If neither list has a script twice, then going through either gives the same total.
proof fn each_script_counts_once(db: State, scripts: [Script], placements: [Placement]) {
  require scripts.all_distinct(it => it.id), placements.all_distinct(it => it.script_id)
  require every script in scripts { size_of(db, script.id) == script.size }
  require every placement in placements {
    any script in scripts { script.id == placement.script_id }
  }

  claim placed_size(scripts, placements) == placements.sum(it => size_of(db, it.script_id))

  if placements.size > 0 {
    each_script_counts_once(db, scripts, placements[..placements.size - 1])
    last_placement_adds_its_script(db, scripts, placements)
  }
}

proof fn last_placement_adds_its_script(db: State, scripts: [Script], placements: [Placement]) {
  require placements.size > 0
  require scripts.all_distinct(it => it.id), placements.all_distinct(it => it.script_id)
  require every script in scripts { size_of(db, script.id) == script.size }

  spec id = placements[placements.size - 1].script_id
  claim placed_size(scripts, placements)
    == placed_size(scripts, placements[..placements.size - 1])
      + if any script in scripts { script.id == id } { size_of(db, id) } else { Kb.units(0) }

  if scripts.size > 0 {
    last_placement_adds_its_script(db, scripts[..scripts.size - 1], placements)
    spec last = scripts[scripts.size - 1]
    prove is_placed(placements, last)
      == (is_placed(placements[..placements.size - 1], last) or last.id == id)
    prove if last.id == id { not is_placed(placements[..placements.size - 1], last) }
    prove if last.id == id {
      every script in scripts[..scripts.size - 1] { script.id != id }
    }
  }
}
