// The scripts and helpers that pages can load, and what a choice of them weighs. The server decides
// with these functions and the page explains with them, so the two can't disagree.
import json { Json }
import ./sizes { FileSize, Kb }
import ./words { Description, Name }

// A library that several scripts may need.
pub data Helper { key id: Text, name: Name, size: FileSize }

// `size` is the script's own, without its helpers.
pub data Script {
  key id: Text,
  name: Name,
  purpose: Description = "",
  size: FileSize,
  helper_ids: List<Text> = [],
}

// Everyone on a team may see all of these, so they're sent to the page as they're saved.
pub Helper is Json
pub Script is Json

pub data Catalog { scripts: List<Script>, helpers: List<Helper> }

// Some of the catalog's files, such as those that a page loads or that a request would add.
pub data Files { scripts: List<Script>, helpers: List<Helper> }

pub fn Files.total(self) -> Kb {
  claim result == @exact_total()

  @scripts.sum(script => Kb(script.size)) + @helpers.sum(helper => Kb(helper.size))
}

// What the claims mean by a total. It's kept apart from `total`, which they check.
pub spec fn Files.exact_total(self) -> Kb {
  @scripts.sum(script => Kb(script.size)) + @helpers.sum(helper => Kb(helper.size))
}

pub fn Catalog.script(self, id: Str) -> Script? { @scripts.first_where(script => script.id == id) }

// Whether any of the scripts whose ids are `loaded` needs this helper.
pub fn Catalog.needs(self, loaded: [Text], helper: Helper) -> Bool {
  @scripts.any(script => script.helper_ids.has(helper.id) and loaded.has(script.id))
}

// All that a browser downloads for these scripts. It picks the helpers from the catalog, and not
// from each script, so none can count twice.
pub fn Catalog.files(self, loaded: [Text]) -> Files {
  Files {
    scripts: @scripts.filter(script => loaded.has(script.id)),
    helpers: @helpers.filter(helper => @needs(loaded, helper)),
  }
}

// Just the files of these scripts. It weighs any choice of them as the whole catalog does, and is
// much quicker to search.
pub fn Catalog.narrowed_to(self, script_ids: [Text]) -> Catalog {
  Files { scripts, helpers } = @files(script_ids)
  Catalog { scripts, helpers }
}

pub fn Catalog.weight(self, loaded: [Text]) -> Kb {
  claim result == @exact_weight(loaded)

  @files(loaded).total()
}

// What the claims mean by a weight. Each file in the catalog counts once if it's wanted, and
// otherwise not at all.
pub spec fn Catalog.exact_weight(self, loaded: [Text]) -> Kb {
  @scripts.sum(script => if loaded.has(script.id) { Kb(script.size) } else { Kb.units(0) })
    + @helpers.sum(helper => if @is_wanted(loaded, helper) { Kb(helper.size) } else { Kb.units(0) })
}

pub proof fn order_weighs_nothing(catalog: Catalog, loaded: [Text], others: [Text]) {
  require every id: Text { loaded.has(id) == others.has(id) }
  claim catalog.exact_weight(loaded) == catalog.exact_weight(others)

  prove every helper in catalog.helpers {
    catalog.is_wanted(loaded, helper) == catalog.is_wanted(others, helper)
  }
}

// What the claims mean by a helper being needed. It's kept apart from `needs`, which they check.
pub spec fn Catalog.is_wanted(self, loaded: [Text], helper: Helper) -> Bool {
  any script in @scripts { loaded.has(script.id) and script.helper_ids.has(helper.id) }
}

// The files that the scripts in `more` load, and those in `fewer` don't. That's both what a request
// adds and what a withdrawal frees.
pub fn Catalog.difference(self, fewer: [Text], more: [Text]) -> Files {
  proved require every id in fewer { more.has(id) }
  claim @exact_weight(fewer) + result.exact_total() == @exact_weight(more)
  claim every script in @scripts {
    result.scripts.has(script) == (more.has(script.id) and not fewer.has(script.id))
  }

  claim every helper in @helpers {
    result.helpers.has(helper) == (@is_wanted(more, helper) and not @is_wanted(fewer, helper))
  }

  scripts = @scripts.filter(it => more.has(it.id) and not fewer.has(it.id))
  helpers = @helpers.filter(it => @needs(more, it) and not @needs(fewer, it))

  proof sum_splits(@scripts, it => Kb(it.size), it => fewer.has(it.id), it => more.has(it.id))
  proof sum_splits(
    @helpers,
    it => Kb(it.size),
    it => @is_wanted(fewer, it),
    it => @is_wanted(more, it),
  )
  prove helpers == @helpers.filter(it => @is_wanted(more, it) and not @is_wanted(fewer, it))
  Files { scripts, helpers }
}

// A choice of items weighs as much as a part of it and the rest of it together.
proof fn sum_splits<T: Exact + Copy + Owned>(
  items: [T],
  size: fn(T) -> Kb,
  in_part: fn(T) -> Bool,
  in_whole: fn(T) -> Bool,
) {
  require every item in items {
    if in_part(item) { in_whole(item) }
  }

  claim items.sum(it => if in_part(it) { size(it) } else { Kb.units(0) })
      + items.filter(it => in_whole(it) and not in_part(it)).sum(size)
    == items.sum(it => if in_whole(it) { size(it) } else { Kb.units(0) })

  if items.size > 0 { sum_splits(items[..items.size - 1], size, in_part, in_whole) }
}
