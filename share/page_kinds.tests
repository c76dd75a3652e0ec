import ./catalog { Helper, Script }
import ./sizes { FileSize }

// The player and the comments share React. Only the player needs the codec.
const sample = Catalog {
  scripts: [
    Script { id: "player", name: "Player", size: 30.0, helper_ids: ["react", "codec"] },
    Script { id: "comments", name: "Comments", size: 20.5, helper_ids: ["react"] },
    Script { id: "counter", name: "Counter", size: 1.2 },
  ],
  helpers: [
    Helper { id: "react", name: "React", size: 45.0 },
    Helper { id: "codec", name: "Codec", size: 8.0 },
  ],
}

fn page_with(script_ids: [Text], limit: Limit = 100.0) -> PageKind {
  placements = script_ids.map(id => Placement { script_id: id, sponsor: :audience, request_id: id })
  PageKind { id: "page", name: "Page", limit, placements }
}

test "a helper counts once" {
  expect page_with([]).weight(sample) == 0.0
  expect page_with(["player"]).weight(sample) == 83.0
  expect page_with(["player", "comments"]).weight(sample) == 103.5
}

test "a request adds only what the page doesn't load" {
  expect page_with([]).quote(sample, "comments").added.total() == 65.5
  expect page_with(["player"]).quote(sample, "comments").added.total() == 20.5
  expect page_with(["comments"]).quote(sample, "player").added.total() == 38.0
  expect page_with(["player"]).quote(sample, "player").added.total() == 0.0
}

test "a script that fills the page exactly fits" {
  expect page_with(["player"], limit: 103.5).quote(sample, "comments").fits()
  expect not page_with(["player"], limit: 103.4).quote(sample, "comments").fits()
}

test "a shared helper is freed only with the last script that needs it" {
  page = page_with(["player", "comments", "counter"])
  expect page.freed_by(sample, ["player"]).total() == 38.0
  expect page.freed_by(sample, ["comments"]).total() == 20.5
  expect page.freed_by(sample, ["player", "comments"]).total() == 103.5
}

test "room that's freed doesn't help a request that would bring the same helper back" {
  page = page_with(["comments"], limit: 70.0)
  expect page.freed_by(sample, ["comments"]).total() == 65.5
  expect page.quote(sample, "player").room_after == -33.5
  expect page.without(["comments"]).quote(sample, "player").room_after == -13.0
}

// ## Against a plain model
// There are so few helpers that scripts often share one, or list one twice.

type Library = a | b | c
data Drawn { size: FileSize, needs: List<Library>, is_loaded: Bool, is_withdrawn: Bool }

table library_size(library: Library) -> FileSize {
  :a => 0.7
  :b => 11.0
  :c => 230.0
}

// Loads the scripts one at a time, as a browser with a cache would.
fn downloaded(scripts: [Drawn]) -> Kb {
  var total: Kb = 0.0, cache = List<Library>()
  for script in scripts {
    total += script.size
    for library in script.needs {
      if cache.has(library) { continue }
      cache.push(library)
      total += library_size(library)
    }
  }

  total
}

test "every figure agrees with what a browser would download" (drawn: List<Drawn>) {
  var scripts = List<Script>(), loaded = List<Text>(), withdrawn = List<Text>()
  for i, it in drawn {
    scripts.push(Script {
      id: "{i}",
      name: "S",
      size: it.size,
      helper_ids: it.needs.map(n => Text(n.name)),
    })

    if it.is_loaded { loaded.push("{i}") }
    if it.is_withdrawn { withdrawn.push("{i}") }
  }

  helpers = Library.all.map(it => Helper { id: it.name, name: "H", size: library_size(it) })
  (catalog, page) = (Catalog { scripts, helpers }, page_with(loaded))
  on_page = drawn.filter(it => it.is_loaded)
  weight = downloaded(on_page)
  expect page.weight(catalog) == weight
  expect page.freed_by(catalog, withdrawn).total()
    == weight - downloaded(on_page.filter(it => not it.is_withdrawn))

  for i, it in drawn {
    if it.is_loaded { continue }
    expect page.quote(catalog, "{i}").added.total() == downloaded(on_page + [it]) - weight
  }
}
