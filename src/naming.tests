import calls { Edit }
import server/saved_state
import server/scenarios
import server/scenarios { Reply, anonymous }
import ../share/catalog { Helper, Script }
import ../share/forms { HelperDetails, PageDetails, ScriptDetails }
import ../share/page_kinds { PageKind }
import ../share/roles { Role }
import ../share/website { Website }
import ./account
import ./helpers
import ./main { play }
import ./newsroom { Newsroom, newsroom }
import ./pages
import ./people
import ./scripts
import ./state { State }

// What a browser draws as one space, and what it doesn't draw at all.
table Gap   | text: Str {
  space     | " "
  doubled   | "  "
  no_break  | "\u{a0}"
  tab       | "\t"
  line      | "\r\n"
  with_mark | " \u{200b} "
  braille   | "\u{2800}"
}

table Unseen  | text: Str {
  nothing     | ""
  zero_width  | "\u{200b}"
  soft_hyphen | "\u{ad}"
  direction   | "\u{200e}"
  order_mark  | "\u{feff}"
}

table Word | start: Str | end: Str {
  video    | "vi"       | "deo"
  player   | "play"     | "er"
  cafe     | "cafe"     | "\u{301}"
}

// One word of a name as someone typed or pasted it, and the gap after it.
data Typed { word: Word, is_in_capitals: Bool, inside: Unseen, gap: Gap }

fn spell(name: [Typed]) -> Text {
  name
    .map(it => {
      word: Text = "{it.word.start}{it.inside.text}{it.word.end}"
      "{if it.is_in_capitals { unicode.upper(word) } else { word }}{it.gap.text}"
    })
    .join("")
}

type Words = List<Typed> where 1 <= it.size <= 3

fn is_free(name: Str, other: Text) -> Bool {
  var names = store.Table<Text, Text>()
  names.put("other", other)
  check_row_name(names, it => it, "new", name, "helper") catch _ { return false }
  true
}

test "a name is taken however its words are typed" (name: Words) {
  plain = name.map(it => unicode.nfc("{it.word.start}{it.word.end}")).join(" ")
  expect not is_free(spell(name), plain) and not is_free(plain, spell(name))
}

test "a name is free exactly when its words differ" (name: Words, other: Words) {
  expect is_free(spell(name), spell(other)) == (name.map(it => it.word) != other.map(it => it.word))
}

test "a name has to show something" {
  expect not is_free("{each(Unseen.all).text}{each(Gap.all).text}\u{200b}", "Video")
}

expect is_free("Videoplayer", "Video player")

// ## However a name is set

test "a name that differs only by capitals or spaces is taken" with scenarios {
  play(() => {
    desk = newsroom()
    expect desk.eve.send(Server.scripts.add(ScriptDetails { name: " POLL", size: 1.0 })) fails e
      and e.message == "There's already a script with that name."
    expect desk.eve.send(Server.helpers.add(HelperDetails { name: "react", size: 1.0 })) fails e
      and e.message == "There's already a helper with that name."
    expect desk.eve.send(Server.pages.add(PageDetails { name: "article ", limit: 1.0 })) fails e
      and e.message == "There's already a kind of page with that name."
  })
}

test "a helper can't be listed twice by doubling a space" with scenarios {
  play(() => {
    eve = newsroom().eve
    _ = eve.send(Server.helpers.add(HelperDetails { name: "Video player", size: 80.0 }))
    expect eve.send(Server.helpers.add(HelperDetails { name: "Video  player", size: 80.0 })) fails e
      and e.message == "There's already a helper with that name."
  })
}

test "nothing can be renamed to another's name, but it can change its own capitals" with scenarios {
  (page_name, script_name, helper_name, is_free): (Text, Text, Text, Bool) =
    each(("FRONT PAGE", "ADS", "CONSENT", false), ("ARTICLE", "POLL", "REACT", true))
  play(() => {
    desk = newsroom()
    (page, script, react) = (desk.page("Article"), desk.script("Poll"), desk.helper("React"))
    page_edit = Edit.of(PageDetails(page), PageDetails { ..PageDetails(page), name: page_name })
    script_edit =
      Edit.of(ScriptDetails(script), ScriptDetails { ..ScriptDetails(script), name: script_name })
    helper_edit =
      Edit.of(HelperDetails(react), HelperDetails { name: helper_name, size: react.size })
    for reply in [
      desk.eve.post_call(Server.pages.update(page.id, page_edit)),
      desk.eve.post_call(Server.scripts.update(script.id, script_edit)),
      desk.eve.post_call(Server.helpers.update(react.id, helper_edit)),
    ] {
      expect if is_free { reply.status() == 200 } else { reply.contains("There's already a") }
    }
  })
}

type Way =
  | rename
  | join
  | invite
  | add_helper
  | edit_helper
  | add_script
  | edit_script
  | add_page
  | edit_page

fn give(desk: Newsroom, way: Way, name: Text) -> Reply {
  (eve, email) = (desk.eve, "guest-{Random.below(1_000_000_000)}@example.com")
  Website { catalog, pages: kinds } = desk.website()
  match way {
    :rename =>
      eve.post_call(Server.account.rename(Edit.of(eve.send(Server.account.me()).name, name)))
    :join => anonymous().post_call(Server.account.join(name, email, "a-password", none))
    :invite => eve.post_call(Server.people.invite(name, email, :audience))
    :add_helper => eve.post_call(Server.helpers.add(HelperDetails { name, size: 1.0 }))
    :add_script => eve.post_call(Server.scripts.add(ScriptDetails { name, size: 1.0 }))
    :add_page => eve.post_call(Server.pages.add(PageDetails { name, limit: 1.0 }))
    :edit_helper => {
      (id, was) = (catalog.helpers[0].id, HelperDetails(catalog.helpers[0]))
      eve.post_call(Server.helpers.update(id, Edit.of(was, HelperDetails { ..was, name })))
    }
    :edit_script => {
      (id, was) = (catalog.scripts[0].id, ScriptDetails(catalog.scripts[0]))
      eve.post_call(Server.scripts.update(id, Edit.of(was, ScriptDetails { ..was, name })))
    }
    :edit_page => {
      (id, was) = (kinds[0].id, PageDetails(kinds[0]))
      eve.post_call(Server.pages.update(id, Edit.of(was, PageDetails { ..was, name })))
    }
  }
}

test "every way to set a name refuses one that turns text around or is blank, and says why"
    with scenarios {
  way = each(Way.all)
  play(() => {
    desk = newsroom()
    for control in "\u{202a}\u{202b}\u{202c}\u{202d}\u{202e}\u{2066}\u{2067}\u{2068}\u{2069}".chars {
      for name in ["{control}Ada", "A{control}da", "Ada{control}"] {
        expect give(desk, way, name).contains("changes the direction of text")
      }
    }

    for gap in Gap.all {
      expect give(desk, way, "\u{2800}{gap.text}\u{200b}").contains("Enter a name.")
    }

    // These have the controls' neighbors, a mark of direction, Braille and a Cyrillic letter.
    for name in [
      "A\u{2029}\u{202f}a",
      "B\u{2065}\u{206a}b",
      "עדה\u{200f}",
      "\u{2801}\u{2800}\u{2803}",
      "Re\u{430}ct",
    ] {
      expect give(desk, way, name).status() < 300
    }
  })
}

test "what an earlier release saved under such a name can be edited, and keep that name" {
  name: Text = each("\u{202e}tcaeR", "\u{2800}", "React\u{2800}")
  var db = State {}, tx = saved_state.fake_tx("eve", Moment.epoch(), Role.engineer.rank)
  for (id, given) in [("odd", name), ("plain", "React")] {
    db.helpers.put(id, Helper { id, name: given, size: 1.0 })
    db.scripts.put(id, Script { id, name: given, size: 1.0 })
    db.pages.put(id, PageKind { id, name: given, limit: 1.0 })
  }

  for (id, given) in [("odd", name), ("plain", "React")] {
    shared =
      Edit.of(HelperDetails { name: given, size: 1.0 }, HelperDetails { name: given, size: 2.0 })
    script =
      Edit.of(ScriptDetails { name: given, size: 1.0 }, ScriptDetails { name: given, size: 2.0 })
    page = Edit.of(PageDetails { name: given, limit: 1.0 }, PageDetails { name: given, limit: 2.0 })
    expect helpers.update(edit db, edit tx, id, shared).size == 2.0
    expect scripts.update(edit db, edit tx, id, script).size == 2.0
    expect pages.update(edit db, edit tx, id, page).limit == 2.0
  }
}
