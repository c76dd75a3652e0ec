import server/scenarios
import ../share/forms { HelperDetails, PageDetails }
import ./main { play }
import ./newsroom { newsroom }
import ./pages
import ./helpers

with scenarios

test "a name that differs only by capitals or spaces is taken" {
  play(() => {
    desk = newsroom()
    expect desk.eve.send(Server.scripts.add(ScriptDetails { name: " POLL", size: 1.0 })) fails e
      and e.message == "There's already a script with that name."
    expect desk.eve.send(Server.helpers.add(HelperDetails { name: "react", size: 1.0 })) fails e
      and e.message == "There's already a helper with that name."
    expect desk.eve.send(Server.pages.add(PageDetails { name: "article ", limit: 1.0 })) fails e
      and e.message == "There's already a kind of page with that name."
  })
}

test "a helper can't be listed twice by doubling a space" {
  play(() => {
    eve = newsroom().eve
    _ = eve.send(Server.helpers.add(HelperDetails { name: "Video player", size: 80.0 }))
    expect eve.send(Server.helpers.add(HelperDetails { name: "Video  player", size: 80.0 })) fails e
      and e.message == "There's already a helper with that name."
  })
}

test "a helper can't be deleted while a script needs it, or be needed once it's deleted" {
  play(() => {
    desk = newsroom()
    react = desk.helper("React")
    expect desk.eve.send(Server.helpers.delete(react.id, Seen.of(HelperDetails(react)))) fails e
      and e.message == "React can't be deleted, since Comments needs it."

    spare = HelperDetails { name: "Spare", size: 1.0 }
    id = desk.eve.send(Server.helpers.add(spare))
    desk.eve.send(Server.helpers.delete(id, Seen.of(spare)))
    quiz = ScriptDetails { name: "Quiz", size: 1.0, helper_ids: [id] }
    expect desk.eve.send(Server.scripts.add(quiz)) fails e and e.message.contains("been deleted")
  })
}

test "an edit or a deletion from a screen that's behind doesn't undo a newer edit" {
  play(() => {
    desk = newsroom()
    (id, seen) = (desk.script("Poll").id, ScriptDetails(desk.script("Poll")))
    _ = desk.eve.send(Server.scripts.update(id, Edit.of(seen, ScriptDetails {
      ..seen,
      size: 11.0,
    })))

    late = Edit.of(seen, ScriptDetails { ..seen, size: 9.0 })
    expect desk.eve.send(Server.scripts.update(id, late)) fails e and e.code == "changed_elsewhere"
    expect desk.eve.send(Server.scripts.delete(id, Seen.of(seen))) fails e
      and e.code == "changed_elsewhere"
    expect desk.script("Poll").size == 11.0
  })
}

test "nothing can be renamed to another's name, but it can change its own capitals" {
  (page_name, script_name, helper_name, is_free): (Text, Text, Text, Bool) =
    each(("FRONT PAGE", "ADS", "CONSENT", false), ("ARTICLE", "POLL", "REACT", true))
  play(() => {
    desk = newsroom()
    (page, script, react) = (desk.page("Article"), desk.script("Poll"), desk.helper("React"))
    page_edit = Edit.of(PageDetails(page), PageDetails { ..PageDetails(page), name: page_name })
    script_edit =
      Edit.of(ScriptDetails(script), ScriptDetails { ..ScriptDetails(script), name: script_name })
    helper_edit =
      Edit.of(HelperDetails(react), HelperDetails { name: helper_name, size: react.size })
    for reply in [
      desk.eve.post_call(Server.pages.update(page.id, page_edit)),
      desk.eve.post_call(Server.scripts.update(script.id, script_edit)),
      desk.eve.post_call(Server.helpers.update(react.id, helper_edit)),
    ] {
      expect if is_free { reply.status() == 200 } else { reply.contains("There's already a") }
    }
  })
}

test "a screen that's behind doesn't undo an edit to a page" {
  play(() => {
    desk = newsroom()
    (id, seen) = (desk.page("Article").id, PageDetails(desk.page("Article")))
    newer = PageDetails { name: "Story", description: "Any piece of news.", limit: 120.0 }
    _ = desk.eve.send(Server.pages.update(id, Edit.of(seen, newer)))

    late = Edit.of(seen, PageDetails { ..seen, limit: 200.0 })
    expect desk.eve.send(Server.pages.update(id, late)) fails e and e.code == "changed_elsewhere"
    expect desk.eve.send(Server.pages.delete(id, Seen.of(seen))) fails e
      and e.code == "changed_elsewhere"
    expect PageDetails(desk.page("Story")) == newer
  })
}

test "a screen that's behind doesn't undo an edit to a helper" {
  play(() => {
    desk = newsroom()
    seen = HelperDetails { name: "Spare", size: 1.0 }
    id = desk.eve.send(Server.helpers.add(seen))
    _ = desk.eve.send(Server.helpers.update(id, Edit.of(seen, HelperDetails { ..seen, size: 2.0 })))

    late = Edit.of(seen, HelperDetails { ..seen, size: 3.0 })
    expect desk.eve.send(Server.helpers.update(id, late)) fails e and e.code == "changed_elsewhere"
    expect desk.eve.send(Server.helpers.delete(id, Seen.of(seen))) fails e
      and e.code == "changed_elsewhere"
    expect desk.helper("Spare").size == 2.0
  })
}

test "a helper that's listed twice for a script is kept once" {
  play(() => {
    desk = newsroom()
    react = desk.helper("React").id
    _ = desk.eve.send(Server.scripts.add(ScriptDetails {
      name: "Quiz",
      size: 1.0,
      helper_ids: [react, react],
    }))

    expect desk.script("Quiz").helper_ids == [react]
  })
}
