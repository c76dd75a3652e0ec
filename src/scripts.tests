import server/scenarios
import ../share/forms { HelperDetails, PageDetails }
import ./main { play }
import ./newsroom { newsroom }
import ./pages
import ./helpers

with scenarios

test "a name that differs only by capitals or spaces is taken" {
  play(() => {
    desk = newsroom()
    expect desk.eve.send(Server.scripts.add(ScriptDetails { name: " POLL", size: 1.0 })) fails e
      and e.message == "There's already a script with that name."
    expect desk.eve.send(Server.helpers.add(HelperDetails { name: "react", size: 1.0 })) fails e
      and e.message == "There's already a helper with that name."
    expect desk.eve.send(Server.pages.add(PageDetails { name: "article ", limit: 1.0 })) fails e
      and e.message == "There's already a kind of page with that name."
  })
}

test "a helper can't be deleted while a script needs it, or be needed once it's deleted" {
  play(() => {
    desk = newsroom()
    react = desk.helper("React")
    expect desk.eve.send(Server.helpers.delete(react.id, Seen.of(HelperDetails(react)))) fails e
      and e.message == "React can't be deleted, since Comments needs it."

    spare = HelperDetails { name: "Spare", size: 1.0 }
    id = desk.eve.send(Server.helpers.add(spare))
    desk.eve.send(Server.helpers.delete(id, Seen.of(spare)))
    quiz = ScriptDetails { name: "Quiz", size: 1.0, helper_ids: [id] }
    expect desk.eve.send(Server.scripts.add(quiz)) fails e and e.message.contains("been deleted")
  })
}

test "an edit or a deletion from a screen that's behind doesn't undo a newer edit" {
  play(() => {
    desk = newsroom()
    (id, seen) = (desk.script("Poll").id, ScriptDetails(desk.script("Poll")))
    _ = desk.eve.send(Server.scripts.update(id, Edit.of(seen, ScriptDetails {
      ..seen,
      size: 11.0,
    })))

    late = Edit.of(seen, ScriptDetails { ..seen, size: 9.0 })
    expect desk.eve.send(Server.scripts.update(id, late)) fails e and e.code == "changed_elsewhere"
    expect desk.eve.send(Server.scripts.delete(id, Seen.of(seen))) fails e
      and e.code == "changed_elsewhere"
    expect desk.script("Poll").size == 11.0
  })
}
