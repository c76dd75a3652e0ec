import server/scenarios
import ../share/forms { ScriptDetails }
import ./main { play }
import ./newsroom { newsroom }
import ./scripts

with scenarios

test "a helper can't be deleted while a script needs it, or be needed once it's deleted" {
  play(() => {
    desk = newsroom()
    react = desk.helper("React")
    expect desk.eve.send(Server.helpers.delete(react.id, Seen.of(HelperDetails(react)))) fails e
      and e.message == "React can't be deleted, since Comments needs it."

    spare = HelperDetails { name: "Spare", size: 1.0 }
    id = desk.eve.send(Server.helpers.add(spare))
    desk.eve.send(Server.helpers.delete(id, Seen.of(spare)))
    quiz = ScriptDetails { name: "Quiz", size: 1.0, helper_ids: [id] }
    expect desk.eve.send(Server.scripts.add(quiz)) fails e and e.message.contains("been deleted")
  })
}

test "a screen that's behind doesn't undo an edit to a helper" {
  play(() => {
    desk = newsroom()
    seen = HelperDetails { name: "Spare", size: 1.0 }
    id = desk.eve.send(Server.helpers.add(seen))
    _ = desk.eve.send(Server.helpers.update(id, Edit.of(seen, HelperDetails { ..seen, size: 2.0 })))

    late = Edit.of(seen, HelperDetails { ..seen, size: 3.0 })
    expect desk.eve.send(Server.helpers.update(id, late)) fails e and e.code == "changed_elsewhere"
    expect desk.eve.send(Server.helpers.delete(id, Seen.of(seen))) fails e
      and e.code == "changed_elsewhere"
    expect desk.helper("Spare").size == 2.0
  })
}
