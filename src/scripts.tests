import server/scenarios
import ./main { play }
import ./newsroom { newsroom }

with scenarios

test "an edit or a deletion from a screen that's behind doesn't undo a newer edit" {
  play(() => {
    desk = newsroom()
    (id, seen) = (desk.script("Poll").id, ScriptDetails(desk.script("Poll")))
    _ = desk.eve.send(Server.scripts.update(id, Edit.of(seen, ScriptDetails {
      ..seen,
      size: 11.0,
    })))

    late = Edit.of(seen, ScriptDetails { ..seen, size: 9.0 })
    expect desk.eve.send(Server.scripts.update(id, late)) fails e and e.code == "changed_elsewhere"
    expect desk.eve.send(Server.scripts.delete(id, Seen.of(seen))) fails e
      and e.code == "changed_elsewhere"
    expect desk.script("Poll").size == 11.0
  })
}

test "a helper that's listed twice for a script is kept once" {
  play(() => {
    desk = newsroom()
    react = desk.helper("React").id
    _ = desk.eve.send(Server.scripts.add(ScriptDetails {
      name: "Quiz",
      size: 1.0,
      helper_ids: [react, react],
    }))

    expect desk.script("Quiz").helper_ids == [react]
  })
}
