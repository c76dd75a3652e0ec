import server/scenarios
import ./main { play }
import ./newsroom { newsroom }

with scenarios

test "a screen that's behind doesn't undo an edit to a page" {
  play(() => {
    desk = newsroom()
    (id, seen) = (desk.page("Article").id, PageDetails(desk.page("Article")))
    newer = PageDetails { name: "Story", description: "Any piece of news.", limit: 120.0 }
    _ = desk.eve.send(Server.pages.update(id, Edit.of(seen, newer)))

    late = Edit.of(seen, PageDetails { ..seen, limit: 200.0 })
    expect desk.eve.send(Server.pages.update(id, late)) fails e and e.code == "changed_elsewhere"
    expect desk.eve.send(Server.pages.delete(id, Seen.of(seen))) fails e
      and e.code == "changed_elsewhere"
    expect PageDetails(desk.page("Story")) == newer
  })
}
