import test_tabs { BrowserTab, css }
import server/scenarios { becomes_true }
import ../../share/forms { PageDetails, ScriptDetails }
import ../../share/sizes { Kb }
import ../main { play }
import ../newsroom { Newsroom, podcast_paper }
import ../pages
import ../scripts

with scenarios, test_tabs

// What each notice on the screen is about.
fn subjects(tab: BrowserTab) -> List<Text> { tab.texts(css(".alert a")) }

// Has Audience ask for scripts of 80 kB on Front page, where Ads is in their way. They're asked for
// in neither the catalog's order nor their names'. Returns the requests' titles, oldest first.
fn get_stuck(desk: Newsroom, count: Size) -> List<Text> {
  names = List.filled_by(count, n => "Map {n}")
  for name in names {
    _ = desk.eve.send(Server.scripts.add(ScriptDetails { name, size: 80.0 }))
  }

  for name in names.reversed() { _ = desk.ask(desk.bo, name, "Front page") }
  names.reversed().map(name => "{name} on Front page")
}

test "the first screen has three notices, and the rest on request" {
  play(() => {
    (desk, _) = podcast_paper()
    stuck = get_stuck(desk, 5)
    tab = desk.ada.open_tab("/")
    expect subjects(tab) == stuck[..3]
    tab.click("Show 2 more")
    expect subjects(tab) == stuck

    _ = desk.eve.send(desk.resizing("Ads", 101.0, confirmed: [desk.over("Front page", 1.0)]))
    expect becomes_true(15s, () => subjects(tab).size == 7)
    tab.click("Show fewer")
    expect tab.texts(css(".alert"))[0] == "Front page is 1 kB over its limit."
    expect subjects(tab) == ["Front page", "Podcast on Front page", "Map 4 on Front page"]
    expect tab.is_visible("Show 4 more")
  })
}

// Adds pages that Ads then outgrows, each later one by more. Returns their names, in card order.
fn go_over(desk: Newsroom, count: Size) -> List<Text> {
  names = List.filled_by(count, n => "Section {9 - n}")
  for n, name in names {
    _ = desk.eve.send(Server.pages.add(PageDetails { name, limit: Kb.units(390 - 10 * n) }))
    _ = desk.place(desk.ada, "Ads", name)
  }

  confirmed = List.filled_by(count, n => desk.over(names[n], Kb.units(10 + 10 * n)))
  _ = desk.eve.send(desk.resizing("Ads", 40.0, confirmed: confirmed))
  names
}

test "however many there are of each kind, the first three notices are shown, and none is lost" {
  (pages_over, requests_stuck): (Size, Size) = (each(0, 1, 3, 4), each(0, 2, 3, 4))
  play(() => {
    (desk, _) = podcast_paper()
    stuck = get_stuck(desk, requests_stuck)
    notices = go_over(desk, pages_over) + stuck
    tab = desk.ada.open_tab("/")
    expect subjects(tab) == notices[..min(notices.size, 3)]
    if notices.size > 3 {
      tab.click("Show {notices.size - 3} more")
      expect subjects(tab) == notices
    }

    expect tab.count(css("button"), showing: " more") == 0
  })
}
