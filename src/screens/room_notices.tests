import test_tabs { BrowserTab, css }
import server/scenarios
import ../../share/forms { ScriptDetails }
import ../main { play }
import ../newsroom { Newsroom, full_article }
import ../scripts

with scenarios, test_tabs

// What each notice on the screen is about.
fn subjects(tab: BrowserTab) -> List<Text> { tab.texts(css(".alert a")) }

// Has Audience ask for scripts of 80 kB on Front page, where Ads is in their way. They're asked for
// in neither the catalog's order nor their names'. Returns the requests' titles, oldest first.
fn get_stuck(desk: Newsroom, count: Size) -> List<Text> {
  names = List.filled_by(count, n => "Map {n}")
  for name in names {
    _ = desk.eve.send(Server.scripts.add(ScriptDetails { name, size: 80.0 }))
  }

  for name in names.reversed() { _ = desk.ask(desk.bo, name, "Front page") }
  names.reversed().map(name => "{name} on Front page")
}

test "the first screen has three notices, and the rest on request" {
  play(() => {
    (desk, _) = full_article()
    stuck = get_stuck(desk, 5)
    tab = desk.ada.open_tab("/")
    expect subjects(tab) == stuck[..3]
    tab.click("Show 2 more")
    expect subjects(tab) == stuck

    _ = desk.eve.send(desk.resizing("Ads", 101.0, confirmed: [desk.over("Front page", 1.0)]))
    tab.reload()
    expect tab.texts(css(".alert"))[0] == "Front page is 1 kB over its limit."
    expect subjects(tab) == ["Front page", "Podcast on Front page", "Map 4 on Front page"]
    expect tab.is_visible("Show 4 more")
  })
}
