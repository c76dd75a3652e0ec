// What the first screen tells a team about pages that are short of room.
import test_tabs { BrowserTab, css }
import server/scenarios { TestClient, becomes_true }
import ../../share/forms { PageDetails, ScriptDetails }
import ../../share/sizes { Kb, Limit }
import ../main { play }
import ../newsroom { Newsroom, crowded_article, newsroom, podcast_paper }
import ../pages
import ../scripts

with scenarios, test_tabs

// ## Pages that are over

test "engineers and a page's sponsors are told that it's over, until it no longer is" {
  play(() => {
    (desk, _) = podcast_paper()
    desk.grow_player()
    counter = desk.ask(desk.bo, "Counter", "Article")
    (engineer, sponsor) = (desk.eve.open_tab("/"), desk.cy.open_tab("/"))
    for tab in [engineer, sponsor] {
      expect tab.texts(css(".over-limit")) == ["Article is 30 kB over its limit."]
    }

    for tab in [desk.ada.open_tab("/"), desk.bo.open_tab("/")] {
      expect tab.count(css(".over-limit")) == 0 and tab.texts(css(".room"))[0] == "30 kB over"
    }

    sponsor.click(css(".over-limit a"))
    sponsor.click("Withdraw Video")
    expect sponsor.has_text(css("dialog"), "That frees 130 kB.")
    sponsor.click("Take it off")
    expect becomes_true(15s, () => engineer.count(css(".over-limit")) == 0)
    engineer.visit("/requests/{counter}")
    engineer.click("Approve")
    expect desk.weight("Article") == 5.0
  })
}

// ## Requests that a team could let through

fn suggestions(person: TestClient) -> List<Text> {
  person.open_tab("/").texts(css(".could-make-room"))
}

test "a sponsor is told when offering one of their scripts would let a request fit" {
  play(() => {
    desk = newsroom()
    _ = desk.place(desk.ada, "Ads", "Article")
    _ = desk.place(desk.bo, "Comments", "Article")
    _ = desk.ask(desk.cy, "Video", "Article")
    _ = desk.ask(desk.cy, "Counter", "Article")
    expect desk.ada.open_tab("/").texts(css(".could-make-room")) == [
      "Editorial is waiting for room for Video on Article. It would fit if your team offered Ads.",
    ]

    // Comments would free 65 kB, but Video needs 40 of those back and is 37.5 over.
    expect desk.bo.open_tab("/").count(css(".could-make-room")) == 0
  })
}

// With Comments, Article would weigh 150 kB. It would be 140 without Poll, whose React is still
// needed, 77.5 without Ads and 147.5 without Counter.
test "a sponsor is told of each script that would make enough room, even exactly enough" {
  (limit, names): (Limit, Text) = each((140.0, "Poll or Ads"), (139.9, "Ads"))
  play(() => {
    desk = newsroom()
    for script in ["Poll", "Counter", "Ads"] { _ = desk.place(desk.ada, script, "Article") }
    _ = desk.eve.send(desk.setting_limit("Article", limit))
    _ = desk.ask(desk.bo, "Comments", "Article")
    expect desk.ada.open_tab("/").has_text(css(".could-make-room"), "your team offered {names}.")
  })
}

test "a team isn't asked to make room for itself" {
  play(() => {
    desk = newsroom()
    _ = desk.place(desk.ada, "Ads", "Front page")
    _ = desk.ask(desk.ada, "Poll", "Front page")
    expect suggestions(desk.ada) == []
  })
}

test "a team is asked to offer until the request fits with its offers" {
  play(() => {
    (desk, video) = crowded_article()
    _ = desk.offer(desk.cy, "Poll", video)
    _ = desk.offer(desk.bo, "Comments", video)
    tab = desk.ada.open_tab("/")
    expect tab.texts(css(".could-make-room")) == [
      "Editorial is waiting for room for Video on Article. It would fit if your team offered Ads.",
    ]
    expect suggestions(desk.bo) == []
    _ = desk.offer(desk.ada, "Ads", video)
    expect becomes_true(15s, () => tab.count(css(".could-make-room")) == 0)
  })
}

test "a script that isn't enough alone is suggested once it would be with the standing offers" {
  play(() => {
    (desk, _) = crowded_article()
    chart = desk.ask(desk.cy, "Chart", "Article")
    expect suggestions(desk.bo) == []
    _ = desk.offer(desk.cy, "Poll", chart)
    expect suggestions(desk.bo) == [
      "Editorial is waiting for room for Chart on Article. It would fit if your team offered Comments.",
    ]

    // Ads would be enough for both, but Chart no longer needs it.
    expect suggestions(desk.ada).size == 2
    _ = desk.offer(desk.bo, "Comments", chart)
    expect desk.ada.open_tab("/").texts(css(".could-make-room a")) == ["Video on Article"]
  })
}

// ## How many are shown

// What each notice on the screen is about.
fn subjects(tab: BrowserTab) -> List<Text> { tab.texts(css(".alert a")) }

// Has Audience ask for scripts of 80 kB on Front page, where Ads is in their way. They're asked for
// in neither the catalog's order nor their names'. Returns the requests' titles, oldest first.
fn get_stuck(desk: Newsroom, count: Size) -> List<Text> {
  names = List.filled_by(count, n => "Map {n}")
  for name in names {
    _ = desk.eve.send(Server.scripts.add(ScriptDetails { name, size: 80.0 }))
  }

  for name in names.reversed() { _ = desk.ask(desk.bo, name, "Front page") }
  names.reversed().map(name => "{name} on Front page")
}

test "the first screen has three notices, and the rest on request" {
  play(() => {
    (desk, _) = podcast_paper()
    stuck = get_stuck(desk, 5)
    tab = desk.ada.open_tab("/")
    expect subjects(tab) == stuck[..3]
    tab.click("Show 2 more")
    expect subjects(tab) == stuck

    _ = desk.eve.send(desk.resizing("Ads", 101.0, confirmed: [desk.over("Front page", 1.0)]))
    expect becomes_true(15s, () => subjects(tab).size == 7)
    tab.click("Show fewer")
    expect tab.texts(css(".alert"))[0] == "Front page is 1 kB over its limit."
    expect subjects(tab) == ["Front page", "Podcast on Front page", "Map 4 on Front page"]
    expect tab.is_visible("Show 4 more")
  })
}

// Adds pages that Ads then outgrows, each later one by more. Returns their names, in card order.
fn go_over(desk: Newsroom, count: Size) -> List<Text> {
  names = List.filled_by(count, n => "Section {9 - n}")
  for n, name in names {
    _ = desk.eve.send(Server.pages.add(PageDetails { name, limit: Kb.units(390 - 10 * n) }))
    _ = desk.place(desk.ada, "Ads", name)
  }

  confirmed = List.filled_by(count, n => desk.over(names[n], Kb.units(10 + 10 * n)))
  _ = desk.eve.send(desk.resizing("Ads", 40.0, confirmed: confirmed))
  names
}

test "however many there are of each kind, the first three notices are shown, and none is lost" {
  (pages_over, requests_stuck): (Size, Size) = (each(0, 1, 3, 4), each(0, 2, 3, 4))
  play(() => {
    (desk, _) = podcast_paper()
    stuck = get_stuck(desk, requests_stuck)
    notices = go_over(desk, pages_over) + stuck
    tab = desk.ada.open_tab("/")
    expect subjects(tab) == notices[..min(notices.size, 3)]
    if notices.size > 3 {
      tab.click("Show {notices.size - 3} more")
      expect subjects(tab) == notices
    }

    expect tab.count(css("button"), showing: " more") == 0
  })
}
