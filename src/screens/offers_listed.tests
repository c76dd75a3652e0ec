// Offers and trades in the lists, the notices and the records. Article starts at 147.5 kB of 150.
import test_tabs { css }
import server/scenarios { TestClient, becomes_true }
import ../main { play }
import ../newsroom { approval, crowded_article }
import ./reading { rows }

with scenarios, test_tabs

fn notices(person: TestClient) -> List<Text> { person.open_tab("/").texts(css(".could-make-room")) }

test "a request that fits with its offers is ready, and is a trade if the proposal takes any off" {
  play(() => {
    (desk, video) = crowded_article()
    _ = desk.offer(desk.ada, "Ads", video)
    _ = desk.offer(desk.ada, "Ads", desk.ask(desk.cy, "Counter", "Article"))
    _ = desk.offer(desk.cy, "Poll", desk.ask(desk.cy, "Chart", "Article"))
    tab = desk.bo.open_tab("/requests")
    expect tab.texts(css(".ready .cost, .ready .alone")) == [
      "Trade Frees 10 kB Fits, 12.5 kB to spare",
      "Adds 50 kB alone",
      "Adds 2.5 kB Fits exactly",
    ]
    expect tab.texts(css(".stuck .cost")) == ["Trade Adds 20 kB 17.5 kB over"]
    expect desk.eve.open_tab("/").count(css(".queue .badge", text: "Trade")) == 2
  })
}

test "an offered script counts in full, and links to each request that it's offered to" {
  play(() => {
    (desk, video) = crowded_article()
    map = desk.ask(desk.cy, "Map", "Article")
    for id in [video, map] { _ = desk.offer(desk.ada, "Ads", id) }
    _ = desk.offer(desk.bo, "Comments", map)
    tab = desk.cy.open_tab("/pages/{desk.page("Article").id}")
    expect tab.texts(css(".stats dd"))[0] == "147.5 kB"
    expect rows(tab, "Scripts") == [
      "Ads Takes Consent with it. Offered to Video, Map | Advertising | 60 kB | 72.5 kB",
      "Comments Others still need React. Offered to Map | Audience | 25 kB | 25 kB",
      "Poll Others still need React. | Editorial | 10 kB | 10 kB | Withdraw",
    ]
    tab.click(css(".offered a", text: "Video"))
    expect tab.texts(css(".thread .who")) == ["cy made this request", "ada offered Ads"]
  })
}

test "a trade is one line of history, and a withdrawal that links to what it made way for" {
  play(() => {
    (desk, video) = crowded_article()
    used: List<Text> = [desk.offer(desk.cy, "Poll", video), desk.offer(desk.ada, "Ads", video)]
    desk.eve.send(approval(video, -20.0, using: used))
    tab = desk.ada.open_tab("/")
    expect tab.texts(css(".outcomes a, .outcomes .badge")) == ["Ads on Article", "Withdrawn"]
    tab.click("Ads on Article")
    expect tab.texts(css(".thread .who")).last()
      == "eve took it off the page, to make way for Video"
    expect tab.is_visible("Ask again")
    tab.click("Video")
    expect tab.address() == "/requests/{video}"
    tab.click("Article")
    expect tab.texts(css(".history p, .history .figures"))[..3] == [
      "eve approved Video, and took off Poll and Ads",
      "147.5 kB → 127.5 kB",
      "eve approved Poll",
    ]
  })
}

test "a team is asked to offer until the request fits with its offers" {
  play(() => {
    (desk, video) = crowded_article()
    _ = desk.offer(desk.cy, "Poll", video)
    _ = desk.offer(desk.bo, "Comments", video)
    tab = desk.ada.open_tab("/")
    expect tab.texts(css(".could-make-room")) == [
      "Editorial is waiting for room for Video on Article. It would fit if your team offered Ads.",
    ]
    expect notices(desk.bo) == []
    _ = desk.offer(desk.ada, "Ads", video)
    expect becomes_true(15s, () => tab.count(css(".could-make-room")) == 0)
  })
}

test "a script that isn't enough alone is suggested once it would be with the standing offers" {
  play(() => {
    (desk, _) = crowded_article()
    chart = desk.ask(desk.cy, "Chart", "Article")
    expect notices(desk.bo) == []
    _ = desk.offer(desk.cy, "Poll", chart)
    expect notices(desk.bo) == [
      "Editorial is waiting for room for Chart on Article. It would fit if your team offered Comments.",
    ]

    // Ads would be enough for both, but Chart no longer needs it.
    expect notices(desk.ada).size == 2
    _ = desk.offer(desk.bo, "Comments", chart)
    expect desk.ada.open_tab("/").texts(css(".could-make-room a")) == ["Video on Article"]
  })
}
