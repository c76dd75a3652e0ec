import test_tabs { css }
import server/scenarios { wait }
import ../decisions
import ../main { play }
import ../newsroom { crowded_article, newsroom }
import ./reading { rows }

with scenarios, test_tabs

test "waiting requests are split by whether they fit, and each is priced without the others" {
  play(() => {
    desk = newsroom()
    tab = desk.eve.open_tab("/requests")
    expect tab.is_visible("Nothing is waiting for a decision.")
      and tab.is_visible("Nothing has been decided yet.")

    _ = desk.ask(desk.bo, "Comments", "Front page")
    _ = desk.ask(desk.bo, "Video", "Front page")
    _ = desk.ask(desk.cy, "Poll", "Front page")
    tab.reload()
    expect tab.texts(css(".ready .queue a")) == ["Comments on Front page", "Poll on Front page"]
    expect tab.texts(css(".ready .cost"))
      == ["Adds 65 kB Fits, 35 kB to spare", "Adds 50 kB Fits, 50 kB to spare"]
    expect tab.texts(css(".stuck .cost")) == ["Adds 102.5 kB 2.5 kB over"]
  })
}

test "a request that fits with its offers is ready, and is a trade if the proposal takes any off" {
  play(() => {
    (desk, video) = crowded_article()
    _ = desk.offer(desk.ada, "Ads", video)
    _ = desk.offer(desk.ada, "Ads", desk.ask(desk.cy, "Counter", "Article"))
    _ = desk.offer(desk.cy, "Poll", desk.ask(desk.cy, "Chart", "Article"))
    tab = desk.bo.open_tab("/requests")
    expect tab.texts(css(".ready .cost, .ready .alone")) == [
      "Trade Frees 10 kB Fits, 12.5 kB to spare",
      "Adds 50 kB alone",
      "Adds 2.5 kB Fits exactly",
    ]
    expect tab.texts(css(".stuck .cost")) == ["Trade Adds 20 kB 17.5 kB over"]
    expect desk.eve.open_tab("/").count(css(".queue .badge", text: "Trade")) == 2
  })
}

test "decided requests are newest first, and can be searched, filtered, sorted and paged" {
  play(() => {
    desk = newsroom()
    _ = desk.place(desk.cy, "Poll", "Article")
    _ = desk.place(desk.ada, "Ads", "Front page")
    desk.eve.send(Server.decisions.decline(desk.ask(desk.bo, "Video", "Article"), "Too heavy."))
    _ = desk.ask(desk.bo, "Counter", "Article")
    tab = desk.cy.open_tab("/requests")
    expect rows(tab, "Decided") == [
      "Video | Article | Audience | bo | Mar 1, 2027 | Declined",
      "Ads | Front page | Advertising | ada | Mar 1, 2027 | On the page",
      "Poll | Article | Editorial | cy | Mar 1, 2027 | On the page",
    ]

    tab.type("Search", "article")
    wait(1s)
    expect tab.texts(css(".row-link")) == ["Video", "Poll"]
    tab.visit("/requests?filter=status:approved,team:editorial,team:audience")
    expect tab.texts(css(".row-link")) == ["Poll"]
    tab.visit("/requests?sort=script")
    expect tab.texts(css(".row-link")) == ["Ads", "Poll", "Video"]
    tab.visit("/requests?page_size=2&page=2")
    expect tab.texts(css(".row-link")) == ["Poll"]
  })
}
