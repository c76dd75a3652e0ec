// A request's offers and its trade, on its own screen. Article starts at 147.5 kB of 150.
import test_tabs { BrowserTab, css }
import server/scenarios { becomes_true, wait }
import ../main { play }
import ../newsroom { crowded_article }
import ../offers
import ../people { invited }
import ./reading { bill }

with scenarios, test_tabs

fn offered(tab: BrowserTab) -> List<Text> { tab.texts(css(".offers li")) }

fn trade(tab: BrowserTab) -> Text { tab.texts(css(".trade")).join("") }

test "everyone sees a request's offers and its trade, and an engineer approves it" {
  play(() => {
    (desk, video) = crowded_article()
    _ = desk.offer(desk.ada, "Ads", video)
    (reader, tab) = (desk.bo.open_tab("/requests/{video}"), desk.eve.open_tab("/requests/{video}"))
    expect offered(reader) == ["Ads Advertising Comes off"]
      and reader.count(css(".offers input")) == 0
    expect bill(reader).has("Really adds | 50 kB")
    expect trade(reader) == "As a trade: Frees 10 kB Fits, 12.5 kB to spare"
    tab.click("Approve")
    expect tab.is_visible("Article now has 12.5 kB left")
  })
}

test "an engineer starts from the proposal, and can choose another offer but not both" {
  play(() => {
    (desk, _) = crowded_article()
    map = desk.ask(desk.cy, "Map", "Article")
    _ = desk.offer(desk.bo, "Comments", map)
    _ = desk.offer(desk.ada, "Ads", map)
    tab = desk.eve.open_tab("/requests/{map}")
    expect offered(tab) == ["Comments Audience Comes off", "Ads Advertising Stays on"]
    expect trade(tab) == "As a trade: Frees 5 kB Fits, 7.5 kB to spare"

    tab.click("Use the offer of Ads")
    expect tab.is_disabled("Approve") and tab.has_text(css(".decision"), "Ads isn't needed")
    tab.click("Use the desk's proposal")
    tab.click("Use the offer of Comments")
    expect trade(tab) == "With nothing taken off: Adds 20 kB 17.5 kB over"
      and tab.is_disabled("Approve")
    tab.click("Use the offer of Ads")
    expect trade(tab) == "As a trade: Frees 52.5 kB Fits, 55 kB to spare"
    tab.click("Approve")
    expect desk.loaded("Article") == ["Comments", "Poll", "Map"]
  })
}

test "offers that aren't enough show the shortfall, and the team's own can't be left out" {
  play(() => {
    (desk, video) = crowded_article()
    _ = desk.offer(desk.cy, "Poll", video)
    _ = desk.offer(desk.bo, "Comments", video)
    tab = desk.eve.open_tab("/requests/{video}")
    expect trade(tab) == "As a trade: Adds 15 kB 12.5 kB over" and tab.is_disabled("Approve")
    _ = desk.offer(desk.ada, "Ads", video)
    tab.reload()
    expect offered(tab) == [
      "Poll Editorial Comes off, as a replacement",
      "Comments Audience Stays on",
      "Ads Advertising Comes off",
    ]
    expect tab.is_checked("Use the offer of Poll") and tab.is_disabled("Use the offer of Poll")
    tab.click("Approve")
    expect desk.weight("Article") == 127.5
  })
}

test "an approval that's overtaken by a taking back saves nothing" {
  play(() => {
    (desk, video) = crowded_article()
    (offer, al) = (desk.offer(desk.ada, "Ads", video), invited("al", :advertising).0)
    tab = desk.eve.open_tab("/requests/{video}")
    tab.set_network(:late_request(2s))
    tab.click("Approve")
    al.send(Server.offers.take_back(video, offer))
    stop = "Its offers have changed. Look again before you approve it."
    expect becomes_true(10s, () => tab.is_visible(stop))
    expect desk.loaded("Article") == ["Ads", "Comments", "Poll"]
  })
}

test "Approve is stopped once if the net change has moved, even if the offers have too" {
  play(() => {
    (desk, video) = crowded_article()
    _ = desk.eve.send(desk.resizing_helper("React", 70.0, confirmed: [desk.over("Article", 27.5)]))
    _ = desk.offer(desk.ada, "Ads", video)
    tab = desk.eve.open_tab("/requests/{video}")
    expect trade(tab) == "As a trade: Frees 10 kB 17.5 kB over" and tab.is_disabled("Approve")
    _ = desk.offer(desk.bo, "Comments", video)
    if each(true, false) { tab.reload() }
    expect becomes_true(15s, () => trade(tab) == "As a trade: Frees 35 kB Fits, 7.5 kB to spare")

    _ = desk.eve.send(desk.resizing("Ads", 55.0))
    wait(each(0s, 15s))  // The screen may or may not have heard.
    tab.click("Approve")
    expect desk.weight("Article") == 172.5
    expect becomes_true(15s, () => trade(tab).contains("Frees 30 kB"))
    tab.click("Approve")
    expect desk.loaded("Article") == ["Poll", "Video"] and desk.weight("Article") == 142.5
  })
}

test "Approve is stopped once if another script would come off, for the same net change" {
  play(() => {
    (desk, _) = crowded_article()
    _ = desk.eve.send(desk.resizing("Poll", 25.0, confirmed: [desk.over("Article", 12.5)]))
    counter = desk.ask(desk.ada, "Counter", "Article")
    comments = desk.offer(desk.bo, "Comments", counter)
    _ = desk.offer(desk.cy, "Poll", counter)
    tab = desk.eve.open_tab("/requests/{counter}")
    desk.bo.send(Server.offers.take_back(counter, comments))
    expect becomes_true(15s, () => offered(tab) == ["Poll Editorial Comes off"])
    tab.click("Approve")
    expect desk.loaded("Article") == ["Ads", "Comments", "Poll"]
    tab.click("Approve")
    expect desk.loaded("Article") == ["Ads", "Comments", "Counter"]
  })
}
