// A request's offers and its trade, on its own screen. Article starts at 147.5 kB of 150.
import test_tabs { css }
import server/scenarios
import ../main { play }
import ../newsroom { approval, crowded_article }
import ./reading { bill, offered, trade_figures }

with scenarios, test_tabs

test "everyone sees a request's offers and its trade, and an engineer approves it" {
  play(() => {
    (desk, video) = crowded_article()
    _ = desk.offer(desk.ada, "Ads", video)
    (reader, tab) = (desk.bo.open_tab("/requests/{video}"), desk.eve.open_tab("/requests/{video}"))
    expect offered(reader) == ["Ads Advertising Comes off"]
      and reader.count(css(".offers input")) == 0
    expect bill(reader).has("Really adds | 50 kB")
    expect trade_figures(reader) == "As a trade: Frees 10 kB Fits, 12.5 kB to spare"
    tab.click("Approve")
    expect tab.is_visible("Article now has 12.5 kB left")
  })
}

test "an engineer starts from the proposal, and can choose another offer but not both" {
  play(() => {
    (desk, _) = crowded_article()
    map = desk.ask(desk.cy, "Map", "Article")
    _ = desk.offer(desk.bo, "Comments", map)
    _ = desk.offer(desk.ada, "Ads", map)
    tab = desk.eve.open_tab("/requests/{map}")
    expect offered(tab) == ["Comments Audience Comes off", "Ads Advertising Stays on"]
    expect trade_figures(tab) == "As a trade: Frees 5 kB Fits, 7.5 kB to spare"

    tab.click("Use the offer of Ads")
    expect tab.is_disabled("Approve") and tab.has_text(css(".decision"), "Ads isn't needed")
    tab.click("Use the desk's proposal")
    tab.click("Use the offer of Comments")
    expect trade_figures(tab) == "With nothing taken off: Adds 20 kB 17.5 kB over"
      and tab.is_disabled("Approve")
    tab.click("Use the offer of Ads")
    expect trade_figures(tab) == "As a trade: Frees 52.5 kB Fits, 55 kB to spare"
    tab.click("Approve")
    expect desk.loaded("Article") == ["Comments", "Poll", "Map"]
  })
}

test "offers that aren't enough show the shortfall, and the team's own can't be left out" {
  play(() => {
    (desk, video) = crowded_article()
    _ = desk.offer(desk.cy, "Poll", video)
    _ = desk.offer(desk.bo, "Comments", video)
    tab = desk.eve.open_tab("/requests/{video}")
    expect trade_figures(tab) == "As a trade: Adds 15 kB 12.5 kB over"
      and tab.is_disabled("Approve")
    _ = desk.offer(desk.ada, "Ads", video)
    tab.reload()
    expect offered(tab) == [
      "Poll Editorial Comes off, as a replacement",
      "Comments Audience Stays on",
      "Ads Advertising Comes off",
    ]
    expect tab.is_checked("Use the offer of Poll") and tab.is_disabled("Use the offer of Poll")
    tab.click("Approve")
    expect desk.weight("Article") == 127.5
  })
}

test "a trade is one line of history, and a withdrawal that links to what it made way for" {
  play(() => {
    (desk, video) = crowded_article()
    used: List<Text> = [desk.offer(desk.cy, "Poll", video), desk.offer(desk.ada, "Ads", video)]
    desk.eve.send(approval(video, -20.0, using: used))
    tab = desk.ada.open_tab("/")
    expect tab.texts(css(".outcomes a, .outcomes .badge")) == ["Ads on Article", "Withdrawn"]
    tab.click("Ads on Article")
    expect tab.texts(css(".thread .who")).last()
      == "eve took it off the page, to make way for Video"
    expect tab.is_visible("Ask again")
    tab.click("Video")
    expect tab.address() == "/requests/{video}"
    tab.click("Article")
    expect tab.texts(css(".history p, .history .figures"))[..3] == [
      "eve approved Video, and took off Poll and Ads",
      "147.5 kB → 127.5 kB",
      "eve approved Poll",
    ]
  })
}

test "a request stops being a trade once a withdrawal has made its offer unneeded" {
  play(() => {
    (desk, video) = crowded_article()
    _ = desk.place(desk.eve, "Counter", "Article")
    tab = desk.eve.open_tab("/requests/{video}")
    tab.click("Offer Counter")
    expect desk.eve.open_tab("/requests").texts(css(".stuck .cost, .stuck .alone"))
      == ["Trade Adds 47.5 kB 47.5 kB over", "Adds 50 kB alone"]

    tab.click("Take off Ads")
    tab.type("Reason, for Advertising", "It's slow.")
    tab.click("Take it off")
    expect offered(tab) == ["Counter Engineering Stays on"]
    expect desk.eve.open_tab("/requests").texts(css(".ready .cost, .ready .alone"))
      == ["Adds 62.5 kB Fits, 10 kB to spare"]

    tab.click("Approve")
    expect desk.loaded("Article") == ["Comments", "Poll", "Counter", "Video"]
    expect desk.weight("Article") == 140.0 and desk.offers() == []
  })
}
