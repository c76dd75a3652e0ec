import calls { Edit, Seen }
import test_tabs { css }
import time
import server/scenarios { becomes_true, wait }
import ../../share/forms { ScriptDetails }
import ../account { signed_in }
import ../main { play }
import ../newsroom { crowded_article, newsroom }
import ../requests
import ../scripts
import ./reading { bar, bill, width }

with scenarios, test_tabs

test "a request is charged only for the helpers that are new, and an engineer approves it" {
  play(() => {
    desk = newsroom()
    _ = desk.place(desk.cy, "Poll", "Article")
    tab = desk.eve.open_tab("/requests/{desk.ask(desk.bo, "Video", "Article")}")
    expect bill(tab) == [
      "Video The script itself | 50 kB",
      "React Its 40 kB is already loaded, for Poll | 0 kB",
      "Consent A helper that's new to this page | 12.5 kB",
      "Really adds | 62.5 kB",
      "Room on Article | 100 kB",
    ]
    expect tab.texts(css(".verdict")) == ["Fits, 37.5 kB to spare"]
    expect not tab.is_visible("Cancel request")

    tab.click("Approve")
    expect tab.is_visible("Article now has 37.5 kB left")
    expect tab.has_text(
      css(".decision"),
      "would free 62.5 kB. Takes Consent with it. Others still need React.",
    )
  })
}

test "a request that doesn't fit runs past the limit, and can be declined but not approved" {
  play(() => {
    desk = newsroom()
    _ = desk.place(desk.ada, "Ads", "Front page")
    _ = desk.place(desk.ada, "Counter", "Front page")
    tab = desk.eve.open_tab("/requests/{desk.ask(desk.cy, "Poll", "Front page")}")
    expect tab.texts(css(".card .verdict")) == ["25 kB over"] and tab.is_disabled("Approve")
    expect bar(tab) == ["advertising 60%", "advertising 2.5%", "shared 12.5%", "requested 25%"]
    expect width(tab, css(".allowance")) == "80%" and width(tab, css(".overrun")) == "20%"

    tab.click("Decline")
    tab.type("Reason, for Editorial", "Try the article page.")
    tab.click("Decline it")
    expect tab.texts(css(".request-status")) == ["Declined"] and tab.is_visible("Ask again")
    expect tab.texts(css(".thread .who")) == ["cy made this request", "eve declined it"]
    expect tab.texts(css(".thread .words")) == ["We need it.", "Try the article page."]
  })
}

test "anyone can comment on a request, and only its team is offered Cancel" {
  play(() => {
    desk = newsroom()
    address = "/requests/{desk.ask(desk.cy, "Poll", "Article")}"
    (own, other) = (desk.cy.open_tab(address), desk.ada.open_tab(address))
    expect not other.is_visible(each("Approve", "Decline", "Cancel request"))
    other.type("Your comment", "Is this for the election?")
    other.click("Comment")
    expect becomes_true(15s, () => own.is_visible("Is this for the election?"))

    own.click("Cancel request")
    own.click("Cancel it")
    expect own.texts(css(".thread .who"))
      == ["cy made this request", "ada commented", "cy canceled it"]
  })
}

test "of two engineers who both see room, the second is told that it has gone" {
  play(() => {
    desk = newsroom()
    first = desk.eve.open_tab("/requests/{desk.ask(desk.ada, "Ads", "Front page")}")
    second = signed_in("admin").open_tab("/requests/{desk.ask(desk.cy, "Poll", "Front page")}")

    // The second clicks first, on a slow connection, and is overtaken.
    second.set_network(:late_request(2s))
    second.click("Approve")
    first.click("Approve")
    refusal = "It doesn't fit now: Front page would be 22.5 kB over its limit."
    expect becomes_true(10s, () => second.is_visible(refusal))
    expect desk.weight("Front page") == 72.5
  })
}

test "an approval is made once, whatever the network does" {
  play(() => {
    desk = newsroom()
    tab = desk.eve.open_tab("/requests/{desk.ask(desk.cy, "Poll", "Article")}")
    tab.set_network(each(:lost_request(1), :lost_reply(1), :repeat(5s)))
    tab.click("Approve")
    wait(45s)
    expect tab.texts(css(".thread .who")) == ["cy made this request", "eve approved it"]
    expect not tab.screen().contains("already been")
  })
}

test "a request says when its date has gone by, and can still be approved" {
  play(() => {
    desk = newsroom()
    (poll, article) = (desk.script("Poll").id, desk.page("Article").id)
    ids = desk.cy.send(
      Server.requests.make(poll, [article], "Soon.", time.Date.parse("2027-03-01"))
    )
    tab = desk.eve.open_tab("/requests/{ids[0]}")
    expect tab.texts(css(".needed-by"))[0].starts_with("Needed by Mar")
    wait(24h)
    expect tab.texts(css(".needed-by"))[0].starts_with("Was needed by Mar")
    tab.click("Approve")
    expect desk.weight("Article") == 50.0
  })
}

test "a request that fills a page exactly can be approved, under the names of today" {
  play(() => {
    desk = newsroom()
    for script in ["Counter", "Comments"] { _ = desk.place(desk.bo, script, "Article") }
    _ = desk.eve.send(desk.setting_limit("Article", 77.5))
    (id, poll) = (desk.ask(desk.cy, "Poll", "Article"), desk.script("Poll"))
    renaming = Edit.of(ScriptDetails(poll), ScriptDetails { ..ScriptDetails(poll), name: "Survey" })
    _ = desk.eve.send(Server.scripts.update(poll.id, renaming))

    tab = desk.eve.open_tab("/requests/{id}")
    expect tab.texts(css("h1")) == ["Survey on Article"]
      and tab.texts(css(".verdict")) == ["Fits exactly"]
    expect bill(tab)[1] == "React Its 40 kB is already loaded, for Comments | 0 kB"
    tab.click("Approve")
    expect tab.is_visible("Article now has 0 kB left")
    expect tab.texts(css(".thread small"))
      == ["Editorial · cy@example.com · now", "Engineering · eve@example.com · now"]
  })
}

test "an old request has its script's name of today, and the first one once that's deleted" {
  play(() => {
    (desk, id) = crowded_article()
    desk.cy.send(Server.requests.cancel(id))
    video = desk.script("Video")
    film = ScriptDetails { ..ScriptDetails(video), name: "Film" }
    _ = desk.eve.send(Server.scripts.update(video.id, Edit.of(ScriptDetails(video), film)))
    tab = desk.cy.open_tab("/requests/{id}")
    expect tab.texts(css("h1")) == ["Film on Article"] and tab.is_visible("Ask again")

    desk.eve.send(Server.scripts.delete(video.id, Seen.of(film)))
    tab.reload()
    expect tab.texts(css("h1")) == ["Video on Article"] and not tab.is_visible("Ask again")
    expect tab.is_visible("Its script or its page has since been deleted.")
    expect tab.texts(css(".thread .who")) == ["cy made this request", "cy canceled it"]
  })
}

test "an engineer approves Engineering's own request, and withdraws it with no reason" {
  play(() => {
    (desk, _) = crowded_article()
    tab = desk.eve.open_tab("/requests/{desk.ask(desk.eve, "Counter", "Article")}")
    tab.click("Approve")
    expect desk.weight("Article") == 150.0
    tab.click("Withdraw Counter")
    expect tab.is_visible("Reason (optional)")
    tab.click("Take it off")
    expect desk.weight("Article") == 147.5
  })
}
