// An edit that changes what pages weigh: what its form shows, and the question that it may ask.
import test_tabs { BrowserTab, css }
import server/scenarios { wait }
import ../account { signed_in }
import ../main { play }
import ../newsroom { Newsroom, approval, crowded_article, newsroom, podcast_paper }

with scenarios, test_tabs

// Has Eve type a new size for Player, and press Save.
fn save_player(desk: Newsroom, size: Str) -> BrowserTab {
  tab = desk.eve.open_tab("/catalog?tab=helpers")
  tab.click("Edit Player")
  tab.type("Size", size)
  tab.click("Save")
  tab
}

fn question(tab: BrowserTab) -> Text { tab.texts(css("dialog.confirm p")).join("") }

test "an edit shows what it would do to each page before it's saved" {
  play(() => {
    desk = newsroom()
    for page in ["Article", "Front page"] { _ = desk.place(desk.ada, "Ads", page) }
    tab = desk.eve.open_tab("/catalog")
    tab.click("Edit Ads")
    tab.type("Own size", "90")
    expect tab.texts(css(".impact div"))
      == ["Article: 72.5 kB → 102.5 kB", "Front page: 72.5 kB → 102.5 kB"]
    expect tab.texts(css(".impact .badge")) == ["2.5 kB over"]
    tab.click("Save")
    expect tab.has_text(css("dialog.confirm"), "That would put Front page 2.5 kB over its limit.")
    tab.click("Go back")
    expect tab.value("Own size") == "90" and desk.weight("Front page") == 72.5
    tab.click("Cancel")

    tab.click("Helpers")
    tab.click("Edit Consent")
    tab.type("Size", "10")
    expect tab.texts(css(".impact div"))[0] == "Article: 72.5 kB → 70 kB"
    tab.click("Save")
    expect desk.weight("Article") == 70.0
  })
}

test "a helper that outgrows one page is charged at its real size on another" {
  play(() => {
    (desk, podcast) = podcast_paper()
    tab = save_player(desk, "70")
    expect question(tab) == "That would put Article 30 kB over its limit."
    expect desk.helper("Player").size == 40.0
    tab.click("Save anyway")
    expect not tab.is_visible("Save")
    tab.visit("/requests/{podcast}")
    expect tab.texts(css(".bill .total dd")) == ["80 kB"]
    expect tab.texts(css(".card .verdict")) == ["10 kB over"] and tab.is_disabled("Approve")
  })
}

test "an edit asks only about the pages that it puts over, and is in each history by its new name" {
  play(() => {
    (desk, _) = crowded_article()
    _ = desk.place(desk.bo, "Poll", "Front page")
    tab = desk.eve.open_tab("/catalog?tab=helpers")
    tab.click("Edit React")
    tab.type("Name", "React 19")
    tab.type("Size", "45")
    expect tab.texts(css(".impact li"))
      == ["Article: 147.5 kB → 152.5 kB 2.5 kB over", "Front page: 50 kB → 55 kB"]
    tab.click("Save")
    expect question(tab) == "That would put Article 2.5 kB over its limit."
    tab.click("Save anyway")
    for (page, weights) in [("Article", "147.5 kB → 152.5 kB"), ("Front page", "50 kB → 55 kB")] {
      tab.visit("/pages/{desk.page(page).id}")
      expect tab.texts(css(".history p, .history .figures"))[..2]
        == ["eve edited React 19", weights]
    }
  })
}

test "a confirmation is stopped again if another page has come to be affected" {
  play(() => {
    (desk, podcast) = podcast_paper()
    tab = save_player(desk, "70")
    signed_in("admin").send(approval(podcast, 50.0))
    wait(each(0s, 15s))  // The screen behind the question may or may not have heard.
    tab.click("Save anyway")
    expect question(tab)
      == "That would put Article 30 kB over its limit and Front page 10 kB over its limit."
    expect desk.weight("Front page") == 80.0
    tab.click("Save anyway")
    expect (desk.weight("Article"), desk.weight("Front page")) == (130.0, 110.0)
  })
}

test "a script's growth is confirmed once, whatever the network does" {
  play(() => {
    (desk, _) = podcast_paper()
    tab = desk.eve.open_tab("/catalog")
    tab.click("Edit Ads")
    tab.type("Own size", "101")
    tab.click("Save")
    tab.set_network(each(:ok, :lost_request(1), :lost_reply(1), :repeat(5s)))
    tab.click("Save anyway")
    wait(45s)
    expect desk.weight("Front page") == 101.0 and tab.count(css("dialog")) == 0
  })
}

test "a confirmation doesn't undo an edit that was saved while it was being asked for" {
  play(() => {
    (desk, _) = podcast_paper()
    tab = save_player(desk, "70")
    _ = signed_in("admin").send(desk.resizing_helper("Player", 35.0))
    wait(each(0s, 15s))
    tab.click("Save anyway")
    expect desk.helper("Player").size == 35.0 and tab.value("Size") == "70"
  })
}

test "any other refusal of an edit is shown in its form, and asks nothing" {
  play(() => {
    tab = podcast_paper().0.eve.open_tab("/catalog")
    tab.click("Edit Video")
    tab.type("Name", "Ads")
    tab.type("Own size", "90")
    tab.click("Save")
    expect tab.texts(css("form .field-error")) == ["There's already a script with that name."]
    expect not tab.is_visible("Save anyway")
  })
}
