// A page that a vendor's growth has put over its limit, on each screen that shows it.
import test_tabs { BrowserTab, css }
import server/scenarios { wait }
import ../account { signed_in }
import ../main { play }
import ../newsroom { Newsroom, approval, full_article }

with scenarios, test_tabs

// Has Eve type a new size for Player, and press Save.
fn save_player(desk: Newsroom, size: Str) -> BrowserTab {
  tab = desk.eve.open_tab("/catalog?tab=helpers")
  tab.click("Edit Player")
  tab.type("Size", size)
  tab.click("Save")
  tab
}

fn question(tab: BrowserTab) -> Text { tab.texts(css("dialog.confirm p")).join("") }

test "a helper that outgrows one page is charged at its real size on another" {
  play(() => {
    (desk, podcast) = full_article()
    tab = save_player(desk, "70")
    expect question(tab) == "That would put Article 30 kB over its limit."
    expect desk.helper("Player").size == 40.0
    tab.click("Save anyway")
    expect not tab.is_visible("Save")
    tab.visit("/requests/{podcast}")
    expect tab.texts(css(".bill .total dd")) == ["80 kB"]
    expect tab.texts(css(".card .verdict")) == ["10 kB over"] and tab.is_disabled("Approve")
  })
}

test "a confirmation is stopped again if another page has come to be affected" {
  play(() => {
    (desk, podcast) = full_article()
    tab = save_player(desk, "70")
    signed_in("admin").send(approval(podcast, 50.0))
    wait(each(0s, 15s))  // The screen behind the question may or may not have heard.
    tab.click("Save anyway")
    expect question(tab)
      == "That would put Article 30 kB over its limit and Front page 10 kB over its limit."
    expect desk.weight("Front page") == 80.0
    tab.click("Save anyway")
    expect (desk.weight("Article"), desk.weight("Front page")) == (130.0, 110.0)
  })
}

test "a script's growth is confirmed once, whatever the network does" {
  play(() => {
    (desk, _) = full_article()
    tab = desk.eve.open_tab("/catalog")
    tab.click("Edit Ads")
    tab.type("Own size", "101")
    tab.click("Save")
    tab.set_network(each(:ok, :lost_request(1), :lost_reply(1), :repeat(5s)))
    tab.click("Save anyway")
    wait(45s)
    expect desk.weight("Front page") == 101.0 and tab.count(css("dialog")) == 0
  })
}

test "a confirmation doesn't undo an edit that was saved while it was being asked for" {
  play(() => {
    (desk, _) = full_article()
    tab = save_player(desk, "70")
    _ = signed_in("admin").send(desk.resizing_helper("Player", 35.0))
    wait(each(0s, 15s))
    tab.click("Save anyway")
    expect desk.helper("Player").size == 35.0 and tab.value("Size") == "70"
  })
}

test "any other refusal of an edit is shown in its form, and asks nothing" {
  play(() => {
    tab = full_article().0.eve.open_tab("/catalog")
    tab.click("Edit Video")
    tab.type("Name", "Ads")
    tab.type("Own size", "90")
    tab.click("Save")
    expect tab.texts(css("form .field-error")) == ["There's already a script with that name."]
    expect not tab.is_visible("Save anyway")
  })
}
