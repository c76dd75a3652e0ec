// A page that a vendor's growth has put over its limit, on each screen that shows it.
import test_tabs { BrowserTab, css }
import server/scenarios
import ../main { play }
import ../newsroom { Newsroom, full_article }

with scenarios, test_tabs

// Has Eve type a new size for Player, and press Save.
fn save_player(desk: Newsroom, size: Str) -> BrowserTab {
  tab = desk.eve.open_tab("/catalog?tab=helpers")
  tab.click("Edit Player")
  tab.type("Size", size)
  tab.click("Save")
  tab
}

test "a helper that outgrows one page is charged at its real size on another" {
  play(() => {
    (desk, podcast) = full_article()
    tab = save_player(desk, "70")
    if tab.is_visible("Save anyway") { tab.click("Save anyway") }
    tab.visit("/requests/{podcast}")
    expect tab.texts(css(".bill .total dd")) == ["80 kB"]
    expect tab.texts(css(".card .verdict")) == ["10 kB over"] and tab.is_disabled("Approve")
  })
}
