// A page that a vendor's growth has put over its limit, on each screen that shows it.
import test_tabs { BrowserTab, css }
import server/scenarios { becomes_true, wait }
import ../account { signed_in }
import ../main { play }
import ../newsroom { Newsroom, approval, podcast_paper }
import ./reading { bill, rows, width }

with scenarios, test_tabs

// Has Eve type a new size for Player, and press Save.
fn save_player(desk: Newsroom, size: Str) -> BrowserTab {
  tab = desk.eve.open_tab("/catalog?tab=helpers")
  tab.click("Edit Player")
  tab.type("Size", size)
  tab.click("Save")
  tab
}

fn question(tab: BrowserTab) -> Text { tab.texts(css("dialog.confirm p")).join("") }

test "a helper that outgrows one page is charged at its real size on another" {
  play(() => {
    (desk, podcast) = podcast_paper()
    tab = save_player(desk, "70")
    expect question(tab) == "That would put Article 30 kB over its limit."
    expect desk.helper("Player").size == 40.0
    tab.click("Save anyway")
    expect not tab.is_visible("Save")
    tab.visit("/requests/{podcast}")
    expect tab.texts(css(".bill .total dd")) == ["80 kB"]
    expect tab.texts(css(".card .verdict")) == ["10 kB over"] and tab.is_disabled("Approve")
  })
}

test "a confirmation is stopped again if another page has come to be affected" {
  play(() => {
    (desk, podcast) = podcast_paper()
    tab = save_player(desk, "70")
    signed_in("admin").send(approval(podcast, 50.0))
    wait(each(0s, 15s))  // The screen behind the question may or may not have heard.
    tab.click("Save anyway")
    expect question(tab)
      == "That would put Article 30 kB over its limit and Front page 10 kB over its limit."
    expect desk.weight("Front page") == 80.0
    tab.click("Save anyway")
    expect (desk.weight("Article"), desk.weight("Front page")) == (130.0, 110.0)
  })
}

test "a script's growth is confirmed once, whatever the network does" {
  play(() => {
    (desk, _) = podcast_paper()
    tab = desk.eve.open_tab("/catalog")
    tab.click("Edit Ads")
    tab.type("Own size", "101")
    tab.click("Save")
    tab.set_network(each(:ok, :lost_request(1), :lost_reply(1), :repeat(5s)))
    tab.click("Save anyway")
    wait(45s)
    expect desk.weight("Front page") == 101.0 and tab.count(css("dialog")) == 0
  })
}

test "a confirmation doesn't undo an edit that was saved while it was being asked for" {
  play(() => {
    (desk, _) = podcast_paper()
    tab = save_player(desk, "70")
    _ = signed_in("admin").send(desk.resizing_helper("Player", 35.0))
    wait(each(0s, 15s))
    tab.click("Save anyway")
    expect desk.helper("Player").size == 35.0 and tab.value("Size") == "70"
  })
}

test "any other refusal of an edit is shown in its form, and asks nothing" {
  play(() => {
    tab = podcast_paper().0.eve.open_tab("/catalog")
    tab.click("Edit Video")
    tab.type("Name", "Ads")
    tab.type("Own size", "90")
    tab.click("Save")
    expect tab.texts(css("form .field-error")) == ["There's already a script with that name."]
    expect not tab.is_visible("Save anyway")
  })
}

test "a page that's over says so wherever its room is shown, and its bar shows the excess" {
  play(() => {
    (desk, _) = podcast_paper()
    _ = desk.eve.send(desk.setting_limit("Article", 104.0))
    tab = desk.ada.open_tab("/")
    expect tab.count(css(".excess")) == 0

    _ = desk.eve.send(desk.resizing_helper("Player", 70.0, confirmed: [desk.over("Article", 26.0)]))
    tab.reload()
    expect tab.texts(css(".page-card .room")) == ["26 kB over", "70 kB left"]
    expect tab.is_visible("130 kB of 104 kB") and tab.is_visible("Over the limit")

    tab.click("Article")
    expect tab.texts(css(".stats dd")) == ["130 kB", "104 kB", "26 kB over", "0 kB"]
    expect tab.texts(css(".history .figures"))[0] == "100 kB → 130 kB"
    expect tab.attribute(css(".weight-bar"), "aria-label") == "130 kB of 104 kB used, 26 kB over"
    expect width(tab, css(".allowance")) == "80%"
      and width(tab, css(".weight-bar .excess")) == "20%"
    expect tab.count(css(".overrun")) == 0

    tab.click("Video")
    expect tab.is_visible("Article is now 26 kB over its limit")
  })
}

test "a request for a page that's over is short by the excess too" {
  play(() => {
    (desk, _) = podcast_paper()
    desk.grow_player()
    tab = desk.bo.open_tab("/new-request?script={desk.script("Counter").id}")
    tab.click("Article")
    expect tab.texts(css(".cost"))[0] == "Adds 5 kB 35 kB over"
    expect bill(tab)[1..] == ["Really adds | 5 kB", "Room on Article | 30 kB over"]
    tab.type("Why do you need it?", "To count readers.")
    tab.click("Send request")
    expect rows(tab, "Scripts on Article")
      == ["Video Takes Player with it. | Editorial | 130 kB | Fits, 95 kB to spare"]

    // Of the bar's 135 kB, 100 are allowed, 30 are over already, and 5 are the request.
    widths = [".allowance", ".excess", ".overrun"].map(it => width(tab, css(".weight-bar {it}")))
    expect widths.map(it => Text(it.first_bytes(4))) == ["74.0", "22.2", "3.70"]
    expect desk.eve.open_tab(tab.address()).is_disabled("Approve")
  })
}

test "engineers and a page's sponsors are told that it's over, until it no longer is" {
  play(() => {
    (desk, _) = podcast_paper()
    desk.grow_player()
    counter = desk.ask(desk.bo, "Counter", "Article")
    (engineer, sponsor) = (desk.eve.open_tab("/"), desk.cy.open_tab("/"))
    for tab in [engineer, sponsor] {
      expect tab.texts(css(".over-limit")) == ["Article is 30 kB over its limit."]
    }

    for tab in [desk.ada.open_tab("/"), desk.bo.open_tab("/")] {
      expect tab.count(css(".over-limit")) == 0 and tab.texts(css(".room"))[0] == "30 kB over"
    }

    sponsor.click(css(".over-limit a"))
    sponsor.click("Withdraw Video")
    expect sponsor.has_text(css("dialog"), "That frees 130 kB.")
    sponsor.click("Take it off")
    expect becomes_true(15s, () => engineer.count(css(".over-limit")) == 0)
    engineer.visit("/requests/{counter}")
    engineer.click("Approve")
    expect desk.weight("Article") == 5.0
  })
}
