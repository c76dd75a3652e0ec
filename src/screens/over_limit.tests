// A page that a vendor's growth has put over its limit, on each screen that shows it.
import test_tabs { css }
import server/scenarios
import ../main { play }
import ../newsroom { podcast_paper }
import ./reading { bill, rows, width }

with scenarios, test_tabs

test "a page that's over says so wherever its room is shown, and its bar shows the excess" {
  play(() => {
    (desk, _) = podcast_paper()
    _ = desk.eve.send(desk.setting_limit("Article", 104.0))
    tab = desk.ada.open_tab("/")
    expect tab.count(css(".excess")) == 0

    _ = desk.eve.send(desk.resizing_helper("Player", 70.0, confirmed: [desk.over("Article", 26.0)]))
    tab.reload()
    expect tab.texts(css(".page-card .room")) == ["26 kB over", "70 kB left"]
    expect tab.is_visible("130 kB of 104 kB") and tab.is_visible("Over the limit")

    tab.click("Article")
    expect tab.texts(css(".stats dd")) == ["130 kB", "104 kB", "26 kB over", "0 kB"]
    expect tab.texts(css(".history .figures"))[0] == "100 kB → 130 kB"
    expect tab.attribute(css(".weight-bar"), "aria-label") == "130 kB of 104 kB used, 26 kB over"
    expect width(tab, css(".allowance")) == "80%"
      and width(tab, css(".weight-bar .excess")) == "20%"
    expect tab.count(css(".overrun")) == 0

    tab.click("Video")
    expect tab.is_visible("Article is now 26 kB over its limit")
  })
}

test "a request for a page that's over is short by the excess too" {
  play(() => {
    (desk, _) = podcast_paper()
    desk.grow_player()
    tab = desk.bo.open_tab("/new-request?script={desk.script("Counter").id}")
    tab.click("Article")
    expect tab.texts(css(".cost"))[0] == "Adds 5 kB 35 kB over"
    expect bill(tab)[1..] == ["Really adds | 5 kB", "Room on Article | 30 kB over"]
    tab.type("Why do you need it?", "To count readers.")
    tab.click("Send request")
    expect rows(tab, "Scripts on Article")
      == ["Video Takes Player with it. | Editorial | 130 kB | Fits, 95 kB to spare"]

    // Of the bar's 135 kB, 100 are allowed, 30 are over already, and 5 are the request.
    widths = [".allowance", ".excess", ".overrun"].map(it => width(tab, css(".weight-bar {it}")))
    expect widths.map(it => Text(it.first_bytes(4))) == ["74.0", "22.2", "3.70"]
    expect desk.eve.open_tab(tab.address()).is_disabled("Approve")
  })
}
