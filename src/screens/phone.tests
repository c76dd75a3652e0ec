import test_tabs { css }
import server/scenarios
import ../../share/forms { HelperDetails, PageDetails, ScriptDetails }
import ../helpers
import ../main { play }
import ../newsroom { newsroom }
import ../pages
import ../people { invited }
import ../scripts

with scenarios, test_tabs

const phone_width = 390

test "a bill's amounts stay on a phone's screen when a script is named by its address" {
  play(() => {
    desk = newsroom()
    name = "securepubads.example.net/tag/js/gpt_implementation_2027.js"
    _ = desk.eve.send(Server.scripts.add(ScriptDetails { name, size: 50.0 }))
    tab = desk.eve.open_tab("/requests/{desk.ask(desk.ada, name, "Article")}")
    tab.resize(phone_width, 800)
    total = tab.bounding_box(css(".bill .total dd"))
    expect total.x + total.width <= F64(phone_width)
  })
}

test "no screen is wider than a phone's, with the longest names that have no spaces" {
  set_time_limit(2m)
  play(() => {
    desk = newsroom()
    (shared, placed, asked, page) = ("h".repeat(60), "m".repeat(60), "n".repeat(60), "p".repeat(60))
    (words, asker) = ("d".repeat(200), invited("w".repeat(60), :audience).0)
    helper_ids: List<Text> = [
      desk.eve.send(Server.helpers.add(HelperDetails { name: shared, size: 10.0 })),
    ]
    for name in [placed, asked] {
      details = ScriptDetails { name, purpose: words, size: 50.0, helper_ids }
      _ = desk.eve.send(Server.scripts.add(details))
    }

    page_id =
      desk.eve.send(Server.pages.add(PageDetails { name: page, description: words, limit: 70.0 }))
    (approved, waiting) = (desk.place(desk.eve, placed, page), desk.ask(asker, asked, page))
    _ = desk.offer(desk.eve, placed, waiting)
    if each(false, true) {
      grown = desk.resizing(placed, 100_000.0, confirmed: [desk.over(page, 99_940.0)])
      _ = desk.eve.send(grown)
    }

    tab = desk.eve.open_tab("/")
    tab.resize(phone_width, 800)
    addresses: List<Text> = [
      "/",
      "/pages/{page_id}",
      "/requests",
      "/requests/{approved}",
      "/requests/{waiting}",
      "/new-request?script={desk.script("Video").id}&page={page_id}",
      "/new-request?script={desk.script(asked).id}&page={desk.page("Article").id}",
      "/catalog",
      "/catalog?tab=helpers",
      "/people",
    ]

    var too_wide = List<Text>()
    for address in addresses {
      tab.visit(address)
      if tab.overflows_horizontally(css("html")) { too_wide.push(address) }
    }

    expect too_wide == []
  })
}

test "approving all fits a phone's screen, with many requests and the longest names" {
  set_time_limit(2m)
  play(() => {
    (desk, page) = (newsroom(), "p".repeat(60))
    _ = desk.eve.send(Server.pages.add(PageDetails { name: page, limit: 10.0 }))
    for n in 10..22 {
      name: Text = "{"m".repeat(58)}{n}"
      _ = desk.eve.send(Server.scripts.add(ScriptDetails { name, size: 1.0 }))
      _ = desk.ask(desk.ada, name, page)
    }

    tab = desk.eve.open_tab("/requests")
    tab.resize(phone_width, 800)
    tab.click("Approve all 12")
    button = tab.bounding_box("Approve them")
    expect button.y + button.height <= 800.0 and not tab.overflows_horizontally(css(".asked"))
    tab.click("Approve them")
    expect tab.is_visible("Approved 10 of 12") and not tab.overflows_horizontally(css("html"))
  })
}
