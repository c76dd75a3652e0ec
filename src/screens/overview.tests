import test_tabs { css }
import server/scenarios { becomes_true, wait }
import ../account { signed_in }
import ../decisions
import ../main { play }
import ../newsroom { newsroom, withdrawal }
import ../people { invited }
import ../requests
import ./reading { bar }

with scenarios, test_tabs

test "an engineer adds the first page, and everyone sees it with its limit" {
  play(() => {
    reader = invited("cy").0.open_tab("/")
    expect reader.is_visible("The engineers haven't set up any pages yet.")
    expect not reader.is_visible("Add a kind of page")
    reader.visit("/new-request")
    expect reader.is_visible("The engineers haven't set up any pages yet.")
    reader.visit("/")

    tab = signed_in("admin").open_tab("/")
    tab.click("Add a kind of page")
    tab.type("Name", "Article")
    tab.type("Limit", "120.5")
    tab.click("Save")
    expect becomes_true(15s, () => reader.is_visible("0 kB of 120.5 kB"))
  })
}

test "each page shows its weight and its room, and its bar has each file once" {
  play(() => {
    desk = newsroom()
    _ = desk.place(desk.cy, "Poll", "Front page")
    _ = desk.place(desk.bo, "Comments", "Front page")
    tab = desk.ada.open_tab("/")
    expect tab.texts(css(".page-card .room")) == ["150 kB left", "25 kB left"]
    expect tab.texts(css(".page-card small"))
      == ["0 scripts", "0 kB of 150 kB", "2 scripts", "75 kB of 100 kB"]
    expect bar(tab) == ["audience 25%", "editorial 10%", "shared 40%"]
    expect tab.texts(css(".legend li")) == ["Audience", "Editorial", "Helpers"]
  })
}

test "a desk sees its own waiting requests, and an engineer sees everyone's" {
  play(() => {
    desk = newsroom()
    _ = desk.ask(desk.cy, "Poll", "Article")
    _ = desk.ask(desk.ada, "Ads", "Article")
    expect desk.ada.open_tab("/").texts(css(".queue a")) == ["Ads on Article"]
    expect desk.eve.open_tab("/").texts(css(".queue a")) == ["Poll on Article", "Ads on Article"]
    expect desk.bo.open_tab("/").is_visible("None of them is waiting.")
  })
}

test "a team sees what has lately become of its requests, the latest first" {
  play(() => {
    desk = newsroom()
    (poll, video) = (desk.place(desk.cy, "Poll", "Article"), desk.ask(desk.cy, "Video", "Article"))
    _ = desk.place(desk.ada, "Ads", "Article")
    wait(1m)
    desk.eve.send(Server.decisions.decline(video, "Too heavy."))
    wait(1m)
    desk.eve.send(withdrawal(poll, 50.0, "It's broken."))
    expect desk.cy.open_tab("/").texts(css(".outcomes a, .outcomes .badge"))
      == ["Poll on Article", "Withdrawn", "Video on Article", "Declined"]
    expect desk.cy.open_tab("/requests").texts(css(".row-link")) == ["Poll", "Video", "Ads"]
  })
}

test "a page stands out once it has a tenth of its room left, or less" {
  play(() => {
    desk = newsroom()
    for page in ["Article", "Front page"] { _ = desk.place(desk.ada, "Ads", page) }
    _ = desk.eve.send(desk.setting_limit("Article", 80.6))
    _ = desk.eve.send(desk.setting_limit("Front page", 80.5))
    expect desk.cy.open_tab("/").texts(css(".room.warning")) == ["8 kB left"]
  })
}

test "a team sees only its five latest outcomes" {
  play(() => {
    desk = newsroom()
    for _ in 0..5 {
      desk.ada.send(Server.requests.cancel(desk.ask(desk.ada, "Counter", "Article")))
    }

    _ = desk.place(desk.ada, "Ads", "Front page")
    _ = desk.ask(desk.ada, "Poll", "Front page")
    expect desk.ada.open_tab("/").texts(css(".outcomes .badge"))
      == ["On the page", "Canceled", "Canceled", "Canceled", "Canceled"]
  })
}
