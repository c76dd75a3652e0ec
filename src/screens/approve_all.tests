// "Approve all" on Requests. Each starts from the busy desk, with three requests that are ready.
import test_tabs { BrowserTab, css }
import server/scenarios { becomes_true, kill, start, wait }
import ../../share/forms { PageDetails, ScriptDetails }
import ../account { signed_in }
import ../decisions
import ../inbox
import ../main { play }
import ../newsroom { Newsroom, busy_desk }
import ../offers
import ../pages
import ../requests
import ../scripts

with scenarios, test_tabs

fn asked(tab: BrowserTab) -> List<Text> { tab.texts(css(".asked li")) }

fn report(tab: BrowserTab) -> List<Text> { tab.texts(css(".report b, .report p")) }

fn still_waiting(tab: BrowserTab) -> List<Text> { tab.texts(css(".queue a")) }

// Opens Eve's confirmation.
fn confirming(desk: Newsroom, count: Int) -> BrowserTab {
  tab = desk.eve.open_tab("/requests")
  tab.click("Approve all {count}")
  tab
}

// Confirms, either before the screen behind has heard of other people's changes or after.
fn confirm_sooner_or_later(tab: BrowserTab) {
  shown = asked(tab)
  wait(each(0s, 15s))
  expect asked(tab) == shown
  tab.click("Approve them")
}

test "an engineer backs out, and then approves all three" {
  play(() => {
    (desk, _) = busy_desk()
    (website, waiting) = (desk.website(), desk.cy.send(Server.inbox.waiting()))
    tab = confirming(desk, 3)
    expect asked(tab) == [
      "Comments on Front page Adds 65 kB",
      "Poll on Front page Adds 50 kB",
      "Counter on Article Adds 2.5 kB",
    ]

    if each(true, false) { tab.click("Leave them waiting") } else { tab.press("escape") }
    expect asked(tab) == [] and report(tab) == []
    expect desk.website() == website and desk.cy.send(Server.inbox.waiting()) == waiting

    tab.click("Approve all 3")
    tab.click("Approve them")
    expect report(tab) == ["Approved 3 of 3"] and asked(tab) == []
    expect tab.is_focused(css(".report b"))
    kill()
    start([])
    tab.reload()
    expect still_waiting(tab) == ["Video on Article"] and desk.weight("Article") == 150.0
    expect desk.approvals("Front page") == ["Comments: 0 kB → 65 kB", "Poll: 65 kB → 75 kB"]
  })
}

test "only engineers get the button, and only for two requests or more" {
  play(() => {
    (desk, ids) = busy_desk()
    for person in [desk.ada, desk.bo, desk.cy] {
      expect person.open_tab("/requests").count(css(".ready button")) == 0
    }

    desk.eve.send(Server.decisions.decline(ids.comments, "No."))
    tab = desk.eve.open_tab("/requests")
    expect tab.texts(css(".ready button")) == ["Approve all 2"]
    desk.eve.send(Server.decisions.decline(ids.poll, "No."))
    tab.reload()
    expect tab.count(css(".ready button")) == 0
  })
}

test "a trade is listed with what it takes off, and is made in its turn" {
  play(() => {
    (desk, ids) = busy_desk()
    ads = desk.placement("Ads", "Article")
    _ = desk.offer(desk.ada, "Ads", ids.video)
    tab = confirming(desk, 4)
    expect asked(tab)[0] == "Video on Article Takes off Ads Frees 10 kB"
    tab.click("Approve them")
    expect report(tab) == ["Approved 4 of 4"]
    expect desk.approvals("Article")[3..]
      == ["Video for Ads: 147.5 kB → 137.5 kB", "Counter: 137.5 kB → 140 kB"]
    tab.visit("/requests/{ads}")
    expect tab.attribute(css(".thread .who a", text: "Video"), "href") == "/requests/{ids.video}"
  })
}

test "a trade whose offer is taken back meanwhile is skipped, with a link to it" {
  play(() => {
    (desk, ids) = busy_desk()
    offer = desk.offer(desk.ada, "Ads", ids.video)
    tab = confirming(desk, 4)
    desk.ada.send(Server.offers.take_back(ids.video, offer))
    confirm_sooner_or_later(tab)
    expect report(tab) == [
      "Approved 3 of 4",
      "Video on Article: Its offers have changed. Look again before you approve it.",
    ]
    expect desk.loaded("Article") == ["Ads", "Comments", "Poll", "Counter"]
    expect desk.weight("Article") == 150.0
    tab.click(css(".report a"))
    expect tab.address() == "/requests/{ids.video}"
    expect tab.texts(css(".request-status")) == ["Waiting"]
  })
}

test "one that's canceled meanwhile is skipped, and one that's made meanwhile is left alone" {
  play(() => {
    (desk, ids) = busy_desk()
    tab = confirming(desk, 3)
    desk.bo.send(Server.requests.cancel(ids.comments))
    _ = desk.ask(desk.cy, "Map", "Front page")
    confirm_sooner_or_later(tab)
    expect report(tab)
      == ["Approved 2 of 3", "Comments on Front page: This request has already been canceled."]
    expect desk.approvals("Front page") == ["Poll: 0 kB → 50 kB"]
    expect still_waiting(tab) == ["Map on Front page", "Video on Article"]
  })
}

test "one whose script grows meanwhile is skipped, but not one whose script shrinks" {
  play(() => {
    (desk, _) = busy_desk()
    _ = desk.ask(desk.cy, "Map", "Front page")
    (tab, grows) = (confirming(desk, 4), each(true, false))
    _ = signed_in("admin").send(desk.resizing("Map", if grows { 25.0 } else { 15.0 }))
    confirm_sooner_or_later(tab)
    if grows {
      expect desk.weight("Front page") == 75.0
        and report(tab) == [
          "Approved 3 of 4",
          "Map on Front page: This would now add 25 kB. Look again before you approve it.",
        ]
    } else {
      expect desk.weight("Front page") == 90.0 and report(tab) == ["Approved 4 of 4"]
    }
  })
}

test "a confirmation stays open when another engineer gets there first, and then approves none" {
  play(() => {
    (desk, _) = busy_desk()
    (tab, other) = (confirming(desk, 3), signed_in("admin").open_tab("/requests"))
    other.click("Approve all 3")
    other.click("Approve them")
    confirm_sooner_or_later(tab)
    expect report(other) == ["Approved 3 of 3"] and report(tab)[0] == "Approved 0 of 3"
    expect report(tab).size == 4 and desk.approvals("Front page").size == 2
  })
}

test "a second press or a lost reply approves nothing twice, and the count is still right" {
  play(() => {
    (desk, ids) = busy_desk()
    tab = confirming(desk, 3)
    tab.set_network(each(:ok, :lost_reply(2), :late_request(5s), :late_reply(5s), :repeat(5s)))
    tab.double_click("Approve them")
    wait(1m)
    expect report(tab) == ["Approved 3 of 3"] and desk.file(ids.poll).thread.size == 2
    expect desk.approvals("Front page") == ["Comments: 0 kB → 65 kB", "Poll: 65 kB → 75 kB"]
  })
}

test "the outcome stays until it's dismissed or the screen is left" {
  play(() => {
    (desk, _) = busy_desk()
    tab = confirming(desk, 3)
    tab.click("Approve them")
    _ = desk.ask(desk.cy, "Map", "Front page")
    tab.type("Search", "poll")
    wait(1h)
    expect report(tab) == ["Approved 3 of 3"]
    if each(true, false) {
      tab.click("Dismiss")
    } else {
      tab.click("Catalog")
      tab.back()
    }

    expect report(tab) == [] and tab.is_visible("Ready for an engineer")
  })
}

test "one confirmation approves 203 requests" {
  set_time_limit(2m)
  play(() => {
    (desk, _) = busy_desk()
    page_ids = List.filled_by(10, n => {
      desk.eve.send(Server.pages.add(PageDetails { name: "Page {n}", limit: 100.0 }))
    })

    for n in 0..20 {
      id = desk.eve.send(Server.scripts.add(ScriptDetails { name: "Script {n}", size: 1.0 }))
      _ = desk.ada.send(Server.requests.make(id, page_ids, "A new deal.", none))
    }

    tab = confirming(desk, 203)
    tab.click("Approve them")
    expect becomes_true(10s, () => report(tab) == ["Approved 203 of 203"])
    for n in 0..10 { expect desk.weight("Page {n}") == 20.0 }
  })
}
