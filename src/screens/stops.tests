// When a press is stopped, because what it decides on has changed since that was shown.
import test_tabs { BrowserTab, css }
import server/scenarios { becomes_true, wait }
import ../../share/sizes { Kb }
import ../account { signed_in }
import ../main { play }
import ../newsroom { crowded_article, newsroom, withdrawal }
import ../offers
import ../people { invited }
import ./reading { bill, offered, trade_figures }

with scenarios, test_tabs

// Opens an engineer's confirmation, and gives a reason.
fn begin_taking_off(tab: BrowserTab, script: Str) {
  tab.click("Take off {script}")
  tab.type(css("dialog textarea"), "It's slow.")
}

// ## Withdrawing

test "one withdrawal doesn't stop the same person's next, though that now frees more" {
  play(() => {
    (desk, _) = crowded_article()
    tab = desk.eve.open_tab("/pages/{desk.page("Article").id}")
    for (script, frees) in [("Comments", 25), ("Poll", 50)] {
      begin_taking_off(tab, script)
      expect tab.has_text(css("dialog"), "That frees {frees} kB.")
      tab.click("Take it off")
    }

    expect desk.weight("Article") == 72.5
  })
}

test "an engineer takes a script off from a request's screen, and approves at the first press" {
  play(() => {
    (desk, _) = crowded_article()
    map = desk.ask(desk.cy, "Map", "Article")
    _ = desk.offer(desk.bo, "Comments", map)
    tab = desk.eve.open_tab("/requests/{map}")
    begin_taking_off(tab, "Ads")
    tab.set_network(each(:ok, :lost_reply(1)))
    tab.click("Take it off")
    wait(45s)
    expect tab.has_text(css(".trade"), "Adds 20 kB")
    tab.click("Approve")
    expect desk.loaded("Article") == ["Comments", "Poll", "Map"] and desk.weight("Article") == 95.0
  })
}

test "someone else's withdrawal stops an open confirmation once" {
  play(() => {
    (desk, _) = crowded_article()
    tab = desk.cy.open_tab("/pages/{desk.page("Article").id}")
    tab.click("Withdraw Poll")
    expect tab.has_text(css("dialog"), "That frees 10 kB.")
    desk.bo.send(withdrawal(desk.placement("Comments", "Article"), 25.0))
    wait(each(0s, 15s))  // The screen may or may not have heard.
    tab.click("Take it off")
    expect desk.weight("Article") == 122.5 and tab.has_text(css("dialog"), "That frees 50 kB.")
    tab.click("Take it off")
    expect desk.weight("Article") == 72.5
  })
}

test "on a script's own request, it also stops a confirmation that's opened afterward" {
  play(() => {
    (desk, _) = crowded_article()
    tab = desk.cy.open_tab("/requests/{desk.placement("Poll", "Article")}")
    expect tab.has_text(css(".decision"), "would free 10 kB.")
    desk.bo.send(withdrawal(desk.placement("Comments", "Article"), 25.0))
    wait(15s)
    tab.click("Withdraw Poll")
    tab.click("Take it off")
    expect desk.weight("Article") == 122.5
    tab.click("Take it off")
    expect desk.weight("Article") == 72.5
  })
}

// ## Approving

test "Approve is stopped once if the request has become heavier while it was on the screen" {
  play(() => {
    desk = newsroom()
    comments = desk.place(desk.bo, "Comments", "Article")
    tab = desk.eve.open_tab("/requests/{desk.ask(desk.cy, "Poll", "Article")}")
    desk.bo.send(withdrawal(comments, 65.0))
    expect becomes_true(15s, () => bill(tab).has("Really adds | 50 kB"))
    tab.click("Approve")
    expect desk.weight("Article") == 0.0
    tab.click("Approve")
    expect desk.weight("Article") == 50.0
  })
}

test "an approval that's overtaken by a taking back saves nothing" {
  play(() => {
    (desk, video) = crowded_article()
    (offer, al) = (desk.offer(desk.ada, "Ads", video), invited("al", :advertising).0)
    tab = desk.eve.open_tab("/requests/{video}")
    tab.set_network(:late_request(2s))
    tab.click("Approve")
    al.send(Server.offers.take_back(video, offer))
    stop = "Its offers have changed. Look again before you approve it."
    expect becomes_true(10s, () => tab.is_visible(stop))
    expect desk.loaded("Article") == ["Ads", "Comments", "Poll"]
  })
}

test "Approve is stopped once if the net change has moved, even if the offers have too" {
  play(() => {
    (desk, video) = crowded_article()
    _ = desk.eve.send(desk.resizing_helper("React", 70.0, confirmed: [desk.over("Article", 27.5)]))
    _ = desk.offer(desk.ada, "Ads", video)
    tab = desk.eve.open_tab("/requests/{video}")
    expect trade_figures(tab) == "As a trade: Frees 10 kB 17.5 kB over"
      and tab.is_disabled("Approve")
    _ = desk.offer(desk.bo, "Comments", video)
    if each(true, false) { tab.reload() }
    expect becomes_true(
      15s,
      () => trade_figures(tab) == "As a trade: Frees 35 kB Fits, 7.5 kB to spare",
    )

    _ = desk.eve.send(desk.resizing("Ads", 55.0))
    wait(each(0s, 15s))  // The screen may or may not have heard.
    tab.click("Approve")
    expect desk.weight("Article") == 172.5
    expect becomes_true(15s, () => trade_figures(tab).contains("Frees 30 kB"))
    tab.click("Approve")
    expect desk.loaded("Article") == ["Poll", "Video"] and desk.weight("Article") == 142.5
  })
}

test "Approve is stopped once if another script would come off, for the same net change" {
  play(() => {
    (desk, _) = crowded_article()
    _ = desk.eve.send(desk.resizing("Poll", 25.0, confirmed: [desk.over("Article", 12.5)]))
    counter = desk.ask(desk.ada, "Counter", "Article")
    comments = desk.offer(desk.bo, "Comments", counter)
    _ = desk.offer(desk.cy, "Poll", counter)
    tab = desk.eve.open_tab("/requests/{counter}")
    desk.bo.send(Server.offers.take_back(counter, comments))
    expect becomes_true(15s, () => offered(tab) == ["Poll Editorial Comes off"])
    tab.click("Approve")
    expect desk.loaded("Article") == ["Ads", "Comments", "Poll"]
    tab.click("Approve")
    expect desk.loaded("Article") == ["Ads", "Comments", "Counter"]
  })
}

// ## Editing and deleting

test "someone else's edit stops a dialog's Save, and its Delete once" {
  play(() => {
    (desk, _) = crowded_article()
    tab = desk.eve.open_tab("/catalog")
    tab.click("Edit Map")
    tab.type("Own size", "9")
    _ = signed_in("admin").send(desk.resizing("Map", 7.0))
    wait(15s)
    tab.click("Save")
    expect desk.script("Map").size == 7.0 and tab.is_visible("Keep mine")
    for is_left in [true, false] {
      tab.click("Delete Map")
      tab.click(css("dialog.confirm button", text: "Delete"))
      expect desk.website().catalog.scripts.any(it => it.name == "Map") == is_left
    }
  })
}

// ## Whoever takes off what, in any order

// What a page with these scripts weighs, worked out from the paper's sizes.
fn weight(scripts: [Text]) -> Kb {
  files: List<(List<Text>, Kb)> = [
    (["Ads"], 60.0),
    (["Comments"], 25.0),
    (["Poll"], 10.0),
    (["Video"], 97.5),
    (["Comments", "Poll", "Video"], 40.0),
    (["Ads", "Video"], 12.5),
  ]

  files.filter(it => it.0.any(name => scripts.has(name))).sum(it => it.1)
}

fn frees(script: Text, on_page: [Text]) -> Kb {
  weight(on_page) - weight(on_page.filter(it => it != script))
}

// `while_asked` is someone else, while my confirmation for the last script is open.
type Taker = me | someone_else | while_asked

test "a press is stopped once if someone else has changed its amount, and otherwise never" {
  order: List<Text> =
    each(["Comments", "Poll", "Ads"], ["Ads", "Comments", "Poll"], ["Poll", "Ads", "Comments"])
  takers = [each(Taker.all), each(Taker.all), Taker.me]
  if takers[0] is :while_asked and takers[1] is :me { return }  // The confirmation is in the way.
  play(() => {
    (desk, video) = crowded_article()
    _ = desk.eve.send(desk.resizing("Video", 97.5))  // It now only fits on an empty page.
    (tab, lead) = (desk.eve.open_tab("/requests/{video}"), signed_in("admin"))
    var stops_withdrawal = false, stops_approval = false
    for at, script in order {
      (before, after) = (order[at..], order[at + 1..])
      is_asked = tab.is_visible("Take it off")
      if takers[at] is :me {
        if not is_asked { begin_taking_off(tab, script) }
        if stops_withdrawal {
          tab.click("Take it off")
          expect desk.loaded("Article").has(script)
        }

        tab.click("Take it off")
        expect not desk.loaded("Article").has(script)
        continue
      }

      if takers[at] is :while_asked and not is_asked { begin_taking_off(tab, order[2]) }
      lead.send(
        withdrawal(desk.placement(script, "Article"), frees(script, before), "It's broken.")
      )
      wait(15s)
      if tab.is_visible("Take it off") and frees(order[2], before) != frees(order[2], after) {
        stops_withdrawal = true
      }

      if frees("Video", before + ["Video"]) != frees("Video", after + ["Video"]) {
        stops_approval = true
      }
    }

    if stops_approval {
      tab.click("Approve")
      expect desk.loaded("Article") == []
    }

    tab.click("Approve")
    expect desk.loaded("Article") == ["Video"]
  })
}
