// When a decision is stopped because its amount has changed. Article starts at 147.5 kB of 150.
import test_tabs { BrowserTab, css }
import server/scenarios { wait }
import ../main { play }
import ../newsroom { crowded_article, withdrawal }

with scenarios, test_tabs

// Opens an engineer's confirmation, and gives a reason.
fn begin_taking_off(tab: BrowserTab, script: Str) {
  tab.click("Take off {script}")
  tab.type(css("dialog textarea"), "It's slow.")
}

test "one withdrawal doesn't stop the same person's next, though that now frees more" {
  play(() => {
    (desk, _) = crowded_article()
    tab = desk.eve.open_tab("/pages/{desk.page("Article").id}")
    for (script, frees) in [("Comments", 25), ("Poll", 50)] {
      begin_taking_off(tab, script)
      expect tab.has_text(css("dialog"), "That frees {frees} kB.")
      tab.click("Take it off")
    }

    expect desk.weight("Article") == 72.5
  })
}

test "an engineer takes a script off from a request's screen, and approves at the first press" {
  play(() => {
    (desk, _) = crowded_article()
    map = desk.ask(desk.cy, "Map", "Article")
    _ = desk.offer(desk.bo, "Comments", map)
    tab = desk.eve.open_tab("/requests/{map}")
    begin_taking_off(tab, "Ads")
    tab.set_network(each(:ok, :lost_reply(1)))
    tab.click("Take it off")
    wait(45s)
    expect tab.has_text(css(".trade"), "Adds 20 kB")
    tab.click("Approve")
    expect desk.loaded() == ["Comments", "Poll", "Map"] and desk.weight("Article") == 95.0
  })
}

test "someone else's withdrawal stops an open confirmation once" {
  play(() => {
    (desk, _) = crowded_article()
    tab = desk.cy.open_tab("/pages/{desk.page("Article").id}")
    tab.click("Withdraw Poll")
    expect tab.has_text(css("dialog"), "That frees 10 kB.")
    desk.bo.send(withdrawal(desk.placement("Comments"), 25.0))
    wait(each(0s, 15s))  // The screen may or may not have heard.
    tab.click("Take it off")
    expect desk.weight("Article") == 122.5 and tab.has_text(css("dialog"), "That frees 50 kB.")
    tab.click("Take it off")
    expect desk.weight("Article") == 72.5
  })
}

test "on a script's own request, it also stops a confirmation that's opened afterward" {
  play(() => {
    (desk, _) = crowded_article()
    tab = desk.cy.open_tab("/requests/{desk.placement("Poll")}")
    expect tab.has_text(css(".decision"), "would free 10 kB.")
    desk.bo.send(withdrawal(desk.placement("Comments"), 25.0))
    wait(15s)
    tab.click("Withdraw Poll")
    tab.click("Take it off")
    expect desk.weight("Article") == 122.5
    tab.click("Take it off")
    expect desk.weight("Article") == 72.5
  })
}
