import test_tabs { BrowserTab, css }
import server/scenarios { wait }
import ../../share/teams { Team }
import ../decisions
import ../inbox
import ../main { play }
import ../newsroom { Newsroom, crowded_article, newsroom, withdrawal }
import ../requests
import ./reading { bill, rows }

with scenarios, test_tabs

fn pick(tab: BrowserTab, script: Str) {
  tab.type("Script", script)
  tab.click(css("[role=option]"))
}

test "the same script costs less on a page that has its helper, and both can be asked for" {
  play(() => {
    desk = newsroom()
    _ = desk.place(desk.bo, "Comments", "Article")
    tab = desk.cy.open_tab("/")
    tab.click("Request a script")
    pick(tab, "poll")
    expect tab.texts(css(".cost"))
      == ["Adds 10 kB Fits, 75 kB to spare", "Adds 50 kB Fits, 50 kB to spare"]
    expect tab.is_disabled("Send request")

    for page in ["Article", "Front page"] { tab.click(page) }
    tab.type("Why do you need it?", "For the election.")
    tab.click("Send 2 requests")
    waiting = desk.eve.send(Server.inbox.waiting())
    expect waiting.map(it => "{it.request.script} on {it.request.page}")
      == ["Poll on Article", "Poll on Front page"]
  })
}

test "a page where it doesn't fit shows what would make room, and can still be asked for" {
  play(() => {
    desk = newsroom()
    _ = desk.place(desk.ada, "Ads", "Front page")
    tab = desk.cy.open_tab("/pages/{desk.page("Front page").id}")
    tab.click("Request a script")
    pick(tab, "poll")
    expect tab.is_checked("Front page") and bill(tab).has("Room on Front page | 27.5 kB")
    expect rows(tab, "Scripts on Front page")
      == ["Ads Takes Consent with it. | Advertising | 72.5 kB | Fits, 50 kB to spare"]

    tab.type("Why do you need it?", "For the election.")
    tab.click("Send request")
    expect tab.texts(css("h1")) == ["Poll on Front page"]
  })
}

test "a page that has the script, or a request for it, can't be ticked" {
  play(() => {
    desk = newsroom()
    _ = desk.place(desk.bo, "Poll", "Article")
    _ = desk.ask(desk.ada, "Poll", "Front page")
    tab = desk.cy.open_tab(
      "/new-request?script={desk.script("Poll").id}&page={desk.page("Article").id}"
    )
    expect tab.texts(css(".cost"))
      == ["Already here, for Audience", "Advertising has already asked"]
    expect tab.is_disabled(each("Article", "Front page", "Send request"))
  })
}

test "a date that has passed is explained, and a lost reply doesn't make a second request" {
  play(() => {
    desk = newsroom()
    tab = desk.cy.open_tab("/catalog")
    tab.click("Request Poll")
    tab.click("Article")
    tab.type("Why do you need it?", "For the election.")
    tab.type("Needed by (optional)", "2027-02-01")
    tab.click("Send request")
    expect tab.is_visible("That date has already passed.")

    tab.type("Needed by (optional)", "2027-05-06")
    tab.set_network(:lost_reply(1))
    tab.click("Send request")
    wait(45s)
    expect tab.texts(css("h1")) == ["Poll on Article"]
      and desk.eve.send(Server.inbox.waiting()).size == 1
  })
}

test "trying another script redraws each bar, and a page can be unticked" {
  play(() => {
    desk = newsroom()
    _ = desk.place(desk.bo, "Comments", "Article")
    tab = desk.cy.open_tab("/new-request")
    pick(tab, "counter")
    for page in ["Article", "Front page", "Front page"] { tab.click(page) }
    pick(tab, "poll")
    expect tab.is_checked("Article") and not tab.is_checked("Front page")
    expect tab.attribute(css(".ticked .weight-bar"), "aria-label")
      == "65 kB of 150 kB used, and 10 kB requested"
  })
}

// Has Ada fill in a request for Lean ads on Article, and offer Ads.
fn replace_ads(desk: Newsroom) -> BrowserTab {
  tab = desk.ada.open_tab(
    "/new-request?script={desk.script("Lean ads").id}&page={desk.page("Article").id}"
  )
  tab.type("Why do you need it?", "It's lighter.")
  tab.click("Offer Ads")
  tab
}

test "a replacement is offered on the form, and comes off even once there's room for both" {
  play(() => {
    (desk, _) = crowded_article()
    tab = replace_ads(desk)
    expect bill(tab).has("Really adds | 45 kB") and desk.offers() == []
    expect tab.texts(css(".trade")) == ["As a trade: Frees 15 kB Fits, 17.5 kB to spare"]
    tab.click("Send request")
    expect tab.texts(css(".offers li")) == ["Ads Advertising Comes off, as a replacement"]

    _ = desk.eve.send(desk.setting_limit("Article", 300.0))
    desk.eve.open_tab(tab.address()).click("Approve")
    expect desk.weight("Article") == 132.5
  })
}

test "no request is made if its replacement was withdrawn while the form was open" {
  play(() => {
    (desk, _) = crowded_article()
    tab = replace_ads(desk)
    desk.eve.send(withdrawal(desk.placement("Ads", "Article"), 72.5, "It's broken."))
    wait(each(0s, 15s))  // The form may or may not have heard.
    tab.click("Send request")
    expect tab.is_visible("Ads isn't on Article now, so it can't be offered.")
    expect desk.eve.send(Server.inbox.waiting()).size == 1

    wait(15s)
    tab.click("Take back Ads")
    tab.click("Send request")
    expect tab.texts(css("h1")) == ["Lean ads on Article"] and desk.offers() == []
  })
}

test "an offer on the form is for its own page, and isn't sent if that's unticked" {
  play(() => {
    (desk, _) = crowded_article()
    _ = desk.place(desk.ada, "Ads", "Front page")
    (tab, is_unticked) = (replace_ads(desk), each(false, true))
    tab.click("Front page")
    if is_unticked { tab.click("Article") }
    tab.click(css("button.primary"))
    expect desk.eve.send(Server.inbox.waiting()).size == if is_unticked { 2 } else { 3 }
    expect desk.page("Front page").offers == []
    expect desk.page("Article").offers.size == if is_unticked { 0 } else { 1 }
  })
}

test "one form makes a trade for each of two pages, and Approve all makes both" {
  play(() => {
    (desk, _) = crowded_article()
    for script in ["Ads", "Counter"] { _ = desk.place(desk.ada, script, "Front page") }
    tab = desk.ada.open_tab("/new-request")
    pick(tab, "lean")
    tab.click("Article")
    tab.click("Offer Ads")
    tab.click("Front page")
    for script in ["Ads", "Counter"] { tab.click("Offer {script}") }
    expect tab.texts(css(".trade")) == [
      "As a trade: Frees 15 kB Fits, 17.5 kB to spare",
      "As a trade: Frees 17.5 kB Fits, 42.5 kB to spare",
    ]
    tab.type("Why do you need it?", "It's lighter.")
    tab.click("Send 2 requests")

    engineer = desk.eve.open_tab("/requests")
    engineer.click("Approve all 2")
    expect engineer.texts(css(".asked li")) == [
      "Lean ads on Article Takes off Ads Frees 15 kB",
      "Lean ads on Front page Takes off Ads and Counter Frees 17.5 kB",
    ]
    engineer.click("Approve them")
    expect (desk.weight("Article"), desk.weight("Front page")) == (132.5, 57.5)
  })
}

test "Ask again fills in the form, and the request is from the team that sends it" {
  play(() => {
    (desk, video) = crowded_article()
    desk.eve.send(Server.decisions.decline(video, "Too heavy."))
    tab = desk.bo.open_tab("/requests/{video}")
    tab.click("Ask again")
    expect tab.value("Script") == "Video"
    expect tab.is_checked("Article") and not tab.is_checked("Front page")
    expect tab.texts(css(".ticked .cost")) == ["Adds 50 kB 47.5 kB over"]
    tab.type("Why do you need it?", "For our readers.")
    tab.click("Send request")
    expect desk.eve.send(Server.inbox.waiting()).map(it => (it.request.script, it.request.team))
      == [("Video", Team.audience)]
  })
}

// The waiting requests, oldest first.
fn asked(desk: Newsroom) -> List<Text> {
  desk.eve.send(Server.inbox.waiting()).map(it => "{it.request.script} on {it.request.page}")
}

test "a page that was shown unticked isn't sent once it's free, and has no offer if it's ticked" {
  play(() => {
    (desk, video) = crowded_article()
    _ = desk.eve.send(desk.setting_limit("Front page", 200.0))
    tab = replace_ads(desk)
    pick(tab, "video")
    tab.click("Front page")
    desk.cy.send(Server.requests.cancel(video))
    (has_heard, is_ticked_again) = each((false, false), (true, false), (true, true))
    if has_heard { wait(15s) }
    expect not tab.is_checked("Article") and tab.is_enabled("Article") == has_heard
    if is_ticked_again {
      tab.click("Article")
      expect tab.is_visible("Offer Ads") and not tab.is_visible(css(".trade"))
    }

    tab.click(css("button.primary"))
    expect asked(desk).has("Video on Front page") and desk.offers() == []
    expect asked(desk).size == if is_ticked_again { 2 } else { 1 }
  })
}

test "choosing another script keeps a page's tick, and drops its offer" {
  play(() => {
    (desk, _) = crowded_article()
    tab = replace_ads(desk)
    pick(tab, "map")
    expect tab.is_checked("Article") and not tab.is_visible("Take back Ads")
    tab.click("Send request")
    expect asked(desk) == ["Video on Article", "Map on Article"] and desk.offers() == []
    expect tab.texts(css(".card .verdict")) == ["17.5 kB over"]
  })
}

// ## Whatever is done on the form, and meanwhile

table Wanted | label: Str {
  lean_ads   | "Lean ads"
  video      | "Video"
}

table Kind | label: Str {
  article  | "Article"
  front    | "Front page"
}

// With `rival`, Editorial asks for that script there, or cancels if it has asked already.
type Step = choose(Wanted) | toggle(Kind) | offer | rival(Wanted, Kind)
type Steps = List<Step> where it.size <= 6

test "the form shows and sends just the pages and the offer that were chosen for its script" (
  steps: Steps,
) {
  play(() => {
    (desk, video) = crowded_article()
    tab = replace_ads(desk)
    var script = Wanted.lean_ads, ticked: List<Kind> = [:article], is_offered = true
    var rivals = Map<(Wanted, Kind), Text>()
    rivals[(:video, :article)] = video
    for step in steps {
      match step {
        :choose(wanted) => {
          pick(tab, wanted.label)
          if wanted != script { is_offered = false }
          script = wanted
        }
        :toggle(kind) => if not rivals.has((script, kind)) {
          tab.click(kind.label)
          if ticked.has(kind) { ticked.retain(it => it != kind) } else { ticked.push(kind) }
        }
        :offer => if ticked.has(:article) {
          tab.click(if is_offered { "Take back Ads" } else { "Offer Ads" })
          is_offered = not is_offered
        }
        :rival(wanted, kind) => {
          if rivals.swap_remove((wanted, kind)) is some(id) {
            desk.cy.send(Server.requests.cancel(id))
          } else {
            rivals[(wanted, kind)] = desk.ask(desk.cy, wanted.label, kind.label)
          }

          wait(15s)
        }
      }

      ticked.retain(kind => not rivals.has((script, kind)))
      expect Kind.all.all(kind => tab.is_checked(kind.label) == ticked.has(kind))
      expect tab.is_visible("Take back Ads") == (is_offered and ticked.has(:article))
    }

    if ticked.is_empty() {
      expect tab.is_disabled("Send request")
      return
    }

    tab.click(css("button.primary"))
    expect asked(desk)[rivals.size..]
      == Kind.all.filter(it => ticked.has(it)).map(it => "{script.label} on {it.label}")
    expect desk.offers()
      == if is_offered and ticked.has(:article) { ["Ads for {script.label}"] } else { [] }
  })
}
