import test_tabs { BrowserTab, css }
import server/scenarios
import ../../share/sizes { kb }
import ../inbox
import ../main { play }
import ../newsroom { approval, crowded_article, newsroom, withdrawal }
import ./reading { rows }

with scenarios, test_tabs

test "each script shows what it would free, and where that would leave the request" {
  play(() => {
    (desk, video) = crowded_article()
    tab = desk.ada.open_tab("/requests/{video}")
    expect tab.texts(css(".card .verdict")) == ["47.5 kB over"]
    expect rows(tab, "Scripts on Article") == [
      "Ads Takes Consent with it. | Advertising | 72.5 kB | Fits, 12.5 kB to spare It would bring back Consent. | Offer Withdraw",
      "Comments Others still need React. | Audience | 25 kB | 22.5 kB over",
      "Poll Others still need React. | Editorial | 10 kB | 37.5 kB over",
    ]
  })
}

test "two scripts together free the helper that they share, though this request needs it back" {
  play(() => {
    (desk, video) = crowded_article()
    tab = desk.ada.open_tab("/requests/{video}")
    tab.click("Select Comments")
    expect tab.texts(css(".plan p")) == ["That would free 25 kB: Comments."]
    tab.click("Select Poll")
    expect tab.texts(css(".plan p")) == ["That would free 75 kB: Comments, Poll and React."]
    expect tab.texts(css(".plan .titled")) == ["12.5 kB over It would bring back React."]
    expect tab.attribute(css(".plan .weight-bar"), "aria-label")
      == "72.5 kB of 150 kB used, and 90 kB requested"
  })
}

test "a sponsor makes room from the request's own screen" {
  play(() => {
    (desk, video) = crowded_article()
    tab = desk.ada.open_tab("/requests/{video}")
    tab.click("Withdraw Ads")
    tab.click("Take it off")
    expect tab.texts(css(".verdict")) == ["Fits, 12.5 kB to spare"]
      and not tab.is_visible(css(".make-room"))
  })
}

test "a script that's too heavy for an empty page says that withdrawals won't help" {
  play(() => {
    desk = newsroom()
    tab = desk.cy.open_tab("/requests/{desk.ask(desk.cy, "Video", "Front page")}")
    expect tab.has_text(css(".make-room"), "Even alone on the page it's 2.5 kB over")
  })
}

test "a page with a limit of 0 has nothing left, and can be asked for though nothing would help" {
  play(() => {
    (desk, _) = crowded_article()
    _ = desk.eve.send(desk.setting_limit("Front page", 0.0))
    tab = desk.cy.open_tab("/")
    expect tab.texts(css(".room.warning")) == ["2.5 kB left", "0 kB left"]
    tab.visit("/new-request?script={desk.script("Counter").id}&page={desk.page("Front page").id}")
    tab.type("Why do you need it?", "To count readers.")
    tab.click("Send request")
    expect tab.texts(css("h1")) == ["Counter on Front page"]
    expect tab.texts(css(".verdict")) == ["2.5 kB over"]
    expect tab.has_text(css(".make-room"), "No withdrawals would be enough.")
    expect tab.attribute(css(".weight-bar"), "aria-label")
      == "0 kB of 0 kB used, and 2.5 kB requested"
  })
}

test "a sponsor offers a script and takes it back, and each outcome counts what's offered" {
  play(() => {
    (desk, _) = crowded_article()
    chart = desk.ask(desk.cy, "Chart", "Article")
    _ = desk.offer(desk.cy, "Poll", chart)
    tab = desk.bo.open_tab("/requests/{chart}")
    expect rows(tab, "Scripts on Article") == [
      "Ads Takes Consent with it. | Advertising | 72.5 kB | Fits, 55 kB to spare",
      "Comments Others still need React. | Audience | 25 kB | Fits, 47.5 kB to spare | Offer Withdraw",
      "Poll Others still need React. Offered | Editorial | 10 kB | 17.5 kB over",
    ]
    tab.click("Select Ads")
    expect tab.texts(css(".plan .titled")) == ["Fits, 55 kB to spare"]

    tab.click("Offer Comments")
    expect tab.texts(css(".trade")) == ["As a trade: Frees 45 kB Fits, 47.5 kB to spare"]
    tab.click("Take back Comments")
    expect tab.texts(css(".thread .who"))[2..]
      == ["bo offered Comments", "bo took back the offer of Comments"]

    tab.click("Offer Comments")
    desk.eve.open_tab(tab.address()).click("Approve")
    expect desk.weight("Article") == 102.5
  })
}

test "a team can offer to a request that fits already, and an engineer offers only Engineering's" {
  play(() => {
    (desk, video) = crowded_article()
    engineer = desk.eve.open_tab("/requests/{video}")
    expect engineer.is_visible("Take off Ads") and not engineer.is_visible("Offer Ads")

    tab = desk.ada.open_tab("/requests/{desk.ask(desk.cy, "Counter", "Article")}")
    expect rows(tab, "Scripts on Article").size == 1
    tab.click("Offer Ads")
    expect tab.texts(css(".offers li")) == ["Ads Advertising Stays on"]
    expect tab.texts(css(".trade")) == ["With nothing taken off: Adds 2.5 kB Fits exactly"]
  })
}

// What the table says would become of the request, if this script came off.
fn outcome(tab: BrowserTab, script: Str) -> Text {
  row = rows(tab, "Scripts on Article").first_where(it => it.starts_with(script))
    else panic("it isn't listed")
  Text(row.split_text(" | ").list()[3])
}

fn outcomes(tab: BrowserTab) -> List<Text> {
  ["Ads", "Comments", "Poll"].map(it => outcome(tab, it))
}

test "an outcome counts another team's offer only if the proposal would still use it" {
  play(() => {
    (desk, _) = crowded_article()
    map = desk.ask(desk.cy, "Map", "Article")
    _ = desk.offer(desk.bo, "Comments", map)
    _ = desk.offer(desk.ada, "Ads", map)
    tab = desk.eve.open_tab("/requests/{map}")
    expect outcomes(tab)
      == ["Fits, 55 kB to spare", "Fits, 7.5 kB to spare", "Fits, 57.5 kB to spare"]
    expect tab.texts(css(".counted")) == [
      "Each outcome is what the desk's proposal would leave after that withdrawal. It counts other teams' offers (Comments and Ads) only where the proposal would still use them.",
    ]

    (script, left) = each(("Ads", "55"), ("Comments", "7.5"), ("Poll", "57.5"))
    tab.click("Take off {script}")
    tab.type(css("dialog textarea"), "It's slow.")
    tab.click("Take it off")
    tab.click("Approve")
    expect tab.is_visible("Article now has {left} kB left")
  })
}

test "an outcome always counts the requesting team's own offer" {
  play(() => {
    (desk, _) = crowded_article()
    map = desk.ask(desk.cy, "Map", "Article")
    _ = desk.offer(desk.cy, "Poll", map)
    tab = desk.eve.open_tab("/requests/{map}")
    expect outcomes(tab) == ["Fits, 65 kB to spare", "Fits, 57.5 kB to spare", "7.5 kB over"]
    expect tab.texts(css(".counted")) == [
      "Each outcome is what the desk's proposal would leave after that withdrawal. It always counts what Editorial has offered (Poll).",
    ]
  })
}

test "scripts that are ticked together leave out an offer that's no longer needed, as does their bar" {
  play(() => {
    (desk, _) = crowded_article()
    chart = desk.ask(desk.cy, "Chart", "Article")
    _ = desk.offer(desk.bo, "Comments", chart)
    tab = desk.cy.open_tab("/requests/{chart}")
    expect outcomes(tab) == ["Fits, 45 kB to spare", "2.5 kB over", "Fits, 47.5 kB to spare"]
    for script in ["Ads", "Poll"] { tab.click("Select {script}") }
    expect tab.texts(css(".plan .titled")) == ["Fits, 55 kB to spare"]
    expect tab.attribute(css(".plan .weight-bar"), "aria-label")
      == "65 kB of 150 kB used, and 30 kB requested"
  })
}

test "a helper isn't said to come back if the offer that would take it off isn't used" {
  play(() => {
    (desk, video) = crowded_article()
    _ = desk.offer(desk.bo, "Comments", video)
    tab = desk.cy.open_tab("/requests/{video}")
    expect outcome(tab, "Poll") == "12.5 kB over It would bring back React."
    for script in ["Ads", "Poll"] { tab.click("Select {script}") }
    expect tab.texts(css(".plan .titled"))
      == ["Fits, 22.5 kB to spare It would bring back Consent."]
  })
}

// ## Whatever is offered, and whatever comes off

table Placed | label: Str {
  ads        | "Ads"
  comments   | "Comments"
  poll       | "Poll"
}

table Wanted | label: Str {
  map        | "Map"
  chart      | "Chart"
  lean_ads   | "Lean ads"
}

type Few = List<Placed> where it.size <= 4

// The request is from the team that sponsors `askers`.
test "an outcome and its bar show what withdrawing and then approving the proposal really leaves" (
  wanted: Wanted,
  askers: Placed,
  offered: Few,
  first: Placed,
  second: Placed,
) {
  play(() => {
    (desk, _) = crowded_article()
    sponsors = [desk.ada, desk.bo, desk.cy]
    id = desk.ask(sponsors[Int(askers)], wanted.label, "Article")
    for it in Set.of(offered) { _ = desk.offer(sponsors[Int(it)], it.label, id) }
    tab = desk.eve.open_tab("/requests/{id}")
    for it in Set.of([first, second]) { tab.click("Select {it.label}") }
    shown = tab.texts(css(".plan .verdict"))[0]
    bar = tab.attribute(css(".plan .weight-bar"), "aria-label") else ""
    if first == second { expect outcome(tab, first.label).starts_with(shown) }

    for it in Set.of([first, second]) {
      frees = desk.page("Article").freed_by(desk.website().catalog, [desk.script(it.label).id])
      sponsors[Int(it)].send(withdrawal(desk.placement(it.label, "Article"), frees.total()))
    }

    waiting = copy desk.eve.send(Server.inbox.waiting())[1]
    desk.eve.send(approval(id, waiting.proposal().net, using: waiting.offer_ids())) catch refusal {
      expect refusal.message == "It doesn't fit now: Article would be {shown} its limit."
      return
    }

    weight = desk.weight("Article")
    expect shown == "Fits, {kb(150.0 - weight)} to spare"
    adds =
      desk.page("Article").freed_by(desk.website().catalog, [desk.script(wanted.label).id]).total()
    expect bar == "{kb(weight - adds)} of 150 kB used, and {kb(adds)} requested"
  })
}
