import calls { Seen }
import server/scenarios
import ../share/forms { PageDetails, ScriptDetails }
import ./main { play }
import ./newsroom { Newsroom, crowded_article, newsroom }
import ./inbox
import ./scripts
import ./pages

with scenarios

test "asking for two pages makes a request for each, or for neither" {
  play(() => {
    desk = newsroom()
    (poll, article, front) =
      (desk.script("Poll").id, desk.page("Article").id, desk.page("Front page").id)
    taken = desk.ask(desk.bo, "Poll", "Front page")
    both = Server.requests.make(poll, [article, front, article], "For the election.", none)
    expect desk.cy.send(both) fails e
      and e.message == "Audience has already asked for Poll on Front page."
    expect desk.cy.send(Server.inbox.waiting()).size == 1

    desk.bo.send(Server.requests.cancel(taken))
    expect desk.cy.send(both).size == 2
    waiting = desk.ada.send(Server.inbox.waiting())
    expect waiting.map(it => "{it.request.page} {it.request.team.label} {it.quote.room_after}")
      == ["Article Editorial 100.0", "Front page Editorial 50.0"]
  })
}

test "a request needs a page, and a date that hasn't passed" {
  play(() => {
    desk = newsroom()
    (poll, article) = (desk.script("Poll").id, desk.page("Article").id)
    expect desk.cy.send(Server.requests.make(poll, [], "Please.", none)) fails e
      and e.message == "Choose at least one page."

    // It's 09:00 UTC on March 1, when it's still February 28 in Hawaii.
    late = Server.requests.make(poll, [article], "Please.", time.Date.parse("2027-02-27"))
    expect desk.cy.send(late) fails e and e.message == "That date has already passed."
    _ = desk.cy.send(
      Server.requests.make(poll, [article], "Please.", time.Date.parse("2027-02-28"))
    )
  })
}

test "only a request's own team can cancel it, and only once" {
  play(() => {
    desk = newsroom()
    id = desk.ask(desk.cy, "Poll", "Article")
    for other in [desk.ada, desk.eve] {
      expect other.send(Server.requests.cancel(id)) fails e
        and e.message == "Only Editorial can cancel this request."
    }

    desk.cy.send(Server.requests.cancel(id))
    expect desk.cy.send(Server.requests.cancel(id)) fails e
      and e.message == "This request has already been canceled."
  })
}

test "a script or a page can be deleted once no request is waiting, and the request is kept" {
  play(() => {
    desk = newsroom()
    (poll, article) = (desk.script("Poll"), desk.page("Article"))
    id = desk.ask(desk.cy, "Poll", "Article")
    deletions = [
      Server.scripts.delete(poll.id, Seen.of(ScriptDetails(poll))),
      Server.pages.delete(article.id, Seen.of(PageDetails(article))),
    ]

    for call in deletions {
      expect desk.eve.send(call) fails e and e.message.contains("is waiting")
    }

    desk.cy.send(Server.requests.cancel(id))
    for call in deletions { desk.eve.send(call) }
    expect desk.file(id).request.script == "Poll" and desk.file(id).request.page == "Article"
  })
}

test "a comment needs a request to be on" {
  play(() => {
    expect newsroom().cy.send(Server.requests.comment("no-such-id", "Hello?")) fails e
      and e.kind is :not_found
  })
}

// Has Ada ask for Lean ads on these pages, offering each script on the page that it's paired with.
fn ask_replacing(desk: Newsroom, pages: [Text], offered: [(Text, Text)]) -> List<Text> {
  replacing = offered.map(((script, page)) => {
    Replacement { page_id: desk.page(page).id, script_id: desk.script(script).id }
  })

  (lean, page_ids) = (desk.script("Lean ads").id, pages.map(it => desk.page(it).id))
  desk.ada.send(Server.requests.make(lean, page_ids, "It's lighter.", none, replacing: replacing))
}

test "a request is made with its team's offers, page by page" {
  play(() => {
    (desk, _) = crowded_article()
    _ = desk.place(desk.ada, "Ads", "Front page")
    ids = ask_replacing(desk, ["Front page", "Article"], [("Ads", "Article")])
    expect desk.page("Front page").offers == [] and desk.offers() == ["Ads for Lean ads"]
    expect desk.page("Article").offers[0].request_id == ids[1]
    expect desk.file(ids[1]).thread.map(it => it.step) == [none, some(:offered("Ads"))]
  })
}

test "if one of its offers is refused, no request is made for any page" {
  refused: (Text, Text) = each(("Comments", "Article"), ("Ads", "Front page"), ("Ads", "Article"))
  play(() => {
    (desk, _) = crowded_article()
    expect ask_replacing(desk, ["Article", "Front page"], [("Ads", "Article"), refused]) fails e
      and e.kind is :invalid | :forbidden
    expect ask_replacing(desk, ["Front page"], [("Ads", "Article")]) fails e and e.kind is :invalid
    expect desk.cy.send(Server.inbox.waiting()).size == 1 and desk.offers() == []
  })
}
