import calls { Seen }
import server/scenarios
import ../share/forms { PageDetails, ScriptDetails }
import ./account { signed_in }
import ./main { play }
import ./newsroom { approval, newsroom, withdrawal }
import ./scripts
import ./pages
import ./people { id_of }
import ./requests

with scenarios

test "a helper is paid for by the first script that needs it, and freed with the last" {
  play(() => {
    desk = newsroom()
    (comments, poll) =
      (desk.ask(desk.bo, "Comments", "Article"), desk.ask(desk.cy, "Poll", "Article"))
    desk.eve.send(approval(comments, adds: 65.0))
    desk.eve.send(approval(poll, adds: 10.0))
    expect desk.weight("Article") == 75.0 and desk.weight("Front page") == 0.0

    desk.bo.send(withdrawal(comments, frees: 25.0))
    expect desk.weight("Article") == 50.0
    desk.cy.send(withdrawal(poll, frees: 50.0))
    expect desk.weight("Article") == 0.0
  })
}

test "a request that doesn't fit waits until a withdrawal makes room" {
  play(() => {
    desk = newsroom()
    (ads, poll) =
      (desk.place(desk.ada, "Ads", "Front page"), desk.ask(desk.cy, "Poll", "Front page"))
    expect desk.eve.send(approval(poll, adds: 50.0)) fails e
      and e.message == "It doesn't fit now: Front page would be 22.5 kB over its limit."
    desk.ada.send(withdrawal(ads, frees: 72.5))
    desk.eve.send(approval(poll, adds: 50.0))
  })
}

test "only an engineer approves or declines, and a request is decided once" {
  play(() => {
    desk = newsroom()
    id = desk.ask(desk.cy, "Poll", "Article")
    for person in [desk.ada, desk.bo, desk.cy] {
      expect person.send(approval(id, 50.0)) fails e
        and e.message == "Only engineers can approve a request."
      expect person.send(Server.decisions.decline(id, "No.")) fails e and e.kind is :forbidden
    }

    desk.eve.send(approval(id, 50.0))
    already = "This request has already been approved."
    expect desk.eve.send(approval(id, 50.0)) fails e and e.message == already
    expect desk.eve.send(Server.decisions.decline(id, "No.")) fails e and e.message == already
    expect desk.cy.send(Server.requests.cancel(id)) fails e and e.message == already
    expect desk.ask(desk.bo, "Poll", "Article") fails e
      and e.message == "Poll is already on Article."
  })
}

test "a decision is stopped if its amount has changed since it was shown" {
  play(() => {
    desk = newsroom()
    (comments, poll) =
      (desk.place(desk.bo, "Comments", "Article"), desk.ask(desk.cy, "Poll", "Article"))
    desk.bo.send(withdrawal(comments, frees: 65.0))
    expect desk.eve.send(approval(poll, adds: 10.0)) fails e and e.message.contains("now add 50 kB")

    desk.eve.send(approval(poll, adds: 50.0))
    _ = desk.place(desk.bo, "Comments", "Article")
    expect desk.cy.send(withdrawal(poll, frees: 50.0)) fails e
      and e.message.contains("now free 10 kB")
  })
}

test "another desk can't withdraw a script, and an engineer has to say why" {
  play(() => {
    desk = newsroom()
    id = desk.place(desk.ada, "Ads", "Article")
    expect desk.cy.send(withdrawal(id, 72.5, "It's slow.")) fails e
      and e.message == "Only Advertising or an engineer can withdraw this script."
    expect desk.eve.send(withdrawal(id, 72.5)) fails e
      and e.message == "Tell Advertising why you're taking it off."
    desk.eve.send(withdrawal(id, 72.5, "It's serving malware."))
    expect desk.file(id).thread.last()?.words == "It's serving malware."
  })
}

test "a late withdrawal doesn't take off a script that has been approved again" {
  play(() => {
    desk = newsroom()
    first = desk.place(desk.ada, "Ads", "Article")
    desk.ada.send(withdrawal(first, 72.5))
    _ = desk.place(desk.ada, "Ads", "Article")
    expect desk.ada.send(withdrawal(first, 72.5)) fails e and e.kind is :invalid
    expect desk.weight("Article") == 72.5
  })
}

test "a script that's on a page can't be deleted, and nor can the page" {
  play(() => {
    desk = newsroom()
    _ = desk.place(desk.ada, "Ads", "Article")
    (ads, article) = (desk.script("Ads"), desk.page("Article"))
    expect desk.eve.send(Server.scripts.delete(ads.id, Seen.of(ScriptDetails(ads)))) fails e
      and e.message == "Ads can't be deleted while it's on Article."
    expect desk.eve.send(Server.pages.delete(article.id, Seen.of(PageDetails(article)))) fails e
      and e.message == "Article can't be deleted while it has scripts on it."
  })
}

test "a script stays with its team, and a right goes with its role, when people move" {
  play(() => {
    (desk, lead) = (newsroom(), signed_in("admin"))
    (ads, poll) = (desk.place(desk.ada, "Ads", "Article"), desk.ask(desk.cy, "Poll", "Article"))
    lead.send(Server.people.set_role(id_of(lead, "ada"), :editorial))
    lead.send(Server.people.set_role(id_of(lead, "eve"), :advertising))
    expect desk.ada.send(withdrawal(ads, 72.5)) fails e and e.kind is :forbidden
    expect desk.eve.send(approval(poll, 50.0)) fails e and e.kind is :forbidden
    desk.eve.send(withdrawal(ads, 72.5))
  })
}
