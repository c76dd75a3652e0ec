import server/scenarios
import ./account { signed_in }
import ./decisions
import ./main { play }
import ./newsroom { approval, crowded_article, withdrawal }
import ./people { id_of, invited }
import ./races { race }
import ./requests

with scenarios

test "only its sponsor offers a script, once to each request, and it stays on the page" {
  play(() => {
    (desk, video) = crowded_article()
    for other in [desk.cy, desk.eve] {
      expect desk.offer(other, "Ads", video) fails e
        and e.message == "Only Advertising can offer Ads."
    }

    _ = desk.offer(desk.ada, "Ads", video)
    expect desk.offer(desk.ada, "Ads", video) fails e
      and e.message == "Ads has already been offered to this request."
    _ = desk.offer(desk.ada, "Ads", desk.ask(desk.cy, "Counter", "Article"))  // That fits already.
    expect desk.offers() == ["Ads for Video", "Ads for Counter"] and desk.weight("Article") == 147.5
  })
}

test "a script is only offered to a request that's waiting for a page that it's on" {
  play(() => {
    (desk, video) = crowded_article()
    expect desk.offer(desk.ada, "Ads", desk.ask(desk.cy, "Map", "Front page")) fails e
      and e.message == "Ads isn't on Front page now, so it can't be offered."
    expect desk.offer(desk.ada, "Ads", desk.placement("Poll", "Article")) fails e
      and e.message == "This request has already been approved."
    desk.cy.send(Server.requests.cancel(video))
    expect desk.offer(desk.ada, "Ads", video) fails e and e.kind is :invalid
  })
}

test "an offer outlasts whoever made it, and only someone on its team can take it back" {
  play(() => {
    ((desk, video), lead) = (crowded_article(), signed_in("admin"))
    taking_back = Server.offers.take_back(video, desk.offer(desk.ada, "Ads", video))
    lead.send(Server.people.set_role(id_of(lead, "ada"), :audience))
    for other in [desk.ada, desk.cy, desk.eve, lead] {
      expect other.send(taking_back) fails e
        and e.message == "Only Advertising can take back this offer."
    }

    lead.send(Server.people.set_disabled(id_of(lead, "ada"), true))
    expect desk.offers() == ["Ads for Video"]
    invited("al", :advertising).0.send(taking_back)
    expect desk.offers() == []
    expect desk.file(video).thread[1..].map(it => "{it.author} {it.step?.phrase() else ""}")
      == ["ada offered Ads", "al took back the offer of Ads"]
  })
}

test "taking back leaves the script's other offers, and a late click leaves a newer one" {
  play(() => {
    (desk, video) = crowded_article()
    map = desk.ask(desk.cy, "Map", "Article")
    (first, for_map) = (desk.offer(desk.ada, "Ads", video), desk.offer(desk.ada, "Ads", map))
    desk.ada.send(Server.offers.take_back(video, first))
    _ = desk.offer(desk.ada, "Ads", video)
    expect desk.ada.send(Server.offers.take_back(video, each(first, for_map))) fails e
      and e.message == "That offer has already ended."
    expect desk.offers() == ["Ads for Map", "Ads for Video"]
  })
}

test "an offer ends when its script leaves the page, and doesn't come back with it" {
  play(() => {
    (desk, video) = crowded_article()
    _ = desk.offer(desk.ada, "Ads", video)
    _ = desk.offer(desk.cy, "Poll", video)
    each(desk.ada, desk.eve)
      .send(withdrawal(desk.placement("Ads", "Article"), 72.5, "It's broken."))
    _ = desk.place(desk.ada, "Ads", "Article")
    expect desk.offers() == ["Poll for Video"]
  })
}

test "an offer ends when its request stops waiting, and doesn't pass to a new one" {
  play(() => {
    (desk, video) = crowded_article()
    counter = desk.ask(desk.cy, "Counter", "Article")
    for id in [video, counter] { _ = desk.offer(desk.ada, "Ads", id) }
    if each(true, false) {
      desk.eve.send(Server.decisions.decline(video, "Too heavy."))
    } else {
      desk.cy.send(Server.requests.cancel(video))
    }

    _ = desk.ask(desk.cy, "Video", "Article")
    expect desk.offers() == ["Ads for Counter"] and desk.weight("Article") == 147.5
    desk.eve.send(approval(counter, 2.5))
    expect desk.offers() == [] and desk.weight("Article") == 150.0
  })
}

test "of two teammates who offer one script at once, exactly one does" {
  play(() => {
    (desk, video) = crowded_article()
    al = invited("al", :advertising).0
    offering = Server.offers.make(video, desk.script("Ads").id)
    race(desk.ada.new_call(offering), al.new_call(offering), replies => {
      expect replies.map(it => it.status()).sorted() == [200, 400]
      expect desk.offers() == ["Ads for Video"]
    })
  })
}
