// Every way that a page might get past its limit, including people acting at once and crashes.
import calls { Edit, Seen }
import server/scenarios { kill, start }
import ../share/forms { HelperDetails, PageDetails, ScriptDetails }
import ./account { signed_in }
import ./helpers
import ./history
import ./inbox
import ./main { play }
import ./newsroom { approval, podcast_paper, newsroom, withdrawal }
import ./pages
import ./races { race }
import ./scripts

with scenarios

test "a script can grow until a page is exactly full, and is then stopped" {
  play(() => {
    desk = newsroom()
    for page in ["Article", "Front page"] { _ = desk.place(desk.ada, "Ads", page) }
    _ = desk.eve.send(desk.resizing("Ads", 87.5))
    expect desk.eve.send(desk.resizing("Ads", 87.6)) fails e
      and e.message.starts_with("That would put Front page 0.1 kB over its limit.")
    expect desk.weight("Article") == 100.0
  })
}

test "a helper is stopped from growing past a limit, or joining a script with no room for it" {
  play(() => {
    desk = newsroom()
    for page in ["Article", "Front page"] { _ = desk.place(desk.ada, "Ads", page) }
    (consent, ads) = (desk.helper("Consent"), desk.script("Ads"))
    grown = Edit.of(HelperDetails(consent), HelperDetails { name: "Consent", size: 91.0 })
    expect desk.eve.send(Server.helpers.update(consent.id, grown)) fails e
      and e.message.contains("Article 1 kB over its limit and Front page 51 kB over its limit")

    needier = ScriptDetails {
      ..ScriptDetails(ads),
      helper_ids: [consent.id, desk.helper("React").id],
    }

    expect desk.eve.send(
      Server.scripts.update(ads.id, Edit.of(ScriptDetails(ads), needier))
    ) fails e and e.message.contains("Front page 12.5 kB over")
  })
}

test "a limit can come down to a page's weight, and no further" {
  play(() => {
    desk = newsroom()
    _ = desk.place(desk.ada, "Ads", "Article")
    expect desk.eve.send(desk.setting_limit("Article", 72.4)) fails e
      and e.message == "It already weighs 72.5 kB. Withdraw a script first."
    _ = desk.eve.send(desk.setting_limit("Article", 72.5))
    expect desk.weight("Article") == 72.5
  })
}

test "of two approvals at once that each fit alone, exactly one is made" {
  play(() => {
    (desk, lead) = (newsroom(), signed_in("admin"))
    (ads, poll) = (desk.ask(desk.ada, "Ads", "Front page"), desk.ask(desk.cy, "Poll", "Front page"))
    race(desk.eve.new_call(approval(ads, 72.5)), lead.new_call(approval(poll, 50.0)), replies => {
      expect replies.count(reply => reply.status() == 200) == 1
      expect replies.any(reply => reply.contains("22.5 kB over its limit"))
      expect desk.weight("Front page") == if replies[0].status() == 200 { 72.5 } else { 50.0 }
    })
  })
}

test "of an approval and a lower limit at once, exactly one is made" {
  play(() => {
    (desk, lead) = (newsroom(), signed_in("admin"))
    (ads, lowering) = (desk.ask(desk.ada, "Ads", "Article"), desk.setting_limit("Article", 70.0))
    race(desk.eve.new_call(approval(ads, 72.5)), lead.new_call(lowering), replies => {
      expect replies.count(reply => reply.status() == 200) == 1
      expect desk.weight("Article") <= desk.page("Article").limit
    })
  })
}

test "an approval is made once, even if the server crashes or its disk fails" {
  play(() => {
    desk = newsroom()
    id = desk.ask(desk.ada, "Ads", "Article")
    same_call = desk.eve.with_header("idempotency-key", "first-approval")
    _ = simulate(() => same_call.post_call(approval(id, 72.5)))
    same_call.send(approval(id, 72.5))
    expect desk.page("Article").placements.size == 1 and desk.file(id).thread.size == 2
  })
}

test "after a restart, a full page is still full" {
  play(() => {
    desk = newsroom()
    _ = desk.place(desk.ada, "Ads", "Front page")
    poll = desk.ask(desk.cy, "Poll", "Front page")
    kill()
    start([])
    expect desk.eve.send(approval(poll, 50.0)) fails e and e.message.contains("22.5 kB over")
  })
}

// ## Pages that are over

test "a confirmed size puts a page over, prices every request, and lasts through a restart" {
  play(() => {
    (desk, podcast) = podcast_paper()
    expect desk.eve.send(desk.resizing_helper("Player", 70.0)) fails e
      and e.message == "That would put Article 30 kB over its limit."
    expect desk.helper("Player").size == 40.0

    desk.grow_player()
    if each(false, true) {
      kill()
      start([])
    }

    expect desk.weight("Article") == 130.0 and desk.page("Article").placements.size == 1
    events = desk.cy.send(Server.history.of_page(desk.page("Article").id, none)).events
    expect events.map(it => (it.was, it.now)) == [(100.0, 130.0), (0.0, 100.0)]
    quote = desk.cy.send(Server.inbox.waiting())[0].quote
    expect (quote.added.total(), quote.room_after) == (80.0, -10.0)
    expect desk.eve.send(approval(podcast, 80.0)) fails e and e.message.contains("10 kB over")
  })
}

test "a confirmation has to name just the pages and amounts that there are now" {
  play(() => {
    (desk, podcast) = podcast_paper()
    desk.eve.send(approval(podcast, 50.0))
    (article, front) = (desk.over("Article", 30.0), desk.over("Front page", 10.0))
    for wrong in [
      [article, desk.over("Front page", 10.1)],
      [article, desk.over("Front page", 9.9)],
    ] {
      expect desk.eve.send(desk.resizing_helper("Player", 70.0, confirmed: wrong)) fails e
        and e.code == "over_limit"
    }

    both = desk.resizing_helper("Player", 70.0, confirmed: [article, front])
    expect desk.cy.send(both) fails e and e.kind is :forbidden
    _ = desk.eve.send(desk.setting_limit("Article", 130.0))
    expect desk.eve.send(both) fails e
      and e.message == "That would put Front page 10 kB over its limit."

    // With no such page left, there's nothing to ask.
    _ = desk.eve.send(desk.setting_limit("Front page", 110.0))
    _ = desk.eve.send(both)
  })
}

test "while a page is over, only a lower limit is refused, and only more weight is stopped" {
  play(() => {
    (desk, _) = podcast_paper()
    desk.grow_player()
    expect desk.eve.send(desk.setting_limit("Article", 90.0)) fails e and e.field == "limit"
    _ = desk.eve.send(desk.setting_limit("Article", 110.0))
    expect desk.eve.send(desk.setting_limit("Article", 109.9)) fails e and e.field == "limit"
    expect desk.page("Article").excess(desk.website().catalog) == 20.0

    (page, video) = (PageDetails(desk.page("Article")), ScriptDetails(desk.script("Video")))
    to_story = Edit.of(page, PageDetails { ..page, name: "Story" })
    _ = desk.eve.send(Server.pages.update(desk.page("Article").id, to_story))
    to_film = Edit.of(video, ScriptDetails { ..video, name: "Film" })
    _ = desk.eve.send(Server.scripts.update(desk.script("Video").id, to_film))
    (maps, quiz) =
      (HelperDetails { name: "Maps", size: 9.0 }, ScriptDetails { name: "Quiz", size: 9.0 })
    desk.eve.send(Server.helpers.delete(desk.eve.send(Server.helpers.add(maps)), Seen.of(maps)))
    desk.eve.send(Server.scripts.delete(desk.eve.send(Server.scripts.add(quiz)), Seen.of(quiz)))
    _ = desk.eve.send(desk.resizing("Ads", 100.0))
    _ = desk.eve.send(desk.resizing_helper("Player", 65.0))
    expect desk.page("Story").excess(desk.website().catalog) == 15.0

    expect desk.eve.send(desk.resizing_helper("Player", 65.1)) fails e
      and e.message == "That would put Story 15.1 kB over its limit."
  })
}

test "a request for a page that's over waits until the page would end within its limit" {
  play(() => {
    (desk, _) = podcast_paper()
    desk.grow_player()
    counter = desk.ask(desk.bo, "Counter", "Article")
    expect desk.eve.send(approval(counter, 5.0)) fails e
      and e.message == "It doesn't fit now: Article would be 35 kB over its limit."
    desk.cy.send(withdrawal(desk.placement("Video", "Article"), frees: 130.0))
    desk.eve.send(approval(counter, 5.0))
  })
}

test "a script can be withdrawn though its page stays over" {
  play(() => {
    (desk, _) = podcast_paper()
    _ = desk.eve.send(desk.setting_limit("Article", 105.0))
    counter = desk.place(desk.bo, "Counter", "Article")
    desk.grow_player()
    desk.bo.send(withdrawal(counter, frees: 5.0))
    expect desk.page("Article").excess(desk.website().catalog) == 25.0
  })
}

test "of an approval and a confirmed edit at once that overfill a page, exactly one is made" {
  play(() => {
    ((desk, podcast), lead) = (podcast_paper(), signed_in("admin"))
    growing = desk.resizing_helper("Player", 70.0, confirmed: [desk.over("Article", 30.0)])
    race(desk.eve.new_call(approval(podcast, 50.0)), lead.new_call(growing), replies => {
      expect replies.count(reply => reply.status() == 200) == 1
      expect replies.any(reply => reply.contains("10 kB over its limit"))
      expect (desk.weight("Article"), desk.weight("Front page"))
        == if replies[0].status() == 200 { (100.0, 80.0) } else { (130.0, 30.0) }
    })
  })
}
