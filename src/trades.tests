// Approvals that use offers. Each starts from an Article of 147.5 kB, whose limit is 150.
import calls { ExportCall }
import server/scenarios { kill, start }
import ../share/sizes { Kb }
import ./account { signed_in }
import ./history
import ./inbox
import ./main { play }
import ./newsroom { approval, crowded_article, withdrawal }
import ./offers
import ./people { invited }
import ./races { race }

with scenarios

test "a trade puts one script on and withdraws another, after a restart, in one line of history" {
  play(() => {
    (desk, video) = crowded_article()
    (ads, offer) = (desk.placement("Ads", "Article"), desk.offer(desk.ada, "Ads", video))
    kill()
    start([])
    desk.eve.send(approval(video, -10.0, using: [offer]))
    expect desk.loaded("Article") == ["Comments", "Poll", "Video"] and desk.offers() == []

    lines = desk.cy.send(Server.history.of_page(desk.page("Article").id, none)).events
    expect lines.size == 4 and (lines[0].was, lines[0].now) == (147.5, 137.5)
    expect lines[0].change == :approved("Video") and lines[0].taken_off == ["Ads"]
    expect desk.ada.send(Server.inbox.news()).map(it => "{it.script} {it.status.name}")
      == ["Ads withdrawn"]
    entry = copy desk.file(ads).thread[2]
    expect entry.author == "eve" and entry.status == :withdrawn and entry.words is none
    expect entry.step == :made_way(video, "Video")
    _ = desk.ask(desk.ada, "Ads", "Article")
  })
}

test "a team's own offer is used even if there's room, and can't be left out" {
  play(() => {
    (desk, _) = crowded_article()
    lean = desk.ask(desk.ada, "Lean ads", "Article")
    offer = desk.offer(desk.ada, "Ads", lean)
    _ = desk.eve.send(desk.setting_limit("Article", 300.0))
    expect desk.eve.send(approval(lean, 45.0)) fails e and e.code == "changed_elsewhere"
    desk.eve.send(approval(lean, -15.0, using: [offer]))
    expect desk.loaded("Article") == ["Comments", "Poll", "Lean ads"]
      and desk.weight("Article") == 132.5
  })
}

test "the engineer chooses among other teams' offers, and each has to be needed" {
  play(() => {
    (desk, _) = crowded_article()
    map = desk.ask(desk.cy, "Map", "Article")
    (comments, ads) = (desk.offer(desk.bo, "Comments", map), desk.offer(desk.ada, "Ads", map))
    expect desk.eve.send(approval(map, -77.5, using: [comments, ads])) fails e
      and e.message == "Ads isn't needed: it would fit with that still on Article."
    desk.eve.send(approval(map, -52.5, using: [ads]))
    expect desk.loaded("Article") == ["Comments", "Poll", "Map"] and desk.weight("Article") == 95.0
    expect desk.offers() == []
  })
}

test "no other team's offer is used for a request that fits exactly without it" {
  play(() => {
    (desk, _) = crowded_article()
    map = desk.ask(desk.cy, "Map", "Article")
    (comments, ads) = (desk.offer(desk.bo, "Comments", map), desk.offer(desk.ada, "Ads", map))
    _ = desk.eve.send(desk.setting_limit("Article", 167.5))
    expect desk.eve.send(approval(map, -5.0, using: [comments])) fails e
      and e.message.starts_with("Comments isn't needed")
    expect desk.eve.send(approval(map, -52.5, using: [ads])) fails e
      and e.message.starts_with("Ads isn't needed")
    desk.eve.send(approval(map, 20.0))
    expect desk.weight("Article") == 167.5 and desk.offers() == []
  })
}

test "offers that aren't enough take nothing off" {
  play(() => {
    (desk, video) = crowded_article()
    (poll, comments) = (desk.offer(desk.cy, "Poll", video), desk.offer(desk.bo, "Comments", video))
    expect desk.eve.send(approval(video, 15.0, using: [poll, comments])) fails e
      and e.message == "It doesn't fit now: Article would be 12.5 kB over its limit."
    expect desk.weight("Article") == 147.5
    desk.eve.send(approval(video, -20.0, using: [poll, desk.offer(desk.ada, "Ads", video)]))
    expect desk.loaded("Article") == ["Comments", "Video"] and desk.weight("Article") == 127.5
  })
}

test "an offer that has ended, or is to another request, stops the approval" {
  play(() => {
    (desk, video) = crowded_article()
    (ended, al) = (desk.offer(desk.ada, "Ads", video), invited("al", :advertising).0)
    al.send(Server.offers.take_back(video, ended))
    for_map = desk.offer(desk.ada, "Ads", desk.ask(desk.cy, "Map", "Article"))
    if each(false, true) { _ = desk.offer(desk.ada, "Ads", video) }
    expect desk.eve.send(approval(video, -10.0, using: [each(ended, for_map)])) fails e
      and e.message == "Its offers have changed. Look again before you approve it."
    expect desk.loaded("Article") == ["Ads", "Comments", "Poll"]
  })
}

test "a trade on a page that's over has to bring it within its limit, by the amount that was seen" {
  play(() => {
    (desk, video) = crowded_article()
    _ = desk.eve.send(desk.resizing_helper("React", 70.0, confirmed: [desk.over("Article", 27.5)]))
    ads = desk.offer(desk.ada, "Ads", video)
    expect desk.eve.send(approval(video, -10.0, using: [ads])) fails e
      and e.message.contains("17.5 kB over")

    both: List<Text> = [ads, desk.offer(desk.bo, "Comments", video)]
    _ = desk.eve.send(desk.resizing("Ads", 55.0))
    expect desk.eve.send(approval(video, -35.0, using: both)) fails e
      and e.message == "This would now free 30 kB. Look again before you approve it."
    desk.eve.send(approval(video, -30.0, using: both))
    expect desk.loaded("Article") == ["Poll", "Video"] and desk.weight("Article") == 142.5
  })
}

// ## At the same moment

test "of two trades at once for one script, exactly one is made" {
  play(() => {
    (desk, video) = crowded_article()
    map = desk.ask(desk.cy, "Map", "Article")
    for_video = approval(video, -10.0, using: [desk.offer(desk.ada, "Ads", video)])
    for_map = approval(map, -52.5, using: [desk.offer(desk.ada, "Ads", map)])
    race(desk.eve.new_call(for_video), signed_in("admin").new_call(for_map), replies => {
      expect replies.count(it => it.status() == 200) == 1
      (weight, loser): (Kb, Text) = if replies[0].status() == 200 {
        (137.5, map)
      } else {
        (95.0, video)
      }

      expect desk.weight("Article") == weight and desk.offers() == []
      expect desk.cy.send(Server.inbox.waiting()).map(it => (it.request.id, it.quote.room_after))
        == [(loser, -7.5)]
    })
  })
}

test "of a trade and its offer's ending at once, exactly one is made" {
  play(() => {
    (desk, video) = crowded_article()
    offer = desk.offer(desk.ada, "Ads", video)
    (ending, untraded): (ExportCall<()>, Kb) = each(
      (withdrawal(desk.placement("Ads", "Article"), 72.5), 75.0),
      (Server.offers.take_back(video, offer), 147.5),
    )

    trade = approval(video, -10.0, using: [offer])
    race(desk.eve.new_call(trade), desk.ada.new_call(ending), replies => {
      expect replies.count(it => it.status() == 200) == 1 and desk.offers() == []
      expect desk.weight("Article") == if replies[0].status() == 200 { 137.5 } else { untraded }
    })
  })
}

test "a trade is made whole and once, even if the server crashes or its disk fails" {
  play(() => {
    (desk, video) = crowded_article()
    (ads, offer) = (desk.placement("Ads", "Article"), desk.offer(desk.ada, "Ads", video))
    same_call = desk.eve.with_header("idempotency-key", "first-trade")
    _ = simulate(() => same_call.post_call(approval(video, -10.0, using: [offer])))
    expect (desk.loaded("Article"), desk.offers(), desk.file(ads).request.status) is (
      ["Ads", "Comments", "Poll"],
      ["Ads for Video"],
      :approved,
    ) | (["Comments", "Poll", "Video"], [], :withdrawn)
    same_call.send(approval(video, -10.0, using: [offer]))
    expect desk.weight("Article") == 137.5 and desk.file(ads).thread.size == 3
  })
}
