// Each starts from the busy desk, where Article weighs 147.5 kB of 150 and Front page is empty.
import server/scenarios { kill, start }
import ./account { signed_in }
import ./inbox
import ./main { play }
import ./newsroom { Backlog, Newsroom, approval, approval_of_all, busy_desk, listing }
import ./offers
import ./races { race }

with scenarios

fn three_ready(ids: Backlog) -> List<Listed> {
  [listing(ids.comments, 65.0), listing(ids.poll, 50.0), listing(ids.counter, 2.5)]
}

// Has Eve approve these, and returns those that were skipped, each as its script and why.
fn skips(desk: Newsroom, listed: List<Listed>) -> List<Text> {
  desk.eve.send(approval_of_all(listed))
    .map(it => { "{desk.file(it.request_id).request.script}: {it.why}" })
}

fn waiting(desk: Newsroom) -> List<Text> {
  desk.cy.send(Server.inbox.waiting()).map(it => it.request.script)
}

// The three that were ready have each been approved and recorded once, and nothing else has.
fn expect_three_approved(desk: Newsroom, ids: Backlog) {
  expect desk.approvals("Front page") == ["Comments: 0 kB → 65 kB", "Poll: 65 kB → 75 kB"]
  expect desk.approvals("Article")[3..] == ["Counter: 147.5 kB → 150 kB"]
  expect waiting(desk) == ["Video"]
  for it in three_ready(ids) {
    expect desk.file(it.request_id).thread.map(entry => entry.status) == [:waiting, :approved]
  }
}

const offers_changed = "Its offers have changed. Look again before you approve it."

test "they're approved oldest first, however they're sent, and one may add less than was listed" {
  play(() => {
    (desk, ids) = busy_desk()
    expect skips(desk, each(three_ready(ids), three_ready(ids).reversed())) == []
    kill()
    start([])
    expect_three_approved(desk, ids)
  })
}

test "only an engineer approves all, even of an empty list" {
  play(() => {
    (desk, ids) = busy_desk()
    for person in [desk.ada, desk.bo, desk.cy] {
      for listed in [three_ready(ids), []] {
        expect person.send(approval_of_all(listed)) fails e
          and e.kind is :forbidden
          and e.message == "Only engineers can approve requests."
      }
    }

    expect skips(desk, []) == [] and waiting(desk) == ["Video", "Comments", "Poll", "Counter"]
  })
}

test "a request that's listed twice or sent again is approved once, and a made-up one is skipped" {
  play(() => {
    (desk, ids) = busy_desk()
    already = "This request has already been approved."
    expect skips(desk, three_ready(ids) + [listing(ids.poll, 50.0)]) == ["Poll: {already}"]
    expect skips(desk, three_ready(ids))
      == ["Comments", "Poll", "Counter"].map(it => "{it}: {already}")
    expect desk.eve.send(approval_of_all([listing("made-up", 1.0)]))
      == [Skipped { request_id: "made-up", why: "There's no such request." }]
    expect_three_approved(desk, ids)
  })
}

test "one that has been decided meanwhile is skipped, and the others go through" {
  play(() => {
    (desk, ids) = busy_desk()
    desk.eve.send(Server.decisions.decline(ids.comments, "No."))
    desk.eve.send(approval(ids.counter, 2.5))
    expect skips(desk, three_ready(ids)) == [
      "Comments: This request has already been declined.",
      "Counter: This request has already been approved.",
    ]
    expect desk.approvals("Front page") == ["Poll: 0 kB → 50 kB"]
  })
}

test "of two that each fit alone but not together, the older goes on" {
  play(() => {
    (desk, ids) = busy_desk()
    _ = desk.eve.send(desk.setting_limit("Front page", 74.9))
    expect skips(desk, three_ready(ids))
      == ["Poll: It doesn't fit now: Front page would be 0.1 kB over its limit."]
    expect (desk.weight("Front page"), desk.weight("Article")) == (65.0, 150.0)
  })
}

// ## Trades

test "a trade is skipped if it would free less than was listed, but not if it would free more" {
  play(() => {
    (desk, ids) = busy_desk()
    video = listing(ids.video, -10.0, using: [desk.offer(desk.ada, "Ads", ids.video)])
    _ = desk.eve.send(desk.resizing("Ads", 59.9))
    expect skips(desk, [video])
      == ["Video: This would now free 9.9 kB. Look again before you approve it."]
    _ = desk.eve.send(desk.resizing("Ads", 60.1))
    expect skips(desk, [video]) == [] and desk.weight("Article") == 137.5
  })
}

test "a trade is skipped if its offer was taken back and made again, or its team has made another" {
  play(() => {
    (desk, ids) = busy_desk()
    offer = desk.offer(desk.ada, "Ads", ids.video)
    if each(true, false) {
      desk.ada.send(Server.offers.take_back(ids.video, offer))
      _ = desk.offer(desk.ada, "Ads", ids.video)
    } else {
      _ = desk.offer(desk.cy, "Poll", ids.video)
    }

    expect skips(desk, [listing(ids.video, -10.0, using: [offer])]) == ["Video: {offers_changed}"]
    expect desk.loaded("Article") == ["Ads", "Comments", "Poll"]
  })
}

test "of two trades for one script, the older is made" {
  play(() => {
    (desk, ids) = busy_desk()
    map = desk.ask(desk.cy, "Map", "Article")
    expect skips(desk, [
      listing(ids.video, -10.0, using: [desk.offer(desk.ada, "Ads", ids.video)]),
      listing(map, -52.5, using: [desk.offer(desk.ada, "Ads", map)]),
    ]) == ["Map: {offers_changed}"]
    expect desk.loaded("Article") == ["Comments", "Poll", "Video"]
  })
}

test "two trades on a page are both made, unless the first leaves the second's script unneeded" {
  play(() => {
    (desk, _) = busy_desk()
    (map, chart) = (desk.ask(desk.cy, "Map", "Article"), desk.ask(desk.cy, "Chart", "Article"))
    is_ads_first = each(true, false)
    (for_ads, for_comments) = if is_ads_first { (map, chart) } else { (chart, map) }
    skipped = skips(desk, [
      listing(for_ads, 0.0, using: [desk.offer(desk.ada, "Ads", for_ads)]),
      listing(for_comments, 5.0, using: [desk.offer(desk.bo, "Comments", for_comments)]),
    ])

    if is_ads_first {
      expect skipped == ["Chart: Comments isn't needed: it would fit with that still on Article."]
      expect desk.approvals("Article")[3..] == ["Map for Ads: 147.5 kB → 95 kB"]
    } else {
      expect skipped == []
      expect desk.approvals("Article")[3..]
        == ["Map for Comments: 147.5 kB → 142.5 kB", "Chart for Ads: 142.5 kB → 100 kB"]
    }
  })
}

test "one is skipped if an earlier trade has taken away a helper that it counted on" {
  play(() => {
    (desk, _) = busy_desk()
    _ = desk.eve.send(desk.setting_limit("Article", 300.0))
    (map, lean) = (desk.ask(desk.ada, "Map", "Article"), desk.ask(desk.bo, "Lean ads", "Article"))
    trade = listing(map, -52.5, using: [desk.offer(desk.ada, "Ads", map)])
    expect skips(desk, [trade, listing(lean, 45.0)])
      == ["Lean ads: This would now add 57.5 kB. Look again before you approve it."]
  })
}

// ## At the same moment

test "two engineers who confirm at once approve three between them" {
  play(() => {
    (desk, ids) = busy_desk()
    confirming = approval_of_all(three_ready(ids))
    race(desk.eve.new_call(confirming), signed_in("admin").new_call(confirming), replies => {
      skipped = replies.map(it => confirming.result_in(it.body) else panic("it was refused"))
      expect skipped.sum(it => 3 - it.size) == 3
      expect_three_approved(desk, ids)
    })
  })
}

test "all are saved or none, and a repeat gets the same answer, even if the server crashes" {
  play(() => {
    (desk, ids) = busy_desk()
    same_call = desk.eve.with_header("idempotency-key", "first-batch")
    _ = simulate(() => same_call.post_call(approval_of_all(three_ready(ids))))
    expect waiting(desk) is ["Video"] | ["Video", "Comments", "Poll", "Counter"]
    expect same_call.send(approval_of_all(three_ready(ids))) == []
    expect_three_approved(desk, ids)
  })
}
