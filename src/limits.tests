// Every way that a page might get past its limit, including people acting at once and crashes.
import calls { Edit }
import tasks
import server/scenarios { kill, start }
import ../share/forms { HelperDetails, ScriptDetails }
import ./account { signed_in }
import ./helpers
import ./main { play }
import ./newsroom { approval, newsroom }
import ./scripts

with scenarios

test "a script can grow until a page is exactly full, and no further" {
  play(() => {
    desk = newsroom()
    for page in ["Article", "Front page"] { _ = desk.place(desk.ada, "Ads", page) }
    _ = desk.eve.send(desk.resizing("Ads", 87.5))
    expect desk.eve.send(desk.resizing("Ads", 87.6)) fails e
      and e.message.starts_with("That would put Front page 0.1 kB over its limit.")
    expect desk.weight("Article") == 100.0
  })
}

test "a helper can't grow past a limit, or be added to a script that has no room for it" {
  play(() => {
    desk = newsroom()
    for page in ["Article", "Front page"] { _ = desk.place(desk.ada, "Ads", page) }
    (consent, ads) = (desk.helper("Consent"), desk.script("Ads"))
    grown = Edit.of(HelperDetails(consent), HelperDetails { name: "Consent", size: 91.0 })
    expect desk.eve.send(Server.helpers.update(consent.id, grown)) fails e
      and e.message.contains("Article 1 kB over its limit and Front page 51 kB over its limit")

    needier = ScriptDetails {
      ..ScriptDetails(ads),
      helper_ids: [consent.id, desk.helper("React").id],
    }

    expect desk.eve.send(
      Server.scripts.update(ads.id, Edit.of(ScriptDetails(ads), needier))
    ) fails e and e.message.contains("Front page 12.5 kB over")
  })
}

test "a limit can come down to a page's weight, and no further" {
  play(() => {
    desk = newsroom()
    _ = desk.place(desk.ada, "Ads", "Article")
    expect desk.eve.send(desk.setting_limit("Article", 72.4)) fails e
      and e.message == "It already weighs 72.5 kB. Withdraw a script first."
    _ = desk.eve.send(desk.setting_limit("Article", 72.5))
    expect desk.weight("Article") == 72.5
  })
}

test "of two approvals at once that each fit alone, exactly one is made" {
  play(() => {
    (desk, lead) = (newsroom(), signed_in("admin"))
    (ads, poll) = (desk.ask(desk.ada, "Ads", "Front page"), desk.ask(desk.cy, "Poll", "Front page"))
    simulate(only: [], () => {
      replies = tasks.map_index(2, i => {
        if i == 0 {
          desk.eve.post_call(approval(ads, 72.5))
        } else {
          lead.post_call(approval(poll, 50.0))
        }
      })

      expect replies.count(reply => reply.status() == 200) == 1
      expect replies.any(reply => reply.contains("22.5 kB over its limit"))
      expect desk.weight("Front page") == if replies[0].status() == 200 { 72.5 } else { 50.0 }
    })
  })
}

test "of an approval and a lower limit at once, exactly one is made" {
  play(() => {
    (desk, lead) = (newsroom(), signed_in("admin"))
    (ads, lowering) = (desk.ask(desk.ada, "Ads", "Article"), desk.setting_limit("Article", 70.0))
    simulate(only: [], () => {
      replies = tasks.map_index(2, i => {
        if i == 0 { desk.eve.post_call(approval(ads, 72.5)) } else { lead.post_call(lowering) }
      })

      expect replies.count(reply => reply.status() == 200) == 1
      expect desk.weight("Article") <= desk.page("Article").limit
    })
  })
}

test "an approval is made once, even if the server crashes or its disk fails" {
  play(() => {
    desk = newsroom()
    id = desk.ask(desk.ada, "Ads", "Article")
    same_call = desk.eve.with_header("idempotency-key", "first-approval")
    _ = simulate(() => same_call.post_call(approval(id, 72.5)))
    same_call.send(approval(id, 72.5))
    expect desk.page("Article").placements.size == 1 and desk.file(id).thread.size == 2
  })
}

test "after a restart, a full page is still full" {
  play(() => {
    desk = newsroom()
    _ = desk.place(desk.ada, "Ads", "Front page")
    poll = desk.ask(desk.cy, "Poll", "Front page")
    kill()
    start([])
    expect desk.eve.send(approval(poll, 50.0)) fails e and e.message.contains("22.5 kB over")
  })
}
