import calls { Edit, Seen }
import server/access_test { Customer }
import server/request_search
import server/scenarios { TestClient, anonymous }
import server/two_worlds
import ../share/forms { HelperDetails, PageDetails, ScriptDetails }
import ./account { joined, signed_in }
import ./helpers
import ./inbox
import ./main { play }
import ./newsroom { approval, newsroom }
import ./pages
import ./people { id_of, invited }
import ./requests
import ./scripts

// This finds each export by itself, and fails if it lets in someone whom the set-up says to refuse.
// Everyone works on one newspaper, so there are no customers to keep apart.
test "each route refuses those who may not use it" with scenarios {
  set_time_limit(5m)
  access_test.run(play, set_up_users, [:shared("/*")])
}

// A route that lacks a refusal would be stopped by a rule, but with a 500 and no explanation.
test "no sequence of calls breaks a rule or gets a 500" (seed: request_search.Seed) with scenarios {
  set_time_limit(5m)
  request_search.run(play, seed, set_up_users)
}

// These play a scene twice, changing only a secret, and fail if any route then sends an outsider
// something different.
test "someone with no team can't tell that a request was made" with scenarios {
  set_time_limit(5m)
  two_worlds.run(play, worlds => {
    (desk, stranger) = (newsroom(), joined("mal"))
    making =
      Server.requests.make(desk.script("Ads").id, [desk.page("Article").id], "A new deal.", none)
    _ = worlds.secretly(
      owner: desk.ada,
      outsiders: [stranger, anonymous()],
      () => desk.ada.post_call(making),
    )
  })
}

test "only engineers can tell what a member's email address is" with scenarios {
  set_time_limit(5m)
  two_worlds.run(play, worlds => {
    (lead, (bo, _)) = (signed_in("admin"), invited("bo"))
    _ = worlds.secretly_either(
      owner: lead,
      outsiders: [bo, anonymous()],
      () => lead.post_call(Server.people.invite("Ann", "ann@example.com", :audience)),
      () => lead.post_call(Server.people.invite("Ann", "amy@example.com", :audience)),
    )
  })
}

// These list what may be used after `except`, so that a route that's added later is refused too.
const needs_a_team =
  "/_calls/* except /_calls/account/* /_calls/reset/* /_calls/session /_calls/sign_out"

const needs_an_engineer = """
  {needs_a_team} /_calls/pages/website /_calls/pages/one /_calls/history/* /_calls/inbox/*
  /_calls/requests/* /_calls/decisions/withdraw
  """

// Leaves a script on one page and a request waiting for another, so that each route has something
// to work on. The limits are tight, so that a few more requests can reach them.
fn set_up_pages(lead: TestClient, desk: TestClient, name: Str) {
  shared = lead.send(Server.helpers.add(HelperDetails { name: "{name} helper", size: 2.0 }))
  details = ScriptDetails { name: "{name} script", size: 1.0, helper_ids: [shared] }
  script = lead.send(Server.scripts.add(details))
  pages = ["front", "back"].map(it => {
    lead.send(Server.pages.add(PageDetails { name: "{name} {it}", limit: 3.0 }))
  })

  ids = desk.send(Server.requests.make(script, pages, "For {name}.", none))
  lead.send(approval(ids[0], 3.0))
  _ = desk.send(Server.inbox.one(ids[0]))
  _ = desk.send(Server.pages.one(pages[0]))
}

// Adds, edits and deletes one of each thing, which gives the search those calls to vary.
fn set_up_edits(lead: TestClient, name: Str) {
  shared = HelperDetails { name: "{name} spare", size: 1.0 }
  helper_id = lead.send(Server.helpers.add(shared))
  grown = lead.send(Server.helpers.update(helper_id, Edit.of(shared, HelperDetails {
    ..shared,
    size: 2.0,
  })))

  lead.send(Server.helpers.delete(helper_id, Seen.of(grown)))

  script = ScriptDetails { name: "{name} spare", size: 1.0 }
  script_id = lead.send(Server.scripts.add(script))
  heavier = lead.send(Server.scripts.update(script_id, Edit.of(script, ScriptDetails {
    ..script,
    size: 2.0,
  })))

  lead.send(Server.scripts.delete(script_id, Seen.of(heavier)))

  page = PageDetails { name: "{name} spare", limit: 2.0 }
  page_id = lead.send(Server.pages.add(page))
  tighter =
    lead.send(Server.pages.update(page_id, Edit.of(page, PageDetails { ..page, limit: 1.0 })))
  lead.send(Server.pages.delete(page_id, Seen.of(tighter)))
}

// This is called for each of two users, on one server.
fn set_up_users(name: Str) -> Customer {
  (lead, (desk, _)) = (signed_in("admin"), invited(name))
  (newcomer, signed_out) = (joined("new-{name}"), invited("old-{name}").0)
  expect signed_out.post("/_calls/sign_out", "").status() == 204
  (leaver, leaver_id) = invited("left-{name}", :engineer)
  lead.send(Server.people.set_disabled(leaver_id, true))
  lead.send(Server.people.invite(name, "asked-{name}@example.com", :engineer))
  lead.send(Server.people.withdraw(id_of(lead, "asked-{name}")))
  set_up_pages(lead, desk, name)
  set_up_edits(lead, name)
  Customer {
    people: [copy desk],
    staff: [lead],
    staff_only: ["/_calls/people/*"],
    refused: [
      (desk, needs_an_engineer),
      (newcomer, needs_a_team),
      (signed_out, needs_a_team),
      (leaver, needs_a_team),
    ],
  }
}
