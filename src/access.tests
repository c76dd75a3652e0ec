import calls { Edit, Seen }
import server/access_test { Customer }
import server/request_search
import server/scenarios { Reply, TestClient, anonymous }
import server/two_worlds
import ../share/forms { HelperDetails, PageDetails, ScriptDetails }
import ./account
import ./account { joined, signed_in }
import ./decisions
import ./helpers
import ./inbox
import ./main { play }
import ./newsroom { Newsroom, approval, approval_of_all, listing, newsroom, withdrawal }
import ./offers
import ./pages
import ./people { id_of, invited }
import ./requests
import ./scripts

// This finds each export by itself, and fails if it lets in someone whom the set-up says to refuse.
// Everyone works on one newspaper, so there are no customers to keep apart.
test "each route refuses those who may not use it" with scenarios {
  set_time_limit(5m)
  access_test.run(play, set_up_users, [:shared("/*")])
}

// A route that lacks a refusal would be stopped by a rule, but with a 500 and no explanation.
test "no sequence of calls breaks a rule or gets a 500" (seed: request_search.Seed) with scenarios {
  set_time_limit(5m)
  request_search.run(play, seed, set_up_users)
}

// Each secret takes some 60 runs, so changes that can't hide one another share one.
type Secret = catalog | limits | discussion | approval | endings

// `poll` and `video` are waiting requests of Cy's, and `ads` is an approved one of Ada's.
data Requests { poll: Text, video: Text, ads: Text }

fn make_secret(desk: Newsroom, secret: Secret, ids: Requests) -> Reply {
  eve = desk.eve
  match secret {
    :catalog => {
      _ = eve.send(Server.helpers.add(HelperDetails { name: "Maps", size: 9.0 }))
      _ = eve.send(desk.resizing("Ads", 61.0))
      eve.post_call(Server.scripts.add(ScriptDetails { name: "Quiz", size: 9.0 }))
    }
    :limits => {
      _ = eve.send(desk.setting_limit("Article", 100.0))
      eve.post_call(Server.pages.add(PageDetails { name: "Election", limit: 9.0 }))
    }
    :discussion => {
      desk.bo.send(Server.requests.comment(ids.poll, "The story runs on Friday."))
      desk.ada.send(Server.offers.take_back(ids.video, desk.offer(desk.ada, "Ads", ids.video)))
      _ = desk.offer(desk.ada, "Ads", ids.video)
      (counter, article) = (desk.script("Counter").id, desk.page("Article").id)
      desk.ada.post_call(Server.requests.make(counter, [article], "A new deal.", none))
    }
    :approval => eve.post_call(approval(ids.poll, 50.0))
    :endings => {
      desk.cy.send(Server.requests.cancel(ids.video))
      desk.ada.send(withdrawal(ids.ads, 72.5))
      eve.post_call(Server.decisions.decline(ids.poll, "The vendor is being sued."))
    }
  }
}

// These play a scene twice, changing only a secret, and fail if any route then sends an outsider
// something different.
test "someone with no team can't tell that anything has happened" with scenarios {
  set_time_limit(5m)
  secret = each(Secret.all)
  two_worlds.run(play, worlds => {
    (desk, stranger, (former, former_id)) = (newsroom(), joined("mal"), invited("nat"))
    desk.eve.send(Server.people.set_role(former_id, :waiting))
    ids = Requests {
      poll: desk.ask(desk.cy, "Poll", "Article"),
      video: desk.ask(desk.cy, "Video", "Article"),
      ads: desk.place(desk.ada, "Ads", "Article"),
    }

    outsiders = [stranger, former, anonymous()]
    _ = worlds.secretly(owner: desk.eve, outsiders: outsiders, () => make_secret(desk, secret, ids))

    // A decision's id and amount have to agree, which two_worlds can't arrange by itself.
    for outsider in outsiders {
      _ = outsider.post_call(approval(ids.poll, 50.0))
      _ = outsider.post_call(approval_of_all([listing(ids.poll, 50.0)]))
      _ = outsider.post_call(withdrawal(ids.ads, 72.5, "Guessing."))
    }
  })
}

test "only engineers can tell what a member's email address is" with scenarios {
  set_time_limit(5m)
  two_worlds.run(play, worlds => {
    (lead, (bo, _)) = (signed_in("admin"), invited("bo"))
    _ = worlds.secretly_either(
      owner: lead,
      outsiders: [bo, anonymous()],
      () => lead.post_call(Server.people.invite("Ann", "ann@example.com", :audience)),
      () => lead.post_call(Server.people.invite("Ann", "amy@example.com", :audience)),
    )

    // This paper has no requests, so two_worlds has no ids to try these with.
    for outsider in [bo, anonymous()] {
      _ = outsider.post_call(Server.offers.make("a-request", "a-script"))
      _ = outsider.post_call(Server.offers.take_back("a-request", "an-offer"))
    }
  })
}

test "only engineers can tell which of two teammates of one name acted" with scenarios {
  set_time_limit(5m)
  two_worlds.run(play, worlds => {
    (desk, ann, amy) = (newsroom(), invited("ann", :advertising).0, invited("amy", :advertising).0)
    _ = amy.send(Server.account.rename(Edit.of("amy", "ann")))
    ads = desk.place(desk.ada, "Ads", "Article")
    _ = worlds.secretly_either(
      owner: desk.eve,
      outsiders: [desk.ada, desk.cy],
      () => ann.post_call(withdrawal(ads, 72.5)),
      () => amy.post_call(withdrawal(ads, 72.5)),
    )
  })
}

// These list what may be used after `except`, so that a route that's added later is refused too.
const needs_a_team =
  "/_calls/* except /_calls/account/* /_calls/reset/* /_calls/session /_calls/sign_out"

const needs_an_engineer = """
  {needs_a_team} /_calls/pages/website /_calls/pages/one /_calls/history/* /_calls/inbox/*
  /_calls/requests/* /_calls/offers/* /_calls/decisions/withdraw
  """

// Leaves a script on one page and a request waiting for another, so that each route has something
// to work on. The limits are tight, so that a few more requests can reach them.
fn set_up_pages(lead: TestClient, desk: TestClient, name: Str) {
  shared = lead.send(Server.helpers.add(HelperDetails { name: "{name} helper", size: 2.0 }))
  details = ScriptDetails { name: "{name} script", size: 1.0, helper_ids: [shared] }
  script = lead.send(Server.scripts.add(details))
  pages = ["front", "back"].map(it => {
    lead.send(Server.pages.add(PageDetails { name: "{name} {it}", limit: 3.0 }))
  })

  ids = desk.send(Server.requests.make(script, pages, "For {name}.", none))
  lead.send(approval(ids[0], 3.0))
  lighter = lead.send(Server.scripts.add(ScriptDetails { name: "{name} lighter", size: 1.0 }))
  replacing = desk.send(Server.requests.make(lighter, [pages[0]], "To replace it.", none))
  first_offer = desk.send(Server.offers.make(replacing[0], script))
  desk.send(Server.offers.take_back(replacing[0], first_offer))
  _ = desk.send(Server.offers.make(replacing[0], script))
  elsewhere = desk.send(Server.requests.make(lighter, [pages[1]], "To try it.", none))
  _ = lead.send(approval_of_all([listing(elsewhere[0], 1.0), listing(ids[0], 3.0)]))
  _ = desk.send(Server.inbox.one(ids[0]))
  _ = desk.send(Server.pages.one(pages[0]))
}

// Adds, edits and deletes one of each thing, which gives the search those calls to vary.
fn set_up_edits(lead: TestClient, name: Str) {
  shared = HelperDetails { name: "{name} spare", size: 1.0 }
  helper_id = lead.send(Server.helpers.add(shared))
  grown = lead.send(Server.helpers.update(helper_id, Edit.of(shared, HelperDetails {
    ..shared,
    size: 2.0,
  })))

  lead.send(Server.helpers.delete(helper_id, Seen.of(grown)))

  script = ScriptDetails { name: "{name} spare", size: 1.0 }
  script_id = lead.send(Server.scripts.add(script))
  heavier = lead.send(Server.scripts.update(script_id, Edit.of(script, ScriptDetails {
    ..script,
    size: 2.0,
  })))

  lead.send(Server.scripts.delete(script_id, Seen.of(heavier)))

  page = PageDetails { name: "{name} spare", limit: 2.0 }
  page_id = lead.send(Server.pages.add(page))
  tighter =
    lead.send(Server.pages.update(page_id, Edit.of(page, PageDetails { ..page, limit: 1.0 })))
  lead.send(Server.pages.delete(page_id, Seen.of(tighter)))
}

// This is called for each of two users, on one server.
fn set_up_users(name: Str) -> Customer {
  (lead, (desk, _)) = (signed_in("admin"), invited(name))
  (newcomer, signed_out) = (joined("new-{name}"), invited("old-{name}").0)
  expect signed_out.post("/_calls/sign_out", "").status() == 204
  (leaver, leaver_id) = invited("left-{name}", :engineer)
  lead.send(Server.people.set_disabled(leaver_id, true))
  lead.send(Server.people.invite(name, "asked-{name}@example.com", :engineer))
  lead.send(Server.people.withdraw(id_of(lead, "asked-{name}")))
  set_up_pages(lead, desk, name)
  set_up_edits(lead, name)
  Customer {
    people: [copy desk],
    staff: [lead],
    staff_only: ["/_calls/people/*"],
    refused: [
      (desk, needs_an_engineer),
      (newcomer, needs_a_team),
      (signed_out, needs_a_team),
      (leaver, needs_a_team),
    ],
  }
}
