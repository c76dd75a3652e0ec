// The small newspaper that most scenes start from. Its sizes are chosen so that counting a helper
// twice, or freeing one too soon, gives a different figure.
//
//     Helpers   React 40, Consent 12.5
//     Scripts   Ads 60 + Consent, Comments 25 + React, Poll 10 + React,
//               Video 50 + React + Consent, Counter 2.5
//     Pages     Article, with a limit of 150, and Front page, with a limit of 100
import calls { Edit, ExportCall, Seen }
import server/scenarios { TestClient }
import ../share/catalog { Helper, Script }
import ../share/forms { HelperDetails, PageDetails, ScriptDetails }
import ../share/overruns { Overrun }
import ../share/page_kinds { PageKind }
import ../share/sizes { FileSize, Kb, Limit, kb }
import ../share/website { Website }
import ../share/words { Message }
import ./batches
import ./batches { Listed, Skipped }
import ./decisions
import ./decisions { Approval, Withdrawal }
import ./helpers
import ./history
import ./inbox
import ./inbox { RequestFile }
import ./offers
import ./pages
import ./people { invited }
import ./requests
import ./scripts

// Eve is an engineer, Ada is in Advertising, Bo is in Audience and Cy is in Editorial.
pub data Newsroom { eve: TestClient, ada: TestClient, bo: TestClient, cy: TestClient }

fn empty_newsroom() -> Newsroom {
  Newsroom {
    eve: invited("eve", :engineer).0,
    ada: invited("ada", :advertising).0,
    bo: invited("bo", :audience).0,
    cy: invited("cy", :editorial).0,
  }
}

pub fn newsroom() -> Newsroom {
  desk = empty_newsroom()
  eve = desk.eve
  react = eve.send(Server.helpers.add(HelperDetails { name: "React", size: 40.0 }))
  consent = eve.send(Server.helpers.add(HelperDetails { name: "Consent", size: 12.5 }))
  for script in [
    ScriptDetails { name: "Ads", size: 60.0, helper_ids: [consent] },
    ScriptDetails { name: "Comments", size: 25.0, helper_ids: [react] },
    ScriptDetails { name: "Poll", size: 10.0, helper_ids: [react] },
    ScriptDetails { name: "Video", size: 50.0, helper_ids: [react, consent] },
    ScriptDetails { name: "Counter", size: 2.5 },
  ] {
    _ = eve.send(Server.scripts.add(script))
  }

  _ = eve.send(Server.pages.add(PageDetails { name: "Article", limit: 150.0 }))
  _ = eve.send(Server.pages.add(PageDetails { name: "Front page", limit: 100.0 }))
  desk
}

// The newsroom's paper with three more scripts, and 147.5 kB on Article. Returns it with Cy's
// waiting request for Video there, which adds 50.
//
//     Scripts   Lean ads 45 + Consent, Map 20, Chart 30
//     Article   Advertising's Ads, Audience's Comments and Editorial's Poll
pub fn crowded_article() -> (Newsroom, Text) {
  desk = newsroom()
  for script in [
    ScriptDetails { name: "Lean ads", size: 45.0, helper_ids: [desk.helper("Consent").id] },
    ScriptDetails { name: "Map", size: 20.0 },
    ScriptDetails { name: "Chart", size: 30.0 },
  ] {
    _ = desk.eve.send(Server.scripts.add(script))
  }

  _ = desk.place(desk.ada, "Ads", "Article")
  _ = desk.place(desk.bo, "Comments", "Article")
  _ = desk.place(desk.cy, "Poll", "Article")
  video = desk.ask(desk.cy, "Video", "Article")
  (desk, video)
}

// The ids of the busy desk's waiting requests, oldest first.
pub data Backlog { video: Text, comments: Text, poll: Text, counter: Text }

// That paper with a limit of 200 on Front page, and three requests that are ready after Video's:
// Bo's Comments and Cy's Poll for Front page, and Bo's Counter for Article.
pub fn busy_desk() -> (Newsroom, Backlog) {
  (desk, video) = crowded_article()
  _ = desk.eve.send(desk.setting_limit("Front page", 200.0))
  backlog = Backlog {
    video,
    comments: desk.ask(desk.bo, "Comments", "Front page"),
    poll: desk.ask(desk.cy, "Poll", "Front page"),
    counter: desk.ask(desk.bo, "Counter", "Article"),
  }

  (desk, backlog)
}

// A different paper, whose Article is exactly full. Returns it with Cy's waiting request for
// Podcast on Front page.
//
//     Helpers   Player 40
//     Scripts   Video 60 + Player, Podcast 10 + Player, Ads 30, Counter 5
//     Pages     Article has Editorial's Video, and Front page has Advertising's Ads. Both allow 100.
pub fn podcast_paper() -> (Newsroom, Text) {
  desk = empty_newsroom()
  player = desk.eve.send(Server.helpers.add(HelperDetails { name: "Player", size: 40.0 }))
  for script in [
    ScriptDetails { name: "Video", size: 60.0, helper_ids: [player] },
    ScriptDetails { name: "Podcast", size: 10.0, helper_ids: [player] },
    ScriptDetails { name: "Ads", size: 30.0 },
    ScriptDetails { name: "Counter", size: 5.0 },
  ] {
    _ = desk.eve.send(Server.scripts.add(script))
  }

  _ = desk.eve.send(Server.pages.add(PageDetails { name: "Article", limit: 100.0 }))
  _ = desk.eve.send(Server.pages.add(PageDetails { name: "Front page", limit: 100.0 }))
  _ = desk.place(desk.cy, "Video", "Article")
  _ = desk.place(desk.ada, "Ads", "Front page")
  podcast = desk.ask(desk.cy, "Podcast", "Front page")
  (desk, podcast)
}

pub fn Newsroom.website(self) -> Website { @eve.send(Server.pages.website()) }

pub fn Newsroom.helper(self, name: Str) -> Helper {
  @website().catalog.helpers.first_where(it => it.name == name) else panic("no such helper")
}

pub fn Newsroom.script(self, name: Str) -> Script {
  @website().catalog.scripts.first_where(it => it.name == name) else panic("no such script")
}

pub fn Newsroom.page(self, name: Str) -> PageKind {
  @website().pages.first_where(it => it.name == name) else panic("no such page")
}

// Has someone ask for a script on a page, and returns the request's id.
pub fn Newsroom.ask(self, person: TestClient, script: Str, page: Str) -> Text {
  making = Server.requests.make(@script(script).id, [@page(page).id], "We need it.", none)
  copy person.send(making)[0]
}

pub fn Newsroom.file(self, id: Str) -> RequestFile { @eve.send(Server.inbox.one(id)) }

pub fn Newsroom.weight(self, page: Str) -> Kb { @page(page).weight(@website().catalog) }

// The id of the request that put this script on this page.
pub fn Newsroom.placement(self, script: Str, page: Str) -> Text {
  @page(page).placement(@script(script).id)?.request_id else panic("it isn't on that page")
}

// Has someone offer a script to a request, and returns the offer's id.
pub fn Newsroom.offer(self, person: TestClient, script: Str, request_id: Str) -> Text {
  person.send(Server.offers.make(request_id, @script(script).id))
}

// The names of a page's scripts, in the order that they went on.
pub fn Newsroom.loaded(self, page: Str) -> List<Text> {
  catalog = @website().catalog
  @page(page).loaded().map(id => Text(catalog.script(id)?.name else "?"))
}

// The approvals in a page's history, oldest first, as in "Video for Ads: 147.5 kB → 137.5 kB".
pub fn Newsroom.approvals(self, page: Str) -> List<Text> {
  @eve.send(Server.history.of_page(@page(page).id, none)).events.reversed().filter_map(it => {
    :approved(name) = it.change else return none
    trade: Text = if it.taken_off.is_empty() { "" } else { " for {it.taken_off.join(", ")}" }
    some("{name}{trade}: {kb(it.was)} → {kb(it.now)}")
  })
}

// Every standing offer, as in "Ads for Video". Each page's are oldest first.
pub fn Newsroom.offers(self) -> List<Text> {
  Website { catalog, pages } = @website()
  pages.flat_map(page => page.offers).map(offer => {
    "{catalog.script(offer.script_id)?.name else "?"} for {@file(offer.request_id).request.script}"
  })
}

// The calls that a screen makes when it has shown this amount.
pub fn approval(request_id: Str, adds: Kb, using: List<Text> = []) -> ExportCall<()> {
  Server.decisions.approve(
    Seen.of(Approval { request_id, amount: adds }),
    offer_ids: Seen.of(using),
  )
}

pub fn approval_of_all(listed: List<Listed>) -> ExportCall<List<Skipped>> {
  Server.batches.approve_all(listed)
}

pub fn listing(request_id: Str, adds: Kb, using: List<Text> = []) -> Listed {
  Listed { request_id, amount: adds, offer_ids: using }
}

pub fn withdrawal(request_id: Str, frees: Kb, reason: Message? = none) -> ExportCall<()> {
  Server.decisions.withdraw(Seen.of(Withdrawal { request_id, amount: frees }), reason)
}

// Has someone ask for a script and Eve approve it, and returns the request's id.
pub fn Newsroom.place(self, sponsor: TestClient, script: Str, page: Str) -> Text {
  id = @ask(sponsor, script, page)
  @eve.send(approval(id, @page(page).quote(@website().catalog, @script(script).id).added.total()))
  id
}

pub fn Newsroom.resizing(
  self,
  script: Str,
  size: FileSize,
  confirmed: List<Overrun> = [],
) -> ExportCall<ScriptDetails> {
  seen = ScriptDetails(@script(script))
  change = Edit.of(seen, ScriptDetails { ..seen, size })
  Server.scripts.update(@script(script).id, change, confirmed: confirmed)
}

pub fn Newsroom.resizing_helper(
  self,
  name: Str,
  size: FileSize,
  confirmed: List<Overrun> = [],
) -> ExportCall<HelperDetails> {
  seen = HelperDetails(@helper(name))
  change = Edit.of(seen, HelperDetails { ..seen, size })
  Server.helpers.update(@helper(name).id, change, confirmed: confirmed)
}

pub fn Newsroom.over(self, page: Str, excess: Kb) -> Overrun {
  Overrun { page_id: @page(page).id, excess }
}

// Has Player grow to 70 kB in the podcast paper, which puts Article 30 kB over.
pub fn Newsroom.grow_player(self) {
  _ = @eve.send(@resizing_helper("Player", 70.0, confirmed: [@over("Article", 30.0)]))
}

pub fn Newsroom.setting_limit(self, page: Str, limit: Limit) -> ExportCall<PageDetails> {
  seen = PageDetails(@page(page))
  Server.pages.update(@page(page).id, Edit.of(seen, PageDetails { ..seen, limit }))
}
