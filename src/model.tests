// Runs generated days at the desk on the real server and on a plain model, which is written from
// NOTES.md and shares no arithmetic with the server. The rules say what may never be saved, and
// this checks the other half: that a fair call is accepted, and that what's read back is right.
import calls { Edit, ExportCall }
import server/scenarios { Reply, TestClient, kill, start }
import ../share/changes { Change }
import ../share/forms { ScriptDetails }
import ../share/overruns { Overrun }
import ../share/sizes { FileSize, Kb, Limit, kb }
import ../share/statuses { Status }
import ../share/teams { Team }
import ./decisions
import ./history
import ./inbox
import ./main { play }
import ./newsroom { Newsroom, approval, approval_of_all, listing, newsroom, withdrawal }
import ./offers
import ./requests
import ./scripts

// These are some of the newsroom's, and so few that two steps often name the same one.
table Tag  | title: Str {
  ads      | "Ads"
  comments | "Comments"
  poll     | "Poll"
  video    | "Video"
}

table Library | title: Str {
  react       | "React"
  consent     | "Consent"
}

table Section | title: Str {
  article     | "Article"
  front       | "Front page"
}

table Bulk | size: FileSize {
  tiny     | 0.1
  small    | 12.5
  large    | 60.0
}

// A new limit is set this far from the page's weight, so that it's often on the edge.
table Slack    | room: Kb {
  far_short    | -10.0
  short        | -0.1
  exact        | 0.0
  for_the_poll | 10.0
  ample        | 100.0
}

type Decision = approve | decline | cancel | withdraw

type Step =
  | ask(Team, Tag, Section)
  | place(Team, Tag, Section)  // It's asked for, and an engineer tries to approve it at once.
  | decide(Team, Decision, nth: u8)
  | offer(Tag, nth: u8, by: Team?)  // To a waiting request, and unless it says, by its sponsor.
  | take_back(nth: u8, by: Team?)
  | trade(nth: u8, choice: List<Tag>)  // An engineer chooses these, whatever was proposed.
  | list_ready  // A confirmation opens, and stays as it is through the steps that follow.
  | confirm(by: Team?)  // Unless it says, by an engineer.
  | approve_all  // Both at once.
  | resize(Tag, Bulk)
  | resize_library(Library, Bulk)
  | toggle_need(Tag, Library)
  | set_limit(Section, Slack)
  | restart

type Day = List<Step> where it.size <= 24

// ## The model

data Asked { id: Text, team: Team, tag: Tag, section: Section, status: Status = :waiting }
data Line { section: Section, change: Change, was: Kb, now: Kb, taken_off: List<Text> = [] }

// `of` and `to` are the positions of an approved request and a waiting one.
data Offered { id: Text, of: Size, to: Size }

// What a confirmation says of the request at this position.
data Promised { at: Size, amount: Kb, used: List<Offered> }

// The sizes and needs are the vendors' real ones, which change whether or not there's room.
data Model {
  tag_sizes: List<Kb> = [60.0, 25.0, 10.0, 50.0],
  library_sizes: List<Kb> = [40.0, 12.5],
  needs: List<List<Library>> = [[:consent], [:react], [:react], [:react, :consent]],
  limits: List<Kb> = [150.0, 100.0],
  asked: List<Asked> = [],
  offered: List<Offered> = [],
  history: List<Line> = [],
  listed: List<Promised> = [],
}

fn Model.placed(self, section: Section) -> List<Asked> {
  @asked.filter(it => it.section == section and it.status is :approved)
}

// Loads the scripts one at a time, as a browser with a cache would.
fn Model.weight(self, section: Section) -> Kb {
  var total: Kb = 0.0, cache = Set<Library>()
  for it in @placed(section) {
    total += @tag_sizes[Int(it.tag)]
    for library in @needs[Int(it.tag)] {
      if not cache.has(library) { total += @library_sizes[Int(library)] }
      _ = cache.add(library)
    }
  }

  total
}

fn Model.room(self, section: Section) -> Kb { @limits[Int(section)] - @weight(section) }

fn Model.moved(self, at: Size, status: Status) -> Model {
  var next = copy self
  next.asked[at].status = status
  next.offered.retain(it => it.of != at and it.to != at)
  next
}

fn Model.traded(self, at: Size, used: [Offered]) -> Model {
  var next = @moved(at, :approved)
  for it in used { next = next.moved(it.of, :withdrawn) }
  next
}

fn Model.is_own(self, offer: Offered) -> Bool { @asked[offer.of].team == @asked[offer.to].team }

fn Model.can_spare(self, used: [Offered], offer: Offered) -> Bool {
  not @is_own(offer)
    and @traded(offer.to, used.filter(it => it != offer)).room(@asked[offer.to].section) >= 0.0
}

fn Model.proposal(self, at: Size) -> List<Offered> {
  var used = @offered.filter(it => it.to == at)
  for offer in used.reversed() {
    if @can_spare(used, offer) { used = used.filter(it => it != offer) }
  }

  used
}

fn Model.ready(self) -> List<Promised> {
  List.filled_by(@asked.size, at => at).filter_map(at => {
    (section, used) = (@asked[at].section, @proposal(at))
    next = @traded(at, used)
    if @asked[at].status is not :waiting or next.room(section) < 0.0 { return none }
    some(Promised { at, amount: next.weight(section) - @weight(section), used })
  })
}

// The same as `traded`, with its line of history.
fn Model.approved(self, at: Size, used: [Offered]) -> Model {
  Asked { tag, section, .. } = copy @asked[at]
  var next = @traded(at, used)
  (was, now) = (@weight(section), next.weight(section))
  taken_off = used.map(it => Text(@asked[it.of].tag.title))
  next.history.push(Line { section, change: :approved(tag.title), was, now, taken_off })
  next
}

fn Model.can_keep(self, promised: Promised) -> Bool {
  Promised { at, amount, used } = promised
  (section, next) = (@asked[at].section, @traded(at, used))
  @asked[at].status is :waiting
    and used.all(it => @offered.has(it) and not @can_spare(used, it))
    and @offered.all(it => it.to != at or not @is_own(it) or used.has(it))
    and next.room(section) >= 0.0
    and next.weight(section) - @weight(section) <= amount
}

fn Model.nth_waiting(self, nth: u8) -> Size? {
  waiting = List.filled_by(@asked.size, at => at).filter(at => @asked[at].status is :waiting)
  if waiting.is_empty() { none } else { waiting[Int(nth) % waiting.size] }
}

// The server has to accept the call exactly if it's allowed. If so, the model moves on to `next`,
// and notes the change in the history of each page whose weight moved.
fn Model.settle(edit self, reply: Reply, is_allowed: Bool, take next: Model, change: Change?) {
  expect if is_allowed { reply.status() == 200 } else { reply.status() is 400 | 403 }
  if not is_allowed { return }

  for section in Section.all {
    (was, now) = (@weight(section), next.weight(section))
    if was != now and change is some(it) {
      next.history.push(Line { section, change: it, was, now })
    }
  }

  self = next
}

// ## Taking a step on both

fn member_of(desk: Newsroom, team: Team) -> TestClient {
  match team {
    :advertising => desk.ada
    :audience => desk.bo
    :editorial => desk.cy
    :engineering => desk.eve
  }
}

fn Model.ask(edit self, desk: Newsroom, team: Team, tag: Tag, section: Section) -> Bool {
  is_open =
    @asked.any(it => it.tag == tag and it.section == section and it.status is :waiting | :approved)
  if is_open {
    expect desk.ask(member_of(desk, team), tag.title, section.title) fails e and e.kind is :invalid
    return false
  }

  id = desk.ask(member_of(desk, team), tag.title, section.title)
  @asked.push(Asked { id, team, tag, section })
  true
}

fn Model.approve(edit self, desk: Newsroom, team: Team, at: Size, used: [Offered]) {
  Asked { id, section, status, .. } = copy @asked[at]
  next = @approved(at, used)
  net = next.weight(section) - @weight(section)
  reply = member_of(desk, team).post_call(approval(id, net, using: used.map(it => it.id)))
  is_allowed = team is :engineering
    and status is :waiting
    and next.room(section) >= 0.0
    and not used.any(it => @can_spare(used, it))
  @settle(reply, is_allowed, next, none)
}

fn Model.confirm(edit self, desk: Newsroom, team: Team) {
  call = approval_of_all(@listed.map(it => {
    listing(@asked[it.at].id, it.amount, using: it.used.map(offer => offer.id))
  }))

  if team is not :engineering {
    expect member_of(desk, team).send(call) fails e and e.kind is :forbidden
    return
  }

  var skipped = List<Text>()
  for it in copy @listed {
    if @can_keep(it) { self = @approved(it.at, it.used) } else { skipped.push(@asked[it.at].id) }
  }

  expect desk.eve.send(call).map(it => it.request_id) == skipped
}

fn Model.offer(edit self, desk: Newsroom, tag: Tag, to: Size, by: Team?) {
  section = @asked[to].section
  placed =
    @asked.find_where(it => it.tag == tag and it.section == section and it.status is :approved)
  team = by else if placed is some(of) { @asked[of].team } else { @asked[to].team }
  if placed is some(of)
      and @asked[of].team == team
      and not @offered.any(it => it.of == of and it.to == to) {
    @offered.push(Offered {
      id: desk.offer(member_of(desk, team), tag.title, @asked[to].id),
      of,
      to,
    })
  } else {
    expect desk.offer(member_of(desk, team), tag.title, @asked[to].id) fails e
      and e.kind is :invalid | :forbidden
  }
}

fn Model.decide(edit self, desk: Newsroom, team: Team, decision: Decision, at: Size) {
  Asked { id, team: sponsor, tag, section, status } = copy @asked[at]
  (person, is_engineer) = (member_of(desk, team), team is :engineering)
  match decision {
    :approve => @approve(desk, team, at, @proposal(at))
    :decline => {
      reply = person.post_call(Server.decisions.decline(id, "No."))
      @settle(reply, is_engineer and status is :waiting, @moved(at, :declined), none)
    }
    :cancel => {
      reply = person.post_call(Server.requests.cancel(id))
      @settle(reply, team == sponsor and status is :waiting, @moved(at, :canceled), none)
    }
    :withdraw => {
      next = @moved(at, :withdrawn)
      reply = person.post_call(withdrawal(id, @weight(section) - next.weight(section), "Done."))
      is_allowed = (is_engineer or team == sponsor) and status is :approved
      @settle(reply, is_allowed, next, Change.withdrawn(tag.title))
    }
  }
}

// An edit to the catalog has to be stopped exactly if it leaves a page both heavier and over, and
// then be saved once those pages and amounts are confirmed.
fn Model.edit_catalog<T: Owned>(
  edit self,
  desk: Newsroom,
  take next: Model,
  name: Str,
  call: fn(List<Overrun>) -> ExportCall<T>,
) {
  worse = Section.all.filter(it => next.room(it) < 0.0 and next.weight(it) > @weight(it))
  if not worse.is_empty() {
    phrases = worse.map(it => "{it.title} {kb(-next.room(it))} over its limit")
    expect desk.eve.send(call([])) fails e
      and e.message == "That would put {phrases.join(" and ")}."
    @check_pages(desk)
  }

  confirmed = worse.map(it => desk.over(it.title, -next.room(it)))
  @settle(desk.eve.post_call(call(confirmed)), true, next, Change.edited(name))
}

fn Model.take_step(edit self, desk: Newsroom, step: Step) {
  var next = copy self
  match step {
    :ask(team, tag, section) => { _ = @ask(desk, team, tag, section) }
    :place(team, tag, section) => if @ask(desk, team, tag, section) {
      @decide(desk, :engineering, :approve, @asked.size - 1)
    }
    :decide(team, decision, nth) => @decide(desk, team, decision, Int(nth) % @asked.size)
    :offer(tag, nth, by) => @offer(desk, tag, @nth_waiting(nth) else return, by)
    :take_back(nth, by) => if not @offered.is_empty() {
      Offered { id, of, to } = next.offered.remove(Int(nth) % @offered.size)
      team = by else @asked[of].team
      reply = member_of(desk, team).post_call(Server.offers.take_back(@asked[to].id, id))
      @settle(reply, team == @asked[of].team, next, none)
    }
    :trade(nth, choice) => {
      at = @nth_waiting(nth) else return
      used = @offered.filter(it => it.to == at and (@is_own(it) or choice.has(@asked[it.of].tag)))
      @approve(desk, :engineering, at, used)
    }
    :list_ready => @listed = @ready()
    :confirm(by) => @confirm(desk, by else :engineering)
    :approve_all => {
      @listed = @ready()
      @confirm(desk, :engineering)
    }
    :resize(tag, bulk) => {
      next.tag_sizes[Int(tag)] = bulk.size
      @edit_catalog(desk, next, tag.title, it => desk.resizing(tag.title, bulk.size, confirmed: it))
    }
    :resize_library(library, bulk) => {
      next.library_sizes[Int(library)] = bulk.size
      @edit_catalog(desk, next, library.title, it => {
        desk.resizing_helper(library.title, bulk.size, confirmed: it)
      })
    }
    :toggle_need(tag, library) => {
      needs = Library.all.filter(it => @needs[Int(tag)].has(it) != (it == library))
      (saved, helper_ids) = (desk.script(tag.title), needs.map(it => desk.helper(it.title).id))
      change = Edit.of(ScriptDetails(saved), ScriptDetails { ..ScriptDetails(saved), helper_ids })
      next.needs[Int(tag)] = needs
      @edit_catalog(desk, next, tag.title, it => {
        Server.scripts.update(saved.id, change, confirmed: it)
      })
    }
    :set_limit(section, slack) => {
      (was, now) = (@limits[Int(section)], Limit.of(@weight(section) + slack.room) else return)
      next.limits[Int(section)] = now
      if was != now {
        next.history.push(Line { section, change: :limit_set, was, now })
      }

      reply = desk.eve.post_call(desk.setting_limit(section.title, now))
      @settle(reply, now >= was or now >= @weight(section), next, none)
    }
    :restart => {
      kill()
      start([])
    }
  }
}

// ## Reading back

fn Model.check_pages(self, desk: Newsroom) {
  website = desk.website()
  for section in Section.all {
    page = website.pages[Int(section)]
    expect (page.weight(website.catalog), page.room(website.catalog))
      == (@weight(section), @room(section))
    expect page.placements.sorted_by(it => it.request_id[..]).map(it => (it.request_id, it.sponsor))
      == @placed(section).map(it => (it.id, it.team))
    standing = @offered.filter(it => @asked[it.to].section == section)
    expect page.offers.map(it => (it.id, it.team, it.request_id))
      == standing.map(it => (it.id, @asked[it.of].team, @asked[it.to].id))
  }

  var quotes = List<(Text, Kb, Kb)>(), trades = List<(List<Text>, Kb, Kb)?>()
  for at, it in @asked {
    if it.status is not :waiting { continue }
    next = @moved(at, :approved)
    quotes.push((it.id, next.weight(it.section) - @weight(it.section), next.room(it.section)))
    used = @proposal(at)
    traded = @traded(at, used)
    net = traded.weight(it.section) - @weight(it.section)
    trades.push(
      if used.is_empty() {
        none
      } else {
        some((used.map(offer => offer.id), net, traded.room(it.section)))
      }
    )
  }

  waiting = desk.cy.send(Server.inbox.waiting())
  expect waiting.map(it => (it.request.id, it.quote.added.total(), it.quote.room_after)) == quotes
  expect waiting.map(
    it => it.trade.map(trade => (trade.used.map(offer => offer.id), trade.net, trade.room_after))
  ) == trades
}

fn Model.check_records(self, desk: Newsroom) {
  for it in @asked {
    file = desk.file(it.id)
    expect (file.request.script, file.request.page) == (Text(it.tag.title), Text(it.section.title))
    expect (file.request.team, file.request.status) == (it.team, it.status)
    steps: List<Status> = match it.status {
      :waiting => [:waiting]
      :withdrawn => [:waiting, :approved, :withdrawn]
      else => [:waiting, it.status]
    }

    expect file.thread.filter_map(entry => entry.status) == steps
  }

  for section in Section.all {
    var lines = List<Line>(), before: Text? = none
    loop {
      part = desk.cy.send(Server.history.of_page(desk.page(section.title).id, before))
      lines.extend(part.events.map(it => Line {
        section,
        change: it.change,
        was: it.was,
        now: it.now,
        taken_off: it.taken_off,
      }))

      before = part.next else break
    }

    expect lines.reversed() == @history.filter(it => it.section == section)
  }
}

// Every day starts with a shared helper on the article, and a request that doesn't fit beside it.
const morning: List<Step> = [
  :place(:audience, :comments, :article),
  :place(:editorial, :poll, :article),
  :place(:advertising, :ads, :article),
  :ask(:editorial, :video, :article),
]

fn play_day(day: [Step]) {
  play(() => {
    desk = newsroom()
    var model = Model {}
    for step in morning + day {
      model.take_step(desk, step)
      model.check_pages(desk)
    }

    model.check_records(desk)
  })
}

test "the server agrees with a plain model" (day: Day) with scenarios {
  set_time_limit(2m)
  play_day(day)
}

// A plain `stet test` only tries a few days, so this one has each kind of step.
test "the server agrees with the model as room is made and used up" with scenarios {
  play_day([
    :decide(:engineering, :approve, 3),
    :resize_library(:react, :tiny),
    :decide(:audience, :withdraw, 2),
    :decide(:advertising, :withdraw, 2),
    :decide(:engineering, :approve, 3),
    :set_limit(:article, :short),
    :set_limit(:article, :exact),
    :restart,
    :resize(:poll, :small),
    :toggle_need(:video, :consent),
    :resize(:poll, :small),
    :ask(:audience, :ads, :front),
    :decide(:audience, :cancel, 4),
    :ask(:audience, :ads, :front),
    :decide(:engineering, :decline, 5),
  ])
}

test "the server agrees with the model while a page is over its limit" with scenarios {
  play_day([
    :resize_library(:consent, :large),
    :place(:audience, :comments, :front),
    :toggle_need(:comments, :consent),
    :resize(:poll, :small),
    :resize(:poll, :tiny),
    :restart,
    :decide(:engineering, :approve, 3),
    :set_limit(:article, :short),
    :set_limit(:article, :far_short),
    :resize(:poll, :large),
    :decide(:audience, :withdraw, 0),
    :decide(:advertising, :withdraw, 2),
  ])
}

test "the server agrees with the model as scripts are offered and traded" with scenarios {
  play_day([
    :offer(:ads, 0, :engineering),
    :offer(:comments, 0, none),
    :trade(0, [:comments]),
    :offer(:ads, 0, none),
    :offer(:ads, 0, none),
    :take_back(1, :editorial),
    :take_back(1, none),
    :offer(:poll, 0, none),
    :offer(:ads, 0, none),
    :restart,
    :trade(0, [:ads, :comments]),
    :decide(:engineering, :approve, 3),
    :ask(:advertising, :ads, :article),
    :offer(:video, 0, none),
    :resize(:video, :large),
    :trade(0, [:video]),  // Its net change is 0, and it still has its line of history.
  ])
}

test "the server agrees with the model as lists are confirmed, fresh and stale" with scenarios {
  play_day([
    :ask(:audience, :comments, :front),
    :ask(:editorial, :poll, :front),
    :ask(:advertising, :ads, :front),
    :offer(:ads, 0, none),
    :list_ready,
    :confirm(:editorial),
    :take_back(0, none),
    :resize(:poll, :tiny),
    :confirm(none),
    :restart,
    :confirm(none),
    :offer(:ads, 0, none),
    :offer(:comments, 1, none),
    :offer(:poll, 1, none),
    :approve_all,
    :ask(:advertising, :ads, :article),
    :ask(:editorial, :poll, :front),
    :set_limit(:article, :ample),
    :list_ready,
    :resize(:poll, :small),
    :confirm(none),
  ])
}
