// These tests break each rule on purpose. The mutations never do, so nothing else would notice if
// one were weakened or removed.
import server/members
import server/private_rows { Private }
import server/saved_state
import ../share/catalog { Helper, Script }
import ../share/page_kinds { Offer, PageKind }
import ../share/sizes { Limit }
import ./rows { Entry, Event }

const react = Helper { id: "react", name: "React", size: 40.0 }
const player = Script { id: "player", name: "Player", size: 30.0, helper_ids: ["react"] }
const poll = Script { id: "poll", name: "Poll", size: 10.0, helper_ids: ["react"] }

// Audience has the player on the article, and Editorial is waiting for the poll to join it.
const article = PageKind {
  id: "article",
  name: "Article",
  limit: 80.0,
  placements: [Placement { script_id: "player", sponsor: :audience, request_id: "for-player" }],
}

const for_poll = Request {
  script_id: "poll",
  page_id: "article",
  script_name: "Poll",
  page_name: "Article",
  team: :editorial,
  requester_id: "ann",
  made_at: Moment.epoch(),
  status_since: Moment.epoch(),
}

fn entry(author_id: Str, team: Team) -> Entry {
  Entry { at: Moment.epoch(), author_id, team, status: none, words: Private(author_id, none) }
}

const raise = Event {
  at: Moment.epoch(),
  author_id: "ann",
  team: :engineering,
  change: :limit_set,
  was: 1.0,
  now: 80.0,
}

fn set_status(edit db: State, id: Str, status: Status) {
  _ = db.requests.update(id, request => { request.status = status })
}

fn sample() -> State {
  var db = State {}
  db.helpers.put("react", react)
  db.scripts.put("player", player)
  db.scripts.put("poll", poll)
  db.scripts.put("quiz", Script { id: "quiz", name: "Quiz", size: 0.1 })
  db.pages.put("article", article)
  db.requests.put("for-poll", for_poll)
  db.requests.put("for-player", Request {
    ..for_poll,
    script_id: "player",
    team: :audience,
    status: :approved,
  })

  db.threads.put(("for-poll", "1"), entry("ann", :editorial))
  db.history.put(("article", "1"), raise)
  db
}

// Returns the name of the rule that stops Ann making this edit in that role, or "" if none does.
fn broken_by(role: Role, make_edit: fn(edit State)) -> Text {
  broken_from(sample(), role, make_edit)
}

fn broken_from(before: State, role: Role, make_edit: fn(edit State)) -> Text {
  var after = copy before, tx = saved_state.fake_tx("ann", Moment.epoch(), role.rank)
  make_edit(edit after)
  saved_state.run_rules(before, after, edit tx)
  if tx.broken_rule is some(rule) { "{rule.text()}" } else { "" }
}

test "only an engineer gives a role, and only a lead makes an engineer" {
  (role, given) = (each(Role.all), each(Role.all))
  var tx = saved_state.fake_tx("ann", Moment.epoch(), role.rank)
  bo = members.add_account(edit tx, "bo@example.com", members.no_password(), state.database)
  members.set_role(edit tx, bo.id, given.rank, members.allowed_by_app(), state.database)
  saved_state.run_rules(sample(), sample(), edit tx)
  expect (tx.broken_rule is none)
    == (role is :lead or (role is :engineer and given is not :engineer | :lead))
}

test "only engineers set someone else's name" {
  expect broken_by(:waiting, db => db.names.put("ann", "Ann")) == ""
  expect broken_by(:engineer, db => db.names.put("bo", "Bo")) == ""
  expect broken_by(:editorial, db => db.names.put("bo", "Bo")).contains("someone else's name")
}

test "no table is given a name that's blank or turns text around, but one that it has may stay" {
  (name, table_number) = (each("A\u{202e}", "\u{2066}A", "\u{2800}"), each(0..4))
  var named = sample()
  match table_number {
    0 => named.names.put("bo", name)
    1 => named.helpers.put("react", Helper { ..react, name })
    2 => named.scripts.put("poll", Script { ..poll, name })
    else => named.pages.put("article", PageKind { ..article, name })
  }

  expect broken_by(:engineer, db => { db = copy named }).contains("new or changed name")
  expect broken_from(named, :engineer, db => {
    _ = db.helpers.update("react", it => { it.size = 1.0 })
    _ = db.scripts.update("poll", it => { it.size = 1.0 })
    _ = db.pages.update("article", it => { it.limit = 90.0 })
  }) == ""
}

test "only engineers change the catalog, the pages and their limits" {
  (role, change) = (each(Role.all), each(0..5))
  rule = broken_by(role, db => match change {
    0 => db.helpers.put("react", Helper { ..react, size: 1.0 })
    1 => db.scripts.put("poll", Script { ..poll, helper_ids: [] })
    2 => {
      _ = db.pages.update("article", page => { page.limit = 900.0 })
    }
    3 => db.pages.put("front", PageKind { id: "front", name: "Front", limit: 1.0 })
    else => db.scripts.put("new", Script { ..poll, id: "new" })
  })

  expect if role is :engineer | :lead { rule == "" } else { rule.contains("change the catalog") }
}

test "a request is made as waiting, by its own requester and team" {
  request = Request { ..for_poll, script_id: "quiz", team: :audience }
  expect broken_by(:audience, db => db.requests.put("new", request)) == ""
  expect broken_by(each(:waiting, :editorial, :lead), db => db.requests.put("new", request))
    .contains("decided once")

  forged = each(Request { ..request, requester_id: "bo" }, Request { ..request, status: :declined })
  expect broken_by(:audience, db => db.requests.put("new", forged)).contains("decided once")
}

test "only its team cancels a request, and only an engineer declines it" {
  role = each(Role.all)
  expect (broken_by(role, db => set_status(edit db, "for-poll", :canceled)) == "")
    == (role is :editorial)
  expect (broken_by(role, db => set_status(edit db, "for-poll", :declined)) == "")
    == (role is :engineer | :lead)
}

test "nobody removes a request, or changes what it asks for" {
  expect broken_by(:lead, db => db.requests.remove("for-poll")).contains("decided once")
  moved = Request { ..for_poll, team: :audience, status: :declined }
  expect broken_by(:lead, db => db.requests.put("for-poll", moved)).contains("decided once")
}

fn place_poll(edit db: State) {
  placement = Placement { script_id: "poll", sponsor: :editorial, request_id: "for-poll" }
  db.pages.put("article", PageKind { ..article, placements: article.placements + [placement] })
}

fn take_off_player(edit db: State) { db.pages.put("article", article.without(["player"])) }

test "only engineers approve a request" {
  role = each(Role.all)
  rule = broken_by(role, db => {
    place_poll(edit db)
    set_status(edit db, "for-poll", :approved)
  })

  expect (rule == "") == (role is :engineer | :lead)
  expect broken_by(:editorial, db => place_poll(edit db)).contains("only engineers put a script")
}

test "only its sponsor or an engineer withdraws a script" {
  role = each(Role.all)
  rule = broken_by(role, db => {
    take_off_player(edit db)
    set_status(edit db, "for-player", :withdrawn)
  })

  expect (rule == "") == (role is :audience | :engineer | :lead)
}

test "another desk can't take a script off, even if it leaves the request alone" {
  role: Role = each(:waiting, :advertising, :editorial)
  expect broken_by(role, db => take_off_player(edit db)).contains("only its sponsor or an engineer")
}

test "no limit is lowered below its page's weight" {
  expect broken_by(:lead, db => db.pages.put("article", PageKind { ..article, limit: 70.0 })) == ""
  expect broken_by(:lead, db => db.pages.put("article", PageKind { ..article, limit: 69.9 }))
    .contains("no limit is lowered")
}

test "no approval leaves a page over its limit, even with a confirmation" {
  rule = broken_by(:lead, db => {
    db.scripts.put("poll", Script { ..poll, size: 10.1 })
    confirm(edit db, "article", 0.1)
    place_poll(edit db)
    set_status(edit db, "for-poll", :approved)
  })

  expect rule.contains("no approval leaves")
}

fn confirm(edit db: State, page_id: Text, excess: Kb) {
  db.history.put((page_id, "2"), Event { ..raise, confirmed_excess: excess })
}

test "only an edit that's confirmed, for that page and that amount, puts a page over" {
  (is_helper, page_id, excess): (Bool, Text, Kb?) =
    (each(true, false), each("article", "front"), each(none, 0.1, 0.2))
  rule = broken_by(:lead, db => {
    if is_helper {
      db.helpers.put("react", Helper { ..react, size: 50.1 })
    } else {
      db.scripts.put("player", Script { ..player, size: 40.1 })
    }

    if excess is some(it) { confirm(edit db, page_id, it) }
  })

  expect if page_id == "article" and excess == 0.1 {
    rule == ""
  } else {
    rule.contains("confirmed")
  }
}

test "a page that's over may stay so, but an old confirmation doesn't take it further" {
  var over = sample()
  over.helpers.put("react", Helper { ..react, size: 60.0 })
  confirm(edit over, "article", 10.1)
  limit: Limit = each(80.0, 85.0)
  expect broken_from(over, :lead, db => db.pages.put("article", PageKind { ..article, limit }))
    == ""
  expect broken_from(over, :lead, db => db.helpers.put("react", Helper { ..react, size: 60.1 }))
    .contains("confirmed")
}

test "a decision is never taken back" {
  status: Status = each(:waiting, :declined, :canceled)
  expect broken_by(:lead, db => set_status(edit db, "for-player", status)).contains("decided once")
}

test "pages load exactly what's approved" {
  expect broken_by(:lead, db => place_poll(edit db)).contains("exactly what's approved")
  expect broken_by(:audience, db => take_off_player(edit db)).contains("exactly what's approved")
  expect broken_by(:lead, db => set_status(edit db, "for-poll", :approved)).contains("exactly")
  expect broken_by(:lead, db => set_status(edit db, "for-player", :withdrawn)).contains("exactly")
}

test "a script's sponsor is the team that asked for it" {
  stolen = Placement { ..article.placements[0], sponsor: :editorial }
  expect broken_by(:lead, db => db.pages.put("article", PageKind {
    ..article,
    placements: [stolen],
  })).contains("exactly what's approved")
}

test "an approval for one page doesn't put a script on another" {
  expect broken_by(:lead, db => db.pages.put("front", PageKind { ..article, id: "front" }))
    .contains("exactly what's approved")
}

test "no script is on a page twice" {
  doubled = PageKind { ..article, placements: article.placements + article.placements }
  expect broken_by(:lead, db => db.pages.put("article", doubled)).contains("on a page twice")
}

test "a thread is only added to, in one's own name" {
  first: (Text, Text) = ("for-poll", "1")
  second: (Text, Text) = ("for-poll", "2")
  expect broken_by(:audience, db => db.threads.put(second, entry("ann", :audience))) == ""
  expect broken_by(:audience, db => db.threads.put(second, entry("bo", :audience))) != ""
  expect broken_by(:audience, db => db.threads.put(second, entry("ann", :editorial))) != ""
  expect broken_by(:audience, db => db.threads.put(first, entry("ann", :audience))) != ""
  expect broken_by(:editorial, db => db.threads.remove(first)) != ""
}

test "a page's history is only added to, in one's own name" {
  expect broken_by(:lead, db => db.history.put(("article", "2"), raise)) == ""
  expect broken_by(:lead, db => db.history.put(("article", "1"), Event { ..raise, was: 2.0 })) != ""
  expect broken_by(:lead, db => db.history.remove(("article", "1"))) != ""
  expect broken_by(:lead, db => db.history.put(("article", "2"), Event {
    ..raise,
    author_id: "bo",
  })) != ""

  for role in [Role.waiting, Role.advertising] {
    expect broken_by(role, db => db.history.put(("article", "2"), raise)) != ""
    expect broken_by(role, db => db.history.put(("article", "2"), Event { ..raise, team: none }))
      != ""
  }
}

test "an open request's script and page exist" {
  expect broken_by(:engineer, db => db.scripts.remove("poll")).contains("script and page exist")
  expect broken_by(:engineer, db => db.pages.remove("article")).contains("script and page exist")
}

test "a script has one open request for a page" {
  again = Request { ..for_poll, script_id: each("poll", "player") }
  expect broken_by(:editorial, db => db.requests.put("again", again)).contains("one open request")
}

test "each row is saved under its own id" {
  // With room for React twice, so that the rule about limits isn't broken first.
  var roomy = sample()
  roomy.pages.put("article", PageKind { ..article, limit: 110.0 })
  expect broken_from(roomy, :engineer, db => db.helpers.put("copy", react)).contains("its own id")
  expect broken_by(:engineer, db => db.scripts.put("copy", poll)).contains("its own id")
  expect broken_by(:engineer, db => db.pages.put("copy", article)).contains("its own id")
}

test "a script's helpers exist" {
  expect broken_by(:engineer, db => db.helpers.remove("react")).contains("helpers exist")
}

// ## Offers

const player_for_poll = Offer {
  id: "1",
  script_id: "player",
  team: :audience,
  request_id: "for-poll",
}

fn set_offers(edit db: State, offers: List<Offer>) {
  _ = db.pages.update("article", page => { page.offers = offers })
}

fn with_offers(offers: List<Offer>) -> State {
  var db = sample()
  set_offers(edit db, offers)
  db
}

test "only its own team makes an offer, or takes it back" {
  role = each(Role.all)
  made = broken_by(role, db => set_offers(edit db, [player_for_poll]))
  ended = broken_from(with_offers([player_for_poll]), role, db => set_offers(edit db, []))
  if role is :audience {
    expect made == "" and ended == ""
  } else {
    expect made.contains("makes an offer") and ended.contains("takes an offer back")
  }
}

test "an offer is of its team's script, to a request that's waiting for that page" {
  var db = sample()
  db.pages.put("front", PageKind { id: "front", name: "Front", limit: 1.0 })
  db.requests.put("elsewhere", Request { ..for_poll, page_id: "front" })
  (role, offer): (Role, Offer) = each(
    (:engineer, Offer { ..player_for_poll, team: :engineering }),
    (:audience, Offer { ..player_for_poll, script_id: "quiz" }),
    (:audience, Offer { ..player_for_poll, request_id: "for-player" }),
    (:audience, Offer { ..player_for_poll, request_id: "elsewhere" }),
    (:audience, Offer { ..player_for_poll, request_id: "none" }),
  )

  expect broken_from(db, role, it => set_offers(edit it, [offer])).contains("its team's script")
}

test "no script is offered twice to one request" {
  twice: List<Offer> = [player_for_poll, Offer { ..player_for_poll, id: "2" }]
  expect broken_by(:audience, db => set_offers(edit db, twice)).contains("offered twice")
}

test "an offer has to end when its request stops waiting, or its script leaves the page" {
  (is_declined, is_ended) = (each(true, false), each(true, false))
  rule = broken_from(with_offers([player_for_poll]), :engineer, db => {
    if is_declined {
      set_status(edit db, "for-poll", :declined)
    } else {
      take_off_player(edit db)
      set_status(edit db, "for-player", :withdrawn)
    }

    set_offers(edit db, if is_ended { [] } else { [player_for_poll] })
  })

  expect if is_ended { rule == "" } else { rule.contains("its team's script") }
}

// With both scripts the article would weigh 80 kB, and with just the poll 50.
fn trade_broken_by(offers: List<Offer>, limit: Limit, asker: Team, takes_off: Bool = true) -> Text {
  var before = sample()
  before.pages.put("article", PageKind { ..article, limit, offers })
  before.requests.put("for-poll", Request { ..for_poll, team: asker })
  before.requests.put("for-quiz", Request { ..for_poll, script_id: "quiz" })
  broken_from(before, :engineer, db => {
    var placements = if takes_off { List<Placement>() } else { copy article.placements }
    placements.push(Placement { script_id: "poll", sponsor: asker, request_id: "for-poll" })
    db.pages.put("article", PageKind { ..article, limit, placements })
    set_status(edit db, "for-poll", :approved)
    if takes_off { set_status(edit db, "for-player", :withdrawn) }
  })
}

test "an approval takes off only what's offered to that very request" {
  expect trade_broken_by([player_for_poll], 79.9, :editorial) == ""
  offers: List<Offer> = each([], [Offer { ..player_for_poll, request_id: "for-quiz" }])
  expect trade_broken_by(offers, 79.9, each(:editorial, :audience))
    .contains("an approval takes off")
}

test "an approval takes off another team's offer only if it's needed, and always its own team's" {
  expect trade_broken_by([player_for_poll], 80.0, :editorial).contains("an approval takes off")
  expect trade_broken_by([player_for_poll], 80.0, :editorial, takes_off: false) == ""
  expect trade_broken_by([player_for_poll], 80.0, :audience) == ""
  expect trade_broken_by([player_for_poll], 80.0, :audience, takes_off: false)
    .contains("an approval takes off")
}

test "no trade leaves a page over its limit, even if it makes it lighter" {
  expect trade_broken_by([player_for_poll], 49.9, :editorial).contains("no approval leaves")
}

// ## Several approvals in one change

// Approves the poll and then the quiz, which needs 0.1 kB. The player is offered to the requests in
// `offered_to`, and comes off with an entry in its thread for each of those in `made_way_for`.
fn both_broken_by(offered_to: [Str], made_way_for: [Str], limit: Limit) -> Text {
  var before = sample()
  offers = offered_to.map(it => Offer { ..player_for_poll, id: it, request_id: it })
  before.pages.put("article", PageKind { ..article, limit, offers })
  before.requests.put("for-quiz", Request { ..for_poll, script_id: "quiz" })
  broken_from(before, :engineer, db => {
    placements = ["poll", "quiz"].map(it => {
      Placement { script_id: it, sponsor: :editorial, request_id: "for-{it}" }
    })

    db.pages.put("article", PageKind { ..article, limit, placements })
    for it in placements { set_status(edit db, it.request_id, :approved) }
    set_status(edit db, "for-player", :withdrawn)
    for id in made_way_for {
      made_way = Entry { ..entry("ann", :engineering), step: :made_way(id, "") }
      db.threads.put(("for-player", id), made_way)
    }
  })
}

test "of two approvals at once, a script comes off only for the one that it's offered to" {
  expect both_broken_by(["for-poll"], ["for-poll"], 79.9) == ""
  expect both_broken_by(["for-quiz"], ["for-quiz"], 80.0) == ""
  expect both_broken_by(["for-quiz"], ["for-poll"], 79.9).contains("an approval takes off")
  expect both_broken_by(["for-poll"], ["for-quiz"], 80.0).contains("an approval takes off")
}

test "a script doesn't escape the rule by naming no approval, or two, or another request" {
  named: [Str] = each([], ["for-poll", "for-quiz"], ["a-request"], ["the-request"], ["for-player"])
  expect both_broken_by([], named, each(79.9, 80.0)).contains("an approval takes off")
}

test "a script has to be needed in its approval's own turn, and not just by a later one" {
  expect both_broken_by(["for-poll"], ["for-poll"], 80.0).contains("an approval takes off")
}

test "an approval has to fit in its own turn, even if a later one makes room" {
  expect both_broken_by(["for-quiz"], ["for-quiz"], 79.9).contains("and then fits")
}
