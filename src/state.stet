// What the server saves, and the rules that it follows. Rows are held in memory, and each change is
// synced to a log on disk before the reply is sent.
import server/members
import server/saved_state
import server/store
import ../share/catalog { Catalog, Helper, Script }
import ../share/page_kinds { PageKind }
import ../share/roles
import ../share/roles { Role }
import ./consistency { is_consistent }
import ./rows { Entry, History, Request, RequestIndexes }
import ./rules

// A form shows the message that follows each `where`.
pub type UserName = Text
  where not it.is_blank() and it.char_count() <= 100, "Enter a name of up to 100 characters."

pub type State {
  // By user id. Show these to others, and not email addresses.
  pub names: store.Table<Text, UserName> = store.Table(),

  // The id of whoever last invited each person, by that person's id.
  pub invited_by: store.Table<Text, Text> = store.Table(),

  // Each of these is keyed by its rows' ids.
  pub helpers: store.Table<Text, Helper> = store.Table(),
  pub scripts: store.Table<Text, Script> = store.Table(),
  pub pages: store.Table<Text, PageKind> = store.Table(),

  // Requests are kept for good, by id.
  pub requests: store.Table<Text, Request, store.InMemory, RequestIndexes> = store.Table(),
  pub threads: store.Table<(Text, Text), Entry> = store.Table(),  // by request, and then in order
  pub history: History = store.Table(),
}

pub State is store.Tables

pub fn State.catalog(self) -> Catalog {
  // A file that was left out would weigh nothing.
  claim every id: Text {
    if @scripts.row(id) is some(script) { result.scripts.has(script) }
  }

  claim every id: Text {
    if @helpers.row(id) is some(shared) { result.helpers.has(shared) }
  }

  // One that was listed twice would be weighed twice.
  claim @has_catalog(result)
  claim if consistency.ids_are_keys(self) {
    result.scripts.all_distinct(it => it.id) and result.helpers.all_distinct(it => it.id)
  }

  Catalog { scripts: @scripts.all().values(), helpers: @helpers.all().values() }
}

// The catalog has each saved script and helper once, and nothing else.
pub spec fn State.has_catalog(self, catalog: Catalog) -> Bool {
  catalog.scripts == @scripts.entries().map(((_, script)) => script)
    and catalog.helpers == @helpers.entries().map(((_, shared)) => shared)
}

pub const database = saved_state.Database<State>.new()

// Users sign in with an email address that they've shown is theirs. Their session is in a cookie.
pub const store_options: saved_state.Options = saved_state.Options {
  members: members.Options {
    token_transport: :cookie,
    names: :confirmed_emails,
    // So that a lead who leaves can be removed by another.
    top_role: Role.lead.rank,
  },
}

pub State is saved_state.Stored {
  keeps_members = true
  keeps_jobs = true
  staff_role = Role.engineer.rank  // The lowest rank for an export that takes `Staff`.

  // These run after every change, whichever mutation, job or sign-up made it, and if one is broken,
  // nothing is saved. `proved require` also has `stet prove` show that no mutation can break it.
  fn rules(before: State, after: State, edit tx: saved_state.Tx) {
    // A new table won't compile until it's listed here, which is a reminder to give it a rule.
    State {
      names: _,
      invited_by: _,
      helpers: _,
      scripts: _,
      pages: _,
      requests: _,
      threads: _,
      history: _,
    } = after

    // The prover can't follow this one, so its claims are on people.give_role and in main.stet.
    tx.guard_rule(
      "only an engineer gives a role, and only a lead makes an engineer",
      rules.roles_are_given_rightly(tx),
    )

    tx.guard_rule(
      "a new or changed name shows something, and can't turn text around",
      rules.new_names_are_legible(before, after),
    )

    kept_names = tx.keeps_rule(
      "only engineers set someone else's name",
      rules.names_are_own(before, after, tx),
    )
    proved require kept_names

    kept_setup = tx.keeps_rule(
      "only engineers change the catalog, the pages and their limits",
      rules.setup_is_by_engineers(before, after, tx),
    )
    proved require kept_setup

    kept_steps = tx.keeps_rule(
      "a request is decided once, by someone who may",
      rules.requests_follow_steps(before, after, tx),
    )
    proved require kept_steps

    kept_placements = tx.keeps_rule(
      "only engineers put a script on a page",
      rules.placements_are_by_engineers(before, after, tx),
    )
    proved require kept_placements

    kept_offers = tx.keeps_rule(
      "only its own team makes an offer",
      rules.offers_are_by_their_teams(before, after, tx),
    )
    proved require kept_offers

    kept_threads = tx.keeps_rule(
      "a thread is only added to, in one's own name",
      rules.threads_are_honest(before, after, tx),
    )
    proved require kept_threads

    kept_history = tx.keeps_rule(
      "a page's history is only added to, in one's own name",
      rules.history_is_honest(before, after, tx),
    )
    proved require kept_history

    // These three aren't invariants, since a server has to start on a page that's over.
    kept_approvals =
      tx.keeps_rule("no approval leaves a page over its limit", rules.approvals_fit(before, after))
    proved require kept_approvals

    kept_limits = tx.keeps_rule(
      "no limit is lowered below its page's weight",
      rules.lowered_limits_fit(before, after),
    )
    proved require kept_limits

    were_confirmed = rules.overruns_are_confirmed(before, after, tx)
    tx.guard_rule("only an engineer's confirmed edit takes a page further over", were_confirmed)

    spares_others = rules.removals_are_by_sponsors(before, after, tx)
    tx.guard_rule("only its sponsor or an engineer takes a script off a page", spares_others)

    spares_offers = rules.offers_are_taken_back_by_their_teams(before, after, tx)
    tx.guard_rule("only its own team takes an offer back", spares_offers)

    trades_fairly = rules.trades_are_as_offered(before, after)
    tx.guard_rule(
      "an approval takes off its team's offers, and others' only if needed, and then fits",
      trades_fairly,
    )

    // The `if` leaves out the tests that break a rule on purpose.
    if not tx.skips_proof {
      proved require if is_consistent(before) { is_consistent(after) }
      proved require if is_consistent(before) { spares_others }
      proved require if is_consistent(before) { were_confirmed }
      proved require if is_consistent(before) { spares_offers }
      proved require if is_consistent(before) { trades_fairly }
    }
  }

  // These are also tested on the rows that a new release starts with.
  fn invariants(before: State, after: State, edit checks: saved_state.Checks) {
    has_own_ids = rules.ids_are_keys(after)
    checks.guard_rule("each row is saved under its own id", has_own_ids)

    has_helpers = rules.helpers_exist(after)
    checks.guard_rule("a script's helpers exist", has_helpers)

    requests_refer = rules.open_requests_refer(after)
    checks.guard_rule("an open request's script and page exist", requests_refer)

    requests_differ = rules.open_requests_differ(after)
    checks.guard_rule("a script has one open request for a page", requests_differ)

    pages_match = rules.approved_are_placed(after) and rules.placements_are_approved(after)
    checks.guard_rule("pages load exactly what's approved", pages_match)

    placements_differ = rules.placements_differ(after)
    checks.guard_rule("no script is on a page twice", placements_differ)

    offers_stand = rules.offers_stand(after)
    checks.guard_rule("an offer is of its team's script, to a request that's waiting", offers_stand)

    offers_differ = rules.offers_differ(after)
    checks.guard_rule("no script is offered twice to one request", offers_differ)

    // So a server only starts on consistent rows, which the proofs in `rules` take for granted.
    spec rows_passed = has_own_ids and has_helpers and requests_refer and requests_differ
    spec pages_passed = pages_match and placements_differ and offers_stand and offers_differ
    proved require if rows_passed and pages_passed { is_consistent(after) }
  }
}
