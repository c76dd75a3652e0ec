// Proves that someone with no team learns nothing of the newspaper's, even from a refusal. Nothing
// calls this code. It makes each call on two unrelated States, and compares what comes back.
import calls { Edit, Seen }
import time
import extra/data_table { Query }
import server/backend { Request, Tx, User }
import ../share/forms { HelperDetails, PageDetails, ScriptDetails }
import ../share/overruns { Overrun }
import ../share/roles
import ../share/words { Message }
import ./account
import ./batches
import ./batches { Listed }
import ./decisions
import ./decisions { Approval, Withdrawal }
import ./helpers
import ./history
import ./inbox
import ./offers
import ./pages
import ./requests
import ./requests { Replacement }
import ./scripts
import ./state { State }

// Every query that reads the newspaper's rows, with its arguments. Add a case for each new one.
pub type Read =
  | website
  | page(id: Text)
  | history(page_id: Text, before: Text?)
  | waiting
  | decided(Query)
  | news
  | request(id: Text)

// A thread and a history read the store by a port, which to a proof may answer anything each time.
fn try_read(request: Request, user: User, db: State, call: Read) {
  match call {
    :website => { _ = pages.website(user, db) }
    :page(id) => { _ = pages.one(user, db, id) }
    :history(page_id, before) => { _ = history.of_page(request, user, page_id, before) }
    :waiting => { _ = inbox.waiting(user, db) }
    :decided(query) => { _ = inbox.decided(user, db, query) }
    :news => { _ = inbox.news(user, db) }
    :request(id) => { _ = inbox.one(request, user, id) }
  }
}

// Every mutation that uses those rows. Add a case for each new one.
pub type Write =
  | add_helper(HelperDetails)
  | update_helper(id: Text, change: Edit<HelperDetails>, confirmed: List<Overrun>)
  | delete_helper(id: Text, seen: Seen<HelperDetails>)
  | add_script(ScriptDetails)
  | update_script(id: Text, change: Edit<ScriptDetails>, confirmed: List<Overrun>)
  | delete_script(id: Text, seen: Seen<ScriptDetails>)
  | add_page(PageDetails)
  | update_page(id: Text, change: Edit<PageDetails>)
  | delete_page(id: Text, seen: Seen<PageDetails>)
  | make(
    script_id: Text,
    page_ids: List<Text>,
    reason: Message,
    needed_by: time.Date?,
    replacing: List<Replacement>,
  )
  | comment(id: Text, words: Message)
  | cancel(id: Text)
  | offer(request_id: Text, script_id: Text)
  | take_back(request_id: Text, offer_id: Text)
  | approve(seen: Seen<Approval>, offer_ids: Seen<List<Text>>)
  | approve_all(List<Listed>)
  | decline(id: Text, reason: Message)
  | withdraw(seen: Seen<Withdrawal>, reason: Message?)

fn try_write(edit db: State, edit tx: Tx, call: Write) {
  match call {
    :add_helper(details) => { _ = helpers.add(edit db, edit tx, details) }
    :update_helper(id, change, confirmed) => {
      _ = helpers.update(edit db, edit tx, id, change, confirmed: confirmed)
    }
    :delete_helper(id, seen) => helpers.delete(edit db, edit tx, id, seen)
    :add_script(details) => { _ = scripts.add(edit db, edit tx, details) }
    :update_script(id, change, confirmed) => {
      _ = scripts.update(edit db, edit tx, id, change, confirmed: confirmed)
    }
    :delete_script(id, seen) => scripts.delete(edit db, edit tx, id, seen)
    :add_page(details) => { _ = pages.add(edit db, edit tx, details) }
    :update_page(id, change) => { _ = pages.update(edit db, edit tx, id, change) }
    :delete_page(id, seen) => pages.delete(edit db, edit tx, id, seen)
    :make(script_id, page_ids, reason, needed_by, replacing) => {
      _ = requests.make(
        edit db,
        edit tx,
        script_id,
        page_ids,
        reason,
        needed_by,
        replacing: replacing,
      )
    }
    :comment(id, words) => requests.comment(edit db, edit tx, id, words)
    :cancel(id) => requests.cancel(edit db, edit tx, id)
    :offer(request_id, script_id) => { _ = offers.make(edit db, edit tx, request_id, script_id) }
    :take_back(request_id, offer_id) => offers.take_back(edit db, edit tx, request_id, offer_id)
    :approve(seen, offer_ids) => decisions.approve(edit db, edit tx, seen, offer_ids: offer_ids)
    :approve_all(listed) => { _ = batches.approve_all(edit db, edit tx, listed) }
    :decline(id, reason) => decisions.decline(edit db, edit tx, id, reason)
    :withdraw(seen, reason) => decisions.withdraw(edit db, edit tx, seen, reason)
  }
}

type Outcome<T, E> = replied(T) | refused(E)

fn outcome<T, E>(call: fn() -> T fails E) -> Outcome<T, E> {
  :replied(call() catch failure { return :refused(failure) })
}

// `fails nothing` makes sure that every refusal is caught and compared.
pub fn reads_tell_nothing(
  request: Request,
  user: User,
  db: State,
  other: State,
  call: Read,
) -> ProofOnly<Bool> fails nothing {
  claim result

  if roles.with_rank(user.role) is not :waiting { return proof_only(true) }
  first = outcome(() => try_read(request, user, db, call))
  second = outcome(() => try_read(request, user, other, call))
  proof_only(first is :refused(_) and identical(first, second))
}

pub fn writes_tell_nothing(
  edit tx: Tx,
  edit db: State,
  edit other: State,
  call: Write,
) -> ProofOnly<Bool> fails nothing {
  claim result

  if roles.with_rank(tx.role) is not :waiting { return proof_only(true) }
  first = outcome(() => try_write(edit db, edit tx, call))
  second = outcome(() => try_write(edit other, edit tx, call))
  proof_only(first is :refused(_) and identical(first, second))
}

// The one query that answers them depends on nothing that's saved but their own name.
pub fn me_tells_only_own_name(user: User, db: State, other: State) -> ProofOnly<Bool>
    fails nothing {
  claim result

  if db.names.get(user.id) != other.names.get(user.id) { return proof_only(true) }
  (first, second) = (outcome(() => account.me(user, db)), outcome(() => account.me(user, other)))
  proof_only(identical(first, second))
}
