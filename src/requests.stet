// Making a request, commenting on one and canceling one.
import calls
import time
import server/backend { Tx }
import ../share/catalog { Script }
import ../share/page_kinds { PageKind }
import ../share/roles
import ../share/words { Message }
import ./access
import ./offers
import ./rows { Request }
import ./so_far { has_only_asked, is_same_call }
import ./state { State }
import ./threads

// A script that the caller's team offers to its own new request for that page.
pub data Replacement { page_id: Text, script_id: Text }

// Makes a request for each page, or for none if any request or offer is refused, and returns their
// ids.
export mutation make(
  edit db: State,
  edit tx: Tx,
  script_id: Text,
  page_ids: List<Text>,
  reason: Message,
  needed_by: time.Date?,
  replacing: List<Replacement> = [],
) -> List<Text> {
  caller = access.actor(tx)
  script = access.script(db, caller, script_id)
  if page_ids.is_empty() {
    fail calls.invalid("Choose at least one page.", field: "page_ids")
  }

  if needed_by is some(day) and has_passed(day, tx.now) {
    fail calls.invalid("That date has already passed.", field: "needed_by")
  }

  if not replacing.all(it => page_ids.has(it.page_id)) {
    fail calls.invalid("A script can only be offered on a page that you're asking for.")
  }

  var ids = List<Text>()
  for page_id in Set.of(page_ids) {
    invariant is_same_call(old tx, tx) and has_only_asked(old db, db, caller)

    page = access.page(db, caller, page_id)
    check_is_new(db, page, script)
    id = tx.new_id()
    db.requests.insert(id, Request {
      script_id,
      page_id,
      script_name: script.name,
      page_name: page.name,
      team: caller.team,
      requester_id: caller.id,
      made_at: tx.now,
      needed_by,
      status_since: tx.now,
    })

    threads.add(edit db, edit tx, caller, id, status: :waiting, words: reason)
    for it in replacing {
      invariant is_same_call(old tx, tx) and has_only_asked(old db, db, caller)

      if it.page_id == page_id { _ = offers.make(edit db, edit tx, id, it.script_id) }
    }

    ids.push(id)
  }

  ids
}

// The server doesn't know the caller's time zone, so a day has passed once it has everywhere.
fn has_passed(day: time.Date, now: Moment) -> Bool { day < time.date(now - 12h) }

fn check_is_new(db: State, page: PageKind, script: Script) {
  (_, other) = db.requests.find(it => it.open, (page.id, script.id)) else return
  if other.status is :approved {
    fail calls.invalid("{script.name} is already on {page.name}.")
  }

  fail calls.invalid("{other.team.label} has already asked for {script.name} on {page.name}.")
}

export mutation comment(edit db: State, edit tx: Tx, id: Text, words: Message) {
  caller = access.actor(tx)
  _ = access.request(db, caller, id)
  threads.add(edit db, edit tx, caller, id, words: words)
}

// A request never comes back to waiting, so its id is all that a late click needs to be judged by.
export mutation cancel(edit db: State, edit tx: Tx, id: Text) {
  claim succeeds
    == ((old db).requests.row(id) is some(saved)
      and saved.status is :waiting
      and roles.with_rank((old tx).role).team == saved.team)
  claim if succeeds { db.requests.row(id)?.status == :canceled }

  caller = access.actor(tx)
  request = access.request_to_cancel(db, caller, id)
  request.check_is_waiting()
  db.requests.put(id, request.moved_to(:canceled, tx.now))
  offers.end_all_to(edit db, request.page_id, id)
  threads.add(edit db, edit tx, caller, id, status: :canceled)
}
