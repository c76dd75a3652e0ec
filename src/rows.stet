// The saved rows that only the server sees. Those that it shares with the page are in share/.
import calls
import time
import server/private_rows { Private }
import server/store
import ../share/changes { Change }
import ../share/offer_steps { OfferStep }
import ../share/sizes { Kb }
import ../share/statuses { Status }
import ../share/teams { Team }
import ../share/words { Message }

// One script for one kind of page. The names are as they were when it was made, and are only shown
// once the script or the page has been deleted.
pub data Request {
  script_id: Text,
  page_id: Text,
  script_name: Text,
  page_name: Text,
  team: Team,
  requester_id: Text,
  made_at: Moment,
  needed_by: time.Date? = none,
  status: Status = :waiting,
  status_since: Moment,
}

pub fn Request.moved_to(self, status: Status, now: Moment) -> Request {
  Request { ..self, status, status_since: now }
}

pub fn Request.check_is_waiting(self) {
  if @status is not :waiting {
    fail calls.invalid("This request has already been {@status.name}.")
  }
}

// `open` has those that are waiting or approved, by page and script.
pub data RequestIndexes { open: store.Index<(Text, Text)> }

pub RequestIndexes is store.Indexes<Text, Request> {
  fn add_keys(edit self, _id: Text, request: Request) {
    if request.status is :waiting | :approved {
      @open.add_unique((request.page_id, request.script_id))
    }
  }
}

// A step in a request's thread. `status` is the one that it led to, if any, and `step` is what it
// did about an offer. A comment has neither. The words may be about a contract or a story that
// isn't out, so only `access.thread` can read them.
pub data Entry {
  at: Moment,
  author_id: Text,
  team: Team,
  status: Status?,
  words: Private<Message?>,
  step: OfferStep? = none,
}

// A line of a page's history. `was` and `now` are limits for a change of limit, and otherwise
// weights.
pub data Event {
  at: Moment,
  author_id: Text,
  team: Team? = none,  // The author's at the time. Lines from before this was saved have none.
  change: Change,
  was: Kb,
  now: Kb,

  // How far over its limit the author agreed to put the page. `State.rules` holds them to that.
  confirmed_excess: Kb? = none,
  taken_off: List<Text> = [],  // The names of the scripts that came off, if it was a trade.
}

// By page, and then in order.
pub type History = store.Table<(Text, Text), Event>
