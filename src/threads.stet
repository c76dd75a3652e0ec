// Writing in a request's thread. inbox.stet reads it.
import server/backend { Tx }
import server/private_rows { Private }
import ../share/offer_steps { OfferStep }
import ../share/statuses { Status }
import ../share/words { Message }
import ./access { Member }
import ./rows { Entry }
import ./state { State }

// `status` is the one that the author has moved the request to, and `step` is what they did about
// an offer. An entry that has only `words` is a comment.
pub fn add(
  edit db: State,
  edit tx: Tx,
  author: Member,
  request_id: Str,
  status: Status? = none,
  words: Message? = none,
  step: OfferStep? = none,
) {
  db.threads.insert((request_id, tx.new_id()), Entry {
    at: tx.now,
    author_id: author.id,
    team: author.team,
    status,
    words: Private(author.id, words),
    step,
  })
}
