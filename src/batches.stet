// Approving all the requests that a confirmation listed, in one change.
import calls { Seen }
import server/backend { Tx }
import ../share/sizes { Kb }
import ./access
import ./decisions
import ./decisions { Terms }
import ./state { State }

// A request as the confirmation showed it: its net change, and the offers that it uses, oldest
// first.
pub data Listed { request_id: Text, amount: Kb, offer_ids: List<Text> }

pub data Skipped { request_id: Text, why: Text }

// Approves each that it can, oldest first, and returns the others.
export mutation approve_all(edit db: State, edit tx: Tx, listed: List<Listed>) -> List<Skipped> {
  _ = access.engineer(tx, "approve requests")
  var skipped = List<Skipped>()
  for it in listed.sorted_by(it => it.request_id) {
    terms = Seen.of(Terms { request_id: it.request_id, amount: it.amount })
    decisions.approve_one(
      edit db,
      edit tx,
      terms,
      Seen.of(it.offer_ids),
      may_be_less: true,
    ) catch refusal {
      skipped.push(Skipped { request_id: it.request_id, why: refusal.message })
    }
  }

  skipped
}
