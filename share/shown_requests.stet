// Requests as the screens are sent them.
import fields
import time
import ./page_kinds { Offer, Quote }
import ./sizes { Kb }
import ./statuses { Status }
import ./teams { Team }
import ./trades { Trade, scripts_of }

pub data ShownRequest {
  key id: Text,
  script_id: Text,
  script: Text,
  page_id: Text,
  page: Text,
  team: Team,
  requester: Text,
  made_at: Moment,
  needed_by: time.Date?,
  status: Status,
  status_since: Moment,
}

pub ShownRequest is fields.Fields

// `quote` is what it adds alone. `trade` is only sent if the desk's proposal takes a script off,
// and `taken_off` has those scripts' names. A screen reads `proposal`, which is a Trade either way.
pub data WaitingRequest {
  request: ShownRequest,
  quote: Quote,
  trade: SentTrade?,
  taken_off: List<Text>,
}

// It has the offers in place of their scripts, since an approval has to name them.
pub data SentTrade { used: List<Offer>, net: Kb, room_after: Kb }

pub fn WaitingRequest.proposal(self) -> Trade {
  if @trade is some(sent) {
    Trade { taken_off: scripts_of(sent.used), net: sent.net, room_after: sent.room_after }
  } else {
    Trade { taken_off: [], net: @quote.added.total(), room_after: @quote.room_after }
  }
}

// The ids of the offers that the proposal uses, oldest first.
pub fn WaitingRequest.offer_ids(self) -> List<Text> { @trade?.used.map(it => it.id) else [] }

// Whether it fits, alone or with its offers.
pub fn WaitingRequest.is_ready(self) -> Bool { @proposal().fits() }
