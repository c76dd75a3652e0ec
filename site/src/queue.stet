// Short lists of requests.
import widgets/relative_time { RelativeTime }
import ../../share/sizes { kb }
import ../../share/trades { net_in_words }
import ../../src/inbox { ShownRequest, WaitingRequest }
import ./quote { Verdict }
import ./request_parts { Byline, StatusBadge }

// Whether it fits, alone or with its offers.
pub fn is_ready(waiting: WaitingRequest) -> Bool { waiting.trade?.fits() else waiting.quote.fits() }

pub view Queue(waiting: List<WaitingRequest>, empty: Str) {
  if waiting.is_empty() { <p class="muted">{empty}</p> }
  <ul class="queue">
    for it in waiting key it.request.id {
      <li>
        <a href="/requests/{it.request.id}">"{it.request.script} on {it.request.page}"</a>
        if it.trade is some(trade) {
          <p class="cost">
            <span class="badge primary">"Trade"</span>
            " {net_in_words(trade.net)} "
            <Verdict room_after={trade.room_after}/>
          </p>
          <small class="alone">"Adds {kb(it.quote.added.total())} alone"</small>
        } else {
          <p class="cost">
            "Adds {kb(it.quote.added.total())} " <Verdict room_after={it.quote.room_after}/>
          </p>
        }
        <small><Byline request={it.request}/></small>
      </li>
    }
  </ul>
}

pub view Outcomes(decided: List<ShownRequest>) {
  <ul class="queue outcomes">
    for request in decided {
      <li>
        <a href="/requests/{request.id}">"{request.script} on {request.page}"</a>
        <p class="cost">
          <StatusBadge status={request.status}/>
          <small><RelativeTime at={request.status_since} is_past={true}/></small>
        </p>
      </li>
    }
  </ul>
}
