// Short lists of requests.
import widgets/relative_time { RelativeTime }
import ../../share/shown_requests { ShownRequest, WaitingRequest }
import ../../share/sizes { kb }
import ../../share/trades { net_in_words }
import ./quote { Verdict }
import ./request_parts { Byline, StatusBadge }

pub view Queue(waiting: List<WaitingRequest>, empty: Str) {
  if waiting.is_empty() { <p class="muted">{empty}</p> }
  <ul class="queue">
    for it in waiting key it.request.id {
      proposal = it.proposal()
      is_trade = not proposal.taken_off.is_empty()
      <li>
        <a href="/requests/{it.request.id}">"{it.request.script} on {it.request.page}"</a>
        <p class="cost">
          if is_trade { <span class="badge primary">"Trade"</span> " " }
          "{net_in_words(proposal.net)} "
          <Verdict room_after={proposal.room_after}/>
        </p>
        if is_trade {
          <small class="alone">"Adds {kb(it.quote.added.total())} alone"</small>
        }
        <small><Byline request={it.request}/></small>
      </li>
    }
  </ul>
}

pub view DecidedList(decided: List<ShownRequest>) {
  <ul class="queue outcomes">
    for request in decided {
      <li>
        <a href="/requests/{request.id}">"{request.script} on {request.page}"</a>
        <p class="cost">
          <StatusBadge status={request.status}/>
          <small><RelativeTime at={request.status_since} is_past={true}/></small>
        </p>
      </li>
    }
  </ul>
}
