// Short lists of requests.
import widgets/relative_time { RelativeTime }
import ../../share/sizes { kb }
import ../../src/inbox { ShownRequest, WaitingRequest }
import ./quote { Verdict }
import ./request_parts { Byline, StatusBadge }

pub view Queue(waiting: List<WaitingRequest>, empty: Str) {
  if waiting.is_empty() { <p class="muted">{empty}</p> }
  <ul class="queue">
    for it in waiting key it.request.id {
      <li>
        <a href="/requests/{it.request.id}">"{it.request.script} on {it.request.page}"</a>
        <p class="cost">"Adds {kb(it.quote.added.total())} " <Verdict quote={it.quote}/></p>
        <small><Byline request={it.request}/></small>
      </li>
    }
  </ul>
}

pub view Outcomes(decided: List<ShownRequest>) {
  <ul class="queue outcomes">
    for request in decided {
      <li>
        <a href="/requests/{request.id}">"{request.script} on {request.page}"</a>
        <p class="cost">
          <StatusBadge status={request.status}/>
          <small><RelativeTime at={request.status_since} is_past={true}/></small>
        </p>
      </li>
    }
  </ul>
}
