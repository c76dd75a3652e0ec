// A page's history, newest first.
import ../../share/sizes { kb }
import ../../share/words { listed }
import ../../src/history { HistoryPage }
import ./credit { Credit }

// `is_newest` says that these are the latest events, and not older ones that were paged to.
pub view PageHistory(page_id: Text, found: HistoryPage, is_newest: Bool) {
  if found.events.is_empty() {
    <p class="muted">"Nothing has happened to this page yet."</p>
  }
  <ol class="history">
    for past in found.events {
      <li>
        <p>
          <bdi>{past.author}</bdi>
          " {past.change.phrase()}"
          if not past.taken_off.is_empty() { ", and took off {listed(past.taken_off)}" }
        </p>
        <Credit team={past.team} email={past.email} at={past.at}/>
        <small class="figures">"{kb(past.was)} → {kb(past.now)}"</small>
      </li>
    }
  </ol>
  <div class="row">
    if not is_newest { <a href="/pages/{page_id}">"Newest"</a> }
    if found.next is some(next) {
      <a class="end" href="/pages/{page_id}?before={next}">"Older"</a>
    }
  </div>
}
