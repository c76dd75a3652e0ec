// Approving every request that's ready: the button, its confirmation, and what came of it.
import widgets/dialog
import ../../share/shown_requests { WaitingRequest }
import ../../share/trades { net_in_words }
import ../../share/words { listed }
import ../../src/batches { Listed, Skipped }

// What one confirmation listed, and those of them that weren't approved.
pub data Batch { asked: List<WaitingRequest>, skipped: List<Skipped> }

// The confirmation shows this and sends it, so the two can't differ.
fn terms(waiting: WaitingRequest) -> Listed {
  Listed {
    request_id: waiting.request.id,
    amount: waiting.proposal().net,
    offer_ids: waiting.offer_ids(),
  }
}

pub view ApproveAll(ready: List<WaitingRequest>, edit last_batch: Batch?) {
  // A copy, so that the confirmation stays as it was read while `ready` follows other people.
  var asking: List<WaitingRequest>? = none

  if ready.size >= 2 {
    <button class="small end" on.click={@asking = ready}>"Approve all {ready.size}"</button>
  }
  if @asking is some(asked) {
    <dialog.Dialog class="approving" aria-label="Approving all" on.close={@asking = none}>
      <h2>"Approve these {asked.size} requests?"</h2>
      <p>
        "They go oldest first. One may add less than it says here. Any that would add more or free less, or no longer fits, is skipped."
      </p>
      <ol class="asked" tabindex="0" aria-label="Requests to approve">
        for it in asked key it.request.id {
          <li>
            <div>
              <b>"{it.request.script} on {it.request.page}"</b>
              if not it.taken_off.is_empty() { <small>"Takes off {listed(it.taken_off)}"</small> }
            </div>
            <span>{net_in_words(terms(it).amount)}</span>
          </li>
        }
      </ol>
      <form
        on.submit={
          skipped = await Server.batches.approve_all(asked.map(terms))
          @last_batch = Batch { asked, skipped }
          @asking = none
        }
      >
        <footer>
          <button type="button" on.click={@asking = none}>"Leave them waiting"</button>
          <button class="primary">"Approve them"</button>
        </footer>
      </form>
    </dialog.Dialog>
  }
}

pub view Report(batch: Batch, on.dismiss) {
  Batch { asked, skipped } = batch

  <div
    class="alert report"
    class.success={skipped.is_empty()}
    class.warning={not skipped.is_empty()}
  >
    <div>
      // The button that had the focus may have gone, and this also brings the report into sight.
      <b tabindex="-1" autofocus>"Approved {asked.size - skipped.size} of {asked.size}"</b>
      for it in skipped key it.request_id {
        request = asked.first_where(one => one.request.id == it.request_id)?.request
          else panic("only a listed request is skipped")
        <p>
          <a href="/requests/{request.id}">"{request.script} on {request.page}"</a> ": {it.why}"
        </p>
      }
    </div>
    <button class="small ghost" on.click={on.dismiss()}>"Dismiss"</button>
  </div>
}
