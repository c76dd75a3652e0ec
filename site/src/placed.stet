// The scripts that are on a page, each with what withdrawing it would free.
import calls { Seen }
import fields
import widgets/dialog
import widgets/toasts
import ../../share/catalog { Catalog }
import ../../share/page_kinds { PageKind, Placement }
import ../../share/sizes { Kb, kb }
import ../../share/teams { Team }
import ../../share/words { listed }
import ../../src/decisions { Withdrawal }

pub data Placed {
  script_id: Text,
  request_id: Text,
  name: Text,
  sponsor: Team,
  size: Kb,
  frees: Kb,
  about_helpers: Text,
}

pub Placed is fields.Fields

// Describes these of the page's placements.
pub fn placed_on(page: PageKind, catalog: Catalog, placements: [Placement]) -> List<Placed> {
  placements.map(placement => {
    script = catalog.script(placement.script_id) else panic("a script on a page can't be deleted")
    Placed {
      script_id: script.id,
      request_id: placement.request_id,
      name: script.name,
      sponsor: placement.sponsor,
      size: script.size,
      frees: page.freed_by(catalog, [script.id]).total(),
      about_helpers: about_helpers(page, catalog, script.id),
    }
  })
}

// Says which of a script's helpers would go with it, and which other scripts would keep.
fn about_helpers(page: PageKind, catalog: Catalog, script_id: Text) -> Text {
  going = page.freed_by(catalog, [script_id]).helpers
  staying = catalog.files([script_id]).helpers.filter(it => not going.has(it))
  var sentences = List<Text>()
  if not going.is_empty() {
    sentences.push("Takes {listed(going.map(it => it.name))} with it.")
  }

  if not staying.is_empty() {
    sentences.push("Others still need {listed(staying.map(it => it.name))}.")
  }

  sentences.join(" ")
}

// A script's name, which links to its request, and under it what would happen to its helpers.
pub view PlacedName(script: Placed, children: view()) {
  <div class="titled">
    <a href="/requests/{script.request_id}">{script.name}</a>
    <small>{script.about_helpers}</small>
    children()
  </div>
}

pub fn Placed.withdrawal(self) -> Withdrawal {
  Withdrawal { request_id: @request_id, amount: @frees }
}

// Draws nothing for someone who may not withdraw this script. A change to what it frees only stops
// them if it comes while the confirmation is open, unless the screen passes what was `seen` on it.
pub view WithdrawButton(
  script: Placed,
  page_name: Str,
  my_team: Team?,
  seen: Seen<Withdrawal>? = none,
) {
  live is_own = my_team == script.sponsor
  live verb = if @is_own { "Withdraw" } else { "Take off" }
  var is_asking = false

  if my_team?.may_withdraw_for(script.sponsor) == true {
    <button
      type="button"
      class="small"
      aria-label="{@verb} {script.name}"
      on.click={@is_asking = true}
    >
      {@verb}
    </button>
  }
  if @is_asking {
    <Confirmation
      script={script}
      page_name={page_name}
      is_own={@is_own}
      seen={seen}
      on.close={@is_asking = false}
    />
  }
}

view Confirmation(script: Placed, page_name: Str, is_own: Bool, seen: Seen<Withdrawal>?, on.close) {
  live decision = calls.deciding_on(script.withdrawal())

  <dialog.Dialog class="question" aria-label="Withdrawal" on.close={on.close()}>
    <h2>"Take {script.name} off {page_name}?"</h2>
    <form
      on.submit={
        done = "{script.name} is off {page_name}."
        await Server.decisions.withdraw(seen else @decision.seen, form)
        toasts.show(done, kind: :success)
      }
    >
      <p>
        "That frees "
        <b>{kb(script.frees)}</b>
        ". {script.about_helpers} Putting it back takes a new request."
      </p>
      <label>
        if is_own { "Reason (optional)" } else { "Reason, for {script.sponsor.label}" }
        <textarea name="reason" required={not is_own}></textarea>
      </label>
      <footer>
        <button type="button" on.click={on.close()}>"Keep it"</button>
        <button class="danger">"Take it off"</button>
      </footer>
    </form>
  </dialog.Dialog>
}
