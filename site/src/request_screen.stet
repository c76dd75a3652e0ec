// One request: what it costs, what can be done about it, and its thread.
import calls
import widgets/dialog
import widgets/toasts
import ../../share/catalog { Catalog, Script }
import ../../share/page_kinds { Offer, PageKind }
import ../../share/roles { Role }
import ../../share/shown_requests { ShownRequest }
import ../../share/sizes { Kb, kb }
import ../../share/trades
import ../../share/trades { Trade }
import ../../src/account
import ../../src/decisions { Approval }
import ../../src/inbox
import ../../src/offers
import ../../src/requests
import ./layout { Shell }
import ./make_room { MakeRoom }
import ./offer_list { OfferList, TradeFigures }
import ./placed { Placed, WithdrawButton, placed_on }
import ./quote { Bill, Verdict }
import ./request_parts { Byline, StatusBadge }
import ./thread { Thread }
import ./weight_bar { Legend, WeightBar }

view RequestScreen(id: Text) at "/requests/{id}" in Shell {
  live file = await Server.inbox.one(id)
  live me = await Server.account.me()
  live request = @file.request
  live catalog = @file.website.catalog

  <title>"{@request.script} on {@request.page}"</title>
  <hgroup>
    <h1>"{@request.script} on " <a href="/pages/{@request.page_id}">{@request.page}</a></h1>
    <p class="row"><StatusBadge status={@request.status}/><Byline request={@request}/></p>
  </hgroup>
  <div class="with-aside">
    <div class="stack">
      if @file.website.page(@request.page_id) is some(page)
          and @catalog.script(@request.script_id) is some(script) {
        match @request.status {
          :waiting => <Waiting
            request={@request}
            page={page}
            catalog={@catalog}
            script={script}
            role={@me.role}
          />
          :approved => if placed_on(
            page,
            @catalog,
            page.placements.filter(it => it.request_id == id),
          ) is [placed] {
            <OnThePage script={placed} page={page} catalog={@catalog} role={@me.role}/>
          }
          else => <Closed request={@request}/>
        }
      } else {
        <p class="empty">"Its script or its page has since been deleted."</p>
      }
    </div>
    <aside class="stack">
      <h2>"Thread"</h2>
      <Thread request_id={id} entries={@file.thread}/>
    </aside>
  </div>
}

view Waiting(request: ShownRequest, page: PageKind, catalog: Catalog, script: Script, role: Role) {
  var choice: List<Text>? = none  // An engineer's, in place of the desk's proposal.
  live quote = page.quote(catalog, script.id)
  live standing = page.offers_to(request.id)
  live offered = trades.scripts_of(@standing)
  live trade = if @choice is some(ids) {
    Trade(page, catalog, script.id, trades.scripts_of(trades.chosen(@standing, request.team, ids)))
  } else {
    trades.propose(page, catalog, script.id, request.team, @offered)
  }

  live used = @trade.offers_used(@standing)

  <div class="card stack large-bar">
    <div class="row">
      <h2>
        "What it would add" if not @standing.is_empty() { " alone" }
      </h2>
      <span class="end"><Verdict room_after={@quote.room_after}/></span>
    </div>
    <WeightBar page={page} catalog={catalog} adding={@quote.added.total()}/>
    <Legend pages={[page]} catalog={catalog} has_request={true}/>
    <Bill page={page} catalog={catalog} script={script}/>
    if not @standing.is_empty() {
      <h2>"Offered in return"</h2>
      <OfferList
        offers={@standing}
        used={@used}
        catalog={catalog}
        team={request.team}
        may_choose={role.is_engineer()}
        on.choose={@choice = value}
      />
      if @choice is not none {
        <p><button class="link" on.click={@choice = none}>"Use the desk's proposal"</button></p>
      }
      <TradeFigures page={page} catalog={catalog} script={script} trade={@trade}/>
    }
    <div class="row decision">
      if role.is_engineer() {
        <Decision
          request={request}
          net={@trade.net}
          used={@used}
          obstacle={obstacle(request, page, catalog, @trade, @used)}
        />
      } else {
        <span class="muted">"An engineer decides."</span>
      }
      if role.team == request.team { <CancelButton request={request}/> }
    </div>
  </div>
  <MakeRoom
    page={page}
    catalog={catalog}
    script={script}
    team={request.team}
    offered={@offered}
    my_team={role.team}
    can_withdraw={true}
    on.offer={_ = await Server.offers.make(request.id, value)}
    on.take_back={
      if @standing.first_where(it => it.script_id == value) is some(offer) {
        await Server.offers.take_back(request.id, offer.id)
      }
    }
  />
}

// Returns why the request can't be approved with this trade, if it can't.
fn obstacle(
  request: ShownRequest,
  page: PageKind,
  catalog: Catalog,
  trade: Trade,
  used: [Offer],
) -> Text? {
  if not trade.fits() { return "It can't be approved until there's room." }
  offer = try trades.unneeded(page, catalog, request.script_id, request.team, used)
  name = catalog.script(offer.script_id)?.name else panic("an offered script is on its page")
  "It can't be approved like this, since {name} isn't needed."
}

view Decision(request: ShownRequest, net: Kb, used: List<Offer>, obstacle: Text?) {
  live decision = calls.deciding_on(Approval { request_id: request.id, amount: net })
  live offer_ids = calls.deciding_on(used.map(it => it.id))
  var is_declining = false

  <button
    class="primary"
    disabled={obstacle is not none}
    on.click={
      done = "{request.script} is on {request.page}."
      await Server.decisions.approve(@decision.seen, offer_ids: @offer_ids.seen)
      toasts.show(done, kind: :success)
    }
  >
    "Approve"
  </button>
  <button on.click={@is_declining = true}>"Decline"</button>
  if obstacle is some(why) { <span class="muted">{why}</span> }
  if @is_declining {
    <dialog.Dialog aria-label="Declining" on.close={@is_declining = false}>
      <h2>"Decline {request.script} on {request.page}?"</h2>
      <form on.submit={await Server.decisions.decline(request.id, form)}>
        <label>
          "Reason, for {request.team.label}" <textarea name="reason" required></textarea>
        </label>
        <footer>
          <button type="button" on.click={@is_declining = false}>"Leave it waiting"</button>
          <button class="danger">"Decline it"</button>
        </footer>
      </form>
    </dialog.Dialog>
  }
}

view CancelButton(request: ShownRequest) {
  <button
    class="ghost end"
    on.click={
      if await dialog.confirm("Cancel this request?", accept: "Cancel it", decline: "Keep it") {
        await Server.requests.cancel(request.id)
      }
    }
  >
    "Cancel request"
  </button>
}

view OnThePage(script: Placed, page: PageKind, catalog: Catalog, role: Role) {
  live decision = calls.deciding_on(script.withdrawal())

  <div class="card stack large-bar">
    if page.fits(catalog) {
      <h2>"{page.name} now has {kb(page.room(catalog))} left"</h2>
    } else {
      <h2 class="danger">"{page.name} is now {kb(page.excess(catalog))} over its limit"</h2>
    }
    <WeightBar page={page} catalog={catalog}/>
    <Legend pages={[page]} catalog={catalog}/>
    <div class="row decision">
      <p>
        "Withdrawing this script would free " <b>{kb(script.frees)}</b> ". {script.about_helpers}"
      </p>
      <span class="end">
        <WithdrawButton
          script={script}
          page_name={page.name}
          my_team={role.team}
          seen={@decision.seen}
        />
      </span>
    </div>
  </div>
}

view Closed(request: ShownRequest) {
  <div class="empty">
    <p>"This request was {request.status.name}, so it adds nothing to the page."</p>
    <a class="button" href="/new-request?script={request.script_id}&page={request.page_id}">
      "Ask again"
    </a>
  </div>
}
