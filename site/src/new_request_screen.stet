// Asking for a script, with what it would cost on each page shown before it's sent.
import router
import text_search
import widgets/combobox { Combobox }
import widgets/toasts
import ../../share/catalog { Catalog, Script }
import ../../share/page_kinds { PageKind }
import ../../share/shown_requests { WaitingRequest }
import ../../share/sizes { kb }
import ../../share/teams { Team }
import ../../share/trades { Trade }
import ../../src/account
import ../../src/inbox
import ../../src/pages
import ../../src/requests { Replacement }
import ./layout { Shell }
import ./make_room { MakeRoom, TakeBackButton }
import ./offer_list { TradeFigures }
import ./quote { Bill, Verdict }
import ./weight_bar { WeightBar }

// A link may choose the script, and tick a page.
view NewRequestScreen(edit script: Text = "", page: Text = "") at "/new-request" in Shell {
  live website = await Server.pages.website()
  live waiting = await Server.inbox.waiting()
  live chosen = @website.catalog.script(@script)
  live me = await Server.account.me()
  var ticked: List<Text> = [page]

  // One stays here if its script leaves the page, so that the request isn't quietly sent without
  // it.
  var replacing = List<Replacement>()
  var replacing_for: Text = @script  // The script that those were offered for.

  // The pages that can't take this script.
  live blocked =
    @website.pages.filter(it => obstacle(it, @script, @waiting) is not none).map(it => it.id)
  live page_ids =
    @website.pages.map(it => it.id).filter(id => @ticked.has(id) and not @blocked.has(id))

  // A page that has been shown unticked mustn't tick itself once it's free again.
  task untick {
    restart on @blocked

    @ticked.retain(id => not @blocked.has(id))
  }

  // Typing over a script's name isn't yet choosing another.
  task drop_offers {
    run while @chosen is not none and @script != @replacing_for

    @replacing.clear()
    @replacing_for = @script
  }

  <title>"Request a script"</title>
  <hgroup>
    <h1>"Request a script"</h1>
    <p>"Choose one to see what it would really add to each page, given what's already there."</p>
  </hgroup>
  <form
    class="with-aside"
    on.submit={
      // allow(unchecked-edit): it only adds requests, and replaces nothing that is saved.
      ids = await Server.requests.make(
        @script,
        @page_ids,
        form,
        replacing: @replacing.filter(it => @page_ids.has(it.page_id)),
      )
      toasts.show("Sent to the engineers.", kind: :success)
      if ids is [id] { router.push("/requests/{id}") } else { router.push("/requests") }
    }
  >
    <div class="stack">
      <ScriptPicker catalog={@website.catalog} chosen={@chosen} on.pick={@script = value}/>
      if @website.pages.is_empty() {
        <p class="empty">"The engineers haven't set up any pages yet."</p>
      } else if @chosen is some(picked) {
        for kind in @website.pages {
          <PageChoice
            page={kind}
            catalog={@website.catalog}
            script={picked}
            obstacle={obstacle(kind, picked.id, @waiting)}
            is_ticked={@page_ids.has(kind.id)}
            on.tick={
              if value { @ticked.push(kind.id) } else { @ticked.retain(id => id != kind.id) }
            }
            my_team={@me.role.team}
            offered={@replacing.filter(it => it.page_id == kind.id).map(it => it.script_id)}
            on.offer={@replacing.push(Replacement { page_id: kind.id, script_id: value })}
            on.take_back={@replacing.retain(
              it => it != Replacement { page_id: kind.id, script_id: value }
            )}
          />
        }
      } else {
        <p class="empty">
          "If the script that you need isn't listed, ask an engineer to add it to the catalog."
        </p>
      }
    </div>
    <aside class="stack sending">
      <label>"Why do you need it?" <textarea name="reason" rows="4" required></textarea></label>
      <label>"Needed by (optional)" <input name="needed_by" type="date"/></label>
      <button class="primary" disabled={@chosen is none or @page_ids.is_empty()}>
        if @page_ids.size > 1 { "Send {@page_ids.size} requests" } else { "Send request" }
      </button>
      <small class="muted">
        "Tick at least one page. Each is decided by itself, and a request that doesn't fit can wait for room."
      </small>
    </aside>
  </form>
}

// Returns why this script can't be requested for this page, if it can't.
fn obstacle(page: PageKind, script_id: Str, waiting: [WaitingRequest]) -> Text? {
  if page.placement(script_id) is some(it) { return "Already here, for {it.sponsor.label}" }
  other = try waiting.first_where(
    it => it.request.page_id == page.id and it.request.script_id == script_id
  )
  "{other.request.team.label} has already asked"
}

// `on.pick` is given a script's id, or "" once its name has been typed over.
view ScriptPicker(catalog: Catalog, chosen: Script?, on.pick: Text) {
  var search = ""
  live matches = catalog.scripts
    .filter(it => text_search.contains("{it.name} {it.purpose}", @search))
    .sorted_by(it => it.name.lower_ascii())

  <div class="picker">
    <label for="script-picker">"Script"</label>
    <Combobox
      id="script-picker"
      placeholder="Search the catalog"
      mode={:auto_highlight}
      text={chosen?.name else @search}
      options={@matches}
      on.input={
        @search = value
        on.pick("")
      }
      on.pick={
        @search = ""
        on.pick(value.id)
      }
    >
      view row(script) {
        <div class="titled"><b>{script.name}</b><small>{script.purpose}</small></div>
      }
    </Combobox>
    if chosen is some(script) {
      <small class="muted">{script.purpose}</small>
    }
  </div>
}

view PageChoice(
  page: PageKind,
  catalog: Catalog,
  script: Script,
  obstacle: Text?,
  is_ticked: Bool,
  on.tick: Bool,
  my_team: Team?,
  offered: List<Text>,
  on.offer: Text,
  on.take_back: Text,
) {
  live standing =
    offered.filter(id => my_team is some(team) and page.placement(id)?.sponsor == team)
  live quote = page.quote(catalog, script.id)

  <div class="card stack page-choice" class.ticked={is_ticked}>
    <div class="row">
      <label>
        <input
          type="checkbox"
          checked={is_ticked}
          disabled={obstacle is not none}
          on.change={on.tick(checked)}
        />
        {page.name}
      </label>
      <span class="end row cost">
        if obstacle is some(why) {
          <span class="muted">{why}</span>
        } else {
          <span>"Adds " <b>{kb(@quote.added.total())}</b></span>
          <Verdict room_after={@quote.room_after}/>
        }
      </span>
    </div>
    if obstacle is none {
      <WeightBar page={page} catalog={catalog} adding={@quote.added.total()}/>
    }
    if is_ticked and my_team is some(team) {
      <Bill page={page} catalog={catalog} script={script}/>
      if not @standing.is_empty() {
        <TradeFigures
          page={page}
          catalog={catalog}
          script={script}
          trade={Trade(page, catalog, script.id, @standing)}
        />
      }
      for id in offered if not @standing.has(id) {
        name = catalog.script(id)?.name else "a deleted script"
        <p class="alert warning lapsed">
          <span>"You've offered {name}, which your team no longer has on {page.name}."</span>
          <TakeBackButton name={name} on.click={on.take_back(id)}/>
        </p>
      }
      <MakeRoom
        page={page}
        catalog={catalog}
        script={script}
        team={team}
        offered={@standing}
        my_team={my_team}
        can_withdraw={false}
        on.offer={on.offer(value)}
        on.take_back={on.take_back(value)}
      />
    }
  </div>
}
