// Asking for a script, with what it would cost on each page shown before it's sent.
import router
import text_search
import widgets/combobox { Combobox }
import widgets/toasts
import ../../share/catalog { Catalog, Script }
import ../../share/page_kinds { PageKind }
import ../../share/sizes { kb }
import ../../share/teams { Team }
import ../../share/trades { Trade }
import ../../src/account
import ../../src/inbox
import ../../src/pages
import ../../src/requests
import ./layout { Shell }
import ./make_room { MakeRoom, TakeBackButton }
import ./offer_list { TradeFigures }
import ./quote { Bill, Verdict }
import ./request_choices { Choices, obstacle, request_choices }
import ./weight_bar { WeightBar }

// A link may choose the script, and tick a page.
view NewRequestScreen(edit script: Text = "", page: Text = "") at "/new-request" in Shell {
  live website = await Server.pages.website()
  live waiting = await Server.inbox.waiting()
  live chosen = @website.catalog.script(@script)
  live me = await Server.account.me()
  live choices = request_choices(@website, @waiting, @script, page)
  live page_count = @choices.to_send.page_ids.size

  <title>"Request a script"</title>
  <hgroup>
    <h1>"Request a script"</h1>
    <p>"Choose one to see what it would really add to each page, given what's already there."</p>
  </hgroup>
  <form
    class="with-aside"
    on.submit={
      Choices { script_id, page_ids, replacing } = @choices.to_send

      // allow(unchecked-edit): it only adds requests, and replaces nothing that is saved.
      ids = await Server.requests.make(script_id, page_ids, form, replacing: replacing)
      toasts.show("Sent to the engineers.", kind: :success)
      if ids is [id] { router.push("/requests/{id}") } else { router.push("/requests") }
    }
  >
    <div class="stack">
      <ScriptPicker catalog={@website.catalog} chosen={@chosen} on.pick={@script = value}/>
      if @website.pages.is_empty() {
        <p class="empty">"The engineers haven't set up any pages yet."</p>
      } else if @chosen is some(picked) {
        for kind in @website.pages {
          <PageChoice
            page={kind}
            catalog={@website.catalog}
            script={picked}
            obstacle={obstacle(kind, picked.id, @waiting)}
            my_team={@me.role.team}
            choices={@choices}
          />
        }
      } else {
        <p class="empty">
          "If the script that you need isn't listed, ask an engineer to add it to the catalog."
        </p>
      }
    </div>
    <aside class="stack sending">
      <label>"Why do you need it?" <textarea name="reason" rows="4" required></textarea></label>
      <label>"Needed by (optional)" <input name="needed_by" type="date"/></label>
      <button class="primary" disabled={@chosen is none or @page_count == 0}>
        if @page_count > 1 { "Send {@page_count} requests" } else { "Send request" }
      </button>
      <small class="muted">
        "Tick at least one page. Each is decided by itself, and a request that doesn't fit can wait for room."
      </small>
    </aside>
  </form>
}

// `on.pick` is given a script's id, or "" once its name has been typed over.
view ScriptPicker(catalog: Catalog, chosen: Script?, on.pick: Text) {
  var search = ""
  live matches = catalog.scripts
    .filter(it => text_search.contains("{it.name} {it.purpose}", @search))
    .sorted_by(it => it.name.lower_ascii())

  <div class="picker">
    <label for="script-picker">"Script"</label>
    <Combobox
      id="script-picker"
      placeholder="Search the catalog"
      mode={:auto_highlight}
      text={chosen?.name else @search}
      options={@matches}
      on.input={
        @search = value
        on.pick("")
      }
      on.pick={
        @search = ""
        on.pick(value.id)
      }
    >
      view row(script) {
        <div class="titled"><b>{script.name}</b><small>{script.purpose}</small></div>
      }
    </Combobox>
    if chosen is some(script) {
      <small class="muted">{script.purpose}</small>
    }
  </div>
}

// `obstacle` is why this page can't be ticked, if it can't.
view PageChoice(
  page: PageKind,
  catalog: Catalog,
  script: Script,
  obstacle: Text?,
  my_team: Team?,
  choices: request_choices,
) {
  live is_ticked = choices.to_send.page_ids.has(page.id)
  live quote = page.quote(catalog, script.id)

  <div class="card stack page-choice" class.ticked={@is_ticked}>
    <div class="row">
      <label>
        <input
          type="checkbox"
          checked={@is_ticked}
          disabled={obstacle is not none}
          on.change={choices.set_ticked(page.id, checked)}
        />
        {page.name}
      </label>
      <span class="end row cost">
        if obstacle is some(why) {
          <span class="muted">{why}</span>
        } else {
          <span>"Adds " <b>{kb(@quote.added.total())}</b></span>
          <Verdict room_after={@quote.room_after}/>
        }
      </span>
    </div>
    if obstacle is none {
      <WeightBar page={page} catalog={catalog} adding={@quote.added.total()}/>
    }
    if @is_ticked and my_team is some(team) {
      <Bill page={page} catalog={catalog} script={script}/>
      <Replacements page={page} catalog={catalog} script={script} team={team} choices={choices}/>
    }
  </div>
}

// What the team offers in return on one page, and what else it could offer.
view Replacements(
  page: PageKind,
  catalog: Catalog,
  script: Script,
  team: Team,
  choices: request_choices,
) {
  live offered = choices.to_send.offered_on(page.id)
  live still_here = @offered.filter(id => page.placement(id)?.sponsor == team)

  if not @still_here.is_empty() {
    trade = Trade(page, catalog, script.id, taken_off: @still_here)
    <TradeFigures page={page} catalog={catalog} script={script} trade={trade}/>
  }
  for id in @offered if not @still_here.has(id) {
    name = catalog.script(id)?.name else "a deleted script"
    <p class="alert warning lapsed">
      <span>"You've offered {name}, which your team no longer has on {page.name}."</span>
      <TakeBackButton name={name} on.click={choices.take_back(page.id, id)}/>
    </p>
  }
  <MakeRoom
    page={page}
    catalog={catalog}
    script={script}
    team={team}
    offered={@still_here}
    my_team={team}
    can_withdraw={false}
    on.offer={choices.offer(page.id, value)}
    on.take_back={choices.take_back(page.id, value)}
  />
}
