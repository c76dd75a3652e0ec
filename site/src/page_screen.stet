// One kind of page, with everything that it loads.
import fields
import extra/data_table { Table }
import ../../share/catalog { Catalog }
import ../../share/page_kinds { Offer, PageKind }
import ../../share/shown_requests { ShownRequest }
import ../../share/sizes { Kb, kb, room_in_words }
import ../../share/teams { Team }
import ../../src/account
import ../../src/history
import ../../src/inbox
import ../../src/pages
import ./layout { Shell }
import ./page_form { PageDialog }
import ./page_history { PageHistory }
import ./placed { PlacedName, WithdrawButton, placed_on }
import ./queue { Queue }
import ./weight_bar { Legend, TeamTag, WeightBar }

// `before` pages through the history.
view PageScreen(id: Text, before: Text? = none) at "/pages/{id}" in Shell {
  live file = await Server.pages.one(id)
  live waiting = await Server.inbox.waiting()
  live past = await Server.history.of_page(id, before)
  live me = await Server.account.me()
  live page = @file.page
  live waiting_here = @waiting.filter(it => it.request.page_id == id)
  var is_editing = false

  <title>{@page.name}</title>
  <header>
    <hgroup><h1>{@page.name}</h1><p>{@page.description}</p></hgroup>
    if @me.role.is_engineer() {
      <button on.click={@is_editing = true}>"Edit page or limit"</button>
    }
    <a class="button primary" href="/new-request?page={id}">"Request a script"</a>
  </header>
  <Figures page={@page} catalog={@file.catalog}/>
  <div class="with-aside">
    <div class="stack">
      <h2>"Scripts"</h2>
      <ScriptsOnPage
        page={@page}
        catalog={@file.catalog}
        waiting={@waiting_here.map(it => it.request)}
        my_team={@me.role.team}
      />
      <h2>"Helpers"</h2>
      <HelpersOnPage page={@page} catalog={@file.catalog}/>
    </div>
    <aside class="stack">
      <h2>"Waiting"</h2>
      <Queue waiting={@waiting_here} empty="No request for this page is waiting."/>
      <h2>"History"</h2>
      <PageHistory page_id={id} found={@past} is_newest={before is none}/>
    </aside>
  </div>
  if @is_editing {
    <PageDialog page={@page} on.close={@is_editing = false}/>
  }
}

view Figures(page: PageKind, catalog: Catalog) {
  live room = page.room(catalog)
  live unshared = page.loaded().sum(id => catalog.weight([id]))

  <div class="stack large-bar">
    <dl class="stats">
      <div><dt>"Weight"</dt><dd>{kb(page.weight(catalog))}</dd></div>
      <div><dt>"Limit"</dt><dd>{kb(page.limit)}</dd></div>
      <div><dt>"Room left"</dt><dd class.danger={@room < 0.0}>{room_in_words(@room)}</dd></div>
      <div><dt>"Saved by sharing helpers"</dt><dd>{kb(@unshared - page.weight(catalog))}</dd></div>
    </dl>
    <WeightBar page={page} catalog={catalog}/>
    <Legend pages={[page]} catalog={catalog}/>
  </div>
}

view ScriptsOnPage(page: PageKind, catalog: Catalog, waiting: List<ShownRequest>, my_team: Team?) {
  live rows = placed_on(page, catalog, page.placements)
  live columns = [
    data_table.column("name", "Script", cell_class: "wrap"),
    data_table.column("sponsor", "Sponsor"),
    data_table.column("size", "Own size"),
    data_table.column("frees", "Frees if withdrawn"),
    data_table.actions_column("Actions", width: 120),
  ]
  live table = data_table.table(@rows, row => row.request_id, @columns, default_sort: "-frees")

  <Table table={@table} label="Scripts" empty="This page loads no scripts yet.">
    view cell(row, field) {
      match field {
        "name" => <PlacedName script={row}>
          <OfferedTo
            offers={page.offers.filter(it => it.script_id == row.script_id)}
            waiting={waiting}
          />
        </PlacedName>
        "sponsor" => <TeamTag team={row.sponsor}/>
        "size" => "{kb(row.size)}"
        "frees" => <b>{kb(row.frees)}</b>
        else => <WithdrawButton script={row} page_name={page.name} my_team={my_team}/>
      }
    }
  </Table>
  if @table.page_count > 1 { <data_table.Footer table={@table}/> }
}

// Links to the requests that one script is offered to, if there are any.
view OfferedTo(offers: List<Offer>, waiting: List<ShownRequest>) {
  live requests = waiting.filter(request => offers.any(it => it.request_id == request.id))

  if not @requests.is_empty() {
    <small class="offered">
      "Offered to "
      for at, request in @requests {
        if at > 0 { ", " }
        <a href="/requests/{request.id}">{request.script}</a>
      }
    </small>
  }
}

data LoadedHelper { id: Text, name: Text, size: Kb, needed_by: Text }

LoadedHelper is fields.Fields

view HelpersOnPage(page: PageKind, catalog: Catalog) {
  live files = catalog.files(page.loaded())
  live rows = @files.helpers.map(shared => LoadedHelper {
    id: shared.id,
    name: shared.name,
    size: shared.size,
    needed_by: @files.scripts
      .filter(it => it.helper_ids.has(shared.id))
      .map(it => it.name)
      .join(", "),
  })

  live columns = [
    data_table.column("name", "Helper"),
    data_table.column("needed_by", "Needed here by", cell_class: "wrap"),
    data_table.column("size", "Counted once"),
  ]
  live table = data_table.table(@rows, row => row.id, @columns, default_sort: "-size")

  <Table table={@table} label="Helpers" empty="No script here needs a helper.">
    view cell(row, field) {
      if field == "size" { "{kb(row.size)}" } else { "{@table.cell_text(row, field)}" }
    }
  </Table>
  if @table.page_count > 1 { <data_table.Footer table={@table}/> }
}
