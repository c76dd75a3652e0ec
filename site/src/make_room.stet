// For a request that doesn't fit: what each script on the page would free if its sponsor withdrew
// it, and a way to try several together.
import extra/data_table { Table }
import ../../share/catalog { Catalog, Script }
import ../../share/page_kinds { PageKind }
import ../../share/sizes { kb }
import ../../share/teams { Team }
import ../../share/words { listed }
import ./placed { Placed, PlacedName, WithdrawButton, placed_on }
import ./quote { Verdict }
import ./weight_bar { TeamTag, WeightBar }

// With no `my_team`, nothing can be withdrawn from here.
pub view MakeRoom(page: PageKind, catalog: Catalog, script: Script, my_team: Team? = none) {
  live on_empty_page = page.without(page.loaded()).quote(catalog, script.id)

  <div class="stack make-room">
    <h3>"What would make room on {page.name}"</h3>
    if not @on_empty_page.fits() {
      <p class="alert warning">
        "No withdrawals would be enough. Even alone on the page it's {kb(-@on_empty_page.room_after)} over, so it needs a higher limit or a lighter script."
      </p>
    }
    if not page.placements.is_empty() {
      <Choices page={page} catalog={catalog} script={script} my_team={my_team}/>
    }
  </div>
}

view Choices(page: PageKind, catalog: Catalog, script: Script, my_team: Team?) {
  live rows = placed_on(page, catalog)
  live columns = [
    data_table.column("name", "If this were withdrawn", cell_class: "wrap"),
    data_table.column("sponsor", "Sponsor"),
    data_table.column("frees", "It frees"),
    data_table.column("outcome", "The request, after that", cell_class: "wrap", has_data: false),
    data_table.actions_column("Actions", width: if my_team is none { 48 } else { 100 }),
  ]
  live table = data_table.table(
    @rows,
    row => row.request_id,
    @columns,
    default_sort: "-frees",
    selectable: true,
  )

  <Table table={@table} label="Scripts on {page.name}">
    view cell(row, field) {
      match field {
        "name" => <PlacedName script={row}></PlacedName>
        "sponsor" => <TeamTag team={row.sponsor}/>
        "frees" => <b>{kb(row.frees)}</b>
        "outcome" => <Outcome
          page={page}
          catalog={catalog}
          script={script}
          withdrawn={[row.script_id]}
        />
        else => <WithdrawButton script={row} page_name={page.name} my_team={my_team}/>
      }
    }
  </Table>
  if @table.page_count > 1 { <data_table.Footer table={@table}/> }
  <Plan page={page} catalog={catalog} script={script} chosen={@table.selected_rows()}/>
}

// Room that's freed is no help if the request needs the same helper, so this says when that
// happens.
view Outcome(page: PageKind, catalog: Catalog, script: Script, withdrawn: List<Text>) {
  live returning =
    page.freed_by(catalog, withdrawn).helpers.filter(it => script.helper_ids.has(it.id))

  <div class="titled">
    <span>
      <Verdict room_after={page.without(withdrawn).quote(catalog, script.id).room_after}/>
    </span>
    if not @returning.is_empty() {
      <small>"It would bring back {listed(@returning.map(it => it.name))}."</small>
    }
  </div>
}

view Plan(page: PageKind, catalog: Catalog, script: Script, chosen: List<Placed>) {
  live withdrawn = chosen.map(it => it.script_id)
  live freed = page.freed_by(catalog, @withdrawn)
  live remaining = page.without(@withdrawn)

  <div class="plan" role="status">
    if chosen.is_empty() {
      <p class="muted">
        "Tick several to try them together. A helper is freed only with the last script that needs it."
      </p>
    } else {
      names = @freed.scripts.map(it => it.name) + @freed.helpers.map(it => it.name)
      <div class="row">
        <p>"That would free " <b>{kb(@freed.total())}</b> ": {listed(names)}."</p>
        <span class="end">
          <Outcome page={page} catalog={catalog} script={script} withdrawn={@withdrawn}/>
        </span>
      </div>
      <WeightBar
        page={@remaining}
        catalog={catalog}
        adding={@remaining.quote(catalog, script.id).added.total()}
      />
    }
  </div>
}
