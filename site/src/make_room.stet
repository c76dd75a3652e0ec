// What each script on a request's page would free if it came off, a way to try several together,
// and the buttons with which its sponsor offers or withdraws it.
import extra/data_table { Table }
import ../../share/catalog { Catalog, Script }
import ../../share/page_kinds { Offer, PageKind }
import ../../share/sizes { kb }
import ../../share/teams { Team }
import ../../share/trades
import ../../share/words { listed }
import ./placed { Placed, PlacedName, WithdrawButton, placed_on }
import ./quote { Verdict }
import ./weight_bar { TeamTag, WeightBar }

// `team` is the one that's asking, and `offers` are to its request, oldest first. The handlers are
// given a script's id. If the request fits alone, this only lists the scripts that my team could
// offer.
pub view MakeRoom(
  page: PageKind,
  catalog: Catalog,
  script: Script,
  team: Team,
  offers: List<Offer>,
  my_team: Team?,
  can_withdraw: Bool,
  on.offer: Text,
  on.take_back: Text,
) {
  live fits = page.quote(catalog, script.id).fits()
  live on_empty_page = page.without(page.loaded()).quote(catalog, script.id)
  live listing = page.placements.filter(it => not @fits or my_team == it.sponsor)
  live rows = placed_on(page, catalog, @listing)
  live columns = [
    data_table.column("name", "If this came off", cell_class: "wrap"),
    data_table.column("sponsor", "Sponsor"),
    data_table.column("frees", "It frees"),
    data_table.column("outcome", "The request, after that", cell_class: "wrap", has_data: false),
    data_table.actions_column("Actions", width: 100),
  ]
  live table = data_table.table(
    @rows,
    row => row.request_id,
    @columns,
    default_sort: "-frees",
    selectable: not @fits,
  )

  if @fits and @listing.is_empty() { return }

  <div class="stack make-room">
    <h3>"What would make room on {page.name}"</h3>
    if @fits {
      <p class="muted">"It fits already, but your team can still offer a script in return."</p>
    } else if not @on_empty_page.fits() {
      <p class="alert warning">
        "No withdrawals would be enough. Even alone on the page it's {kb(-@on_empty_page.room_after)} over, so it needs a higher limit or a lighter script."
      </p>
    }
    if not offers.is_empty() {
      <Counted catalog={catalog} team={team} offers={offers}/>
    }
    if not @listing.is_empty() {
      <Table table={@table} label="Scripts on {page.name}">
        view cell(row, field) {
          is_offered = offers.any(it => it.script_id == row.script_id)
          match field {
            "name" => <PlacedName script={row}>
              if is_offered { <small>"Offered"</small> }
            </PlacedName>
            "sponsor" => <TeamTag team={row.sponsor}/>
            "frees" => <b>{kb(row.frees)}</b>
            "outcome" => <Outcome
              page={page}
              catalog={catalog}
              script={script}
              leaving={trades.leaving_with([row.script_id], page, catalog, script.id, team, offers)}
            />
            else => <div class="row-actions">
              if my_team == row.sponsor and is_offered {
                <button
                  type="button"
                  class="small"
                  aria-label="Take back {row.name}"
                  on.click={await on.take_back(row.script_id)}
                >
                  "Take back"
                </button>
              } else if my_team == row.sponsor {
                <button
                  type="button"
                  class="small"
                  aria-label="Offer {row.name}"
                  on.click={await on.offer(row.script_id)}
                >
                  "Offer"
                </button>
              }
              if can_withdraw {
                <WithdrawButton script={row} page_name={page.name} my_team={my_team}/>
              }
            </div>
          }
        }
      </Table>
      if @table.page_count > 1 { <data_table.Footer table={@table}/> }
      if not @fits {
        <Plan
          page={page}
          catalog={catalog}
          script={script}
          team={team}
          offers={offers}
          chosen={@table.selected_rows()}
        />
      }
    }
  </div>
}

view Counted(catalog: Catalog, team: Team, offers: List<Offer>) {
  live own = offered_names(catalog, offers.filter(it => it.team == team))
  live others = offered_names(catalog, offers.filter(it => it.team != team))

  <p class="muted counted">
    "Each outcome is what the desk's proposal would leave after that withdrawal."
    if not @own.is_empty() { " It always counts what {team.label} has offered ({@own})." }
    if not @others.is_empty() {
      " It counts other teams' offers ({@others}) only where the proposal would still use them."
    }
  </p>
}

fn offered_names(catalog: Catalog, offers: [Offer]) -> Text {
  listed(offers.filter_map(it => catalog.script(it.script_id).map(script => Text(script.name))))
}

// Room that's freed is no help if the request needs the same helper, so this says when that
// happens.
view Outcome(page: PageKind, catalog: Catalog, script: Script, leaving: List<Text>) {
  live returning =
    page.freed_by(catalog, leaving).helpers.filter(it => script.helper_ids.has(it.id))

  <div class="titled">
    <span>
      <Verdict room_after={page.without(leaving).quote(catalog, script.id).room_after}/>
    </span>
    if not @returning.is_empty() {
      <small>"It would bring back {listed(@returning.map(it => it.name))}."</small>
    }
  </div>
}

view Plan(
  page: PageKind,
  catalog: Catalog,
  script: Script,
  team: Team,
  offers: List<Offer>,
  chosen: List<Placed>,
) {
  live withdrawn = chosen.map(it => it.script_id)
  live freed = page.freed_by(catalog, @withdrawn)
  live leaving = trades.leaving_with(@withdrawn, page, catalog, script.id, team, offers)
  live remaining = page.without(@leaving)

  <div class="plan" role="status">
    if chosen.is_empty() {
      <p class="muted">
        "Tick several to try them together. A helper is freed only with the last script that needs it."
      </p>
    } else {
      names = @freed.scripts.map(it => it.name) + @freed.helpers.map(it => it.name)
      <div class="row">
        <p>"That would free " <b>{kb(@freed.total())}</b> ": {listed(names)}."</p>
        <span class="end">
          <Outcome page={page} catalog={catalog} script={script} leaving={@leaving}/>
        </span>
      </div>
      <WeightBar
        page={@remaining}
        catalog={catalog}
        adding={@remaining.quote(catalog, script.id).added.total()}
      />
    }
  </div>
}
