// What each script on a request's page would free if it came off, a way to try several together,
// and the buttons with which its sponsor offers or withdraws it.
import extra/data_table { Table }
import ../../share/catalog { Catalog, Script }
import ../../share/page_kinds { PageKind }
import ../../share/sizes { kb }
import ../../share/teams { Team }
import ../../share/trades
import ../../share/trades { Trade }
import ../../share/words { listed }
import ./placed { Placed, PlacedName, WithdrawButton, placed_on }
import ./quote { Verdict }
import ./weight_bar { TeamTag, TradeBar }

// `team` is the one that's asking, and `offered` are the scripts that are offered to it, oldest
// first. The handlers are given a script's id. If the request fits alone, this only lists the
// scripts that my team could offer.
pub view MakeRoom(
  page: PageKind,
  catalog: Catalog,
  script: Script,
  team: Team,
  offered: List<Text>,
  my_team: Team?,
  can_withdraw: Bool,
  on.offer: Text,
  on.take_back: Text,
) {
  live fits = page.quote(catalog, script.id).fits()
  live listing = page.placements.filter(it => not @fits or my_team == it.sponsor)
  live rows = placed_on(page, catalog, @listing)
  live table = data_table.table(
    @rows,
    row => row.request_id,
    columns(),
    default_sort: "-frees",
    selectable: not @fits,
  )

  if @fits and @listing.is_empty() { return }

  <div class="stack make-room">
    <h3>"What would make room on {page.name}"</h3>
    if @fits {
      <p class="muted">"It fits already, but your team can still offer a script in return."</p>
    } else {
      <TooHeavy page={page} catalog={catalog} script={script}/>
    }
    if not offered.is_empty() {
      <Counted page={page} catalog={catalog} team={team} offered={offered}/>
    }
    if not @listing.is_empty() {
      <Table table={@table} label="Scripts on {page.name}">
        view cell(row, field) {
          (id, is_offered) = (row.script_id, offered.has(row.script_id))
          match field {
            "name" => <PlacedName script={row}>
              if is_offered { <small>"Offered"</small> }
            </PlacedName>
            "sponsor" => <TeamTag team={row.sponsor}/>
            "frees" => <b>{kb(row.frees)}</b>
            "outcome" => {
              trade = trades.propose(page, catalog, script.id, team, offered, withdrawn: [id])
              <Outcome page={page} catalog={catalog} script={script} trade={trade}/>
            }
            else => <div class="row-actions">
              if my_team == row.sponsor and is_offered {
                <TakeBackButton name={row.name} on.click={await on.take_back(id)}/>
              } else if my_team == row.sponsor {
                <OfferButton name={row.name} on.click={await on.offer(id)}/>
              }
              if can_withdraw {
                <WithdrawButton script={row} page_name={page.name} my_team={my_team}/>
              }
            </div>
          }
        }
      </Table>
      if @table.page_count > 1 { <data_table.Footer table={@table}/> }
      if not @fits {
        <Plan
          page={page}
          catalog={catalog}
          script={script}
          team={team}
          offered={offered}
          chosen={@table.selected_rows()}
        />
      }
    }
  </div>
}

fn columns() -> List<data_table.Column> {
  [
    data_table.column("name", "If this came off", cell_class: "wrap"),
    data_table.column("sponsor", "Sponsor"),
    data_table.column("frees", "It frees"),
    data_table.column("outcome", "The request, after that", cell_class: "wrap", has_data: false),
    data_table.actions_column("Actions", width: 100),
  ]
}

view OfferButton(name: Str, ...button) {
  <button type="button" class="small" aria-label="Offer {name}" ...>"Offer"</button>
}

pub view TakeBackButton(name: Str, ...button) {
  <button type="button" class="small" aria-label="Take back {name}" ...>"Take back"</button>
}

// Draws nothing unless the script would be over the limit with every other taken off.
view TooHeavy(page: PageKind, catalog: Catalog, script: Script) {
  live alone = Trade(page, catalog, script.id, taken_off: page.loaded())

  if not @alone.fits() {
    <p class="alert warning">
      "No withdrawals would be enough. Even alone on the page it's {kb(-@alone.room_after)} over, so it needs a higher limit or a lighter script."
    </p>
  }
}

// Says which offers the outcomes count.
view Counted(page: PageKind, catalog: Catalog, team: Team, offered: List<Text>) {
  live own = names_of(catalog, offered.filter(id => page.placement(id)?.sponsor == team))
  live others = names_of(catalog, offered.filter(id => page.placement(id)?.sponsor != team))

  <p class="muted counted">
    "Each outcome is what the desk's proposal would leave after that withdrawal."
    if not @own.is_empty() { " It always counts what {team.label} has offered ({@own})." }
    if not @others.is_empty() {
      " It counts other teams' offers ({@others}) only where the proposal would still use them."
    }
  </p>
}

fn names_of(catalog: Catalog, script_ids: [Text]) -> Text {
  listed(script_ids.filter_map(id => catalog.script(id).map(script => Text(script.name))))
}

// Room that's freed is no help if the request needs the same helper, so this says when that
// happens.
view Outcome(page: PageKind, catalog: Catalog, script: Script, trade: Trade) {
  live returning =
    page.freed_by(catalog, trade.taken_off).helpers.filter(it => script.helper_ids.has(it.id))

  <div class="titled">
    <span>
      <Verdict room_after={trade.room_after}/>
    </span>
    if not @returning.is_empty() {
      <small>"It would bring back {listed(@returning.map(it => it.name))}."</small>
    }
  </div>
}

// What would come of withdrawing the scripts that are ticked.
view Plan(
  page: PageKind,
  catalog: Catalog,
  script: Script,
  team: Team,
  offered: List<Text>,
  chosen: List<Placed>,
) {
  live withdrawn = chosen.map(it => it.script_id)
  live freed = page.freed_by(catalog, @withdrawn)
  live trade = trades.propose(page, catalog, script.id, team, offered, withdrawn: @withdrawn)

  <div class="plan" role="status">
    if chosen.is_empty() {
      <p class="muted">
        "Tick several to try them together. A helper is freed only with the last script that needs it."
      </p>
    } else {
      names = @freed.scripts.map(it => it.name) + @freed.helpers.map(it => it.name)
      <div class="row">
        <p>"That would free " <b>{kb(@freed.total())}</b> ": {listed(names)}."</p>
        <span class="end">
          <Outcome page={page} catalog={catalog} script={script} trade={@trade}/>
        </span>
      </div>
      <TradeBar page={page} catalog={catalog} script={script} trade={@trade}/>
    }
  </div>
}
