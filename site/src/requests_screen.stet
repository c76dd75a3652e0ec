// Every request: those that are waiting, and the record of the rest.
import locale
import extra/data_table { DataTable, FilterOption, Query }
import ../../share/statuses { Status }
import ../../share/teams { Team }
import ../../src/account
import ../../src/inbox
import ./approve_all { ApproveAll, Batch, Report }
import ./layout { Shell }
import ./queue { Queue }
import ./request_parts { StatusBadge }
import ./weight_bar { TeamTag }

view RequestsScreen(
  edit search: Text = "",
  edit filter: Text = "",
  edit sort: Text = "",
  edit page: Int = 1,
  edit page_size: Int = 25,
) at "/requests" in Shell {
  live waiting = await Server.inbox.waiting()
  live me = await Server.account.me()
  live ready = @waiting.filter(it => it.is_ready())
  var last_batch: Batch? = none
  live query = Query {
    search: @search,
    filter: @filter,
    sort: @sort,
    page: @page,
    page_size: @page_size,
  }

  live found = await Server.inbox.decided(Query {
    search: @search,
    filter: @filter,
    sort: @sort,
    page: @page,
    page_size: @page_size,
  })

  live teams = Team.all.map(it => FilterOption { value: it.name, label: it.label })
  live outcomes = Status.all
    .filter(it => it is not :waiting)
    .map(it => FilterOption { value: it.name, label: it.label })
  live columns = [
    data_table.column("script", "Script"),
    data_table.column("page", "Page"),
    data_table.column("team", "Team", options: @teams),
    data_table.column("requester", "Asked by"),
    data_table.column("status_since", "Decided on"),
    data_table.column("status", "Outcome", options: @outcomes),
  ]
  live table = data_table.table(
    @found.rows,
    request => request.id,
    @columns,
    @query,
    default_sort: "-status_since",
    server_total: @found.total,
    is_loading: @found.query != @query,
    on.query: (@search, @filter, @sort, @page, @page_size) = value.parts(),
  )

  <title>"Requests"</title>
  <header>
    <hgroup>
      <h1>"Requests"</h1>
      <p>"Each waiting request is priced by itself, against its page as it is now."</p>
    </hgroup>
    <a class="button primary" href="/new-request">"Request a script"</a>
  </header>
  <div role="status">
    if @last_batch is some(batch) { <Report batch={batch} on.dismiss={@last_batch = none}/> }
  </div>
  <div class="columns">
    <section class="ready">
      <div class="row heading">
        <h2>"Ready for an engineer"</h2>
        if @me.role.is_engineer() {
          <ApproveAll ready={@ready} last_batch={edit @last_batch}/>
        }
      </div>
      <Queue waiting={@ready} empty="Nothing is waiting for a decision."/>
    </section>
    <section class="stuck">
      <h2>"Waiting for room"</h2>
      <Queue waiting={@waiting.filter(it => not it.is_ready())} empty="Nothing is short of room."/>
    </section>
  </div>
  <section>
    <h2>"Decided"</h2>
    <DataTable table={@table} label="Decided" empty="Nothing has been decided yet.">
      view cell(request, field) {
        match field {
          "script" => <a class="row-link" href="/requests/{request.id}"><b>{request.script}</b></a>
          "team" => <TeamTag team={request.team}/>
          "status_since" => if locale.local_date(request.status_since) is some(day) {
            "{locale.date(day)}"
          }
          "status" => <StatusBadge status={request.status}/>
          else => "{@table.cell_text(request, field)}"
        }
      }
    </DataTable>
  </section>
}
