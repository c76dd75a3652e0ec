// Every script and helper that a page can load. Engineers also edit them here.
import fields
import icons { Icon }
import extra/data_table { DataTable }
import widgets/tabs
import ../../share/catalog { Helper, Script }
import ../../share/sizes { Kb, kb }
import ../../share/website { Website }
import ../../src/account
import ../../src/pages
import ./catalog_forms { HelperDialog, ScriptDialog }
import ./layout { Shell }

table Tab | label: Str | noun: Str {
  scripts | "Scripts"  | "script"
  helpers | "Helpers"  | "helper"
}

view CatalogScreen(edit tab: Tab = :scripts) at "/catalog" in Shell {
  live website = await Server.pages.website()
  live me = await Server.account.me()
  live may_edit = @me.role.is_engineer()
  var is_adding = false

  <title>"Catalog"</title>
  <header>
    <hgroup>
      <h1>"Catalog"</h1>
      <p>"The scripts that our pages can load, and the helpers that they share."</p>
    </hgroup>
    if @may_edit {
      <button class="primary" on.click={@is_adding = true}>"Add a {@tab.noun}"</button>
    }
  </header>
  <tabs.Tabs
    id="catalog"
    aria-label="Catalog"
    items={Tab.all}
    selected={@tab}
    on.select={@tab = value}
  >
    view label(item) { {item.label} }
  </tabs.Tabs>
  <tabs.Panel id="catalog">
    match @tab {
      :scripts => <ScriptTable website={@website} may_edit={@may_edit}/>
      :helpers => <HelperTable website={@website} may_edit={@may_edit}/>
    }
  </tabs.Panel>
  if @is_adding {
    match @tab {
      :scripts => <ScriptDialog website={@website} script={none} on.close={@is_adding = false}/>
      :helpers => <HelperDialog website={@website} shared={none} on.close={@is_adding = false}/>
    }
  }
}

// `alone` is what the script weighs on a page that has none of its helpers.
data ScriptRow {
  id: Text,
  name: Text,
  purpose: Text,
  size: Kb,
  helpers: Text,
  alone: Kb,
  pages: Text,
}

ScriptRow is fields.Fields

fn script_row(website: Website, script: Script) -> ScriptRow {
  files = website.catalog.files([script.id])
  ScriptRow {
    id: script.id,
    name: script.name,
    purpose: script.purpose,
    size: script.size,
    helpers: files.helpers.map(it => it.name).join(", "),
    alone: files.total(),
    pages: website.pages.filter(it => it.loaded().has(script.id)).map(it => it.name).join(", "),
  }
}

view ScriptTable(website: Website, may_edit: Bool) {
  live rows = website.catalog.scripts.map(script => script_row(website, script))
  live columns = [
    data_table.column("name", "Script", cell_class: "wrap", also_shows: ["purpose"]),
    data_table.column("size", "Own size"),
    data_table.column("alone", "With helpers"),
    data_table.column("helpers", "Needs", cell_class: "wrap"),
    data_table.column("pages", "On", cell_class: "wrap"),
    data_table.actions_column("Actions", width: 130),
  ]
  live table = data_table.table(@rows, row => row.id, @columns, default_sort: "name")
  var editing_id = ""

  <DataTable table={@table} label="Scripts" empty="No scripts have been listed yet.">
    view cell(row, field) {
      match field {
        "name" => <div class="titled"><b>{row.name}</b><small>{row.purpose}</small></div>
        "size" => "{kb(row.size)}"
        "alone" => "{kb(row.alone)}"
        "actions" => <span class="row-actions">
          <a
            class="button small"
            href="/new-request?script={row.id}"
            aria-label="Request {row.name}"
          >
            "Request"
          </a>
          if may_edit {
            <EditButton name={row.name} on.click={@editing_id = row.id}/>
          }
        </span>
        else => <Names names={@table.cell_text(row, field)}/>
      }
    }
  </DataTable>
  if website.catalog.script(@editing_id) is some(script) {
    <ScriptDialog website={website} script={script} on.close={@editing_id = ""}/>
  }
}

data HelperRow { id: Text, name: Text, size: Kb, scripts: Text, pages: Text }

HelperRow is fields.Fields

fn helper_row(website: Website, shared: Helper) -> HelperRow {
  catalog = website.catalog
  HelperRow {
    id: shared.id,
    name: shared.name,
    size: shared.size,
    scripts: catalog.scripts
      .filter(it => it.helper_ids.has(shared.id))
      .map(it => it.name)
      .join(", "),
    pages: website.pages
      .filter(it => catalog.needs(it.loaded(), shared))
      .map(it => it.name)
      .join(", "),
  }
}

view HelperTable(website: Website, may_edit: Bool) {
  live rows = website.catalog.helpers.map(it => helper_row(website, it))
  live columns = [
    data_table.column("name", "Helper"),
    data_table.column("size", "Size"),
    data_table.column("scripts", "Needed by", cell_class: "wrap"),
    data_table.column("pages", "On", cell_class: "wrap"),
    data_table.actions_column("Actions"),
  ]
  live table = data_table.table(@rows, row => row.id, @columns, default_sort: "name")
  var editing_id = ""

  <DataTable
    table={@table}
    label="Helpers"
    empty="No helpers yet. A helper is a library that scripts share."
  >
    view cell(row, field) {
      match field {
        "name" => <b>{row.name}</b>
        "size" => "{kb(row.size)}"
        "actions" => if may_edit {
          <EditButton name={row.name} on.click={@editing_id = row.id}/>
        }
        else => <Names names={@table.cell_text(row, field)}/>
      }
    }
  </DataTable>
  if website.catalog.helpers.first_where(it => it.id == @editing_id) is some(found) {
    <HelperDialog website={website} shared={found} on.close={@editing_id = ""}/>
  }
}

view Names(names: Str) {
  if names.is_empty() { <span class="muted">"—"</span> } else { {names} }
}

view EditButton(name: Str, ...button) {
  <button class="ghost icon small" aria-label="Edit {name}" data-tip="Edit" ...>
    <Icon name={icons.pencil}/>
  </button>
}
