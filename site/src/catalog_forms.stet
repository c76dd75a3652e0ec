// The dialogs in which an engineer adds, edits or deletes a script or a helper.
import calls { Edit }
import editing { Draft }
import form_state
import text_search
import widgets/combobox { MultiSelect, Option }
import widgets/dialog
import ../../share/catalog { Catalog, Helper, Script }
import ../../share/forms { HelperDetails, ScriptDetails }
import ../../share/overruns { Overrun }
import ../../share/sizes { kb }
import ../../share/website { Website }
import ../../src/helpers
import ../../src/pages
import ../../src/scripts
import ./form_parts { DeleteButton, FormButtons, SizeField }
import ./layout { Field }

// `script` is none while one is being added.
pub view ScriptDialog(website: Website, script: Script?, on.close) {
  live saved = script.map(it => ScriptDetails(it))
  var draft = Draft.of(@saved)

  <dialog.Dialog aria-label="Script" on.close={on.close()}>
    <h2>
      if script is none { "Add a script" } else { "Edit a script" }
    </h2>
    <form
      edits={edit @draft}
      key={script?.id}
      on.submit={
        if script is some(it) {
          if not await update_script(it.id, form) { return }
        } else {
          _ = await Server.scripts.add(form)
        }
        on.close()
      }
    >
      <Field label="Name" value={edit @draft.name} required autocomplete="off"/>
      <Field label="What it's for" value={edit @draft.purpose} autocomplete="off"/>
      <SizeField
        label="Own size"
        hint="As it's downloaded, without its helpers."
        value={edit @draft.size}
      />
      <HelperPicker catalog={website.catalog} ids={edit @draft.helper_ids}/>
      if script is some(it) and @draft.value() is some(typed) {
        <Impact website={website} edited={with_script(website.catalog, typed.with_id(it.id))}/>
      }
      <FormButtons on.cancel={on.close()}>
        if script is some(it) { <DeleteScript script={it}/> }
      </FormButtons>
    </form>
  </dialog.Dialog>
}

view DeleteScript(script: Script) {
  live decision = calls.deciding_on(ScriptDetails(script))

  <DeleteButton
    name={script.name}
    on.delete={await Server.scripts.delete(script.id, @decision.seen)}
  />
}

// Text that's left in the field stops the form, since it may be a helper that the script needs.
view HelperPicker(catalog: Catalog, edit ids: Draft<List<Text>>) {
  var search = ""
  live options =
    catalog.helpers.map(it => Option { value: it.id, label: "{it.name} ({kb(it.size)})" })
  live chosen = (@ids.value() else []).map(id => {
    @options.first_where(it => it.value == id) else Option { value: id, label: "A deleted helper" }
  })

  <div class="picker">
    <label for="helper-picker">"Helpers it needs"</label>
    <MultiSelect
      id="helper-picker"
      chosen={@chosen}
      options={@options.filter(it => text_search.contains(it.label, @search))}
      no_options="No such helper. Add it under Helpers first."
      form-part={edit @ids}
      form-problem={
        if not @search.is_blank() { "Pick a helper from the list, or clear this text." }
      }
      on.search={@search = value}
      on.change={@ids.set(value.map(it => it.value))}
    />
  </div>
}

// `shared` is none while one is being added.
pub view HelperDialog(website: Website, shared: Helper?, on.close) {
  live saved = shared.map(it => HelperDetails(it))
  var draft = Draft.of(@saved)

  <dialog.Dialog aria-label="Helper" on.close={on.close()}>
    <h2>
      if shared is none { "Add a helper" } else { "Edit a helper" }
    </h2>
    <form
      edits={edit @draft}
      key={shared?.id}
      on.submit={
        if shared is some(it) {
          if not await update_helper(it.id, form) { return }
        } else {
          _ = await Server.helpers.add(form)
        }
        on.close()
      }
    >
      <Field label="Name" value={edit @draft.name} required autocomplete="off"/>
      <SizeField
        label="Size"
        hint="It counts once on a page, however many scripts need it."
        value={edit @draft.size}
      />
      if shared is some(it) and @draft.value() is some(typed) {
        <Impact website={website} edited={with_helper(website.catalog, typed.with_id(it.id))}/>
      }
      <FormButtons on.cancel={on.close()}>
        if shared is some(it) { <DeleteHelper shared={it}/> }
      </FormButtons>
    </form>
  </dialog.Dialog>
}

view DeleteHelper(shared: Helper) {
  live decision = calls.deciding_on(HelperDetails(shared))

  <DeleteButton
    name={shared.name}
    on.delete={await Server.helpers.delete(shared.id, @decision.seen)}
  />
}

fn update_script(id: Text, change: Edit<ScriptDetails>) -> Bool {
  await save_confirming(
    catalog => with_script(catalog, form_state.typed(change).with_id(id)),
    confirmed => await Server.scripts.update(id, change, confirmed: confirmed),
  )
}

fn update_helper(id: Text, change: Edit<HelperDetails>) -> Bool {
  await save_confirming(
    catalog => with_helper(catalog, form_state.typed(change).with_id(id)),
    confirmed => await Server.helpers.update(id, change, confirmed: confirmed),
  )
}

// Saves an edit, and asks each time that the server stops it. Returns false if they go back.
fn save_confirming(
  edited: fn(Catalog) -> Catalog,
  save: fn(List<Overrun>) fails calls.CallError,
) -> Bool {
  var confirmed = List<Overrun>()
  loop {
    await save(confirmed) catch refusal {
      if refusal.code != overruns.stop_code { fail refusal }

      // The screen may be behind, so this looks afresh. What it shows is just what gets confirmed.
      website = await Server.pages.website()
      found = overruns.caused_by(website, edited(website.catalog))
      if found.is_empty() { fail refusal }
      is_agreed = await dialog.confirm(
        if confirmed.is_empty() { "Go over the limit?" } else { "The figures have changed" },
        detail: overruns.in_words(website, found),
        accept: "Save anyway",
        decline: "Go back",
        is_destructive: true,
      )

      if not is_agreed { return false }
      confirmed = found
      continue
    }

    return true
  }
}

fn with_script(catalog: Catalog, edited: Script) -> Catalog {
  Catalog {
    ..catalog,
    scripts: catalog.scripts.map(it => if it.id == edited.id { edited } else { it }),
  }
}

fn with_helper(catalog: Catalog, edited: Helper) -> Catalog {
  Catalog {
    ..catalog,
    helpers: catalog.helpers.map(it => if it.id == edited.id { edited } else { it }),
  }
}

// Shows, while an edit is being typed, each page whose weight it would change.
view Impact(website: Website, edited: Catalog) {
  live changed = website.pages.filter(it => it.weight(edited) != it.weight(website.catalog))

  if not @changed.is_empty() {
    <ul class="list impact" aria-label="Pages that would change">
      for page in @changed {
        <li>
          <div>"{page.name}: {kb(page.weight(website.catalog))} → {kb(page.weight(edited))}"</div>
          if not page.fits(edited) {
            <span class="badge danger">"{kb(page.excess(edited))} over"</span>
          }
        </li>
      }
    </ul>
  }
}
