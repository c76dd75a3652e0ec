// The dialogs in which an engineer adds, edits or deletes a script or a helper.
import editing { Draft }
import text_search
import widgets/combobox { MultiSelect, Option }
import ../../share/catalog { Catalog, Helper, Script }
import ../../share/forms { HelperDetails, ScriptDetails }
import ../../share/sizes { kb }
import ../../share/website { Website }
import ../../src/helpers
import ../../src/scripts
import ./catalog_edits {
  Impact, helper_edit, save_confirming, script_edit, with_helper, with_script,
}
import ./form_parts { DeleteButton, EditorDialog, SizeField }
import ./layout { Field }

// `script` is none while one is being added.
pub view ScriptDialog(website: Website, script: Script?, on.close) {
  live saved = script.map(it => ScriptDetails(it))
  var draft = Draft.of(@saved)

  <EditorDialog
    subject="Script"
    is_new={script is none}
    key={script?.id}
    edits={edit @draft}
    on.submit={
      if script is some(it) {
        if not await save_confirming(script_edit(it.id, form)) { return }
      } else {
        _ = await Server.scripts.add(form)
      }
      on.close()
    }
    on.close={on.close()}
  >
    <Field label="Name" value={edit @draft.name} required autocomplete="off"/>
    <Field label="What it's for" value={edit @draft.purpose} autocomplete="off"/>
    <SizeField
      label="Own size"
      hint="As it's downloaded, without its helpers."
      value={edit @draft.size}
    />
    <HelperPicker catalog={website.catalog} ids={edit @draft.helper_ids}/>
    if script is some(it) and @draft.value() is some(typed) {
      <Impact website={website} edited={with_script(website.catalog, it.id, typed)}/>
    }
    view delete() {
      if script is some(it) {
        <DeleteButton
          name={it.name}
          details={ScriptDetails(it)}
          on.delete={await Server.scripts.delete(it.id, value)}
        />
      }
    }
  </EditorDialog>
}

// Text that's left in the field stops the form, since it may be a helper that the script needs.
view HelperPicker(catalog: Catalog, edit ids: Draft<List<Text>>) {
  var search = ""
  live options =
    catalog.helpers.map(it => Option { value: it.id, label: "{it.name} ({kb(it.size)})" })
  live chosen = (@ids.value() else []).map(id => {
    @options.first_where(it => it.value == id) else Option { value: id, label: "A deleted helper" }
  })

  <div class="picker">
    <label for="helper-picker">"Helpers it needs"</label>
    <MultiSelect
      id="helper-picker"
      chosen={@chosen}
      options={@options.filter(it => text_search.contains(it.label, @search))}
      no_options="No such helper. Add it under Helpers first."
      form-part={edit @ids}
      form-problem={
        if not @search.is_blank() { "Pick a helper from the list, or clear this text." }
      }
      on.search={@search = value}
      on.change={@ids.set(value.map(it => it.value))}
    />
  </div>
}

// `shared` is none while one is being added.
pub view HelperDialog(website: Website, shared: Helper?, on.close) {
  live saved = shared.map(it => HelperDetails(it))
  var draft = Draft.of(@saved)

  <EditorDialog
    subject="Helper"
    is_new={shared is none}
    key={shared?.id}
    edits={edit @draft}
    on.submit={
      if shared is some(it) {
        if not await save_confirming(helper_edit(it.id, form)) { return }
      } else {
        _ = await Server.helpers.add(form)
      }
      on.close()
    }
    on.close={on.close()}
  >
    <Field label="Name" value={edit @draft.name} required autocomplete="off"/>
    <SizeField
      label="Size"
      hint="It counts once on a page, however many scripts need it."
      value={edit @draft.size}
    />
    if shared is some(it) and @draft.value() is some(typed) {
      <Impact website={website} edited={with_helper(website.catalog, it.id, typed)}/>
    }
    view delete() {
      if shared is some(it) {
        <DeleteButton
          name={it.name}
          details={HelperDetails(it)}
          on.delete={await Server.helpers.delete(it.id, value)}
        />
      }
    }
  </EditorDialog>
}
