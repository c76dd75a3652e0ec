// The dialog in which an engineer adds, edits or deletes a kind of page.
import editing { Draft }
import router
import ../../share/forms { PageDetails }
import ../../share/page_kinds { PageKind }
import ../../src/pages
import ./form_parts { DeleteButton, EditorDialog, SizeField }
import ./layout { Field }

// `page` is none while one is being added.
pub view PageDialog(page: PageKind?, on.close) {
  live saved = page.map(it => PageDetails(it))
  var draft = Draft.of(@saved)

  <EditorDialog
    subject="Kind of page"
    is_new={page is none}
    key={page?.id}
    edits={edit @draft}
    on.submit={
      if page is some(it) {
        await Server.pages.update(it.id, form)
      } else {
        _ = await Server.pages.add(form)
      }
      on.close()
    }
    on.close={on.close()}
  >
    <Field label="Name" value={edit @draft.name} required autocomplete="off"/>
    <Field label="Which pages these are" value={edit @draft.description} autocomplete="off"/>
    <SizeField
      label="Limit"
      hint="The most that its scripts and helpers may weigh together."
      value={edit @draft.limit}
    />
    view delete() {
      if page is some(it) {
        <DeleteButton
          name={it.name}
          details={PageDetails(it)}
          on.delete={
            await Server.pages.delete(it.id, value)
            router.push("/")
          }
        />
      }
    }
  </EditorDialog>
}
