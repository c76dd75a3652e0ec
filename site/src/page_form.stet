// The dialog in which an engineer adds, edits or deletes a kind of page.
import calls
import editing { Draft }
import router
import widgets/dialog
import ../../share/forms { PageDetails }
import ../../share/page_kinds { PageKind }
import ../../src/pages
import ./form_parts { DeleteButton, FormButtons, SizeField }
import ./layout { Field }

// `page` is none while one is being added.
pub view PageDialog(page: PageKind?, on.close) {
  live saved = page.map(it => PageDetails(it))
  var draft = Draft.of(@saved)

  <dialog.Dialog aria-label="Kind of page" on.close={on.close()}>
    <h2>
      if page is none { "Add a kind of page" } else { "Edit a kind of page" }
    </h2>
    <form
      edits={edit @draft}
      key={page?.id}
      on.submit={
        if page is some(it) {
          await Server.pages.update(it.id, form)
        } else {
          _ = await Server.pages.add(form)
        }
        on.close()
      }
    >
      <Field label="Name" value={edit @draft.name} required autocomplete="off"/>
      <Field label="Which pages these are" value={edit @draft.description} autocomplete="off"/>
      <SizeField
        label="Limit"
        hint="The most that its scripts and helpers may weigh together."
        value={edit @draft.limit}
      />
      <FormButtons on.cancel={on.close()}>
        if page is some(it) { <DeletePage page={it}/> }
      </FormButtons>
    </form>
  </dialog.Dialog>
}

view DeletePage(page: PageKind) {
  live decision = calls.deciding_on(PageDetails(page))

  <DeleteButton
    name={page.name}
    on.delete={
      await Server.pages.delete(page.id, @decision.seen)
      router.push("/")
    }
  />
}
