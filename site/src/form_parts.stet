// What the engineers' forms have in common.
import calls { Seen }
import widgets/dialog

// A field for a number of kilobytes.
pub view SizeField(label: Str, hint: Str, ...input) {
  <div>
    <label>
      {label}
      <span class="input">
        <input aria-label={label} inputmode="decimal" required autocomplete="off" .../>
        <span>"kB"</span>
      </span>
      <small>{hint}</small>
    </label>
  </div>
}

// The frame of a form for a `subject` such as "Script". `children` are its fields, and `delete`
// goes at the other end from Cancel and Save. The form gets the other attributes, such as `edits`.
pub view EditorDialog(
  subject: Str,
  is_new: Bool,
  on.close,
  children: view(),
  delete: view(),
  ...form,
) {
  live verb = if is_new { "Add" } else { "Edit" }

  <dialog.Dialog aria-label={subject} on.close={on.close()}>
    <h2>"{@verb} a {subject.lower_ascii()}"</h2>
    <form ...>
      children()
      <footer class="form-buttons">
        <span>delete()</span>
        <button type="button" on.click={on.close()}>"Cancel"</button>
        <button class="primary">"Save"</button>
      </footer>
    </form>
  </dialog.Dialog>
}

// Asks first, and gives `on.delete` the `details` as the engineer has seen them.
pub view DeleteButton<T: Copy + Equal + Owned>(name: Str, details: T, on.delete: Seen<T>) {
  live decision = calls.deciding_on(details)

  <button
    type="button"
    class="ghost danger"
    aria-label="Delete {name}"
    on.click={
      if await dialog.confirm("Delete {name}?", accept: "Delete", is_destructive: true) {
        await on.delete(@decision.seen)
      }
    }
  >
    "Delete"
  </button>
}
