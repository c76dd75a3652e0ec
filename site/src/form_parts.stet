// What the engineers' forms have in common.
import widgets/dialog

// A field for a number of kilobytes.
pub view SizeField(label: Str, hint: Str, ...input) {
  <div>
    <label>
      {label}
      <span class="input">
        <input aria-label={label} inputmode="decimal" required autocomplete="off" .../>
        <span>"kB"</span>
      </span>
      <small>{hint}</small>
    </label>
  </div>
}

// `children` go at the other end from Cancel and Save.
pub view FormButtons(on.cancel, children: view()) {
  <footer class="form-buttons">
    <span>children()</span>
    <button type="button" on.click={on.cancel()}>"Cancel"</button>
    <button class="primary">"Save"</button>
  </footer>
}

pub view DeleteButton(name: Str, on.delete) {
  <button
    type="button"
    class="ghost danger"
    aria-label="Delete {name}"
    on.click={
      if await dialog.confirm("Delete {name}?", accept: "Delete", is_destructive: true) {
        await on.delete()
      }
    }
  >
    "Delete"
  </button>
}
