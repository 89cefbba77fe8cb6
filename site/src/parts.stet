// Small parts that several screens use.
import widgets/dialog

pub view TitledDialog(title: Str, on.close, children: view()) {
  <dialog.Dialog aria-label={title} class="stack" on.close={on.close()}>
    <h2>{title}</h2>
    children()
  </dialog.Dialog>
}

// The end of a form.
pub view FormButtons(submit: Str, on.cancel) {
  <footer>
    <button type="button" on.click={on.cancel()}>"Cancel"</button>
    <button class="primary">{submit}</button>
  </footer>
}
