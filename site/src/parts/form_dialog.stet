// A form in a dialog, which doesn't let a stray click or Escape throw away what's been typed.
import widgets/dialog

pub view FormDialog(
  title: Str,
  accept: Str,
  is_edited: Bool,
  problem: Str?,
  children: view(),
  on.submit,
  on.close,
) {
  action close_with_care() {
    skip if running

    if is_edited {
      discards = await dialog.confirm(
        "Discard what you’ve entered?",
        accept: "Discard",
        decline: "Keep editing",
      )
      if not discards { return }
    }

    await on.close()
  }

  <dialog.Dialog class="form-dialog" aria-label={title} on.close={close_with_care()}>
    <form on.submit={on.submit()}>
      <h2>{title}</h2>
      children()
      if problem is some(message) { <p class="alert danger" role="alert">{message}</p> }
      <footer>
        <button type="button" on.click={on.close()}>"Cancel"</button>
        <button class="primary">{accept}</button>
      </footer>
    </form>
  </dialog.Dialog>
}
