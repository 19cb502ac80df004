// A dialog that holds one form.
import widgets/dialog

pub view FormDialog(
  title: Str,
  accept: Str,
  problem: Text? = none,
  is_ready: Bool = true,
  on.submit,
  on.close,
  children: view(),
) {
  <dialog.Dialog class="form-dialog" aria-label={title} on.close={on.close()}>
    <form on.submit={on.submit()}>
      <h2>{title}</h2>
      children()
      if problem is some(message) { <p class="alert danger" role="alert">{message}</p> }
      <footer>
        <button type="button" on.click={on.close()}>"Cancel"</button>
        <button class="primary" disabled={not is_ready}>{accept}</button>
      </footer>
    </form>
  </dialog.Dialog>
}
