// A dialog that holds one form.
import router
import widgets/dialog
import ../questions

const discard_question = "Discard what you've entered?"

pub view FormDialog(
  title: Str,
  accept: Str,
  problem: Text? = none,
  is_ready: Bool = true,
  on.submit,
  on.close,
  children: view(),
) {
  var is_touched = false

  task guard_what_was_entered {
    run while @is_touched

    await router.ask_before_leaving(discard_question)
  }

  // Escape and a click outside are easily made by mistake, unlike Cancel.
  action dismiss() {
    skip if running

    if @is_touched and not await confirm_discard() { return }
    await on.close()
  }

  <dialog.Dialog class="form-dialog" aria-label={title} on.close={dismiss()}>
    <form on.submit={on.submit()} on.input={@is_touched = true}>
      <h2>{title}</h2>
      children()
      if problem is some(message) { <p class="alert danger" role="alert">{message}</p> }
      <footer>
        <button type="button" on.click={on.close()}>"Cancel"</button>
        <button class="primary" disabled={not is_ready}>{accept}</button>
      </footer>
    </form>
  </dialog.Dialog>
}

fn confirm_discard() -> Bool {
  await questions.confirm(
    discard_question,
    "It hasn't been saved.",
    "Discard",
    decline: "Keep editing",
    is_destructive: true,
  )
}
