// Asks before a step where a slip is costly. Another tab may save while a question is up.
import widgets/dialog
import widgets/toasts
import ./notebook

// A yes doesn't count if the register was replaced meanwhile, since its ids then mean other bees.
pub fn confirm(
  question: Str,
  detail: Str,
  accept: Str,
  decline: Str = "Cancel",
  is_destructive: Bool = false,
) -> Bool {
  asked_of = (notebook.edition, notebook.is_unreadable)
  is_yes = await dialog.confirm(
    question,
    detail: detail,
    accept: accept,
    decline: decline,
    is_destructive: is_destructive,
  )
  if not is_yes { return false }
  if (notebook.edition, notebook.is_unreadable) == asked_of { return true }
  say_too_late()
  false
}

pub fn say_too_late() {
  toasts.show("The register has changed in another tab, so nothing was done.", kind: :error)
}
