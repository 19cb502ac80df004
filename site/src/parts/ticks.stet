// Keeps the ids whose checkboxes are ticked, in order.
pub fn set(edit ticked: List<Size>, id: Size, is_ticked: Bool) {
  ticked.retain(other => other != id)
  if is_ticked { ticked.push(id) }
  ticked.sort()
}
