// Keeps copies of old registers from taking up the browser's room.
part of notebook

// The slot copies the old text here whenever a save leaves out any of it, as the first save of an
// older register does. No screen reads that, and it can take half of the browser's room.
const replaced_key = "marked-bees.replaced"

// Earlier releases saved over a register that they couldn't read, and the slot copied it here.
const unread_key = "marked-bees.unread"

// An earlier release may have left a copy.
task reclaim_room { drop_copy(replaced_key) }

fn drop_copy(key: Str) {
  proved require key != storage_key
  claim before Storage.set(_, removed, value) { removed == key and value is none }

  if Storage.keys(storage_area).has(key) { _ = Storage.set(storage_area, key, none) }
}

// Runs a save of the slot, with all the room that the browser has.
fn with_all_room<R: Owned, E>(save: fn() -> R fails E) -> R fails E {
  drop_copy(replaced_key)
  outcome = save()
  copied = Storage.get(storage_area, replaced_key) else return outcome
  drop_copy(replaced_key)

  // The slot makes its copy first, which may have left no room for the save. It would do the same
  // again, so this saves past it, and then has it catch up.
  if @has_save_failed and Storage.set_if_unchanged(storage_area, storage_key, copied, as_json()) {
    @slot.set(@slot.value)
  }

  outcome
}
