// How the register is saved in this browser, read back, and replaced by another.
part of notebook

pub const storage_key = "marked-bees"

// This area outlasts a crash, which could otherwise lose a mark that's already on a bee.
pub const storage_area = page.StorageArea.unsent

pub data Notebook {
  lab: Register,
  is_sample: Bool = false,
  // This changes when the register is replaced, which gives every id a new meaning. It's sometimes
  // a count and sometimes a time (see `next_edition`), so only ask whether two are the same.
  edition: Int = 0,
}

pub Notebook is Json

// Reads what this browser has saved, or a backup. It's none if that breaks the register's rules.
fn read(text: Str, at: Moment) -> Notebook? {
  claim if result is some(opened) { soundness.are_marks_unshared(opened.lab, at) }
  claim if result is some(opened) {
    every visit in opened.lab.visits { visit.also_fit is not none }
  }

  notebook = try json.try_decode<Notebook>(text)
  if notebook.lab.has_shared_mark(at) { return none }
  Notebook { ..notebook, lab: notebook.lab.upgraded() }
}

var opened_at = Clock.now()

live slot = storage.slot(
  storage_key,
  Notebook { lab: sample.season(@opened_at), is_sample: true },
  from_text: read(_, @opened_at),
  area: storage_area,
  shows_notice: false,
)

pub live is_sample = @slot.value.is_sample
pub live edition = @slot.value.edition
pub live is_unreadable = @slot.is_unreadable
pub live has_save_failed = @slot.has_failed

// Changes that couldn't be saved are only in this tab, so the browser asks before it goes.
task guard_unsaved_changes {
  window.on_beforeunload(event => if @has_save_failed { event.prevent_default() })
}

// Changes the newest register that any tab has saved. A change that's refused saves nothing.
fn change<R: Owned, E>(make_change: pure fn(edit Register, Moment) -> R fails E) -> R fails E {
  // The slot then holds the sample, which would be saved over the lab's register.
  if @is_unreadable { panic("no screen is drawn while the register can't be read") }

  @now = Clock.now()
  at = @now
  with_all_room(() => @slot.change(notebook => make_change(edit notebook.lab, at)))
}

pub fn as_json() -> Text { json.encode(@slot.value) }

pub fn from_json(text: Str) -> Notebook? { read(text, @opened_at) }

pub fn saved_text() -> Text? { Storage.get(storage_area, storage_key) }

// `agreed` is the saved text that someone agreed to lose. If another tab has saved since, this
// returns false and replaces nothing.
pub fn replace_with(other: Notebook, agreed: Text?) -> Bool {
  if saved_text() != agreed { return false }

  // The slot would keep a copy of what it can't read, and refuse to save if that didn't fit.
  was_unreadable = @is_unreadable
  if was_unreadable { _ = Storage.set(storage_area, storage_key, none) }
  drop_copy(unread_key)
  @now = Clock.now()
  next = next_edition(was_unreadable)
  with_all_room(() => @slot.set(Notebook { ..other, edition: next }))
  true
}

// What can't be read has no edition to count on from, so the time stands in for a later one.
fn next_edition(was_unreadable: Bool) -> Int {
  if was_unreadable { @now.ms() } else { @edition + 1 }
}
