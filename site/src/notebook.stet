// The register as this browser keeps it, and the time that it's read at.
import browser
import json { Json }
import page
import storage
import ./edits { Opened, PaintEntry }
import ./rules/bees { Bee, BeeId, Death, DeathKind, Exclusion, WaitingDays }
import ./rules/experiments { Experiment, ExperimentId, Group }
import ./rules/glimpses { Glimpse }
import ./rules/marks { Mark }
import ./rules/patterns { Pattern }
import ./rules/register { Register }
import ./rules/soundness
import ./rules/training
import ./rules/visits { Sighting, Visit, VisitId }
import ./sample

pub const storage_key = "marked-bees"

// The slot copies the old text here whenever a save leaves out any of it, as the first save of an
// older register does. No screen reads that, and it can take half of the browser's room.
const replaced_key = "marked-bees.replaced"

// Earlier releases saved over a register that they couldn't read, and the slot copied it here.
const unread_key = "marked-bees.unread"

// This area outlasts a crash, which could otherwise lose a mark that's already on a bee.
pub const storage_area = page.StorageArea.unsent

pub data Notebook {
  lab: Register,
  is_sample: Bool = false,
  // This changes when the register is replaced, which gives every id a new meaning.
  edition: Int = 0,
}

pub Notebook is Json

// Reads what this browser has saved, or a backup. It's none if that breaks the register's rules.
fn read(text: Str, at: Moment) -> Notebook? {
  claim if result is some(opened) { soundness.are_marks_unshared(opened.lab, at) }
  claim if result is some(opened) {
    every visit in opened.lab.visits { visit.also_fit is not none }
  }

  notebook = try json.try_decode<Notebook>(text)
  if notebook.lab.has_shared_mark(at) { return none }
  Notebook { ..notebook, lab: notebook.lab.upgraded() }
}

// The screens are drawn for this time. A change reads the clock afresh.
pub var now = Clock.now()

var opened_at = Clock.now()

live slot = storage.slot(
  storage_key,
  Notebook { lab: sample.season(@opened_at), is_sample: true },
  from_text: read(_, @opened_at),
  area: storage_area,
  shows_notice: false,
)

pub live lab = @slot.value.lab
pub live is_sample = @slot.value.is_sample
pub live edition = @slot.value.edition
pub live is_unreadable = @slot.is_unreadable
pub live has_save_failed = @slot.has_failed

task follow_the_clock {
  loop {
    await sleep(1m)
    @now = Clock.now()
  }
}

// Changes that couldn't be saved are only in this tab, so the browser asks before it goes.
task guard_unsaved_changes {
  window.on_beforeunload(event => if @has_save_failed { event.prevent_default() })
}

// An earlier release may have left a copy.
task reclaim_room { drop_copy(replaced_key) }

fn drop_copy(key: Str) {
  proved require key != storage_key
  claim before Storage.set(_, removed, value) { removed == key and value is none }

  if Storage.keys(storage_area).has(key) { _ = Storage.set(storage_area, key, none) }
}

// Runs a save of the slot, with all the room that the browser has.
fn with_all_room<R: Owned, E>(save: fn() -> R fails E) -> R fails E {
  drop_copy(replaced_key)
  outcome = save()
  copied = Storage.get(storage_area, replaced_key) else return outcome
  drop_copy(replaced_key)

  // The slot makes its copy first, which may have left no room for the save. It would do the same
  // again, so this saves past it, and then has it catch up.
  if @has_save_failed and Storage.set_if_unchanged(storage_area, storage_key, copied, as_json()) {
    @slot.set(@slot.value)
  }

  outcome
}

pub fn as_json() -> Text { json.encode(@slot.value) }

pub fn from_json(text: Str) -> Notebook? { read(text, @opened_at) }

pub fn saved_text() -> Text? { Storage.get(storage_area, storage_key) }

// `agreed` is the saved text that someone agreed to lose. If another tab has saved since, this
// returns false and replaces nothing.
pub fn replace_with(other: Notebook, agreed: Text?) -> Bool {
  if saved_text() != agreed { return false }

  // The slot would keep a copy of what it can't read, and refuse to save if that didn't fit.
  was_unreadable = @is_unreadable
  if was_unreadable { _ = Storage.set(storage_area, storage_key, none) }
  drop_copy(unread_key)
  @now = Clock.now()

  // The edition of what can't be read isn't known, so the time stands in for a later one.
  next = if was_unreadable { @now.ms() } else { @edition + 1 }
  with_all_room(() => @slot.set(Notebook { ..other, edition: next }))
  true
}

// Changes the newest register that any tab has saved. A change that's refused saves nothing.
fn change<R: Owned, E>(make_change: pure fn(edit Register, Moment) -> R fails E) -> R fails E {
  // The slot then holds the sample, which would be saved over the lab's register.
  if @is_unreadable { panic("no screen is drawn while the register can't be read") }

  @now = Clock.now()
  at = @now
  with_all_room(() => @slot.change(notebook => make_change(edit notebook.lab, at)))
}

pub fn mark_bee(mark: Mark, name: Str) -> BeeId {
  change((edit lab, at) => lab.mark_bee(mark, name, at))
}

pub fn describe_bee(opened: Opened<Bee>, name: Text, notes: Text) {
  change(
    (edit lab, _) => lab.describe_bee(
      opened.id,
      edits.merge(opened.was.name, name, lab.bees[opened.id].name),
      edits.merge(opened.was.notes, notes, lab.bees[opened.id].notes),
    )
  )
}

pub fn exclude(id: BeeId, reason: Str, dropped_from: [ExperimentId]) {
  change((edit lab, at) => lab.exclude(id, Exclusion { at, reason, dropped_from }))
}

pub fn reinstate(id: BeeId) { change((edit lab, at) => lab.reinstate(id, at)) }

pub fn record_death(
  id: BeeId,
  body: Glimpse,
  kind: DeathKind,
  note: Str,
  dropped_from: [ExperimentId],
) {
  change((edit lab, at) => lab.record_death(id, body, Death { at, kind, note, dropped_from }))
}

pub fn take_back_death(id: BeeId) { change((edit lab, at) => lab.take_back_death(id, at)) }

pub fn enroll(bee: BeeId, experiment: ExperimentId) -> Group {
  roll = Random.below(training.die_faces)
  change((edit lab, at) => lab.enroll(bee, experiment, at, roll))
}

pub fn log_visit(sighting: Sighting) -> Visit {
  change((edit lab, at) => lab.log_visit(sighting, at))
}

pub fn take_back(visit: Visit) { change((edit lab, _) => lab.take_back(visit)) }

pub fn strike(id: VisitId) { change((edit lab, _) => lab.strike(id)) }

pub fn restore(id: VisitId) { change((edit lab, _) => lab.restore(id)) }

pub fn set_waiting_days(days: WaitingDays) {
  change((edit lab, at) => lab.set_waiting_days(days, at))
}

pub fn set_open(id: ExperimentId, is_open: Bool) {
  change((edit lab, _) => lab.save_experiment(id, Experiment {
    ..lab.catalog.experiments[id],
    is_open,
  })) catch _ {
    panic("its name and design haven't changed")
  }
}

// If nothing was opened, each of these adds a new one.
pub fn save_pattern(opened: Opened<Pattern>?, pattern: Pattern) {
  change((edit lab, _) => if opened is some(Opened { id, was }) {
    lab.save_pattern(id, edits.merge_pattern(was, pattern, lab.catalog.patterns[id]))
  } else {
    lab.save_pattern(lab.catalog.patterns.size, pattern)
  })
}

pub fn save_experiment(opened: Opened<Experiment>?, experiment: Experiment) -> ExperimentId {
  change((edit lab, _) => if opened is some(Opened { id, was }) {
    lab.save_experiment(id, edits.merge_experiment(was, experiment, lab.catalog.experiments[id]))
    id
  } else {
    id = lab.catalog.experiments.size
    lab.save_experiment(id, experiment)
    id
  })
}

pub fn save_paint(opened: Opened<PaintEntry>?, entry: PaintEntry) {
  change((edit lab, _) => if opened is some(Opened { id, was }) {
    merged = edits.merge_paint(was, entry, edits.paint_entry(lab.paints, id))
    lab.save_paint(id, merged.paint, merged.lookalikes)
  } else {
    lab.save_paint(lab.paints.all.size, entry.paint, entry.lookalikes)
  })
}
