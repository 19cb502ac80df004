// The register that the screens show, and each change that the lab can make to it. Each goes
// through `change`, which is in the parts with the rest of the browser's side.
import browser
import json { Json }
import page
import storage
import ./edits { Opened, PaintEntry }
import ./rules/bees { Bee, BeeId, Death, DeathKind, Exclusion, WaitingDays }
import ./rules/experiments { Experiment, ExperimentId, Group }
import ./rules/glimpses { Glimpse }
import ./rules/marks { Mark }
import ./rules/patterns { Pattern }
import ./rules/register { Register }
import ./rules/soundness
import ./rules/training
import ./rules/visits { Sighting, Visit, VisitId }
import ./sample

part notebook/room, notebook/saving

// The screens are drawn for this time. A change reads the clock afresh.
pub var now = Clock.now()

pub live lab = @slot.value.lab

task follow_the_clock {
  loop {
    await sleep(1m)
    @now = Clock.now()
  }
}

pub fn mark_bee(mark: Mark, name: Str) -> BeeId {
  change((edit lab, at) => lab.mark_bee(mark, name, at))
}

pub fn describe_bee(opened: Opened<Bee>, name: Text, notes: Text) {
  change(
    (edit lab, _) => lab.describe_bee(
      opened.id,
      edits.merge(opened.was.name, name, lab.bees[opened.id].name),
      edits.merge(opened.was.notes, notes, lab.bees[opened.id].notes),
    )
  )
}

pub fn exclude(id: BeeId, reason: Str, dropped_from: [ExperimentId]) {
  change((edit lab, at) => lab.exclude(id, Exclusion { at, reason, dropped_from }))
}

pub fn reinstate(id: BeeId) { change((edit lab, at) => lab.reinstate(id, at)) }

pub fn record_death(
  id: BeeId,
  body: Glimpse,
  kind: DeathKind,
  note: Str,
  dropped_from: [ExperimentId],
) {
  change((edit lab, at) => lab.record_death(id, body, Death { at, kind, note, dropped_from }))
}

pub fn take_back_death(id: BeeId) { change((edit lab, at) => lab.take_back_death(id, at)) }

pub fn enroll(bee: BeeId, experiment: ExperimentId) -> Group {
  roll = Random.below(training.die_faces)
  change((edit lab, at) => lab.enroll(bee, experiment, at, roll))
}

pub fn log_visit(sighting: Sighting) -> Visit {
  change((edit lab, at) => lab.log_visit(sighting, at))
}

pub fn undo_visit(visit: Visit) { change((edit lab, _) => lab.undo_visit(visit)) }

pub fn strike(id: VisitId) { change((edit lab, _) => lab.strike(id)) }

pub fn restore_trial(id: VisitId) { change((edit lab, _) => lab.restore_trial(id)) }

pub fn set_waiting_days(days: WaitingDays) {
  change((edit lab, at) => lab.set_waiting_days(days, at))
}

pub fn set_open(id: ExperimentId, is_open: Bool) {
  change((edit lab, _) => lab.save_experiment(id, Experiment {
    ..lab.catalog.experiments[id],
    is_open,
  })) catch _ {
    panic("its name and design haven't changed")
  }
}

// If nothing was opened, each of these adds a new one.
pub fn save_pattern(opened: Opened<Pattern>?, pattern: Pattern) {
  change((edit lab, _) => if opened is some(Opened { id, was }) {
    lab.save_pattern(id, edits.merge_pattern(was, pattern, lab.catalog.patterns[id]))
  } else {
    lab.save_pattern(lab.catalog.patterns.size, pattern)
  })
}

pub fn save_experiment(opened: Opened<Experiment>?, experiment: Experiment) -> ExperimentId {
  change((edit lab, _) => if opened is some(Opened { id, was }) {
    lab.save_experiment(id, edits.merge_experiment(was, experiment, lab.catalog.experiments[id]))
    id
  } else {
    id = lab.catalog.experiments.size
    lab.save_experiment(id, experiment)
    id
  })
}

pub fn save_paint(opened: Opened<PaintEntry>?, entry: PaintEntry) {
  change((edit lab, _) => if opened is some(Opened { id, was }) {
    merged = edits.merge_paint(was, entry, edits.paint_entry(lab.paints, id))
    lab.save_paint(id, merged.paint, merged.lookalikes)
  } else {
    lab.save_paint(lab.paints.all.size, entry.paint, entry.lookalikes)
  })
}
