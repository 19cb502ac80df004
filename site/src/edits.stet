// Fits what a form saves to whatever another tab has saved since the form was opened.
import ./rules/experiments { Experiment }
import ./rules/paints { Paint, PaintId, Paintbox }
import ./rules/patterns { Pattern }

// The record that a form edits, as it was when the form opened.
pub data Opened<T> { id: Size, was: T }

// Two tabs changed one field, in different ways.
pub type Conflict {}

// What a field should hold, if a form found `was` in it and saves `wanted`.
pub fn merge<T: Equal + Copy>(was: T, wanted: T, current: T) -> T {
  claim fails == (wanted != was and current != was and current != wanted)

  // Neither tab's change is lost.
  claim if succeeds and current != was { result == current }
  claim if succeeds and (wanted != was or current == was) { result == wanted }

  if current == was or current == wanted { return wanted }
  if wanted == was { return current }
  fail Conflict {}
}

pub fn merge_pattern(was: Pattern, wanted: Pattern, current: Pattern) -> Pattern {
  Pattern {
    name: merge(was.name, wanted.name, current.name),
    figure: merge(was.figure, wanted.figure, current.figure),
  }
}

pub fn merge_experiment(was: Experiment, wanted: Experiment, current: Experiment) -> Experiment {
  Experiment {
    name: merge(was.name, wanted.name, current.name),
    question: merge(was.question, wanted.question, current.question),
    design: merge(was.design, wanted.design, current.design),
    is_open: merge(was.is_open, wanted.is_open, current.is_open),
  }
}

// All that a paint's form shows.
pub data PaintEntry { paint: Paint, lookalikes: List<PaintId> }

pub fn paint_entry(box: Paintbox, id: PaintId) -> PaintEntry {
  PaintEntry { paint: box.all[id], lookalikes: box.lookalikes_of(id) }
}

pub fn merge_paint(was: PaintEntry, wanted: PaintEntry, current: PaintEntry) -> PaintEntry {
  PaintEntry {
    paint: Paint {
      name: merge(was.paint.name, wanted.paint.name, current.paint.name),
      letter: merge(was.paint.letter, wanted.paint.letter, current.paint.letter),
      color: merge(was.paint.color, wanted.paint.color, current.paint.color),
      is_in_stock: merge(
        was.paint.is_in_stock, wanted.paint.is_in_stock, current.paint.is_in_stock,
      ),
    },
    lookalikes: merge(was.lookalikes, wanted.lookalikes, current.lookalikes),
  }
}
