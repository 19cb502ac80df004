// Which mark to give a newcomer, what a mark could be confused with, and how many are left.
import ./bees { BeeId }
import ./holds
import ./marks { Mark }
import ./register { Register }

pub fn worn_marks(lab: Register, now: Moment) -> List<Mark> {
  claim every mark: Mark { result.has(mark) == (lab.wearer(mark, now) is not none) }

  lab.bees.filter(bee => bee.may_be_alive(lab.waiting_days, now)).map(bee => bee.mark)
}

// The free mark that's hardest to confuse with a living bee's, apart from those in `declined`.
pub fn suggest(lab: Register, now: Moment, declined: [Mark]) -> Mark? {
  claim if result is some(mark) {
    holds.on_mark(lab, mark, now) is none and mark.is_in_stock(lab.paints)
  }

  claim every other: Mark {
    if holds.on_mark(lab, other, now) is none
        and other.is_in_stock(lab.paints)
        and not declined.has(other) {
      result is some(best)
        and not declined.has(best)
        and marks.clearance(lab.paints, best, worn_marks(lab, now))
          >= marks.clearance(lab.paints, other, worn_marks(lab, now))
    }
  }

  passed_over = holds.held_marks(lab, lab.waiting_days, now).keys() + declined
  marks.suggest(lab.paints, worn_marks(lab, now), lab.bees.map(bee => bee.mark), passed_over)
}

// The living bees whose marks are closest to this one, and the gap to them.
pub fn nearest(lab: Register, mark: Mark, now: Moment) -> (Int, List<BeeId>) {
  living = lab.bee_ids().filter(id => lab.may_be_alive(id, now))
  gap = marks.clearance(lab.paints, mark, living.map(id => lab.bees[id].mark))
  (gap, living.filter(id => marks.gap(lab.paints, mark, lab.bees[id].mark) == gap))
}

// The marks that are held for unknown bees, and that fewer than two dots clearly tell from this
// one.
pub fn close_unknowns(lab: Register, mark: Mark, now: Moment) -> List<Mark> {
  claim every other: Mark {
    result.has(other)
      == (marks.gap(lab.paints, mark, other) < 2 and any visit in lab.visits {
        visit.candidates.is_empty() and holds.held_by(visit, lab.waiting_days, now) == other
      })
  }

  held = Set.of(lab.visits.filter_map(visit => holds.unknown_mark(visit, lab.waiting_days, now)))
  held.keys().filter(other => marks.gap(lab.paints, mark, other) < 2)
}

// How many marks are being worn, how many are free, and how many of those have a gap of two or
// more.
pub data Supply { worn: Size, free: Size, clear: Size }

pub fn supply(lab: Register, now: Moment) -> Supply {
  claim result.free
    == marks.paintable(lab.paints).count(mark => holds.on_mark(lab, mark, now) is none)

  worn = worn_marks(lab, now)
  held = holds.held_marks(lab, lab.waiting_days, now)

  // These steps tie the set of held marks to the claim, which asks about one mark at a time.
  prove every mark: Mark {
    held.has(mark) == (holds.on_mark(lab, mark, now) is not none)
  }

  free = marks.paintable(lab.paints).filter(mark => not held.has(mark))
  prove free == marks.paintable(lab.paints).filter(mark => holds.on_mark(lab, mark, now) is none)
  clear = free.count(mark => marks.clearance(lab.paints, mark, worn) >= 2)
  Supply { worn: worn.size, free: free.size, clear }
}
