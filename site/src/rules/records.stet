// What it means for a change to keep the register's records. Only the proofs use this.
import ./bees { BeeId }
import ./experiments { ExperimentId }
import ./marks { Mark }
import ./paints { PaintId }
import ./patterns { PatternId }
import ./register { Register }
import ./visits { Visit }
import ./holds

// Every bee keeps her place, her mark and her wait, and every enrollment and visit stays as it was
// written, though a visit may be struck out or restored, or come to expose a bee who was recorded
// as dead.
pub spec fn are_kept(was: Register, now: Register) -> Bool {
  keeps_bees(was, now) and keeps_enrollments(was, now) and keeps_visits(was, now)
}

spec fn keeps_bees(was: Register, now: Register) -> Bool {
  every id, bee in was.bees {
    id < now.bees.size
      and now.bees[id].mark == bee.mark
      and now.bees[id].marked_at == bee.marked_at
      and now.bees[id].last_sign_at >= bee.last_sign_at
  }
}

pub spec fn keeps_names_and_notes(was: Register, now: Register) -> Bool {
  every id, bee in was.bees {
    id < now.bees.size and now.bees[id].name == bee.name and now.bees[id].notes == bee.notes
  }
}

pub spec fn keeps_exclusions(was: Register, now: Register) -> Bool {
  every id, bee in was.bees {
    id < now.bees.size
      and now.bees[id].exclusion == bee.exclusion
      and now.bees[id].past_exclusions == bee.past_exclusions
  }
}

// Her past exclusions stay as they are, and her present one either stands or comes next among them.
pub spec fn loses_no_exclusion(was: Register, now: Register) -> Bool {
  every id, bee in was.bees {
    now.bees.get(id) is some(kept)
      and (every at, past in bee.past_exclusions { kept.past_exclusions.get(at) == past })
      and (bee.exclusion is none
        or kept.exclusion == bee.exclusion
        or kept.past_exclusions.get(bee.past_exclusions.size)?.exclusion == bee.exclusion)
  }
}

pub spec fn keeps_deaths(was: Register, now: Register) -> Bool {
  every id, bee in was.bees {
    id < now.bees.size
      and now.bees[id].death == bee.death
      and now.bees[id].past_deaths == bee.past_deaths
  }
}

// Her past deaths stay as they are, and her present one either stands or comes next among them.
pub spec fn loses_no_death(was: Register, now: Register) -> Bool {
  every id, bee in was.bees {
    now.bees.get(id) is some(kept)
      and (every at, past in bee.past_deaths { kept.past_deaths.get(at) == past })
      and (bee.death is none
        or kept.death == bee.death
        or kept.past_deaths.get(bee.past_deaths.size)?.death == bee.death)
  }
}

// Whenever a mark would have been held, it still is.
pub spec fn keeps_holds(was: Register, now: Register) -> Bool {
  every mark: Mark {
    every at: Moment {
      holds.on_mark(was, mark, at) is none or holds.on_mark(now, mark, at) is not none
    }
  }
}

pub spec fn keeps_last_signs(was: Register, now: Register) -> Bool {
  every id, bee in was.bees {
    id < now.bees.size and now.bees[id].last_sign_at == bee.last_sign_at
  }
}

// A change to one bee's record touches nobody else's.
pub spec fn keeps_other_bees(was: Register, now: Register, changed: BeeId) -> Bool {
  every id, bee in was.bees { id == changed or now.bees.get(id) == bee }
}

spec fn keeps_enrollments(was: Register, now: Register) -> Bool {
  every at, enrollment in was.enrollments { now.enrollments.get(at) == enrollment }
}

spec fn keeps_visits(was: Register, now: Register) -> Bool {
  every id, visit in was.visits {
    now.visits.get(id) is some(kept) and keeps_visit(visit, kept)
  }
}

spec fn keeps_visit(was: Visit, now: Visit) -> Bool {
  now == Visit {
    ..was,
    also_fit: now.also_fit,
    dead_fit: now.dead_fit,
    is_struck: now.is_struck,
    struck_by: now.struck_by,
  }
    and every bee: BeeId {
      if was.dead_fit.has(bee) and not now.dead_fit.has(bee) {
        now.exposes(bee)
      } else {
        now.exposes(bee) == was.exposes(bee) and now.dead_fit.has(bee) == was.dead_fit.has(bee)
      }
    }
}

// A visit that's struck out stays so, for as long as it's in the log.
pub spec fn keeps_strikes(was: Register, now: Register) -> Bool {
  every id, visit in was.visits {
    if visit.is_struck and id < now.visits.size { now.visits[id].is_struck }
  }
}

// A trial that was struck out by taking back a death never counts again.
pub spec fn keeps_strikes_by_deaths(was: Register, now: Register) -> Bool {
  every id, visit in was.visits {
    if is_struck_for_good(visit) and id < now.visits.size { is_struck_for_good(now.visits[id]) }
  }
}

pub spec fn is_struck_for_good(visit: Visit) -> Bool {
  visit.is_struck and visit.struck_by == :death_taken_back
}

// Once a bee has joined or visited an experiment, its design stays as it is, and so does the figure
// on each card that it shows or rules out.
pub spec fn keeps_designs(was: Register, now: Register) -> Bool {
  every id, experiment in was.catalog.experiments {
    if is_begun(was, id) {
      design = experiment.design
      now.catalog.experiments.get(id)?.design == design
        and keeps_figure(was, now, design.first)
        and keeps_figure(was, now, design.second)
        and (every pattern in design.also_unseen { keeps_figure(was, now, pattern) })
    }
  }
}

pub spec fn is_begun(lab: Register, experiment: ExperimentId) -> Bool {
  (any joined in lab.enrollments { joined.experiment == experiment })
    or (any visit in lab.visits { visit.sighting.experiment == experiment })
}

spec fn keeps_figure(was: Register, now: Register, id: PatternId) -> Bool {
  now.catalog.patterns.get(id)?.figure == was.catalog.patterns.get(id)?.figure
}

// Every mark and every sighting goes on reading as it did, in words and as a code.
pub spec fn keeps_used_paints(was: Register, now: Register) -> Bool {
  every id, paint in was.paints.all {
    if is_used(was, id) {
      id < now.paints.all.size
        and now.paints.all[id].name == paint.name
        and now.paints.all[id].letter == paint.letter
    }
  }
}

pub spec fn is_used(lab: Register, paint: PaintId) -> Bool {
  is_on_a_bee = any bee in lab.bees {
    bee.mark.left == paint or bee.mark.right == paint or bee.mark.abdomen == paint
  }

  is_on_a_bee or any visit in lab.visits {
    dots = visit.sighting.glimpse
    dots.left == paint or dots.right == paint or dots.abdomen == paint
  }
}
