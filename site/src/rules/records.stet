// What it means for a change to keep the register's records. Only the proofs use this.
import ./bees { BeeId }
import ./register { Register }
import ./visits { Visit }

// Every bee keeps her place, her mark and her wait, and every enrollment and visit stays as it was
// written, though a visit may be struck out.
pub spec fn are_kept(was: Register, now: Register) -> Bool {
  keeps_bees(was, now) and keeps_enrollments(was, now) and keeps_visits(was, now)
}

spec fn keeps_bees(was: Register, now: Register) -> Bool {
  every id, bee in was.bees {
    id < now.bees.size
      and now.bees[id].mark == bee.mark
      and now.bees[id].marked_at == bee.marked_at
      and now.bees[id].last_sign_at >= bee.last_sign_at
  }
}

pub spec fn keeps_names_and_notes(was: Register, now: Register) -> Bool {
  every id, bee in was.bees {
    id < now.bees.size and now.bees[id].name == bee.name and now.bees[id].notes == bee.notes
  }
}

pub spec fn keeps_exclusions(was: Register, now: Register) -> Bool {
  every id, bee in was.bees {
    id < now.bees.size and now.bees[id].exclusion == bee.exclusion
  }
}

pub spec fn keeps_last_signs(was: Register, now: Register) -> Bool {
  every id, bee in was.bees {
    id < now.bees.size and now.bees[id].last_sign_at == bee.last_sign_at
  }
}

// A change to one bee's record touches nobody else's.
pub spec fn keeps_other_bees(was: Register, now: Register, changed: BeeId) -> Bool {
  every id, bee in was.bees { id == changed or now.bees.get(id) == bee }
}

spec fn keeps_enrollments(was: Register, now: Register) -> Bool {
  every at, enrollment in was.enrollments { now.enrollments.get(at) == enrollment }
}

spec fn keeps_visits(was: Register, now: Register) -> Bool {
  every id, visit in was.visits {
    now.visits.get(id) == visit or now.visits.get(id) == Visit { ..visit, is_struck: true }
  }
}

// Once a bee has joined an experiment, its patterns can't be changed to ones that she has seen.
pub spec fn keeps_designs(was: Register, now: Register) -> Bool {
  every joined in was.enrollments {
    now.catalog.experiments.get(joined.experiment)?.design
      == was.catalog.experiments.get(joined.experiment)?.design
  }
}
