// What's true of every register that the page can make. The register's claims use these, so each
// change is proved to keep them, and a saved register is tested against them as it's read.
import ./catalog { Catalog }
import ./experiments { Design }
import ./register { Register }
import ./training { Enrollment }
import ./visits { Visit }

pub spec fn is_in_a_real_group(joined: Enrollment, catalog: Catalog) -> Bool {
  joined.experiment < catalog.experiments.size
    and (joined.group != :control or catalog.experiments[joined.experiment].design.has_control)
}

// A visit to an experiment shows both of its patterns, and one to the feeder shows none.
pub spec fn shows_its_patterns(visit: Visit, catalog: Catalog) -> Bool {
  if visit.sighting.experiment is some(id) {
    id < catalog.experiments.size
      and visit.shown
        == [catalog.experiments[id].design.first, catalog.experiments[id].design.second]
  } else {
    visit.shown.is_empty()
  }
}

// She chose one of the patterns, in an experiment that she has joined.
pub spec fn is_earned(trial: Visit, enrollments: [Enrollment]) -> Bool {
  trial.sighting.choice is some(choice)
    and trial.shown.has(choice)
    and enrollments.any(joined => is_trial_in(trial, joined))
}

// The patterns that she was trained on don't spoil her for an experiment that she joined later.
pub spec fn may_follow(
  earlier: Enrollment,
  later: Enrollment,
  catalog: Catalog,
  log: [Visit],
) -> Bool {
  earlier.experiment != later.experiment
    and earlier.experiment < catalog.experiments.size
    and later.experiment < catalog.experiments.size
    and (not spoils(
      catalog.experiments[earlier.experiment].design,
      catalog.experiments[later.experiment].design,
    ) or not log.any(visit => is_trial_in(visit, earlier)))
}

spec fn is_trial_in(visit: Visit, joined: Enrollment) -> Bool {
  visit.sighting.experiment == joined.experiment
    and visit.is_trial
    and visit.candidates.has(joined.bee)
}

spec fn spoils(trained: Design, next: Design) -> Bool {
  next.rules_out(trained.first) or next.rules_out(trained.second)
}

// Each bee whose mark has gone to another is dead or past her wait. A clock that's behind the
// reissue, or behind the lengthening of the wait, isn't held against the register.
pub spec fn are_marks_unshared(lab: Register, now: Moment) -> Bool {
  every later in 0..lab.bees.size {
    every earlier in 0..later {
      wait_ends_at = lab.bees[earlier].last_sign_at + 24h * lab.waiting_days
      lab.bees[earlier].mark != lab.bees[later].mark
        or lab.bees[earlier].death is not none
        or wait_ends_at < now
        or wait_ends_at < lab.bees[later].marked_at
        or (lab.lengthened_at is some(at) and wait_ends_at < at)
    }
  }
}

// In a register that has opened, no two bees who may be alive wear the same mark, unless the clock
// has gone back.
pub proof fn no_living_bees_share_a_mark(lab: Register, opened_at: Moment, now: Moment) {
  require are_marks_unshared(lab, opened_at)
  require opened_at <= now and (lab.lengthened_at else now) <= now
  require every bee in lab.bees { bee.marked_at <= now }
  claim every one, bee in lab.bees {
    every other, rival in lab.bees {
      if one != other and bee.mark == rival.mark {
        not lab.may_be_alive(one, now) or not lab.may_be_alive(other, now)
      }
    }
  }
}
