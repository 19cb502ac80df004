// What a bee may have seen, and so which experiments she can still join.
import ./bees { BeeId }
import ./experiments { ExperimentId }
import ./patterns { PatternId }
import ./register { Register }
import ./training

// Why a bee can't join an experiment.
pub type Bar =
  | already_joined
  | dead
  | excluded
  | closed
  | saw(PatternId)
  | may_have_seen(PatternId)
  | presumed_gone
  | mark_reissued
  | busy_in(ExperimentId)

// The reasons that last come before those that may pass.
pub fn bar(lab: Register, bee: BeeId, experiment: ExperimentId, now: Moment) -> Bar? {
  require bee < lab.bees.size and experiment < lab.catalog.experiments.size
  claim (result is none) == can_join(lab, bee, experiment, now)

  if lab.enrollments.any(it => it.bee == bee and it.experiment == experiment) {
    return :already_joined
  }

  if lab.bees[bee].is_dead() { return :dead }
  if lab.bees[bee].exclusion is not none { return :excluded }
  if not lab.catalog.experiments[experiment].is_open { return :closed }
  if spoiler(lab, bee, experiment) is some(reason) { return reason }
  if not lab.may_be_alive(bee, now) { return :presumed_gone }

  // She only counts as alive if the clock has gone back, and visits no longer expose her.
  if lab.heir(bee) is not none { return :mark_reissued }
  training.current(lab, bee).map(joined => Bar.busy_in(joined.experiment))
}

spec fn can_join(lab: Register, bee: BeeId, experiment: ExperimentId, now: Moment) -> Bool {
  is_naive(lab, bee, experiment) and is_free(lab, bee, experiment, now)
}

// No visit that could have been hers showed a pattern that the experiment uses or rules out.
pub spec fn is_naive(lab: Register, bee: BeeId, experiment: ExperimentId) -> Bool {
  design = lab.catalog.experiments[experiment].design
  every visit in lab.visits {
    if visit.exposes(bee) {
      every pattern in visit.shown {
        pattern != design.first and pattern != design.second and not design.also_unseen.has(pattern)
      }
    }
  }
}

pub spec fn is_free(lab: Register, bee: BeeId, experiment: ExperimentId, now: Moment) -> Bool {
  lab.catalog.experiments[experiment].is_open
    and lab.bees[bee].death is none
    and lab.bees[bee].exclusion is none
    and lab.may_be_alive(bee, now)
    and lab.heir(bee) is none
    and training.current(lab, bee) is none
    and (every it in lab.enrollments { it.bee != bee or it.experiment != experiment })
}

// A pattern that rules her out. One that she's known to have seen comes before one that's in doubt.
fn spoiler(lab: Register, bee: BeeId, experiment: ExperimentId) -> Bar? {
  claim (result is none) == is_naive(lab, bee, experiment)

  design = lab.design(experiment)
  var doubt: Bar? = none
  for visit in lab.visits {
    if not visit.exposes(bee) { continue }
    pattern = visit.shown.first_where(it => design.rules_out(it)) else continue
    if visit.is_surely_by(bee) { return :saw(pattern) }
    doubt = :may_have_seen(pattern)
  }

  doubt
}

pub fn eligible_bees(lab: Register, experiment: ExperimentId, now: Moment) -> List<BeeId> {
  claim every bee: BeeId {
    result.has(bee) == (bee < lab.bees.size and can_join(lab, bee, experiment, now))
  }

  lab.bee_ids().filter(bee => bar(lab, bee, experiment, now) is none)
}

pub fn open_to(lab: Register, bee: BeeId, now: Moment) -> List<ExperimentId> {
  claim every id: ExperimentId {
    result.has(id) == (id < lab.catalog.experiments.size and can_join(lab, bee, id, now))
  }

  lab.catalog.experiment_ids().filter(experiment => bar(lab, bee, experiment, now) is none)
}

// How many visits that showed a pattern were hers for certain, and how many more may have been.
pub data Exposure { pattern: PatternId, certain: Size, possible: Size }

pub fn exposures(lab: Register, bee: BeeId) -> List<Exposure> {
  // It has just the patterns that she may have seen, and counts every visit that showed each.
  claim every pattern in 0..lab.catalog.patterns.size {
    (any seen in result { seen.pattern == pattern })
      == any visit in lab.visits { visit.exposes(bee) and visit.shown.has(pattern) }
  }

  claim every seen in result {
    seen.certain == lab.visits.count(it => it.shown.has(seen.pattern) and it.candidates == [bee])
      and seen.possible == lab.visits.count(
        it => it.shown.has(seen.pattern) and it.exposes(bee) and it.candidates != [bee]
      )
  }

  hers = lab.visits.filter(visit => visit.exposes(bee))
  lab.catalog.pattern_ids()
    .map(pattern => Exposure {
      pattern,
      certain: hers.count(visit => visit.shown.has(pattern) and visit.is_surely_by(bee)),
      possible: hers.count(visit => visit.shown.has(pattern) and not visit.is_surely_by(bee)),
    })
    .filter(it => it.certain + it.possible > 0)
}

// Whether seeing these patterns would bar her from an experiment that she could join now.
pub fn would_lose_out(lab: Register, bee: BeeId, shown: [PatternId], now: Moment) -> Bool {
  open_to(lab, bee, now).any(id => shown.any(pattern => lab.design(id).rules_out(pattern)))
}

// How many bees who may be alive may also have seen this pattern.
pub fn living_viewers(lab: Register, pattern: PatternId, now: Moment) -> Size {
  showings = lab.visits.filter(it => it.shown.has(pattern))
  viewers = Set.of(showings.flat_map(it => it.candidates + (it.also_fit else [])))
  lab.bee_ids().count(bee => viewers.has(bee) and lab.may_be_alive(bee, now))
}
