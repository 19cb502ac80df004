// Which experiments a bee has joined, how far she has got, and which group takes the next one.
import json { Json }
import ./bees { Bee, BeeId }
import ./experiments { ExperimentId, Group }
import ./register { Register }

pub data Enrollment { bee: BeeId, experiment: ExperimentId, group: Group, at: Moment }
pub Enrollment is Json

pub fn trials_done(lab: Register, bee: BeeId, experiment: ExperimentId) -> Size {
  lab.visits.count(visit => visit.credits(bee) and visit.sighting.experiment == experiment)
}

// The experiment that she's in the middle of. That can only be the last one that she joined.
pub fn current(lab: Register, bee: BeeId) -> Enrollment? {
  joined = try lab.enrollments.last_where(it => it.bee == bee)
  experiment = lab.catalog.experiments[joined.experiment]
  if lab.bees[bee].exclusion is not none or not experiment.is_open { return none }
  if trials_done(lab, bee, joined.experiment) >= experiment.design.trials { return none }
  joined
}

// The enrollment that a choice at this experiment would count toward.
pub fn trainee(lab: Register, candidates: [BeeId], experiment: ExperimentId?) -> Enrollment? {
  [bee] = candidates else return none
  joined = try current(lab, bee)
  if experiment == joined.experiment { joined } else { none }
}

// Whether she fills a place in her group, and is part of its results.
pub fn Enrollment.counts(self, bees: [Bee]) -> Bool { not bees[@bee].is_dropped_from(@experiment) }

pub fn group_size(lab: Register, experiment: ExperimentId, group: Group) -> Size {
  lab.enrollments.count(
    it => it.experiment == experiment and it.group == group and it.counts(lab.bees)
  )
}

pub spec fn are_even(lab: Register, experiment: ExperimentId) -> Bool {
  groups = lab.design(experiment).groups()
  every one in groups {
    every other in groups {
      group_size(lab, experiment, one) <= group_size(lab, experiment, other) + 1
    }
  }
}

// The groups that the next bee may be put in.
pub fn smallest_groups(lab: Register, experiment: ExperimentId) -> List<Group> {
  groups = lab.design(experiment).groups()
  fewest = groups.map(group => group_size(lab, experiment, group)).min()
    else panic("there are at least two groups")
  groups.filter(group => group_size(lab, experiment, group) == fewest)
}

// A die settles a tie, which is fair between two groups or three.
pub const die_faces = 6
