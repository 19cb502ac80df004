// Which experiments a bee has joined, how far she has got, and which group takes the next one.
import json { Json }
import ./bees { Bee, BeeId }
import ./experiments { ExperimentId, Group }
import ./register { Register }

pub data Enrollment { bee: BeeId, experiment: ExperimentId, group: Group, at: Moment }
pub Enrollment is Json

pub fn trials_done(lab: Register, bee: BeeId, experiment: ExperimentId) -> Size {
  claim result == lab.visits.count(
    it => it.is_trial
      and not it.is_struck
      and it.candidates == [bee]
      and it.sighting.experiment == experiment
  )

  lab.visits.count(visit => visit.credits(bee) and visit.sighting.experiment == experiment)
}

// The experiment that she's in the middle of. That can only be the last one that she joined.
pub fn current(lab: Register, bee: BeeId) -> Enrollment? {
  claim if result is some(joined) {
    any at in 0..lab.enrollments.size {
      lab.enrollments[at] == joined and is_under_way(lab, bee, at)
    }
  }

  claim if result is none {
    every at in 0..lab.enrollments.size { not is_under_way(lab, bee, at) }
  }

  joined = try lab.enrollments.last_where(it => it.bee == bee)
  experiment = lab.catalog.experiments[joined.experiment]
  if lab.bees[bee].is_dead() or lab.bees[bee].exclusion is not none { return none }
  if not experiment.is_open { return none }
  if trials_done(lab, bee, joined.experiment) >= experiment.design.trials { return none }
  joined
}

// This enrollment is her latest, nothing has stopped her, and she has trials left to do.
spec fn is_under_way(lab: Register, bee: BeeId, at: Int) -> Bool {
  joined = lab.enrollments.get(at) else return false
  experiment = lab.catalog.experiments[joined.experiment]
  joined.bee == bee
    and (every later in at + 1..lab.enrollments.size { lab.enrollments[later].bee != bee })
    and lab.bees[bee].death is none
    and lab.bees[bee].exclusion is none
    and experiment.is_open
    and trials_done(lab, bee, joined.experiment) < experiment.design.trials
}

// The enrollment that a choice at this experiment would count toward.
pub fn trainee(lab: Register, candidates: [BeeId], experiment: ExperimentId?) -> Enrollment? {
  [bee] = candidates else return none
  joined = try current(lab, bee)
  if experiment == joined.experiment { joined } else { none }
}

// Whether she fills a place in her group, and is part of its results.
pub fn Enrollment.counts(self, bees: [Bee]) -> Bool { not bees[@bee].is_dropped_from(@experiment) }

pub fn group_size(lab: Register, experiment: ExperimentId, group: Group) -> Size {
  claim result == lab.enrollments.count(it => fills_a_place(lab, it, experiment, group))

  lab.enrollments.count(
    it => it.experiment == experiment and it.group == group and it.counts(lab.bees)
  )
}

// A bee keeps her place in a group unless she's dropped from that very experiment.
spec fn fills_a_place(
  lab: Register,
  joined: Enrollment,
  experiment: ExperimentId,
  group: Group,
) -> Bool {
  bee = lab.bees.get(joined.bee)
  is_dropped = (bee?.exclusion is some(exclusion) and exclusion.dropped_from.has(experiment))
    or (bee?.death is some(death) and death.dropped_from.has(experiment))
  joined.experiment == experiment and joined.group == group and not is_dropped
}

pub spec fn are_even(lab: Register, experiment: ExperimentId) -> Bool {
  groups = lab.design(experiment).groups()
  every one in groups {
    every other in groups {
      group_size(lab, experiment, one) <= group_size(lab, experiment, other) + 1
    }
  }
}

// The groups that the next bee may be put in.
pub fn smallest_groups(lab: Register, experiment: ExperimentId) -> List<Group> {
  require experiment < lab.catalog.experiments.size
  claim result.size <= Group.all.size
  claim every group: Group {
    result.count(it => it == group) == if is_smallest(lab, experiment, group) { 1 } else { 0 }
  }

  groups = lab.design(experiment).groups()
  fewest = groups.map(group => group_size(lab, experiment, group)).min()
  groups.filter(group => group_size(lab, experiment, group) == fewest)
}

pub spec fn is_smallest(lab: Register, experiment: ExperimentId, group: Group) -> Bool {
  groups = lab.design(experiment).groups()
  groups.has(group) and every other in groups {
    group_size(lab, experiment, group) <= group_size(lab, experiment, other)
  }
}

// A die settles a tie, which is fair between two groups or three.
pub const die_faces = 6

// The one of these groups that a roll of the die picks.
pub fn draw(tied: [Group], roll: Size) -> Group {
  require not tied.is_empty()

  tied[roll % tied.size]
}

// However many groups tie, each is picked by an equal share of the die's faces.
pub proof fn the_lot_is_fair(tied: [Group], group: Group) {
  require tied.size <= Group.all.size and tied.count(it => it == group) == 1
  claim faces_for(tied, group) * tied.size == die_faces and die_faces > 0

  prove tied == [tied[0]] or tied == [tied[0], tied[1]] or tied == [tied[0], tied[1], tied[2]]
  prove range_list(0, die_faces) == [0, 1, 2, 3, 4, 5]
}

spec fn faces_for(tied: [Group], group: Group) -> Int {
  range_list(0, die_faces).count(roll => draw(tied, roll) == group)
}
