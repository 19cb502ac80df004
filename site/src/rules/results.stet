// How each bee and each group is doing.
import ./bees { BeeId }
import ./experiments { ExperimentId, Group }
import ./patterns { PatternId }
import ./register { Register }
import ./training { Enrollment }
import ./visits { VisitId }

pub table Stage | label: Str {
  training      | "Training"
  missing       | "Missing"
  finished      | "Finished"
  stopped       | "Stopped early"
  dropped       | "Dropped"
}

pub data Progress {
  enrollment: Enrollment,
  stage: Stage,
  // For each trial in turn, whether she chose her group's target.
  outcomes: List<Bool>,
  // A ruled-out pattern that she may have seen elsewhere, before her last trial.
  stray_sight: PatternId? = none,
  // An older page could let her join after such a sight.
  did_stray_before_joining: Bool = false,
}

pub data Score { correct: Size, trials: Size }

pub fn score(outcomes: [Bool]) -> Score {
  Score { correct: outcomes.count(it => it), trials: outcomes.size }
}

// It's rounded to the nearest whole number.
pub fn Score.percent(self) -> Int? {
  if @trials == 0 { none } else { (@correct * 200 + @trials) / (@trials * 2) }
}

// The first visit at which she may have seen, at another experiment, a pattern that hers rules out.
pub fn first_stray(lab: Register, joined: Enrollment) -> VisitId? {
  design = lab.design(joined.experiment)
  lab.visits.find_where(
    visit => visit.exposes(joined.bee)
      and visit.sighting.experiment != joined.experiment
      and visit.shown.any(it => design.rules_out(it))
  )
}

pub fn progress(lab: Register, enrollment: Enrollment, now: Moment) -> Progress {
  design = lab.design(enrollment.experiment)
  var outcomes = List<Bool>(), last_trial = 0
  for id, visit in lab.visits {
    if visit.credits(enrollment.bee) and visit.sighting.experiment == enrollment.experiment {
      outcomes.push(visit.sighting.choice == design.target(enrollment.group))
      last_trial = id
    }
  }

  stage = stage_of(lab, enrollment, outcomes.size, now)
  has_trials_left = stage is :training | :missing
  var found = Progress { enrollment, stage, outcomes }
  if first_stray(lab, enrollment) is some(id) and (has_trials_left or id < last_trial) {
    found.stray_sight = lab.visits[id].shown.first_where(it => design.rules_out(it))
    found.did_stray_before_joining = lab.visits[id].at < enrollment.at
  }

  found
}

fn stage_of(lab: Register, enrollment: Enrollment, trials: Size, now: Moment) -> Stage {
  if not enrollment.counts(lab.bees) { return :dropped }
  if trials >= lab.design(enrollment.experiment).trials { return :finished }
  if training.current(lab, enrollment.bee) != enrollment { return :stopped }
  if lab.may_be_alive(enrollment.bee, now) { :training } else { :missing }
}

pub fn of_bee(lab: Register, bee: BeeId, now: Moment) -> List<Progress> {
  lab.enrollments.filter(it => it.bee == bee).map(it => progress(lab, it, now))
}

pub fn of_experiment(lab: Register, experiment: ExperimentId, now: Moment) -> List<Progress> {
  lab.enrollments.filter(it => it.experiment == experiment).map(it => progress(lab, it, now))
}

// The members of a group who count toward its results.
pub fn counted(members: [Progress], group: Group) -> List<Progress> {
  members.filter(it => it.enrollment.group == group and it.stage != :dropped)
}

pub fn pooled(members: [Progress]) -> Score { score(members.flat_map(it => it.outcomes)) }

// A learning curve pools trials in blocks, of which there are never more than ten.
pub fn block_size(trials: Int) -> Int {
  if trials <= 10 { 1 } else { trials.ceil_div(50) * 5 }
}

// The pooled score in each block of trials, as far as any of these bees has got.
pub fn curve(members: [Progress], size: Int) -> List<Score> {
  var blocks = List<Score>()
  for member in members {
    for trial, is_correct in member.outcomes {
      if trial / size == blocks.size { blocks.push(Score { correct: 0, trials: 0 }) }
      blocks[trial / size].trials += 1
      if is_correct { blocks[trial / size].correct += 1 }
    }
  }

  blocks
}
