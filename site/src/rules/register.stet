// The lab's register. Other modules can read it, but every change to it is made in this one. This
// file has the daily work of marking, enrolling and logging, and its parts have the rest.
import json { Json }
import ./bees { Bee, BeeId, Death, Exclusion, PastDeath, PastExclusion, WaitingDays }
import ./catalog { Catalog }
import ./eligibility { Bar }
import ./experiments { Design, Experiment, ExperimentId, Group }
import ./glimpses { Glimpse }
import ./holds { Hold }
import ./identity
import ./marks { Mark }
import ./paints { Paint, PaintId, Paintbox }
import ./patterns { Pattern, PatternId }
import ./records
import ./soundness
import ./training { Enrollment }
import ./visits { Sighting, StrikeCause, Visit, VisitId }

part register/bee_changes, register/corrections, register/setup, register/upgrade

pub type Refusal =
  | mark_held(Hold)
  | out_of_stock
  | already_reissued(BeeId)
  | barred(Bar)
  | already_excluded
  | already_dead
  | not_dead
  | not_her_body
  | mark_reissued
  | design_in_use
  | paint_in_use
  | not_the_last_visit
  | not_struck
  | ambiguous_trial
  | all_trials_done(bee: BeeId, experiment: ExperimentId)

pub type Register {
  pub readonly waiting_days: WaitingDays,
  // When the wait was last made longer. A mark that was reissued before then had a shorter wait.
  pub readonly lengthened_at: Moment? = none,
  pub readonly paints: Paintbox,
  pub readonly catalog: Catalog = Catalog(),
  pub readonly bees: List<Bee> = [],
  pub readonly enrollments: List<Enrollment> = [],
  pub readonly visits: List<Visit> = [],
}
  claim every bee in @bees {
    bee.mark.is_from(@paints) and bee.marked_at <= bee.last_sign_at
  }
  // Taking back her death starts her wait again, and no change takes that away.
  // allow(slow-guard): few bees have even one past death.
  claim every bee in @bees {
    every past in bee.past_deaths { past.taken_back_at <= bee.last_sign_at }
  }
  claim every it in @enrollments {
    it.bee < @bees.size and soundness.is_in_a_real_group(it, @catalog)
  }
  claim every visit in @visits {
    visit.is_from(@paints, @catalog) and soundness.shows_its_patterns(visit, @catalog)
  }
  // allow(slow-guard): each bee is enrolled by hand, so there are only hundreds of enrollments.
  claim every visit in @visits {
    not visit.is_trial or soundness.is_earned(visit, @enrollments)
  }
  // No bee is in an experiment twice, or in one that her earlier training rules her out of.
  // allow(slow-guard): the log is only searched for a bee who joined two experiments that overlap.
  claim every later in 0..@enrollments.size {
    every earlier in 0..later {
      @enrollments[earlier].bee != @enrollments[later].bee
        or soundness.may_follow(@enrollments[earlier], @enrollments[later], @catalog, @visits)
    }
  }
  // A visit starts the wait again for every bee that it could have been.
  // allow(slow-guard): the inner loop is over one visit's few candidates.
  claim every visit in @visits {
    every id in visit.candidates { id < @bees.size and visit.at <= @bees[id].last_sign_at }
  }
  // No visit is left waiting on a death that has been taken back.
  // allow(slow-guard): the inner loop is over the few dead bees who fit one visit.
  claim every visit in @visits {
    every id in visit.dead_fit { id < @bees.size and @bees[id].death is not none }
  }
  // Which paints look alike may have changed since, so this leaves out visits in poor light.
  // allow(slow-guard): this too loops over one visit's few candidates.
  claim every visit in @visits {
    visit.sighting.glimpse.is_color_unsure or every id in visit.candidates {
      id < @bees.size and visit.sighting.glimpse.fits(@paints, @bees[id].mark)
    }
  }
  // A mark goes to another bee only after the last sign of this one, and the shortest wait of a
  // day.
  // allow(slow-guard): each bee is painted by hand, so there are only hundreds.
  claim every later in 0..@bees.size {
    every earlier in 0..later {
      @bees[earlier].mark != @bees[later].mark
        or @bees[earlier].last_sign_at + 24h < @bees[later].marked_at
    }
  }
  // No change puts one mark on two living bees. So a register that has opened will open again.
  claim every method {
    every now: Moment {
      if soundness.are_marks_unshared(old self, now) { soundness.are_marks_unshared(self, now) }
    }
  }
  // Nothing that's on record is lost or rewritten, whatever else changes.
  claim every method except [undo_visit] { records.are_kept(old self, self) }
  claim every method except [restore_trial] { records.keeps_strikes(old self, self) }
  claim every method { records.keeps_strikes_by_deaths(old self, self) }
  claim every method { records.keeps_designs(old self, self) }
  claim every method { records.keeps_used_paints(old self, self) }
  claim every method except [describe_bee] { records.keeps_names_and_notes(old self, self) }
  claim every method { records.loses_no_exclusion(old self, self) }
  claim every method except [exclude, reinstate] { records.keeps_exclusions(old self, self) }
  claim every method { records.loses_no_death(old self, self) }
  claim every method except [record_death, take_back_death] { records.keeps_deaths(old self, self) }
  claim every method except [log_visit, undo_visit, take_back_death] {
    records.keeps_last_signs(old self, self)
  }
  // These are the only ways in, so their claims cover every mark, enrollment and visit.
  claim every method except [mark_bee] { @bees.size == old @bees.size }
  claim every method except [enroll] { @enrollments == old @enrollments }
  claim every method except [log_visit, undo_visit, strike, restore_trial, take_back_death] {
    @visits == old @visits
  }
  claim every method except [set_waiting_days] {
    @waiting_days == old @waiting_days and @lengthened_at == old @lengthened_at
  }
  claim every method except [save_paint] { identical(@paints, old @paints) }
  claim every method except [save_pattern] { @catalog.patterns == old @catalog.patterns }
  claim every method except [save_experiment] { @catalog.experiments == old @catalog.experiments }

pub Register is Json

pub fn Register.new() -> Register { Register { waiting_days: 60, paints: paints.starter_box() } }

pub fn Register.mark_bee(edit self, mark: Mark, name: Str, now: Moment) -> BeeId {
  spec has_waited = every bee in old @bees {
    bee.mark != mark or now > bee.last_sign_at + 24h * (old @waiting_days)
  }

  spec is_unseen = every visit in old @visits {
    holds.held_by(visit, old @waiting_days, now) != mark
  }

  claim succeeds == (has_waited and is_unseen and mark.is_in_stock(old @paints))
  claim if fails {
    identical(self, old self)
  } else {
    result == old @bees.size
      and @bees == old @bees + [Bee { mark, marked_at: now, last_sign_at: now, name }]
  }

  // No bee who was even possibly seen within the waiting period has her mark given away.
  claim every visit in old @visits {
    every id in visit.candidates {
      if @bees[id].mark == mark and now <= visit.at + 24h * @waiting_days { fails }
    }
  }

  // Nor is a mark issued within the waiting period after all three of its dots were read.
  claim every visit in old @visits {
    dots = visit.sighting.glimpse
    is_read = dots.left == mark.left and dots.right == mark.right and dots.abdomen == mark.abdomen
    if is_read and now <= visit.at + 24h * @waiting_days { fails }
  }

  if holds.on_mark(self, mark, now) is some(hold) { fail Refusal.mark_held(hold) }
  if not mark.is_in_stock(@paints) { fail Refusal.out_of_stock }
  @bees.push(Bee { mark, marked_at: now, last_sign_at: now, name })
  @bees.size - 1
}

// Puts her in one of the smallest groups. `roll` is a random number, which settles a tie.
pub fn Register.enroll(
  edit self,
  bee: BeeId,
  experiment: ExperimentId,
  now: Moment,
  roll: Size,
) -> Group {
  require bee < @bees.size and experiment < @catalog.experiments.size
  claim succeeds
    == (eligibility.is_naive(old self, bee, experiment)
      and eligibility.is_free(old self, bee, experiment, now))
  claim if fails {
    identical(self, old self)
  } else {
    @enrollments == old @enrollments + [Enrollment { bee, experiment, group: result, at: now }]
  }

  claim if succeeds {
    @design(experiment).groups().has(result) and every other in @design(experiment).groups() {
      training.group_size(old self, experiment, result)
        <= training.group_size(old self, experiment, other)
    }
  }

  claim if succeeds {
    result == training.draw(training.smallest_groups(old self, experiment), roll)
  }

  // Groups that were within one bee of each other still are.
  claim if training.are_even(old self, experiment) { training.are_even(self, experiment) }

  if eligibility.bar(self, bee, experiment, now) is some(bar) { fail Refusal.barred(bar) }
  group = training.draw(training.smallest_groups(self, experiment), roll)
  @enrollments.push(Enrollment { bee, experiment, group, at: now })
  group
}

pub fn Register.log_visit(edit self, sighting: Sighting, now: Moment) -> Visit {
  require sighting.is_from(@paints, @catalog)
  claim @visits == old @visits + [result] and result.at == now and result.sighting == sighting
  claim not result.is_struck
  claim result.candidates == identity.candidates(old self, sighting.glimpse, now)

  // Every living bee whose mark fits may now have seen both patterns.
  claim every id, bee in old @bees {
    if sighting.glimpse.fits(@paints, bee.mark)
        and (old self).may_be_alive(id, now)
        and (old self).heir(id) is none {
      result.candidates.has(id)
    }
  }

  // A bee who's recorded as dead is never a candidate, and so earns nothing.
  claim every id in result.candidates { (old @bees)[id].death is none }

  // It exposes just the bees who fit and still have their marks, even if they're presumed gone,
  // unless they're dead.
  claim result.also_fit is not none and every id: BeeId {
    result.exposes(id)
      == (id < @bees.size
        and identity.could_be(old self, sighting.glimpse, id)
        and @bees[id].death is none)
  }

  // It keeps just the dead who fit and still have their marks, in case a death is taken back.
  claim every id: BeeId {
    result.dead_fit.has(id)
      == (id < @bees.size
        and identity.could_be(old self, sighting.glimpse, id)
        and @bees[id].death is not none)
  }

  // No bee whose mark fits, however long she has been away, can then join an experiment that uses
  // or rules out what was shown, whatever the clock says by then.
  claim every id, bee in old @bees {
    every next in 0..@catalog.experiments.size {
      if sighting.glimpse.fits(@paints, bee.mark)
          and (any pattern in result.shown { @design(next).rules_out(pattern) }) {
        every later: Moment {
          not (eligibility.is_naive(self, id, next) and eligibility.is_free(self, id, next, later))
        }
      }
    }
  }

  claim if sighting.experiment is some(id) {
    result.shown == [@design(id).first, @design(id).second]
  } else {
    result.shown.is_empty()
  }

  // It's a trial just when it can only have been one bee, making a choice in her own experiment.
  claim result.is_trial
    == (result.candidates.size == 1
      and sighting.choice is some(choice)
      and result.shown.has(choice)
      and training.current(old self, result.candidates[0]) is some(joined)
      and sighting.experiment == joined.experiment)

  // The wait starts again for each candidate, and for nobody else.
  claim every id, bee in old @bees {
    @bees[id].last_sign_at
      == if result.candidates.has(id) { max(bee.last_sign_at, now) } else { bee.last_sign_at }
  }

  // A trial adds one to that bee's count in that experiment, and no other count changes.
  claim every id in 0..@bees.size {
    every experiment in 0..@catalog.experiments.size {
      is_hers = result.is_trial and result.candidates == [id] and sighting.experiment == experiment
      training.trials_done(self, id, experiment)
        == training.trials_done(old self, id, experiment) + if is_hers { 1 } else { 0 }
    }
  }

  // If it could have been either of two living bees, nobody earns a trial.
  claim every one in 0..@bees.size {
    every other in 0..one {
      if [one, other].all(
        id => identity.could_be(old self, sighting.glimpse, id) and (old self).may_be_alive(id, now)
      ) {
        not result.is_trial
      }
    }
  }

  // An excluded bee earns nothing.
  claim if result.is_trial { @bees[result.candidates[0]].exclusion is none }

  candidates = identity.candidates(self, sighting.glimpse, now)
  shown: List<PatternId> = if sighting.experiment is some(id) { @design(id).shown() } else { [] }
  has_chosen = sighting.choice is some(choice) and shown.has(choice)
  is_trial = has_chosen and training.trainee(self, candidates, sighting.experiment) is not none
  others = identity.fitting(self, sighting.glimpse).filter(id => not candidates.has(id))
  also_fit = others.filter(id => not @bees[id].is_dead())
  dead_fit = others.filter(id => @bees[id].is_dead())
  visit = Visit { at: now, sighting, candidates, shown, also_fit, dead_fit, is_trial }
  @bees = List.filled_by(@bees.size, id => if candidates.has(id) {
    @bees[id].seen_at(now)
  } else {
    @bees[id]
  })

  @visits.push(visit)
  visit
}

pub fn Register.bee_ids(self) -> List<BeeId> { List.filled_by(@bees.size, id => id) }

pub fn Register.visit_ids(self) -> List<VisitId> { List.filled_by(@visits.size, id => id) }

// The visits that list her as a candidate.
pub fn Register.visits_by(self, bee: BeeId) -> List<VisitId> {
  @visit_ids().filter(id => @visits[id].candidates.has(bee))
}

pub fn Register.design(self, id: ExperimentId) -> read Design { @catalog.experiments[id].design }

pub fn Register.may_be_alive(self, id: BeeId, now: Moment) -> Bool {
  claim result == (@bees[id].death is none and now <= @bees[id].last_sign_at + 24h * @waiting_days)

  @bees[id].may_be_alive(@waiting_days, now)
}

// The bee who may still be wearing this mark.
pub fn Register.wearer(self, mark: Mark, now: Moment) -> BeeId? {
  claim (result is none)
    == every id, bee in @bees { bee.mark != mark or not @may_be_alive(id, now) }

  @bees.find_where(bee => bee.mark == mark and bee.may_be_alive(@waiting_days, now))
}

// The next bee who was given this one's mark.
pub fn Register.heir(self, id: BeeId) -> BeeId? {
  claim (result is none)
    == every later in id + 1..@bees.size { @bees[later].mark != @bees[id].mark }

  for later in id + 1..@bees.size {
    if @bees[later].mark == @bees[id].mark { return later }
  }

  none
}

// Whether two bees who may both be alive wear one mark. This can't be a claim on the type, since
// a register that was saved before `lengthened_at` was kept can only be judged by the time.
pub fn Register.has_shared_mark(self, now: Moment) -> Bool {
  claim result == not soundness.are_marks_unshared(self, now)

  for later, heir in @bees {
    at = max(max(now, heir.marked_at), @lengthened_at else now)
    if @bees[..later].any(bee => bee.mark == heir.mark and bee.may_be_alive(@waiting_days, at)) {
      return true
    }
  }

  false
}

// The time of the latest mark or visit, if the clock is more than a day behind it.
pub fn Register.ahead_of_clock(self, now: Moment) -> Moment? {
  spec times = @bees.map(bee => bee.marked_at) + @visits.map(visit => visit.at)
  claim (result is none) == every at in times { at <= now + 24h }
  claim if result is some(latest) {
    times.has(latest) and every at in times { at <= latest }
  }

  last = try (@bees.map(bee => bee.marked_at) + @visits.map(visit => visit.at)).max()
  if last > now + 24h { last } else { none }
}
