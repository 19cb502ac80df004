// The lab's register. Other files can read it, but every change to it is made here.
import json { Json }
import ./bees { Bee, BeeId, Death, Exclusion, PastDeath, PastExclusion, WaitingDays }
import ./catalog { Catalog }
import ./eligibility { Bar }
import ./experiments { Design, Experiment, ExperimentId, Group }
import ./glimpses { Glimpse }
import ./holds { Hold }
import ./identity
import ./marks { Mark }
import ./paints { Paint, PaintId, Paintbox }
import ./patterns { Pattern, PatternId }
import ./records
import ./soundness
import ./training { Enrollment }
import ./visits { Sighting, StrikeCause, Visit, VisitId }

part register/upgrade

pub type Refusal =
  | mark_held(Hold)
  | out_of_stock
  | already_reissued(BeeId)
  | barred(Bar)
  | already_excluded
  | already_dead
  | not_dead
  | not_her_body
  | mark_reissued
  | design_in_use
  | paint_in_use
  | not_the_last_visit
  | not_struck
  | ambiguous_trial
  | all_trials_done(bee: BeeId, experiment: ExperimentId)

pub type Register {
  pub readonly waiting_days: WaitingDays,
  // When the wait was last made longer. A mark that was reissued before then had a shorter wait.
  pub readonly lengthened_at: Moment? = none,
  pub readonly paints: Paintbox,
  pub readonly catalog: Catalog = Catalog(),
  pub readonly bees: List<Bee> = [],
  pub readonly enrollments: List<Enrollment> = [],
  pub readonly visits: List<Visit> = [],
}
  claim every bee in @bees {
    bee.mark.is_from(@paints) and bee.marked_at <= bee.last_sign_at
  }
  // Taking back her death starts her wait again, and no change takes that away.
  // allow(slow-guard): few bees have even one past death.
  claim every bee in @bees {
    every past in bee.past_deaths { past.taken_back_at <= bee.last_sign_at }
  }
  claim every it in @enrollments {
    it.bee < @bees.size and soundness.is_in_a_real_group(it, @catalog)
  }
  claim every visit in @visits {
    visit.is_from(@paints, @catalog) and soundness.shows_its_patterns(visit, @catalog)
  }
  // allow(slow-guard): each bee is enrolled by hand, so there are only hundreds of enrollments.
  claim every visit in @visits {
    not visit.is_trial or soundness.is_earned(visit, @enrollments)
  }
  // No bee is in an experiment twice, or in one that her earlier training rules her out of.
  // allow(slow-guard): the log is only searched for a bee who joined two experiments that overlap.
  claim every later in 0..@enrollments.size {
    every earlier in 0..later {
      @enrollments[earlier].bee != @enrollments[later].bee
        or soundness.may_follow(@enrollments[earlier], @enrollments[later], @catalog, @visits)
    }
  }
  // A visit starts the wait again for every bee that it could have been.
  // allow(slow-guard): the inner loop is over one visit's few candidates.
  claim every visit in @visits {
    every id in visit.candidates { id < @bees.size and visit.at <= @bees[id].last_sign_at }
  }
  // No visit is left waiting on a death that has been taken back.
  // allow(slow-guard): the inner loop is over the few dead bees who fit one visit.
  claim every visit in @visits {
    every id in visit.dead_fit { id < @bees.size and @bees[id].death is not none }
  }
  // Which paints look alike may have changed since, so this leaves out visits in poor light.
  // allow(slow-guard): this too loops over one visit's few candidates.
  claim every visit in @visits {
    visit.sighting.glimpse.is_color_unsure or every id in visit.candidates {
      id < @bees.size and visit.sighting.glimpse.fits(@paints, @bees[id].mark)
    }
  }
  // A mark goes to another bee only after the last sign of this one, and the shortest wait of a
  // day.
  // allow(slow-guard): each bee is painted by hand, so there are only hundreds.
  claim every later in 0..@bees.size {
    every earlier in 0..later {
      @bees[earlier].mark != @bees[later].mark
        or @bees[earlier].last_sign_at + 24h < @bees[later].marked_at
    }
  }
  // No change puts one mark on two living bees. So a register that has opened will open again.
  claim every method {
    every now: Moment {
      if soundness.are_marks_unshared(old self, now) { soundness.are_marks_unshared(self, now) }
    }
  }
  // Nothing that's on record is lost or rewritten, whatever else changes.
  claim every method except [take_back] { records.are_kept(old self, self) }
  claim every method except [restore] { records.keeps_strikes(old self, self) }
  claim every method { records.keeps_strikes_by_deaths(old self, self) }
  claim every method { records.keeps_designs(old self, self) }
  claim every method { records.keeps_used_paints(old self, self) }
  claim every method except [describe_bee] { records.keeps_names_and_notes(old self, self) }
  claim every method { records.loses_no_exclusion(old self, self) }
  claim every method except [exclude, reinstate] { records.keeps_exclusions(old self, self) }
  claim every method { records.loses_no_death(old self, self) }
  claim every method except [record_death, take_back_death] { records.keeps_deaths(old self, self) }
  claim every method except [log_visit, take_back, take_back_death] {
    records.keeps_last_signs(old self, self)
  }
  // These are the only ways in, so their claims cover every mark, enrollment and visit.
  claim every method except [mark_bee] { @bees.size == old @bees.size }
  claim every method except [enroll] { @enrollments == old @enrollments }
  claim every method except [log_visit, take_back, strike, restore, take_back_death] {
    @visits == old @visits
  }
  claim every method except [set_waiting_days] {
    @waiting_days == old @waiting_days and @lengthened_at == old @lengthened_at
  }
  claim every method except [save_paint] { identical(@paints, old @paints) }
  claim every method except [save_pattern] { @catalog.patterns == old @catalog.patterns }
  claim every method except [save_experiment] { @catalog.experiments == old @catalog.experiments }

pub Register is Json

pub fn Register.new() -> Register { Register { waiting_days: 60, paints: paints.starter_box() } }

pub fn Register.bee_ids(self) -> List<BeeId> { List.filled_by(@bees.size, id => id) }

pub fn Register.visit_ids(self) -> List<VisitId> { List.filled_by(@visits.size, id => id) }

// The visits that list her as a candidate.
pub fn Register.visits_by(self, bee: BeeId) -> List<VisitId> {
  @visit_ids().filter(id => @visits[id].candidates.has(bee))
}

pub fn Register.design(self, id: ExperimentId) -> read Design { @catalog.experiments[id].design }

pub fn Register.has_begun(self, id: ExperimentId) -> Bool {
  @enrollments.any(it => it.experiment == id) or @visits.any(it => it.sighting.experiment == id)
}

pub fn Register.uses_paint(self, id: PaintId) -> Bool {
  claim result == records.is_used(self, id)

  @bees.any(it => it.mark.dots().has(id)) or @visits.any(it => it.sighting.glimpse.dots().has(id))
}

// The time of the latest mark or visit, if the clock is more than a day behind it.
pub fn Register.ahead_of_clock(self, now: Moment) -> Moment? {
  spec times = @bees.map(bee => bee.marked_at) + @visits.map(visit => visit.at)
  claim (result is none) == every at in times { at <= now + 24h }
  claim if result is some(latest) {
    times.has(latest) and every at in times { at <= latest }
  }

  last = try (@bees.map(bee => bee.marked_at) + @visits.map(visit => visit.at)).max()
  if last > now + 24h { last } else { none }
}

pub fn Register.may_be_alive(self, id: BeeId, now: Moment) -> Bool {
  claim result == (@bees[id].death is none and now <= @bees[id].last_sign_at + 24h * @waiting_days)

  @bees[id].may_be_alive(@waiting_days, now)
}

// The bee who may still be wearing this mark.
pub fn Register.wearer(self, mark: Mark, now: Moment) -> BeeId? {
  claim (result is none)
    == every id, bee in @bees { bee.mark != mark or not @may_be_alive(id, now) }

  @bees.find_where(bee => bee.mark == mark and bee.may_be_alive(@waiting_days, now))
}

// The next bee who was given this one's mark.
pub fn Register.heir(self, id: BeeId) -> BeeId? {
  claim (result is none)
    == every later in id + 1..@bees.size { @bees[later].mark != @bees[id].mark }

  for later in id + 1..@bees.size {
    if @bees[later].mark == @bees[id].mark { return later }
  }

  none
}

// Whether two bees who may both be alive wear one mark. This can't be a claim on the type, since
// a register that was saved before `lengthened_at` was kept can only be judged by the time.
pub fn Register.has_shared_mark(self, now: Moment) -> Bool {
  claim result == not soundness.are_marks_unshared(self, now)

  for later, heir in @bees {
    at = max(max(now, heir.marked_at), @lengthened_at else now)
    if @bees[..later].any(bee => bee.mark == heir.mark and bee.may_be_alive(@waiting_days, at)) {
      return true
    }
  }

  false
}

pub fn Register.mark_bee(edit self, mark: Mark, name: Str, now: Moment) -> BeeId {
  spec has_waited = every bee in old @bees {
    bee.mark != mark or now > bee.last_sign_at + 24h * (old @waiting_days)
  }

  spec is_unseen = every visit in old @visits {
    holds.held_by(visit, old @waiting_days, now) != mark
  }

  claim succeeds == (has_waited and is_unseen and mark.is_in_stock(old @paints))
  claim if fails {
    identical(self, old self)
  } else {
    result == old @bees.size
      and @bees == old @bees + [Bee { mark, marked_at: now, last_sign_at: now, name }]
  }

  // No bee who was even possibly seen within the waiting period has her mark given away.
  claim every visit in old @visits {
    every id in visit.candidates {
      if @bees[id].mark == mark and now <= visit.at + 24h * @waiting_days { fails }
    }
  }

  // Nor is a mark issued within the waiting period after all three of its dots were read.
  claim every visit in old @visits {
    dots = visit.sighting.glimpse
    is_read = dots.left == mark.left and dots.right == mark.right and dots.abdomen == mark.abdomen
    if is_read and now <= visit.at + 24h * @waiting_days { fails }
  }

  if holds.on_mark(self, mark, now) is some(hold) { fail Refusal.mark_held(hold) }
  if not mark.is_in_stock(@paints) { fail Refusal.out_of_stock }
  @bees.push(Bee { mark, marked_at: now, last_sign_at: now, name })
  @bees.size - 1
}

pub fn Register.describe_bee(edit self, id: BeeId, name: Str, notes: Str) {
  require id < @bees.size
  claim @bees[id].name == name and @bees[id].notes == notes
  claim records.keeps_other_bees(old self, self, id)

  @bees[id].name = name
  @bees[id].notes = notes
}

pub fn Register.exclude(edit self, id: BeeId, exclusion: Exclusion) {
  claim succeeds == ((old @bees)[id].exclusion is none)
  claim if fails { identical(self, old self) } else { @bees[id].exclusion == exclusion }
  claim records.keeps_other_bees(old self, self, id)

  if @bees[id].exclusion is not none { fail Refusal.already_excluded }
  @bees[id].exclusion = exclusion
}

// If another tab has already reinstated her, this does nothing.
pub fn Register.reinstate(edit self, id: BeeId, now: Moment) {
  spec was = (old @bees)[id]
  claim @bees[id] == Bee { ..was, exclusion: none, past_exclusions: @bees[id].past_exclusions }
  claim if was.exclusion is some(exclusion) {
    @bees[id].past_exclusions
      == was.past_exclusions + [PastExclusion { exclusion, reinstated_at: now }]
  } else {
    identical(self, old self)
  }

  claim records.keeps_other_bees(old self, self, id)

  exclusion = @bees[id].exclusion.take() else return
  @bees[id].past_exclusions.push(PastExclusion { exclusion, reinstated_at: now })
}

// `body` is what was read on the dead bee.
pub fn Register.record_death(edit self, id: BeeId, body: Glimpse, death: Death) {
  spec was = (old @bees)[id]
  spec is_hers =
    body.left == was.mark.left and body.right == was.mark.right and body.abdomen == was.mark.abdomen
  claim succeeds == (is_hers and was.death is none and (old self).heir(id) is none)
  claim if fails { identical(self, old self) } else { @bees[id] == Bee { ..was, death } }
  claim records.keeps_other_bees(old self, self, id)
  claim records.keeps_holds(old self, self)

  if @bees[id].is_dead() { fail Refusal.already_dead }
  if @heir(id) is not none { fail Refusal.mark_reissued }
  if body.whole_mark() != @bees[id].mark { fail Refusal.not_her_body }
  @bees[id].death = death
}

// How many trials would be struck out if her death were taken back.
pub fn Register.trials_at_stake(self, id: BeeId) -> Size {
  @visits.count(visit => visit.dead_fit.has(id) and visit.effect() == :trial)
}

pub fn Register.take_back_death(edit self, id: BeeId, now: Moment) {
  spec was = (old @bees)[id]
  claim succeeds == (was.death is not none and (old self).heir(id) is none)
  claim if fails { identical(self, old self) }
  claim records.keeps_other_bees(old self, self, id)
  claim records.keeps_holds(old self, self)

  // Her wait starts again and the death goes on record. Nothing else about her changes.
  claim if succeeds and was.death is some(death) {
    @bees[id] == Bee {
      ..was,
      death: none,
      last_sign_at: max(was.last_sign_at, now),
      past_deaths: @bees[id].past_deaths,
    } and @bees[id].past_deaths == was.past_deaths + [PastDeath { death, taken_back_at: now }]
  }

  // Just the visits that fit her meanwhile change. Each exposes her too, and is struck out if it's
  // a trial.
  claim @visits.size == old @visits.size
  claim every at, visit in old @visits {
    if succeeds and visit.dead_fit.has(id) {
      @visits[at].is_struck == (visit.is_struck or visit.is_trial) and every bee: BeeId {
        @visits[at].exposes(bee) == (bee == id or visit.exposes(bee))
      }
    } else {
      @visits[at] == visit
    }
  }

  // She's naive to nothing that such a visit showed, and nobody is credited with it.
  claim every at, visit in old @visits {
    if succeeds and visit.dead_fit.has(id) {
      (every bee: BeeId { not @visits[at].credits(bee) })
        and every next in 0..@catalog.experiments.size {
          if any pattern in visit.shown { @design(next).rules_out(pattern) } {
            not eligibility.is_naive(self, id, next)
          }
        }
    }
  }

  // Nor can a trial among them ever be restored.
  claim every at, visit in old @visits {
    if succeeds and visit.dead_fit.has(id) and visit.is_trial {
      records.is_struck_for_good(@visits[at])
    }
  }

  death = copy @bees[id].death else fail Refusal.not_dead
  if @heir(id) is not none { fail Refusal.mark_reissued }
  @visits = @visits.map(visit => visit.with_bee_alive(id))
  @bees[id] = Bee { ..@bees[id].seen_at(now), death: none }
  @bees[id].past_deaths.push(PastDeath { death, taken_back_at: now })
}

// Puts her in one of the smallest groups. `roll` is a random number, which settles a tie.
pub fn Register.enroll(
  edit self,
  bee: BeeId,
  experiment: ExperimentId,
  now: Moment,
  roll: Size,
) -> Group {
  require bee < @bees.size and experiment < @catalog.experiments.size
  claim succeeds
    == (eligibility.is_naive(old self, bee, experiment)
      and eligibility.is_free(old self, bee, experiment, now))
  claim if fails {
    identical(self, old self)
  } else {
    @enrollments == old @enrollments + [Enrollment { bee, experiment, group: result, at: now }]
  }

  claim if succeeds {
    @design(experiment).groups().has(result) and every other in @design(experiment).groups() {
      training.group_size(old self, experiment, result)
        <= training.group_size(old self, experiment, other)
    }
  }

  claim if succeeds {
    result == training.draw(training.smallest_groups(old self, experiment), roll)
  }

  // Groups that were within one bee of each other still are.
  claim if training.are_even(old self, experiment) { training.are_even(self, experiment) }

  if eligibility.bar(self, bee, experiment, now) is some(bar) { fail Refusal.barred(bar) }
  group = training.draw(training.smallest_groups(self, experiment), roll)
  @enrollments.push(Enrollment { bee, experiment, group, at: now })
  group
}

pub fn Register.log_visit(edit self, sighting: Sighting, now: Moment) -> Visit {
  require sighting.is_from(@paints, @catalog)
  claim @visits == old @visits + [result] and result.at == now and result.sighting == sighting
  claim not result.is_struck
  claim result.candidates == identity.candidates(old self, sighting.glimpse, now)

  // Every living bee whose mark fits may now have seen both patterns.
  claim every id, bee in old @bees {
    if sighting.glimpse.fits(@paints, bee.mark)
        and (old self).may_be_alive(id, now)
        and (old self).heir(id) is none {
      result.candidates.has(id)
    }
  }

  // A bee who's recorded as dead is never a candidate, and so earns nothing.
  claim every id in result.candidates { (old @bees)[id].death is none }

  // It exposes just the bees who fit and still have their marks, even if they're presumed gone,
  // unless they're dead.
  claim result.also_fit is not none and every id: BeeId {
    result.exposes(id)
      == (id < @bees.size
        and identity.could_be(old self, sighting.glimpse, id)
        and @bees[id].death is none)
  }

  // It keeps just the dead who fit and still have their marks, in case a death is taken back.
  claim every id: BeeId {
    result.dead_fit.has(id)
      == (id < @bees.size
        and identity.could_be(old self, sighting.glimpse, id)
        and @bees[id].death is not none)
  }

  // No bee whose mark fits, however long she has been away, can then join an experiment that uses
  // or rules out what was shown, whatever the clock says by then.
  claim every id, bee in old @bees {
    every next in 0..@catalog.experiments.size {
      if sighting.glimpse.fits(@paints, bee.mark)
          and (any pattern in result.shown { @design(next).rules_out(pattern) }) {
        every later: Moment {
          not (eligibility.is_naive(self, id, next) and eligibility.is_free(self, id, next, later))
        }
      }
    }
  }

  claim if sighting.experiment is some(id) {
    result.shown == [@design(id).first, @design(id).second]
  } else {
    result.shown.is_empty()
  }

  // It's a trial just when it can only have been one bee, making a choice in her own experiment.
  claim result.is_trial
    == (result.candidates.size == 1
      and sighting.choice is some(choice)
      and result.shown.has(choice)
      and training.current(old self, result.candidates[0]) is some(joined)
      and sighting.experiment == joined.experiment)

  // The wait starts again for each candidate, and for nobody else.
  claim every id, bee in old @bees {
    @bees[id].last_sign_at
      == if result.candidates.has(id) { max(bee.last_sign_at, now) } else { bee.last_sign_at }
  }

  // A trial adds one to that bee's count in that experiment, and no other count changes.
  claim every id in 0..@bees.size {
    every experiment in 0..@catalog.experiments.size {
      is_hers = result.is_trial and result.candidates == [id] and sighting.experiment == experiment
      training.trials_done(self, id, experiment)
        == training.trials_done(old self, id, experiment) + if is_hers { 1 } else { 0 }
    }
  }

  // If it could have been either of two living bees, nobody earns a trial.
  claim every one in 0..@bees.size {
    every other in 0..one {
      if [one, other].all(
        id => identity.could_be(old self, sighting.glimpse, id) and (old self).may_be_alive(id, now)
      ) {
        not result.is_trial
      }
    }
  }

  // An excluded bee earns nothing.
  claim if result.is_trial { @bees[result.candidates[0]].exclusion is none }

  candidates = identity.candidates(self, sighting.glimpse, now)
  shown: List<PatternId> = if sighting.experiment is some(id) { @design(id).shown() } else { [] }
  has_chosen = sighting.choice is some(choice) and shown.has(choice)
  is_trial = has_chosen and training.trainee(self, candidates, sighting.experiment) is not none
  others = identity.fitting(self, sighting.glimpse).filter(id => not candidates.has(id))
  also_fit = others.filter(id => not @bees[id].is_dead())
  dead_fit = others.filter(id => @bees[id].is_dead())
  visit = Visit { at: now, sighting, candidates, shown, also_fit, dead_fit, is_trial }
  @bees = List.filled_by(@bees.size, id => if candidates.has(id) {
    @bees[id].seen_at(now)
  } else {
    @bees[id]
  })

  @visits.push(visit)
  visit
}

// Undoes a slip of the hand, so long as nothing has been logged since.
pub fn Register.take_back(edit self, visit: Visit) {
  claim succeeds == ((old @visits).last() == visit)
  claim if fails { identical(self, old self) } else { @visits + [visit] == old @visits }
  claim every id, bee in old @bees { Bee { ..@bees[id], last_sign_at: bee.last_sign_at } == bee }

  // Each wait goes back to what the rest of the log gives, and never to before a death was taken
  // back.
  claim if succeeds {
    every id, bee in @bees {
      bee.last_sign_at == visits.last_sign(@visits, id, bee.last_sign_by_hand())
    }
  }

  if @visits.last() != visit { fail Refusal.not_the_last_visit }
  @visits.pop()
  @bees = List.filled_by(@bees.size, id => Bee {
    ..@bees[id],
    last_sign_at: visits.last_sign(@visits, id, @bees[id].last_sign_by_hand()),
  })
}

pub fn Register.strike(edit self, id: VisitId) {
  spec was = (old @visits)[id]
  claim @visits.size == old @visits.size and @visits[id].is_struck
  claim @visits[id]
    == if was.is_struck { was } else { Visit { ..was, is_struck: true, struck_by: :hand } }
  claim every other, visit in old @visits { other == id or @visits[other] == visit }
  claim every bee: BeeId { @visits[id].exposes(bee) == was.exposes(bee) }

  if @visits[id].is_struck { return }
  @visits[id].is_struck = true
  @visits[id].struck_by = :hand
}

// Makes a trial that was struck out by hand count again.
pub fn Register.restore(edit self, id: VisitId) {
  require id < @visits.size
  spec was = (old @visits)[id]
  claim succeeds
    == (was.is_trial
      and was.is_struck
      and was.struck_by == :hand
      and was.sighting.experiment is some(hers)
      and training.trials_done(old self, was.candidates[0], hers) < @design(hers).trials)
  claim if fails {
    identical(self, old self)
  } else {
    @visits[id] == Visit { ..was, is_struck: false, struck_by: none }
  }

  // Nothing else in the register changes.
  claim @visits.size == old @visits.size and @bees == old @bees
  claim every other, visit in old @visits { other == id or @visits[other] == visit }

  // It adds one to that bee's count in that experiment, and no other count changes.
  claim every bee in 0..@bees.size {
    every experiment in 0..@catalog.experiments.size {
      is_hers = succeeds and was.candidates == [bee] and was.sighting.experiment == experiment
      training.trials_done(self, bee, experiment)
        == training.trials_done(old self, bee, experiment) + if is_hers { 1 } else { 0 }
    }
  }

  // No bee is taken past the planned number of trials.
  claim every bee in 0..@bees.size {
    every experiment in 0..@catalog.experiments.size {
      training.trials_done(self, bee, experiment)
        <= max(@design(experiment).trials, training.trials_done(old self, bee, experiment))
    }
  }

  // What each bee may have seen stays as it was, and so does whether each mark is held.
  claim every at, visit in old @visits {
    @visits[at].shown == visit.shown
      and every bee: BeeId { @visits[at].exposes(bee) == visit.exposes(bee) }
  }

  claim records.keeps_holds(old self, self) and records.keeps_holds(self, old self)

  if @visits[id].effect() != :struck { fail Refusal.not_struck }
  if @visits[id].struck_by != :hand { fail Refusal.ambiguous_trial }
  bee = @visits[id].candidates[0]
  experiment = @visits[id].sighting.experiment else panic("every trial is at an experiment")
  if training.trials_done(self, bee, experiment) >= @design(experiment).trials {
    fail Refusal.all_trials_done(bee, experiment)
  }

  @visits[id].is_struck = false
  @visits[id].struck_by = none
}

// A longer wait is refused while it would bring back a bee whose mark has gone to another.
pub fn Register.set_waiting_days(edit self, days: WaitingDays, now: Moment) {
  claim if fails { identical(self, old self) } else { @waiting_days == days }
  claim if succeeds and days > old @waiting_days {
    every id in 0..@bees.size { @heir(id) is none or not @may_be_alive(id, now) }
  }

  claim @lengthened_at
    == if succeeds and days > old @waiting_days { some(now) } else { old @lengthened_at }

  // It's refused for no other reason.
  claim if fails {
    days > @waiting_days and any id in 0..@bees.size {
      @bees[id].death is none
        and @heir(id) is not none
        and now <= @bees[id].last_sign_at + 24h * days
    }
  }

  if days > @waiting_days {
    for id, bee in @bees {
      if bee.may_be_alive(days, now) and @heir(id) is not none { fail Refusal.already_reissued(id) }
    }

    @lengthened_at = now
  }

  @waiting_days = days
}

pub fn Register.save_paint(edit self, id: PaintId, paint: Paint, lookalikes: [PaintId]) {
  claim if succeeds {
    @paints.all[id] == paint and every other: PaintId {
      other == id or @paints.are_alike(id, other) == lookalikes.has(other)
    }
  }

  claim if fails {
    identical(self, old self)
  } else {
    @paints.all.size == max(old @paints.all.size, id + 1)
  }

  // No other paint changes, and nor does whether any two others look alike.
  claim every other, was in old @paints.all { other == id or @paints.all[other] == was }
  claim every a: PaintId {
    every b: PaintId {
      a == id or b == id or @paints.are_alike(a, b) == (old @paints).are_alike(a, b)
    }
  }

  // Its color, look-alikes and stock can change even while it's in use.
  claim if fails :paint_in_use {
    records.is_used(self, id)
      and (paint.name != @paints.all[id].name or paint.letter != @paints.all[id].letter)
  }

  if @uses_paint(id) {
    was = @paints.all[id]
    if paint.name != was.name or paint.letter != was.letter { fail Refusal.paint_in_use }
  }

  @paints.save(id, paint, lookalikes)
}

pub fn Register.save_pattern(edit self, id: PatternId, pattern: Pattern) {
  claim if fails { identical(self, old self) } else { @catalog.patterns[id] == pattern }
  claim if succeeds {
    @catalog.patterns.size == max(old @catalog.patterns.size, id + 1)
  }

  claim every other, was in old @catalog.patterns { other == id or @catalog.patterns[other] == was }

  @catalog.save_pattern(id, pattern)
}

pub fn Register.save_experiment(edit self, id: ExperimentId, experiment: Experiment) {
  claim if fails { identical(self, old self) } else { @catalog.experiments[id] == experiment }
  claim if succeeds {
    @catalog.experiments.size == max(old @catalog.experiments.size, id + 1)
  }

  claim every other, was in old @catalog.experiments {
    other == id or @catalog.experiments[other] == was
  }

  claim if fails :design_in_use { records.is_begun(self, id) }

  // Closing it, reopening it or changing its question is never refused.
  claim if (old @catalog).experiments.get(id) is some(was)
      and was.name == experiment.name
      and was.design == experiment.design {
    succeeds
  }

  if @has_begun(id) and experiment.design != @design(id) { fail Refusal.design_in_use }
  @catalog.save_experiment(id, experiment)
}
