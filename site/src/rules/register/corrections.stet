// Corrections to the log: undoing the latest visit, and striking out or restoring a trial.
part of register

// Undoes a slip of the hand, so long as nothing has been logged since.
pub fn Register.undo_visit(edit self, visit: Visit) {
  claim succeeds == ((old @visits).last() == visit)
  claim if fails { identical(self, old self) } else { @visits + [visit] == old @visits }
  claim every id, bee in old @bees { Bee { ..@bees[id], last_sign_at: bee.last_sign_at } == bee }

  // Each wait goes back to what the rest of the log gives, and never to before a death was taken
  // back.
  claim if succeeds {
    every id, bee in @bees {
      bee.last_sign_at == visits.last_sign(@visits, id, bee.last_sign_by_hand())
    }
  }

  if @visits.last() != visit { fail Refusal.not_the_last_visit }
  @visits.pop()
  @bees = List.filled_by(@bees.size, id => Bee {
    ..@bees[id],
    last_sign_at: visits.last_sign(@visits, id, @bees[id].last_sign_by_hand()),
  })
}

pub fn Register.strike(edit self, id: VisitId) {
  spec was = (old @visits)[id]
  claim @visits.size == old @visits.size and @visits[id].is_struck
  claim @visits[id]
    == if was.is_struck { was } else { Visit { ..was, is_struck: true, struck_by: :hand } }
  claim every other, visit in old @visits { other == id or @visits[other] == visit }
  claim every bee: BeeId { @visits[id].exposes(bee) == was.exposes(bee) }

  if @visits[id].is_struck { return }
  @visits[id].is_struck = true
  @visits[id].struck_by = :hand
}

// Makes a trial that was struck out by hand count again.
pub fn Register.restore_trial(edit self, id: VisitId) {
  require id < @visits.size
  spec was = (old @visits)[id]
  claim succeeds
    == (was.is_trial
      and was.is_struck
      and was.struck_by == :hand
      and was.sighting.experiment is some(hers)
      and training.trials_done(old self, was.candidates[0], hers) < @design(hers).trials)
  claim if fails {
    identical(self, old self)
  } else {
    @visits[id] == Visit { ..was, is_struck: false, struck_by: none }
  }

  // Nothing else in the register changes.
  claim @visits.size == old @visits.size and @bees == old @bees
  claim every other, visit in old @visits { other == id or @visits[other] == visit }

  // It adds one to that bee's count in that experiment, and no other count changes.
  claim every bee in 0..@bees.size {
    every experiment in 0..@catalog.experiments.size {
      is_hers = succeeds and was.candidates == [bee] and was.sighting.experiment == experiment
      training.trials_done(self, bee, experiment)
        == training.trials_done(old self, bee, experiment) + if is_hers { 1 } else { 0 }
    }
  }

  // No bee is taken past the planned number of trials.
  claim every bee in 0..@bees.size {
    every experiment in 0..@catalog.experiments.size {
      training.trials_done(self, bee, experiment)
        <= max(@design(experiment).trials, training.trials_done(old self, bee, experiment))
    }
  }

  // What each bee may have seen stays as it was, and so does whether each mark is held.
  claim every at, visit in old @visits {
    @visits[at].shown == visit.shown
      and every bee: BeeId { @visits[at].exposes(bee) == visit.exposes(bee) }
  }

  claim records.keeps_holds(old self, self) and records.keeps_holds(self, old self)

  if @visits[id].effect() != :struck { fail Refusal.not_struck }
  if @visits[id].struck_by != :hand { fail Refusal.ambiguous_trial }
  bee = @visits[id].candidates[0]
  experiment = @visits[id].sighting.experiment else panic("every trial is at an experiment")
  if training.trials_done(self, bee, experiment) >= @design(experiment).trials {
    fail Refusal.all_trials_done(bee, experiment)
  }

  @visits[id].is_struck = false
  @visits[id].struck_by = none
}
