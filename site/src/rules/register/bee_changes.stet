// Changes to one bee's record: her name and notes, her exclusion and her death.
part of register

pub fn Register.describe_bee(edit self, id: BeeId, name: Str, notes: Str) {
  require id < @bees.size
  claim @bees[id].name == name and @bees[id].notes == notes
  claim records.keeps_other_bees(old self, self, id)

  @bees[id].name = name
  @bees[id].notes = notes
}

pub fn Register.exclude(edit self, id: BeeId, exclusion: Exclusion) {
  claim succeeds == ((old @bees)[id].exclusion is none)
  claim if fails { identical(self, old self) } else { @bees[id].exclusion == exclusion }
  claim records.keeps_other_bees(old self, self, id)

  if @bees[id].exclusion is not none { fail Refusal.already_excluded }
  @bees[id].exclusion = exclusion
}

// If another tab has already reinstated her, this does nothing.
pub fn Register.reinstate(edit self, id: BeeId, now: Moment) {
  spec was = (old @bees)[id]
  claim @bees[id] == Bee { ..was, exclusion: none, past_exclusions: @bees[id].past_exclusions }
  claim if was.exclusion is some(exclusion) {
    @bees[id].past_exclusions
      == was.past_exclusions + [PastExclusion { exclusion, reinstated_at: now }]
  } else {
    identical(self, old self)
  }

  claim records.keeps_other_bees(old self, self, id)

  exclusion = @bees[id].exclusion.take() else return
  @bees[id].past_exclusions.push(PastExclusion { exclusion, reinstated_at: now })
}

// `body` is what was read on the dead bee.
pub fn Register.record_death(edit self, id: BeeId, body: Glimpse, death: Death) {
  spec was = (old @bees)[id]
  spec is_hers =
    body.left == was.mark.left and body.right == was.mark.right and body.abdomen == was.mark.abdomen
  claim succeeds == (is_hers and was.death is none and (old self).heir(id) is none)
  claim if fails { identical(self, old self) } else { @bees[id] == Bee { ..was, death } }
  claim records.keeps_other_bees(old self, self, id)
  claim records.keeps_holds(old self, self)

  if @bees[id].is_dead() { fail Refusal.already_dead }
  if @heir(id) is not none { fail Refusal.mark_reissued }
  if body.whole_mark() != @bees[id].mark { fail Refusal.not_her_body }
  @bees[id].death = death
}

// How many trials would be struck out if her death were taken back.
pub fn Register.trials_at_stake(self, id: BeeId) -> Size {
  @visits.count(visit => visit.dead_fit.has(id) and visit.effect() == :trial)
}

pub fn Register.take_back_death(edit self, id: BeeId, now: Moment) {
  spec was = (old @bees)[id]
  claim succeeds == (was.death is not none and (old self).heir(id) is none)
  claim if fails { identical(self, old self) }
  claim records.keeps_other_bees(old self, self, id)
  claim records.keeps_holds(old self, self)

  // Her wait starts again and the death goes on record. Nothing else about her changes.
  claim if succeeds and was.death is some(death) {
    @bees[id] == Bee {
      ..was,
      death: none,
      last_sign_at: max(was.last_sign_at, now),
      past_deaths: @bees[id].past_deaths,
    } and @bees[id].past_deaths == was.past_deaths + [PastDeath { death, taken_back_at: now }]
  }

  // Just the visits that fit her meanwhile change. Each exposes her too, and is struck out if it's
  // a trial.
  claim @visits.size == old @visits.size
  claim every at, visit in old @visits {
    if succeeds and visit.dead_fit.has(id) {
      @visits[at].is_struck == (visit.is_struck or visit.is_trial) and every bee: BeeId {
        @visits[at].exposes(bee) == (bee == id or visit.exposes(bee))
      }
    } else {
      @visits[at] == visit
    }
  }

  // She's naive to nothing that such a visit showed, and nobody is credited with it.
  claim every at, visit in old @visits {
    if succeeds and visit.dead_fit.has(id) {
      (every bee: BeeId { not @visits[at].credits(bee) })
        and every next in 0..@catalog.experiments.size {
          if any pattern in visit.shown { @design(next).rules_out(pattern) } {
            not eligibility.is_naive(self, id, next)
          }
        }
    }
  }

  // Nor can a trial among them ever be restored.
  claim every at, visit in old @visits {
    if succeeds and visit.dead_fit.has(id) and visit.is_trial {
      records.is_struck_for_good(@visits[at])
    }
  }

  death = copy @bees[id].death else fail Refusal.not_dead
  if @heir(id) is not none { fail Refusal.mark_reissued }
  @visits = @visits.map(visit => visit.with_bee_alive(id))
  @bees[id] = Bee { ..@bees[id].seen_at(now), death: none }
  @bees[id].past_deaths.push(PastDeath { death, taken_back_at: now })
}
