// Brings a register that an older page saved up to date, each time that one is read.
part of register

// The register with `also_fit` and `struck_by` filled in wherever an older page left them out.
pub fn Register.upgraded(self) -> Register {
  claim result == Register { ..self, visits: result.visits } and result.visits.size == @visits.size

  // Nothing else about a visit changes, and what it already says of either stands.
  claim every id, visit in @visits {
    now = result.visits[id]
    now.also_fit is not none
      and now == Visit { ..visit, also_fit: now.also_fit, struck_by: now.struck_by }
      and (visit.also_fit is none or now.also_fit == visit.also_fit)
      and if visit.is_struck and visit.struck_by is none {
        now.struck_by is not none
      } else {
        now.struck_by == visit.struck_by
      }
  }

  // It exposes any bee who fits, unless it fit nobody, or she was too new to be presumed gone, or
  // her mark has been reissued.
  claim every id, visit in @visits {
    every hers, bee in @bees {
      if visit.also_fit is none
          and not visit.candidates.is_empty()
          and identity.could_be(self, visit.sighting.glimpse, hers)
          and bee.marked_at + 24h < visit.at {
        result.visits[id].exposes(hers)
      }
    }
  }

  // A strike is put down to a death if the trial fit a bee between her death and its taking back.
  // It's put down to a hand if no other bee who fit has had a death taken back.
  claim every id, visit in @visits {
    if visit.is_struck and visit.struck_by is none {
      others = visit.also_fit else []
      if result.visits[id].struck_by == :hand {
        every hers, bee in @bees {
          every past in bee.past_deaths {
            not (others.has(hers) and past.death.at <= visit.at <= past.taken_back_at)
          }
        }
      } else {
        any hers, bee in @bees { others.has(hers) and not bee.past_deaths.is_empty() }
      }
    }
  }

  Register {
    ..self,
    visits: List.filled_by(@visits.size, id => Visit {
      ..@visits[id],
      also_fit: @visits[id].also_fit else also_fit_then(self, @visits[id]),
      struck_by: @visits[id].struck_by else strike_cause_then(self, id),
    }),
  }
}

// Works out `also_fit` for a visit that was saved without it. The wait and the look-alikes of that
// day weren't kept, so this allows for the shortest wait, and goes by the look-alikes as they are.
fn also_fit_then(lab: Register, visit: Visit) -> List<BeeId> {
  if visit.candidates.is_empty() { return [] }
  lab.bee_ids().filter(
    id => visit.sighting.glimpse.fits(lab.paints, lab.bees[id].mark)
      and not visit.candidates.has(id)
      and lab.bees[id].marked_at + 24h < visit.at
      and not (lab.heir(id) is some(heir) and lab.bees[heir].marked_at <= visit.at)
  )
}

// Works out `struck_by` for a visit that was saved without it. Each bee in its `also_fit` was
// either presumed gone or recorded as dead, and only the dates can tell which.
fn strike_cause_then(lab: Register, id: VisitId) -> StrikeCause? {
  visit = lab.visits[id]
  if not visit.is_struck { return none }
  others = visit.also_fit else return :hand
  fit_the_dead = lab.bee_ids().any(bee => others.has(bee) and may_have_been_dead(lab, bee, id))
  if fit_the_dead { :death_taken_back } else { :hand }
}

fn may_have_been_dead(lab: Register, hers: BeeId, id: VisitId) -> Bool {
  bee = lab.bees[hers]
  at = lab.visits[id].at
  if bee.past_deaths.is_empty() { return false }

  // The shortest that the wait can have been on that day.
  wait = if lab.lengthened_at is some(later) and later >= at { 24h } else { 24h * lab.waiting_days }

  // A wrong clock can date the visit outside her death, so any time counts at which she can't have
  // been presumed gone.
  bee.past_deaths.any(past => past.death.at <= at <= past.taken_back_at + wait)
    or at <= visits.last_sign(lab.visits[..id], hers, bee.marked_at) + wait
}
