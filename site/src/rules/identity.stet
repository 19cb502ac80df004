// Narrows a half-seen mark down to the bees that it could be.
import ./bees { BeeId }
import ./glimpses { Glimpse }
import ./marks { Mark, Spot }
import ./register { Register }
import ./visits { StrikeCause, Visit, VisitId }

// Every bee who may be alive and whose mark fits. If there's none, a bee has outlived the waiting
// period, so it's those who were presumed gone. A bee who's dead, or whose mark was reissued, is
// never a candidate.
pub fn candidates(lab: Register, glimpse: Glimpse, now: Moment) -> List<BeeId> {
  claim every id in result {
    id < lab.bees.size
      and glimpse.fits(lab.paints, lab.bees[id].mark)
      and lab.heir(id) is none
      and lab.bees[id].death is none
  }

  claim every id, bee in lab.bees {
    if glimpse.fits(lab.paints, bee.mark) and lab.may_be_alive(id, now) and lab.heir(id) is none {
      result.has(id)
    }
  }

  // A bee who's presumed gone is a candidate just when no living bee fits.
  claim every id in 0..lab.bees.size {
    if could_be(lab, glimpse, id) and lab.bees[id].death is none and not lab.may_be_alive(id, now) {
      result.has(id) == every other in 0..lab.bees.size {
        not (could_be(lab, glimpse, other) and lab.may_be_alive(other, now))
      }
    }
  }

  // Nobody is listed twice, which would make a certain sighting look ambiguous.
  claim every later in 0..result.size {
    every earlier in 0..later { result[earlier] < result[later] }
  }

  found = fitting(lab, glimpse)
  living = found.filter(id => lab.may_be_alive(id, now))
  if living.is_empty() { found.filter(id => not lab.bees[id].is_dead()) } else { living }
}

// Every bee whose mark fits and hasn't been reissued, even if she's presumed gone or dead.
pub fn fitting(lab: Register, glimpse: Glimpse) -> List<BeeId> {
  lab.bee_ids().filter(id => glimpse.fits(lab.paints, lab.bees[id].mark) and lab.heir(id) is none)
}

// The bee who was last given this mark, if she's recorded as dead.
pub fn dead_owner(lab: Register, mark: Mark) -> BeeId? {
  id = try lab.bees.find_last_where(bee => bee.mark == mark)
  if lab.bees[id].is_dead() { id } else { none }
}

// Works out `also_fit` for a visit that was saved without it. The wait and the look-alikes of that
// day weren't kept, so this allows for the shortest wait, and goes by the look-alikes as they are.
pub fn also_fit_then(lab: Register, visit: Visit) -> List<BeeId> {
  if visit.candidates.is_empty() { return [] }
  lab.bee_ids().filter(
    id => visit.sighting.glimpse.fits(lab.paints, lab.bees[id].mark)
      and not visit.candidates.has(id)
      and lab.bees[id].marked_at + 24h < visit.at
      and not (lab.heir(id) is some(heir) and lab.bees[heir].marked_at <= visit.at)
  )
}

// Works out `struck_by` for a visit that was saved without it. Each bee in its `also_fit` was
// either presumed gone or recorded as dead, and only the dates can tell which.
pub fn strike_cause_then(lab: Register, id: VisitId) -> StrikeCause? {
  visit = lab.visits[id]
  if not visit.is_struck { return none }
  others = visit.also_fit else return :hand
  fit_the_dead = lab.bee_ids().any(bee => others.has(bee) and may_have_been_dead(lab, bee, id))
  if fit_the_dead { :death_taken_back } else { :hand }
}

fn may_have_been_dead(lab: Register, hers: BeeId, id: VisitId) -> Bool {
  bee = lab.bees[hers]
  at = lab.visits[id].at
  if bee.past_deaths.is_empty() { return false }

  // The shortest that the wait can have been on that day.
  wait = if lab.lengthened_at is some(later) and later >= at { 24h } else { 24h * lab.waiting_days }

  // A wrong clock can date the visit outside her death, so any time counts at which she can't have
  // been presumed gone.
  bee.past_deaths.any(past => past.death.at <= at <= past.taken_back_at + wait)
    or at <= visits.last_sign(lab.visits[..id], hers, bee.marked_at) + wait
}

pub spec fn could_be(lab: Register, glimpse: Glimpse, id: BeeId) -> Bool {
  glimpse.fits(lab.paints, lab.bees[id].mark) and lab.heir(id) is none
}

// The unseen dot that varies most among the candidates, if any would help to tell them apart.
pub fn most_telling(lab: Register, glimpse: Glimpse, found: [BeeId]) -> Spot? {
  unseen = Spot.all.filter(spot => glimpse.dots()[Int(spot)] is none)
  best = try unseen.max_by(spot => variety(lab, found, spot))
  if variety(lab, found, best) > 1 { best } else { none }
}

fn variety(lab: Register, found: [BeeId], spot: Spot) -> Size {
  Set.of(found.map(id => lab.bees[id].mark.dots()[Int(spot)])).size
}
