// Narrows a half-seen mark down to the bees that it could be.
import ./bees { BeeId }
import ./glimpses { Glimpse }
import ./marks { Mark, Spot }
import ./register { Register }

// Every bee who may be alive and whose mark fits. If there's none, a bee has outlived the waiting
// period, so it's those who were presumed gone. A bee who's dead, or whose mark was reissued, is
// never a candidate.
pub fn candidates(lab: Register, glimpse: Glimpse, now: Moment) -> List<BeeId> {
  claim every id in result {
    id < lab.bees.size
      and glimpse.fits(lab.paints, lab.bees[id].mark)
      and lab.heir(id) is none
      and lab.bees[id].death is none
  }

  claim every id, bee in lab.bees {
    if glimpse.fits(lab.paints, bee.mark) and lab.may_be_alive(id, now) and lab.heir(id) is none {
      result.has(id)
    }
  }

  // A bee who's presumed gone is a candidate just when no living bee fits.
  claim every id in 0..lab.bees.size {
    if could_be(lab, glimpse, id) and lab.bees[id].death is none and not lab.may_be_alive(id, now) {
      result.has(id) == every other in 0..lab.bees.size {
        not (could_be(lab, glimpse, other) and lab.may_be_alive(other, now))
      }
    }
  }

  // Nobody is listed twice, which would make a certain sighting look ambiguous.
  claim every later in 0..result.size {
    every earlier in 0..later { result[earlier] < result[later] }
  }

  found = fitting(lab, glimpse)
  living = found.filter(id => lab.may_be_alive(id, now))
  if living.is_empty() { found.filter(id => not lab.bees[id].is_dead()) } else { living }
}

// Every bee whose mark fits and hasn't been reissued, even if she's presumed gone or dead.
pub fn fitting(lab: Register, glimpse: Glimpse) -> List<BeeId> {
  lab.bee_ids().filter(id => glimpse.fits(lab.paints, lab.bees[id].mark) and lab.heir(id) is none)
}

// The bee who was last given this mark, if she's recorded as dead.
pub fn dead_owner(lab: Register, mark: Mark) -> BeeId? {
  id = try lab.bees.find_last_where(bee => bee.mark == mark)
  if lab.bees[id].is_dead() { id } else { none }
}

pub spec fn could_be(lab: Register, glimpse: Glimpse, id: BeeId) -> Bool {
  glimpse.fits(lab.paints, lab.bees[id].mark) and lab.heir(id) is none
}

// The unseen dot that varies most among the candidates, if any would help to tell them apart.
pub fn most_telling(lab: Register, glimpse: Glimpse, found: [BeeId]) -> Spot? {
  unseen = Spot.all.filter(spot => glimpse.dots()[Int(spot)] is none)
  best = try unseen.max_by(spot => variety(lab, found, spot))
  if variety(lab, found, best) > 1 { best } else { none }
}

fn variety(lab: Register, found: [BeeId], spot: Spot) -> Size {
  Set.of(found.map(id => lab.bees[id].mark.dots()[Int(spot)])).size
}
