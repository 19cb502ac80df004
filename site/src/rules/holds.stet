// Why a mark is held, and until when. It's held for the waiting period after the last sign of the
// bee who was given it, dead or alive, and after each visit at which it was read whole.
import ./bees { BeeId, WaitingDays }
import ./marks { Mark }
import ./register { Register }
import ./visits { Visit }

// `until` is the last moment at which the mark is held.
pub data Hold { reason: Reason, until: Moment }

pub type Reason =
  // `read_at` is the mark's latest reading, if that's after her last sign. She wasn't a candidate
  // then, since she was recorded as dead, or presumed gone while a living bee fit.
  | given_to(bee: BeeId, read_at: Moment?)
  // At its latest reading, it fit nobody.
  | seen_on_unknown_bee(at: Moment)
  // At its latest reading, it fit some bee, who needn't be one that was given it.
  | read_on_known_bee(at: Moment)

pub fn on_mark(lab: Register, mark: Mark, now: Moment) -> Hold? {
  claim (result is none)
    == ((every bee in lab.bees {
      bee.mark != mark or now > bee.last_sign_at + 24h * lab.waiting_days
    }) and every visit in lab.visits { held_by(visit, lab.waiting_days, now) != mark })

  // Only a mark that fit nobody is put down to an unknown bee.
  claim if result?.reason is some(:seen_on_unknown_bee(at)) {
    any visit in lab.visits {
      visit.at == at and visit.candidates.is_empty() and visit.sighting.glimpse.whole_mark() == mark
    }
  }

  days = lab.waiting_days
  if lab.wearer(mark, now) is some(wearer) { return for_bee(lab, wearer) }
  dead = lab.bees.find_last_where(bee => bee.mark == mark and bee.is_within_wait(days, now))
  if dead is some(id) { return for_bee(lab, id) }

  at = try last_reading(lab, mark, visit => now <= bees.end_of_wait(visit.at, days))
  fit_nobody = lab.visits.any(visit => visit.at == at and unknown_mark(visit, days, now) == mark)
  Hold {
    reason: if fit_nobody { :seen_on_unknown_bee(at) } else { :read_on_known_bee(at) },
    until: bees.end_of_wait(at, days),
  }
}

// The hold on her mark, even if that's over. A reading can put its end beyond her own wait.
pub fn for_bee(lab: Register, id: BeeId) -> Hold {
  claim if lab.heir(id) is none {
    every now: Moment {
      (on_mark(lab, lab.bees[id].mark, now) is not none) == (now <= result.until)
    }
  }

  bee = lab.bees[id]
  read_at = last_reading(lab, bee.mark, visit => visit.at > bee.last_sign_at)
  Hold {
    reason: :given_to(id, read_at),
    until: bees.end_of_wait(read_at else bee.last_sign_at, lab.waiting_days),
  }
}

// When her mark was last read whole while she was recorded as dead.
pub fn seen_since_death(lab: Register, id: BeeId) -> Moment? {
  last_reading(lab, lab.bees[id].mark, visit => visit.dead_fit.has(id))
}

// The latest time at which all three dots were read as this mark, among the visits that count.
fn last_reading(lab: Register, mark: Mark, counts: fn(Visit) -> Bool) -> Moment? {
  lab.visits
    .filter(visit => counts(visit) and visit.sighting.glimpse.whole_mark() == mark)
    .map(visit => visit.at)
    .max()
}

// Every mark that a wait of this many days would hold.
pub fn held_marks(lab: Register, days: WaitingDays, now: Moment) -> Set<Mark> {
  claim if days == lab.waiting_days {
    every mark: Mark { result.has(mark) == (on_mark(lab, mark, now) is not none) }
  }

  issued = lab.bees.filter(bee => bee.is_within_wait(days, now)).map(bee => bee.mark)
  Set.of(issued + lab.visits.filter_map(visit => held_by(visit, days, now)))
}

// A whole mark may be on a bee who's flying, whoever the candidates were, so a visit holds it as it
// was read.
pub fn held_by(visit: Visit, days: WaitingDays, now: Moment) -> Mark? {
  claim every mark: Mark {
    dots = visit.sighting.glimpse
    is_read = dots.left == mark.left and dots.right == mark.right and dots.abdomen == mark.abdomen
    (result == mark) == (is_read and now <= visit.at + 24h * days)
  }

  if now > bees.end_of_wait(visit.at, days) { return none }
  visit.sighting.glimpse.whole_mark()
}

// A held mark that fit nobody is on an unknown bee.
pub fn unknown_mark(visit: Visit, days: WaitingDays, now: Moment) -> Mark? {
  if visit.candidates.is_empty() { held_by(visit, days, now) } else { none }
}
