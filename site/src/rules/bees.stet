// One bee, and how long she has to be counted as alive.
import json { Json }
import ./experiments { ExperimentId }
import ./marks { Mark }

// A bee's place in the register. Bees are never removed, so it doesn't change.
pub type BeeId = Size

pub const max_waiting_days = 999

pub type WaitingDays = Int where 1 <= it <= max_waiting_days, "must be from 1 to 999 days"

// The last moment of a wait that starts with a sign of a bee, or with a reading of a mark.
pub fn end_of_wait(start: Moment, days: WaitingDays) -> Moment { start + 24h * days }

// An excluded bee takes no further part. She stays in the results of any experiment that she isn't
// dropped from, since a bee who's hurt today may have finished a sound study last week.
pub data Exclusion { at: Moment, reason: Text, dropped_from: List<ExperimentId> = [] }

pub data PastExclusion { exclusion: Exclusion, reinstated_at: Moment }

pub table DeathKind | label: Str {
  found_dead        | "Found dead"
  collected         | "Collected"
}

pub data Death {
  at: Moment,
  kind: DeathKind,
  note: Text = "",
  dropped_from: List<ExperimentId> = [],
}

// A death that turned out to be a mistake.
pub data PastDeath { death: Death, taken_back_at: Moment }

pub data Bee {
  mark: Mark,
  marked_at: Moment,
  // The last time that she may have been seen. An ambiguous sighting counts, and so does taking
  // back her death.
  last_sign_at: Moment,
  name: Text = "",
  notes: Text = "",
  exclusion: Exclusion? = none,
  // The oldest comes first.
  past_exclusions: List<PastExclusion> = [],
  death: Death? = none,
  // The oldest comes first.
  past_deaths: List<PastDeath> = [],
}

pub Bee is Json { omits_defaults = true }

// Her wait runs on even if she's recorded as dead, in case that's a mistake.
pub fn Bee.is_within_wait(self, days: WaitingDays, now: Moment) -> Bool {
  claim result == (now <= @last_sign_at + 24h * days)

  now <= end_of_wait(@last_sign_at, days)
}

pub fn Bee.is_dead(self) -> Bool { @death is not none }

pub fn Bee.may_be_alive(self, days: WaitingDays, now: Moment) -> Bool {
  claim result == (@death is none and now <= @last_sign_at + 24h * days)

  not @is_dead() and @is_within_wait(days, now)
}

// A clock that's been set back doesn't shorten her wait.
pub fn Bee.seen_at(self, at: Moment) -> Bee { Bee { ..self, last_sign_at: max(@last_sign_at, at) } }

// The latest sign of her that isn't a visit, and so can't be undone.
pub fn Bee.last_sign_by_hand(self) -> Moment {
  claim result >= @marked_at and every past in @past_deaths { past.taken_back_at <= result }
  claim result == @marked_at or any past in @past_deaths { past.taken_back_at == result }

  max(@marked_at, @past_deaths.map(past => past.taken_back_at).max() else @marked_at)
}

pub fn Bee.is_dropped_from(self, experiment: ExperimentId) -> Bool {
  (@exclusion is some(exclusion) and exclusion.dropped_from.has(experiment))
    or (@death is some(death) and death.dropped_from.has(experiment))
}

// People count bees from 1.
pub fn number(id: BeeId) -> Int { id + 1 }

pub fn Bee.title(self, id: BeeId) -> Text {
  if @name.is_blank() { "Bee {number(id)}" } else { "Bee {number(id)} {@name}" }
}
