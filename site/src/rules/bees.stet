// One bee, and how long she has to be counted as alive.
import json { Json }
import ./experiments { ExperimentId }
import ./marks { Mark }

// A bee's place in the register. Bees are never removed, so it doesn't change.
pub type BeeId = Size

pub const max_waiting_days = 999

pub type WaitingDays = Int where 1 <= it <= max_waiting_days, "must be from 1 to 999 days"

// An excluded bee takes no further part. She stays in the results of any experiment that she isn't
// dropped from, since a bee who's hurt today may have finished a sound study last week.
pub data Exclusion { at: Moment, reason: Text, dropped_from: List<ExperimentId> = [] }

pub data PastExclusion { exclusion: Exclusion, reinstated_at: Moment }

pub data Bee {
  mark: Mark,
  marked_at: Moment,
  // The last time that she may have been seen. An ambiguous sighting counts.
  last_sign_at: Moment,
  name: Text = "",
  notes: Text = "",
  exclusion: Exclusion? = none,
  // The oldest comes first.
  past_exclusions: List<PastExclusion> = [],
}

pub Bee is Json { omits_defaults = true }

// The last moment at which she's counted as alive, unless there's another sign of her.
pub fn Bee.wait_ends_at(self, days: WaitingDays) -> Moment { @last_sign_at + 24h * days }

pub fn Bee.may_be_alive(self, days: WaitingDays, now: Moment) -> Bool {
  claim result == (now <= @last_sign_at + 24h * days)

  now <= @wait_ends_at(days)
}

// A clock that's been set back doesn't shorten her wait.
pub fn Bee.seen_at(self, at: Moment) -> Bee { Bee { ..self, last_sign_at: max(@last_sign_at, at) } }

pub fn Bee.is_dropped_from(self, experiment: ExperimentId) -> Bool {
  @exclusion is some(exclusion) and exclusion.dropped_from.has(experiment)
}

// People count bees from 1.
pub fn number(id: BeeId) -> Int { id + 1 }

pub fn Bee.title(self, id: BeeId) -> Text {
  if @name.is_blank() { "Bee {number(id)}" } else { "Bee {number(id)} {@name}" }
}
