// One sighting of a marked bee, at the feeder or at an experiment.
import json { Json }
import ./bees { BeeId }
import ./catalog { Catalog }
import ./experiments { ExperimentId }
import ./glimpses { Glimpse }
import ./paints { Paintbox }
import ./patterns { PatternId }

// A visit's place in the log.
pub type VisitId = Size

// What the observer reports. With no experiment, she was at the plain feeder, and with no choice,
// she didn't land.
pub data Sighting { glimpse: Glimpse, experiment: ExperimentId? = none, choice: PatternId? = none }

// Why a trial is struck out. If it's for both reasons, it's the death that's kept.
pub type StrikeCause = hand | death_taken_back

pub data Visit {
  at: Moment,
  sighting: Sighting,
  // The bees that it could have been, and the patterns that were on display.
  candidates: List<BeeId>,
  shown: List<PatternId> = [],
  // The bees who fit too, but were presumed gone and lost their place to a living one. It's none in
  // a visit that was saved before this was kept, until `Register.upgraded` has worked it out.
  also_fit: List<BeeId>? = none,
  // The bees who fit and were recorded as dead. One whose death is taken back moves to `also_fit`.
  dead_fit: List<BeeId> = [],
  is_trial: Bool = false,
  // A trial that's struck out isn't counted, but the bee has still seen the patterns.
  is_struck: Bool = false,
  // Older pages didn't save this either, so `Register.upgraded` works it out too.
  struck_by: StrikeCause? = none,
} where not is_trial or candidates.size == 1

// Visits fill the browser's storage, and leaving out their defaults makes room for `also_fit`.
pub Visit is Json { omits_defaults = true }

pub fn Visit.credits(self, bee: BeeId) -> Bool {
  // An ambiguous sighting credits no bee with a trial.
  claim if result { @candidates == [bee] }
  claim result == (@is_trial and not @is_struck and @candidates == [bee])

  @is_trial and not @is_struck and @candidates.has(bee)
}

pub fn Visit.is_certain(self) -> Bool { @candidates.size == 1 }

// Whether she may have seen whatever it showed.
pub fn Visit.exposes(self, bee: BeeId) -> Bool {
  @candidates.has(bee) or (@also_fit is some(others) and others.has(bee))
}

pub fn Visit.is_surely_by(self, bee: BeeId) -> Bool { @candidates == [bee] }

// The visit as it stands once this bee's death is taken back. If it fit her, it may have been hers,
// so it can't be anyone's trial.
pub fn Visit.with_bee_alive(self, bee: BeeId) -> Visit {
  if not @dead_fit.has(bee) { return self }
  Visit {
    ..self,
    also_fit: (@also_fit else []) + [bee],
    dead_fit: @dead_fit.filter(other => other != bee),
    is_struck: @is_struck or @is_trial,
    struck_by: if @is_trial { :death_taken_back } else { @struck_by },
  }
}

pub table Effect    | label: Str {
  trial             | "Trial"
  struck            | "Struck out"
  exposure          | "Exposure"
  possible_exposure | "Possible exposure"
  sign_of_life      | "Sign of life"
  unmatched         | "No match"
}

pub fn Visit.effect(self) -> Effect {
  if @is_trial {
    return if @is_struck { :struck } else { :trial }
  }

  if @candidates.is_empty() { return :unmatched }
  if @shown.is_empty() { return :sign_of_life }
  if @is_certain() { :exposure } else { :possible_exposure }
}

// The latest time at which the log has any sign of a bee, or `earliest` if that's later.
pub fn last_sign(log: [Visit], bee: BeeId, earliest: Moment) -> Moment {
  claim result >= earliest
  claim every visit in log {
    if visit.candidates.has(bee) { visit.at <= result }
  }

  claim result == earliest or any visit in log { visit.candidates.has(bee) and visit.at == result }

  var last = earliest
  for visit in log {
    if visit.candidates.has(bee) { last = max(last, visit.at) }
  }

  last
}

// Whether all that this names is in the lab's lists.
pub fn Sighting.is_from(self, box: Paintbox, catalog: Catalog) -> Bool {
  is_below(@glimpse.left, box.all.size)
    and is_below(@glimpse.right, box.all.size)
    and is_below(@glimpse.abdomen, box.all.size)
    and is_below(@experiment, catalog.experiments.size)
    and is_below(@choice, catalog.patterns.size)
}

pub fn Visit.is_from(self, box: Paintbox, catalog: Catalog) -> Bool {
  @sighting.is_from(box, catalog) and @shown.all(id => id < catalog.patterns.size)
}

fn is_below(id: Size?, count: Size) -> Bool {
  if id is some(known) { known < count } else { true }
}
