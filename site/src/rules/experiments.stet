// An experiment trains bees to choose between two patterns.
import json { Json }
import ./names { Name }
import ./patterns { PatternId }

// An experiment's place in the catalog. Experiments are never removed, so it doesn't change.
pub type ExperimentId = Size

// Group A is rewarded at the first pattern and group B at the second, so that a bee's own taste
// cancels out. The control group is rewarded at both.
pub table Group | label: Str {
  a             | "Group A"
  b             | "Group B"
  control       | "Control"
}

pub const max_trials = 999

pub type Trials = Int where 1 <= it <= max_trials, "must be from 1 to 999"

// The part of an experiment that's fixed once it has begun.
pub data Design {
  first: PatternId,
  second: PatternId,
  // Other patterns that would spoil a bee for this study.
  also_unseen: List<PatternId> = [],
  has_control: Bool = false,
  trials: Trials,
} where first != second

pub data Experiment { name: Name, question: Text = "", design: Design, is_open: Bool = true }
pub Experiment is Json

pub fn Design.shown(self) -> List<PatternId> { [@first, @second] }

// Whether a bee who may have seen this pattern has to be kept out.
pub fn Design.rules_out(self, pattern: PatternId) -> Bool {
  pattern == @first or pattern == @second or @also_unseen.has(pattern)
}

pub fn Design.groups(self) -> List<Group> {
  claim every group: Group { result.has(group) == (group != :control or @has_control) }

  if @has_control { [:a, :b, :control] } else { [:a, :b] }
}

// The choice that counts toward a bee's score. The control group has no right answer, so it's
// scored on the first pattern, and ought to stay near chance.
pub fn Design.target(self, group: Group) -> PatternId {
  if group == :b { @second } else { @first }
}

pub fn Design.uses_only(self, pattern_count: Int) -> Bool {
  @first < pattern_count and @second < pattern_count and @also_unseen.all(id => id < pattern_count)
}
