// The lab's patterns, and the experiments that are built from them.
import json { Json }
import ./experiments { Experiment, ExperimentId }
import ./names { Name }
import ./patterns { Pattern, PatternId }

pub type CatalogRefusal = name_taken(Name) | figure_taken(Name) | figure_in_use

pub type Catalog {
  pub readonly patterns: List<Pattern> = [],
  pub readonly experiments: List<Experiment> = [],
}
  claim every experiment in @experiments { experiment.design.uses_only(@patterns.size) }
  // One figure under two names would let a trained bee pass for a naive one.
  // allow(slow-guard): a lab has only dozens of patterns.
  claim every later in 0..@patterns.size {
    every earlier in 0..later {
      @patterns[earlier].figure != @patterns[later].figure
        or @patterns[later].figure.shape == :artwork
    }
  }

pub Catalog is Json

pub fn Catalog.new() -> Catalog { Catalog {} }

pub fn Catalog.pattern_ids(self) -> List<PatternId> { List.filled_by(@patterns.size, id => id) }

pub fn Catalog.experiment_ids(self) -> List<ExperimentId> {
  List.filled_by(@experiments.size, id => id)
}

pub fn Catalog.experiments_using(self, pattern: PatternId) -> List<ExperimentId> {
  @experiment_ids().filter(id => @experiments[id].design.rules_out(pattern))
}

// Changes the pattern that has this id, or adds one if the id is the next that's free.
pub fn Catalog.save_pattern(edit self, id: PatternId, pattern: Pattern) {
  require id <= @patterns.size
  claim @patterns.size >= old @patterns.size and @experiments == old @experiments
  claim if fails { identical(self, old self) } else { @patterns[id] == pattern }
  claim every other, was in old @patterns { other == id or @patterns[other] == was }

  for other_id, other in @patterns {
    if other_id == id { continue }
    if names.are_same(other.name, pattern.name) { fail CatalogRefusal.name_taken(other.name) }
    if other.figure.is_same_as(pattern.figure) { fail CatalogRefusal.figure_taken(other.name) }
  }

  if id == @patterns.size { return @patterns.push(pattern) }
  if pattern.figure != @patterns[id].figure and not @experiments_using(id).is_empty() {
    fail CatalogRefusal.figure_in_use
  }

  @patterns[id] = pattern
}

// Changes the experiment that has this id, or adds one if the id is the next that's free.
pub fn Catalog.save_experiment(edit self, id: ExperimentId, experiment: Experiment) {
  require id <= @experiments.size and experiment.design.uses_only(@patterns.size)
  claim @experiments.size >= old @experiments.size and @patterns == old @patterns
  claim if fails { identical(self, old self) } else { @experiments[id] == experiment }
  claim every other, was in old @experiments { other == id or @experiments[other] == was }

  // Only a new name can clash, since a backup may already have two that are the same.
  is_name_new = @experiments.get(id)?.name != experiment.name
  for other_id, other in @experiments {
    if is_name_new and other_id != id and names.are_same(other.name, experiment.name) {
      fail CatalogRefusal.name_taken(other.name)
    }
  }

  if id == @experiments.size {
    @experiments.push(experiment)
  } else {
    @experiments[id] = experiment
  }
}
