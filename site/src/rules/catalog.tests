import ../testing/shorthand { pattern }
import ./experiments { Design }

fn two_patterns() -> Catalog {
  var catalog = Catalog()
  catalog.save_pattern(0, pattern("Rings", :rings))
  catalog.save_pattern(1, pattern("Spokes", :spokes))
  catalog
}

test "a figure can't be entered twice under different names" {
  var catalog = two_patterns()
  expect catalog.save_pattern(2, pattern("Target", :rings)) fails :figure_taken("Rings")
  expect catalog.save_pattern(2, pattern("rings", :dots)) fails :name_taken("Rings")
  catalog.save_pattern(2, pattern("Monet", :artwork))
  catalog.save_pattern(3, pattern("Picasso", :artwork))
}

test "a pattern that an experiment uses can be renamed, but not redrawn" {
  var catalog = two_patterns()
  catalog.save_pattern(0, pattern("Rings", :checks))
  catalog.save_experiment(0, Experiment {
    name: "Shape",
    design: Design { first: 0, second: 1, trials: 5 },
  })

  expect catalog.save_pattern(0, pattern("Rings", :rings)) fails :figure_in_use
  catalog.save_pattern(0, pattern("Checks", :checks))
}

test "two experiments can't have one name" {
  var catalog = two_patterns()
  shape = Experiment { name: "Shape", design: Design { first: 0, second: 1, trials: 5 } }
  catalog.save_experiment(0, shape)
  catalog.save_experiment(0, Experiment { ..shape, is_open: false })
  expect catalog.save_experiment(1, shape) fails :name_taken("Shape")
}
