import test_tabs { BrowserTab, css, open_tab, wait }
import ./testing/labs { e1_to_e3, three_bees }
import ./testing/saves { saved_from }
import ./testing/steps { open_with, stored_notebook }

with test_tabs

test "a change is timed by the clock, and not by when the screen was last drawn" {
  tab = open_with(three_bees(), "/")
  tab.type("Code", "RWB")
  wait(40s)
  before = Clock.now()
  tab.click("Seen at the feeder")
  saved = stored_notebook(tab)
  expect before - 1ms <= saved.lab.visits[0].at <= Clock.now()
}

test "an experiment can be closed, even if a backup gave another one its name" {
  var saved = saved_from(three_bees())
  saved.catalog.experiments[1].name = "Study 0"
  tab = open_with(saved, "/bees")
  tab.visit("/experiments/1")
  tab.click("Close experiment")
  expect tab.is_visible("This experiment is closed.")
}

test "saving a paint, an experiment or a pattern leaves the others alone" {
  set_time_limit(120s)
  was = e1_to_e3()
  tab = open_with(was, "/paints")
  tab.click("Edit Green")
  tab.click("In stock for new marks")
  tab.click("Save")
  expect tab.texts(css(".pot:first-child small"))[0] == "Looks like Orange"

  for name in ["E4", "E5", "E6"] {
    tab.visit("/experiments")
    tab.click("Set up an experiment")
    tab.type("Name", name)
    tab.type("Group A is rewarded at", "Rings")
    tab.type("Group B is rewarded at", "Dots")
    tab.click("Save")
  }

  tab.visit("/patterns")
  tab.click("Edit Dots")
  tab.type("Name", "Spots")
  tab.click("Save")

  var paints = copy was.paints.all, patterns = copy was.catalog.patterns
  paints[4].is_in_stock = false
  patterns[3].name = "Spots"
  saved = stored_notebook(tab).lab
  expect saved.paints.all == paints and saved.paints.lookalikes == was.paints.lookalikes
  expect saved.catalog.patterns == patterns
  expect saved.catalog.experiments.size == 6
    and saved.catalog.experiments[..3] == was.catalog.experiments
}
