import test_tabs { css, open_tab }
import ../testing/labs { three_bees }
import ../testing/shorthand { days_ago, seen }
import ../testing/steps { open_with }

with test_tabs

test "a new experiment keeps out the bees who have seen what it rules out" {
  var lab = three_bees()
  _ = lab.log_visit(seen("RWB", at: 1), days_ago(1))
  tab = open_with(lab, "/experiments")
  tab.click("Set up an experiment")
  tab.type("Name", "study 1")
  tab.type("Group A is rewarded at", "Rising bars")
  tab.type("Group B is rewarded at", "Rising bars")
  expect tab.is_visible("The two patterns have to be different.") and tab.is_disabled("Save")
  tab.type("Group B is rewarded at", "Rings")
  tab.type("Trials for each bee", "0")
  expect tab.is_disabled("Save")
  tab.type("Trials for each bee", "3")
  tab.click(css("input[aria-label=Checks]"))
  tab.click("Add a control group, which is rewarded at both")
  tab.click("Save")
  expect tab.is_visible("The name Study 1 is taken.")

  tab.type("Name", "Tilt")
  tab.click("Save")
  expect tab.address() == "/experiments/4"
  expect tab.texts(css(".eligible a")) == ["Bee 2 Bea", "Bee 3 Cleo"]
  expect tab.texts(css(".curve .block")) == ["1", "2", "3"]
  expect tab.texts(css(".group header small")) == [
    "0 bees, rewarded at Rising bars · no trials yet",
    "0 bees, rewarded at Rings · no trials yet",
    "0 bees, rewarded at both patterns · no trials yet",
  ]
}

test "once a bee has joined, only the name and the question can change" {
  var lab = three_bees()
  _ = lab.enroll(0, 2, days_ago(1), 0)
  tab = open_with(lab, "/experiments/3")
  tab.click("Edit")
  expect tab.is_visible("This experiment has begun, so its design can't change.")
  tab.type("Question", "Why?")
  tab.click("Save")
  expect tab.texts(css("main hgroup > *")) == ["Study 2", "Why?"]
}

test "closing an experiment stops its training and takes it off the bench, until it's reopened" {
  var lab = three_bees()
  _ = lab.enroll(0, 0, days_ago(1), 0)
  tab = open_with(lab, "/experiments/1")
  tab.click("Close experiment")
  expect tab.is_visible("This experiment is closed.") and tab.is_visible("Stopped early")
  tab.visit("/")
  expect tab.texts(css(".stations button")) == ["Feeder", "Study 1", "Study 2"]
  tab.back()
  tab.click("Reopen experiment")
  expect tab.is_visible("Training")
}

test "an experiment can't be set up until there are two patterns" {
  tab = open_with(register.Register(), "/experiments")
  expect tab.is_disabled("Set up an experiment") and tab.is_visible("Add patterns")
}

test "a new question in one tab doesn't let in the bees whom another has just ruled out" {
  set_time_limit(120s)
  var lab = three_bees()
  _ = lab.log_visit(seen("RWB", at: 1), days_ago(1))
  first = open_with(lab, "/experiments/1")
  second = open_tab("/experiments/1")
  for tab in [first, second] { tab.click("Edit") }
  first.click(css("input[aria-label=Checks]"))
  first.click("Save")
  second.type("Question", "Why?")
  second.click("Save")
  expect first.texts(css(".eligible a")) == ["Bee 2 Bea", "Bee 3 Cleo"]
  expect first.is_visible("Why?")
}
