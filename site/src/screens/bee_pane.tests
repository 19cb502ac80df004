import test_tabs { css }
import ../testing/labs { e1_to_e3, three_bees, three_candidates }
import ../testing/shorthand { days_ago, mark, seen }
import ../testing/steps { dots_in, log_at_bench, open_with, set_wait }

with test_tabs

test "her pane draws her mark, and says how long it's held" {
  var lab = three_bees()
  _ = lab.log_visit(seen("R"), days_ago(1))
  tab = open_with(lab, "/bees")
  tab.click("Bee 1 Ada")
  expect dots_in(tab, ".portrait") == ["#e02b2bff", "#ffffffff", "#256bf0ff"]
  expect tab.is_visible("Red left, White right, Blue abdomen")
  expect tab.texts(css(".facts dd")) == ["Feb 27, 2027", "Feb 28, 2027", "Apr 29, 2027"]
}

test "her pane tells what she has seen from what she may have seen, and what each rules out" {
  var lab = three_bees()
  for sighting in [seen("RWB", at: 1), seen("RWB", at: 1), seen("R", at: 1), seen("R", at: 0)] {
    _ = lab.log_visit(sighting, days_ago(1))
  }

  tab = open_with(lab, "/bees/1")
  expect tab.texts(css(".openings small"))
    == ["She may have seen Rings.", "She has seen Checks.", "She has seen Dots."]
  expect tab.texts(css(".seen small")) == [
    "possibly, on 1 visit",
    "possibly, on 1 visit",
    "2 visits, and possibly 1 more",
    "2 visits, and possibly 1 more",
  ]
  expect tab.count(css(".openings button")) == 0
  tab.visit("/bees/3")
  expect tab.count(css(".openings button")) == 3
}

test "enrolling asks first, and puts her in the smaller group" {
  var lab = three_bees()
  _ = lab.enroll(1, 0, days_ago(1), 0)
  tab = open_with(lab, "/bees/1")
  tab.click("Enroll in Study 0")
  tab.click("Cancel")
  tab.click("Enroll in Study 0")
  tab.click("Enroll her")
  expect tab.is_visible("Bee 1 Ada is in Group B, rewarded at Spokes.")
  tab.reload()
  expect tab.texts(css(".study small")) == ["Group B, rewarded at Spokes · no trials yet"]
  expect tab.texts(css(".openings small"))[1] == "She has to finish Study 0 first."
}

test "a bee whose mark was reissued points to its new wearer" {
  var lab = three_bees()
  for days in [100, 5] { _ = lab.mark_bee(mark("GGG"), "", days_ago(days)) }
  expect open_with(lab, "/bees/4").texts(css(".facts div"))[2] == "Mark reissued to Bee 5"
}

test "an address with no bee says so" {
  number = each(0, 4)
  expect open_with(three_bees(), "/bees/{number}").is_visible("The register has no bee {number}.")
}

test "a bee who comes back may have seen what a visit that fit her showed meanwhile" {
  var lab = e1_to_e3()
  _ = lab.mark_bee(mark("RWB"), "", days_ago(61))
  _ = lab.enroll(lab.mark_bee(mark("RGB"), "", days_ago(0)), 0, days_ago(0), 0)
  tab = open_with(lab, "/")
  log_at_bench(tab, "R?B", "1", at: "E1")
  expect tab.texts(css(".visits li")) == ["R?B Bee 2 Chose Rings at E1 · now Undo Trial"]
  tab.visit("/bees/1")
  expect tab.texts(css(".pane header .badge, .facts dd"))
    == ["Presumed gone", "Dec 30, 2026", "Dec 30, 2026", "Feb 28, 2027"]

  if each(true, false) { log_at_bench(tab, "RWB", "0", at: "Feeder") } else { set_wait(tab, 90) }

  tab.visit("/bees/1")
  expect tab.texts(css(".seen li")) == ["Rings possibly, on 1 visit", "Spokes possibly, on 1 visit"]
  expect tab.texts(css(".openings li > div"))
    == ["E2 She can join.", "E1 She may have seen Rings.", "E3 She may have seen Rings."]
  tab.visit("/bees/2")
  expect tab.texts(css(".study small")) == ["Group A, rewarded at Rings · 1 of 1 (100%)"]
  expect tab.texts(css(".seen small")) == ["1 visit", "1 visit"]
  tab.visit("/patterns")
  expect tab.texts(css(".tile:first-child small"))[1] == "2 living bees may have seen it"
}

test "her pane counts a visit with three candidates, and a trial that was struck out" {
  tab = open_with(three_candidates(days_ago(0)), "/bees/1")
  doubtful: List<Text> = ["Rings possibly, on 1 visit", "Spokes possibly, on 1 visit"]
  expect tab.texts(css(".seen li")) == doubtful + ["Checks 1 visit", "Dots 1 visit"]
  for number in [2, 3] {
    tab.visit("/bees/{number}")
    expect tab.texts(css(".seen li")) == doubtful
  }
}
