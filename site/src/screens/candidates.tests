import test_tabs { BrowserTab, css }
import ../rules/register { Register }
import ../testing/labs { just_marked, three_bees }
import ../testing/shorthand { days_ago, find_dead, mark }
import ../testing/steps { days_later, dots_in, open_with, poor_light }

with test_tabs

fn verdict(tab: BrowserTab) -> List<Text> { tab.texts(css(".candidates hgroup > *")) }

test "each dot narrows the candidates, and the page says where to look next" {
  var lab = three_bees()
  _ = lab.mark_bee(mark("RWP"), "Dot", days_ago(1))
  _ = lab.mark_bee(mark("RWC"), "Eve", days_ago(1))
  tab = open_with(lab, "/")
  expect verdict(tab)[0] == "5 bees could fit"
  tab.click("Left thorax: Red")
  expect verdict(tab) == ["4 bees could fit", "Look at her abdomen next."]
  expect tab.texts(css(".candidates .name")) == ["Bee 1 Ada", "Bee 2 Bea", "Bee 4 Dot", "Bee 5 Eve"]
  tab.click("Abdomen: Green")
  expect verdict(tab) == ["It's Bee 2 Bea", "No other living bee fits."]
  expect tab.value("Code") == "R?G"
    and dots_in(tab, ".portrait") == ["#e02b2bff", "unseen", "#1fb25aff"]
  tab.click("Left thorax: not seen")
  expect tab.value("Code") == "??G"
}

test "a misread mark finds its bee once the doubts are allowed for" {
  tab = open_with(three_bees(), "/")
  tab.type("Code", "yrb")
  expect tab.is_checked("Left thorax: Yellow") and verdict(tab)[0] == "No bee has such a mark"
  tab.click(poor_light)
  expect verdict(tab)[0] == "No bee has such a mark"
  tab.click("Left and right may be swapped")
  expect verdict(tab)[0] == "It's Bee 1 Ada"
}

test "picking a bee out fills in her mark, and a code with a mistake finds nobody" {
  tab = open_with(three_bees(), "/")
  tab.click("It's Bee 3 Cleo")
  expect tab.value("Code") == "PCY"
  tab.type("Code", "PXY")
  expect tab.has_text(css("main"), "A code is up to three paint letters")
    and verdict(tab).is_empty()
  tab.click("Clear")
  expect verdict(tab)[0] == "3 bees could fit"
}

test "an empty register says how to begin" {
  expect verdict(open_with(Register(), "/"))
    == ["No bee has been marked yet", "Mark a newcomer to begin."]
}

test "a bee who's identified is shown with her dots, and the pattern to reward her at" {
  var lab = three_bees()
  _ = lab.enroll(2, 0, days_ago(1), 1)
  tab = open_with(lab, "/")
  tab.type("Code", "P")
  expect dots_in(tab, ".identified .mark-tag") == ["#ff8fd0ff", "#45dcf0ff", "#ffe135ff"]
  expect tab.has_text(css(".identified"), "Group B, rewarded at Spokes")
  expect tab.attribute(css(".identified .pattern"), "data-shape") == "spokes"
}

test "a dead bee is named just when all three dots are read as her mark, whoever else fits" {
  var lab = three_bees()
  _ = lab.mark_bee(mark("OWB"), "Dot", days_ago(1))
  find_dead(edit lab, 0, days_ago(1))
  notice = "Bee 1 Ada has this mark, and is recorded as dead."
  tab = open_with(lab, "/")
  tab.type("Code", "RW")
  expect verdict(tab)
    == ["No living bee fits", "Check the dots, or allow for poor light or swapped sides."]
  tab.type("Code", "RWB")
  expect verdict(tab) == ["No living bee fits", notice]
  tab.click(poor_light)
  expect verdict(tab) == ["It's Bee 4 Dot", notice]
  tab.type("Code", "OWB")
  expect verdict(tab) == ["It's Bee 4 Dot", "No other living bee fits."]
}

test "four look-alikes can't be told apart in poor light, and one comes back in good light" {
  set_time_limit(120s)
  var tab = open_with(just_marked(["RWB", "OWB", "RYB", "OYB"]), "/")
  for target in ["E1", poor_light] { tab.click(target) }
  tab.type("Code", "RWB")
  expect verdict(tab) == ["4 bees could fit", "Only a better look can tell them apart."]
  expect tab.has_text(css(".forecast"), "That leaves fewer experiments for 4 bees.")
  tab.click("Chose Rings")
  expect tab.texts(css(".visits li"))
    == ["RWB One of 4 bees Chose Rings at E1 · now Undo Possible exposure"]
  tab.click("Visits")
  expect tab.texts(css("tbody td:nth-child(4)")) == ["Bee 1, Bee 2, Bee 3, Bee 4"]

  tab = days_later(tab, 61, "/")
  tab.type("Code", "RWB")
  expect verdict(tab) == [
    "It's Bee 1",
    "Only the presumed gone fit. A visit that's logged starts the waiting period again.",
  ]
}
