import csv
import test_tabs { BrowserTab, css, open_tab }
import time
import ../rules/bees { Exclusion }
import ../rules/register { Register }
import ../testing/labs { e1_to_e3, just_marked, three_bees, twelve_bees }
import ../testing/saves { without_strike_causes }
import ../testing/shorthand { days_ago, find_dead, mark, seen, spellings }
import ../testing/steps {
  assess, days_later, downloaded_rows, log_at_bench, open_with, search, stored_text,
}

with test_tabs

// Ada is in group B of Study 0, which is rewarded at Spokes. Cleo was a control in Study 1.
fn five_visits() -> Register {
  var lab = three_bees()
  _ = lab.enroll(0, 0, days_ago(1), 1)
  _ = lab.enroll(2, 1, days_ago(1), 2)
  for sighting in [
    seen("RWB", at: 0, chose: 1),
    seen("R", at: 0, chose: 1),
    seen("?W", at: 0, chose: 0),
    seen("P", at: 1, chose: 2),
    seen("GGG"),
  ] {
    _ = lab.log_visit(sighting, time.parse("2027-02-28T09:30:00Z") else panic("that's a time"))
  }

  lab.exclude(2, Exclusion { at: days_ago(0), reason: "Side bias", dropped_from: [1] })
  lab
}

test "the log has every visit, latest first" {
  tab = open_with(five_visits(), "/visits")
  expect tab.texts(css("tbody td:nth-child(3)")) == ["GGG", "P??", "?W?", "R??", "RWB"]
  expect tab.texts(css("tbody td:nth-child(4)"))
    == ["An unknown bee", "Bee 3 Cleo", "Bee 1 Ada", "Bee 1 Ada, Bee 2 Bea", "Bee 1 Ada"]
  expect tab.texts(css("tbody td:nth-child(6)")) == ["", "Checks", "Rings", "Spokes", "Spokes"]
  expect tab.texts(css("tbody .badge"))
    == ["No match", "Trial", "Trial", "Possible exposure", "Trial"]
}

test "her pane leads to the visits that may have been hers" {
  tab = open_with(five_visits(), "/bees/2")
  tab.click("See her 1 visit in the log")
  expect tab.texts(css("tbody td:nth-child(3)")) == ["R??"]
}

test "a trial that's struck out stays in the log, and leaves her score" {
  tab = open_with(five_visits(), "/visits")
  tab.click("Strike out visit 3")
  tab.click("Strike it out")
  expect tab.texts(css("tbody .badge"))[2] == "Struck out"
  tab.visit("/bees/1")
  expect tab.texts(css(".study small")) == ["Group B, rewarded at Spokes · 1 of 1 (100%)"]
}

test "the spreadsheet scores each trial, and has only the rows that match" {
  tab = open_with(five_visits(), "/visits")
  tab.click("Download these as CSV")
  expect tab.downloads()[0].body.starts_with("\u{feff}")
  expect csv.rows(tab.downloads()[0].text(), ',').map(cells => cells.join(",")) == [
    "visit,time,seen,candidates,experiment,choice,effect,group,correct,dropped,strayed",
    "1,2027-02-28T09:30:00.000Z,RWB,1,Study 0,Spokes,Trial,Group B,1,0,0",
    "2,2027-02-28T09:30:00.000Z,R??,1 2,Study 0,Spokes,Possible exposure,,,,",
    "3,2027-02-28T09:30:00.000Z,?W?,1,Study 0,Rings,Trial,Group B,0,0,0",
    "4,2027-02-28T09:30:00.000Z,P??,3,Study 1,Checks,Trial,Control,,1,0",
    "5,2027-02-28T09:30:00.000Z,GGG,,,,No match,,,,",
  ]

  tab.type("Search", "Cleo")
  test_tabs.wait(1s)
  tab.click("Download these as CSV")
  expect tab.downloads()[1].text().lines().size == 2
}

test "the spreadsheet flags the trials that came after she strayed, even if it omits that visit" {
  var lab = e1_to_e3()
  _ = lab.enroll(lab.mark_bee(mark("RWB"), "", days_ago(1)), 2, days_ago(1), 0)
  for sighting in [seen("RWB", at: 2, chose: 4), seen("RWB", at: 0, chose: 0)] {
    _ = lab.log_visit(sighting, days_ago(1))
  }

  _ = lab.log_visit(seen("RWB", at: 2, chose: 4), days_ago(1))
  tab = open_with(lab, "/visits")
  rows: List<Text> = [
    "RWB,1,E3,Rising,Trial,Group A,1,0,0",
    "RWB,1,E1,Rings,Exposure,,,,",
    "RWB,1,E3,Rising,Trial,Group A,1,0,1",
  ]

  expect downloaded_rows(tab) == rows
  tab.type("Search", "Rising")
  test_tabs.wait(1s)
  expect downloaded_rows(tab) == [rows[0], rows[2]]
  tab.visit("/bees/1")
  expect tab.texts(css(".study > .muted")) == ["Group A, rewarded at Rising · 2 of 2 (100%)"]
}

test "an empty log says so" {
  tab = open_with(Register(), "/visits")
  expect tab.is_visible("No visit has been logged yet.")
    and tab.is_disabled("Download these as CSV")
}

// RWB has just been marked, joined group A of E1 and made these choices. Rings, or 0, is right.
fn after_choices(choices: [Size]) -> Register {
  var lab = just_marked(["RWB"])
  _ = lab.enroll(0, 0, days_ago(0), 0)
  for choice in choices {
    _ = lab.log_visit(seen("RWB", at: 0, chose: choice), days_ago(0))
  }

  lab
}

fn strike_visit(tab: BrowserTab, number: Int) {
  tab.visit("/visits")
  tab.click("Strike out visit {number}")
  tab.click("Strike it out")
}

fn restore_visit(tab: BrowserTab, number: Int) {
  tab.visit("/visits")
  tab.click("Restore visit {number}")
  tab.click("Restore it")
}

fn expect_refusal(tab: BrowserTab, number: Int, reason: Str) {
  before = stored_text(tab)
  restore_visit(tab, number)
  expect tab.is_visible(reason) and stored_text(tab) == before
}

const has_all_four = "Bee 1 already has her 4 planned trials in E1, so this one can't be restored."

// Bee 1's standing, and then her stage and score in each study.
fn her_record(tab: BrowserTab) -> List<Text> {
  tab.visit("/bees/1")
  tab.texts(css(".pane header .badge, .study .badge, .study > .muted"))
    .map(text => "{text.cut_text(" · ").1 else text}")
}

test "a restored trial is back in its place, in her score, the results, the curve and the CSV" {
  set_time_limit(120s)
  tab = open_with(after_choices([0, 1, 0]), "/visits")
  rows = downloaded_rows(tab)
  tab.click("Strike out visit 2")
  expect not tab.has_text(css("dialog"), "undone")
  tab.click("Strike it out")
  struck = stored_text(tab)
  tab.click("Restore visit 2")
  expect tab.is_visible("Restore this trial by Bee 1?")
  tab.click("Cancel")
  expect stored_text(tab) == struck and her_record(tab)[2] == "2 of 2 (100%)"

  restore_visit(tab, 2)
  tab.reload()
  expect downloaded_rows(tab) == rows and her_record(tab)[2] == "2 of 3 (67%)"
  expect tab.count(css(".strip .wrong:nth-child(2)")) == 1
  tab.visit("/experiments/1")
  expect tab.texts(css(".group header small"))[0] == "1 bee, rewarded at Rings · 2 of 3 (67%)"
  expect tab.count(css(".curve circle[aria-label$='2: 0 of 1 (0%)']")) == 1
  tab.visit("/")
  tab.type("Code", "RWB")
  expect tab.is_visible("A choice is her trial 4 of 4.")

  strike_visit(tab, 2)
  expect her_record(tab)[2] == "2 of 2 (100%)"
}

test "restoring her last trial finishes her study again" {
  set_time_limit(120s)
  tab = open_with(after_choices([0, 0, 0, 0]), "/")
  strike_visit(tab, 4)
  expect her_record(tab) == ["In training", "Training", "3 of 3 (100%)"]
  restore_visit(tab, 4)
  expect her_record(tab) == ["Available", "Finished", "4 of 4 (100%)"]
  expect tab.texts(css(".openings li > div"))
    == ["E2 She can join.", "E1 She has already joined.", "E3 She has seen Rings."]
  log_at_bench(tab, "RWB", "1", at: "E1")
  expect tab.texts(css(".visits .badge"))[0] == "Exposure"
}

test "a trial that has been made up can't be restored, until another is struck out" {
  set_time_limit(120s)
  tab = open_with(after_choices([0, 0, 0, 0]), "/")
  strike_visit(tab, 1)
  log_at_bench(tab, "RWB", "2", at: "E1")
  expect_refusal(tab, 1, has_all_four)
  strike_visit(tab, 5)
  restore_visit(tab, 1)
  expect_refusal(tab, 5, has_all_four)
  expect her_record(tab) == ["Available", "Finished", "4 of 4 (100%)"]
}

test "a trial can be restored after she has moved on and its experiment has closed" {
  set_time_limit(120s)
  var lab = after_choices([0, 0, 0, 0])
  _ = lab.enroll(0, 1, days_ago(0), 0)
  _ = lab.log_visit(seen("RWB", at: 1, chose: 2), days_ago(0))
  tab = open_with(lab, "/")
  strike_visit(tab, 2)
  tab.visit("/experiments/1")
  expect tab.texts(css(".member .badge")) == ["Stopped early"]
  tab.click("Close experiment")
  expect tab.is_visible("Reopen experiment")
  restore_visit(tab, 2)
  expect her_record(tab)
    == ["In training", "Finished", "4 of 4 (100%)", "Training", "1 of 1 (100%)"]
}

test "a bee who's dropped stays dropped when her trial is restored" {
  set_time_limit(120s)
  var lab = after_choices([0, 0])
  lab.strike(0)
  lab.exclude(0, Exclusion { at: days_ago(0), reason: "Side bias", dropped_from: [0] })
  tab = open_with(lab, "/")
  restore_visit(tab, 1)
  expect downloaded_rows(tab)[0] == "RWB,1,E1,Rings,Trial,Group A,1,1,0"
  expect her_record(tab) == ["Excluded", "Dropped", "2 of 2 (100%)"]
  tab.visit("/experiments/1")
  expect tab.texts(css(".group header small"))[0] == "0 bees, rewarded at Rings · no trials yet"
}

test "restoring a trial is no sign of her, and doesn't hold her mark for longer" {
  set_time_limit(120s)
  var lab = after_choices([0])
  lab.strike(0)
  var tab = days_later(open_with(lab, "/"), 59, "/")
  restore_visit(tab, 1)
  expect her_record(tab) == ["In training", "Training", "1 of 1 (100%)"]
  expect tab.texts(css(".facts div"))[1..]
    == ["Last sign Mar 1, 2027", "Mark held until Apr 30, 2027"]

  tab = days_later(tab, 2, "/")
  expect her_record(tab)[0] == "Presumed gone"
  _ = assess(tab, "Red", "White", "Blue")
  tab.click("Issue this mark")
  expect tab.address() == "/bees/2"
}

test "a restored trial is flagged just if it came after she strayed" {
  set_time_limit(120s)
  var lab = just_marked(["RWB"])
  _ = lab.enroll(0, 2, days_ago(0), 0)
  trial = seen("RWB", at: 2, chose: 4)
  for sighting in [trial, seen("RWB", at: 0, chose: 0), trial] {
    _ = lab.log_visit(sighting, days_ago(0))
  }

  tab = open_with(lab, "/")
  for number in [1, 3] { strike_visit(tab, number) }
  for number in [3, 1] { restore_visit(tab, number) }
  expect downloaded_rows(tab) == [
    "RWB,1,E3,Rising,Trial,Group A,1,0,0",
    "RWB,1,E1,Rings,Exposure,,,,",
    "RWB,1,E3,Rising,Trial,Group A,1,0,1",
  ]
  expect [1, 2, 3].map(row => tab.count(css("tbody tr:nth-child({row}) button"))) == [1, 0, 1]
}

test "a yes restores nothing if another tab has since made the trial up" {
  set_time_limit(120s)
  first = open_with(after_choices([0, 0, 0, 0]), "/")
  strike_visit(first, 1)
  first.click("Restore visit 1")
  log_at_bench(open_tab("/"), "RWB", "2", at: "E1")
  first.click("Restore it")
  expect first.is_visible(has_all_four)
  expect first.texts(css("tbody .badge")) == ["Trial", "Trial", "Trial", "Trial", "Struck out"]
  expect her_record(first) == ["Available", "Finished", "3 of 4 (75%)"]
}

test "a trial that's restored shows in another tab, where a yes is then too late" {
  set_time_limit(120s)
  first = open_with(after_choices([0]), "/")
  strike_visit(first, 1)
  first.click("Restore visit 1")
  restore_visit(open_tab("/"), 1)
  first.click("Restore it")
  expect first.is_visible("The register has changed in another tab, so nothing was done.")
  expect first.texts(css("tbody .badge")) == ["Trial"]
}

test "a trial that was struck out by taking back a death stays so, in an older register too" {
  set_time_limit(120s)
  var lab = after_choices([])
  find_dead(edit lab, lab.mark_bee(mark("RGB"), "", days_ago(0)), days_ago(0))
  for code in ["R?B", "RWB"] { _ = lab.log_visit(seen(code, at: 0, chose: 0), days_ago(0)) }
  lab.strike(1)
  lab.take_back_death(1, days_ago(0))
  tab = open_with(if each(true, false) { without_strike_causes(lab) } else { lab }, "/")
  expect_refusal(
    tab,
    1,
    "This trial can't be restored. It also fit a bee whose death has been taken back, so it may have been hers.",
  )
  restore_visit(tab, 2)
  expect tab.texts(css("tbody .badge")) == ["Trial", "Struck out"]
}

test "in the made-up season, a search finds one bee's visits, or the unknown bees'" {
  set_time_limit(120s)
  tab = open_tab("/")
  log_at_bench(tab, "VVV", "0", at: "Feeder")
  tab.visit("/bees/7")
  tab.click("See her 30 visits in the log")
  hers = downloaded_rows(tab)
  expect hers.size == 30

  tab.visit("/visits")
  for words in ["Bee 7", "bee 7", "Bee 7 Hakea", "Hakea"] {
    search(tab, words)
    expect (words, downloaded_rows(tab).size) == (words, 30) and downloaded_rows(tab) == hers
  }

  search(tab, "unknown")
  expect downloaded_rows(tab) == ["VVV,,,,No match,,,,"]
  for words in ["Bee 2", "Bee 99"] {
    search(tab, words)
    expect tab.has_text(css("main"), "No results") and tab.is_disabled("Download these as CSV")
  }
}

fn visits_found(tab: BrowserTab, words: Str) -> List<Text> {
  search(tab, words)
  tab.texts(css("tbody td:first-child:not(:only-child)"))
}

test "any bee's number finds just the visits that have her as a candidate" {
  set_time_limit(120s)
  tab = open_with(twelve_bees(), "/visits")
  for number in 0..=13 {
    var hers = List<Text>()
    if number is 1 | 10 { hers.push("13") }
    if 1 <= number <= 12 { hers.push("{number}") }
    for words in spellings(number) { expect (words, visits_found(tab, words)) == (words, hers) }
  }
}

test "other words narrow a search for a bee, and Reset clears it all" {
  set_time_limit(120s)
  tab = open_with(twelve_bees(), "/visits")
  cases: List<(Text, List<Text>)> = [
    ("Bee 10 E2", ["10"]), ("e1 bee 10", ["13"]), ("Bee 1, Bee 10", ["13"]), ("Bee 1 Bee 2", []),
    ("Bee 1 unknown", []), ("An unknown bee", ["14"]), ("Bee 99999999999999999999", []),
    ("GBC bee", ["11"]),
  ]

  for (words, found) in cases { expect (words, visits_found(tab, words)) == (words, found) }
  tab.click("Reset")
  expect tab.count(css("tbody tr")) == 14

  tab.click("Columns")
  tab.click(css("label", text: "Bee"))
  tab.press("escape")
  expect visits_found(tab, "Bee 5") == ["5"]
}

test "a filter outlasts a search for a bee who has no such visit" {
  set_time_limit(120s)
  tab = open_with(twelve_bees(), "/visits")
  tab.click("Filter by Where")
  tab.click(css("label", showing: "E1"))
  tab.press("escape")
  expect ["Bee 2", "Bee 99", "Bee 10"].map(words => visits_found(tab, words)) == [[], [], ["13"]]
}

test "a search narrows the visits that her pane leads to" {
  set_time_limit(120s)
  tab = open_with(just_marked(["RWB", "RGB"]), "/")
  for code in ["RWB", "R?B", "RGB", "VVV"] { log_at_bench(tab, code, "0") }
  tab.visit("/bees/1")
  tab.click("See her 2 visits in the log")
  expect visits_found(tab, "") == ["2", "1"]
  expect visits_found(tab, "Bee 2") == ["2"]
  expect downloaded_rows(tab) == ["R?B,1 2,,,Sign of life,,,,"]
  expect visits_found(tab, "unknown").is_empty()
}

test "an address that names no bee lists everyone's visits" {
  tab = open_with(five_visits(), "/visits?bee={each(0, 4)}")
  expect visits_found(tab, "") == ["5", "4", "3", "2", "1"]
}

test "an unknown bee's visit comes last, whichever way the bees are sorted" {
  tab = open_with(five_visits(), "/visits")
  for first in ["Bee 1 Ada", "Bee 3 Cleo"] {
    tab.click(css("th button", showing: "Bee"))
    names = tab.texts(css("tbody td:nth-child(4)"))
    expect names.first() == first and names.last() == "An unknown bee"
  }
}
