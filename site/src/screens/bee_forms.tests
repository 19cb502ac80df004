import test_tabs { BrowserTab, css, open_tab }
import ../rules/bees { Exclusion }
import ../testing/labs { e1_to_e3, just_marked, three_bees }
import ../testing/saves { older_register }
import ../testing/shorthand { days_ago, find_dead, mark, seen }
import ../testing/steps {
  assess, days_later, downloaded_rows, log_at_bench, open_with, set_wait, stored_text,
}

with test_tabs

test "her name and notes are saved, unless the form is canceled" {
  tab = open_with(three_bees(), "/bees/2")
  tab.click("Edit name and notes")
  tab.type("Name", "Wrong")
  tab.click("Cancel")
  tab.click("Edit name and notes")
  expect tab.value("Name") == "Bea"
  tab.type("Name", "Beatrix")
  tab.type("Notes", "Slow to land")
  tab.click("Save")
  tab.reload()
  expect tab.texts(css(".pane h2, .pane .notes")) == ["Bee 2 Beatrix", "Slow to land"]
}

test "editing an excluded bee leaves her excluded, and reinstating her leaves her notes" {
  var lab = three_bees()
  lab.exclude(1, Exclusion { at: days_ago(1), reason: "Torn wing" })
  tab = open_with(lab, "/bees/2")
  tab.click("Edit name and notes")
  tab.type("Notes", "Slow to land")
  tab.click("Save")
  expect tab.texts(css(".pane h2, .pane .alert, .pane .notes"))
    == ["Bee 2 Bea", "Excluded on Feb 28, 2027: Torn wing", "Slow to land"]
  tab.click("Reinstate")
  tab.click("Reinstate her")
  expect tab.texts(css(".pane h2, .pane .alert, .pane .notes")) == ["Bee 2 Bea", "Slow to land"]
}

test "an excluded bee keeps her records, and is dropped only from the study that she hadn't finished" {
  var lab = three_bees()
  _ = lab.enroll(0, 0, days_ago(1), 0)
  for _ in 0..2 { _ = lab.log_visit(seen("RWB", at: 0, chose: 0), days_ago(1)) }
  _ = lab.enroll(0, 1, days_ago(1), 0)
  _ = lab.log_visit(seen("RWB", at: 1, chose: 3), days_ago(1))
  _ = lab.log_visit(seen("PCY"), days_ago(1))
  tab = open_with(lab, "/bees/1")
  records = tab.texts(css(".seen li, .study small, .visits li, .facts"))
  expect tab.count(css(".visits li")) == 3

  tab.click("Exclude")
  expect tab.is_disabled("Exclude her")
  tab.type("Reason", "Torn wing")
  tab.click("Exclude her")
  expect tab.is_visible("Excluded on Mar 1, 2027: Torn wing")
  expect tab.texts(css(".study .badge")) == ["Finished", "Dropped"]
  expect tab.texts(css(".seen li, .study small, .visits li, .facts")) == records

  tab.click("Reinstate")
  tab.click("Reinstate her")
  expect tab.texts(css(".study .badge")) == ["Finished", "Training"]
}

test "a form that was open in a second tab doesn't replace her exclusion" {
  set_time_limit(120s)
  first = open_with(three_bees(), "/bees/2")
  second = open_tab("/bees/2")
  first.click("Exclude")
  second.click("Exclude")
  first.type("Reason", "Torn wing")
  second.type("Reason", "Side bias")
  first.click("Exclude her")
  second.click("Exclude her")
  expect first.texts(css(".pane > .alert")) == ["Excluded on Mar 1, 2027: Torn wing"]
  expect second.texts(css("dialog .alert"))
    == ["She's already excluded. To change why, reinstate her first."]
}

test "a new name in one tab and new notes in another are both kept" {
  set_time_limit(120s)
  first = open_with(three_bees(), "/bees/2")
  second = open_tab("/bees/2")
  first.click("Edit name and notes")
  second.click("Edit name and notes")
  first.type("Name", "Beatrix")
  second.type("Notes", "Slow to land")
  is_name_first = each(true, false)
  if is_name_first { first.click("Save") }
  second.click("Save")
  if not is_name_first { first.click("Save") }
  expect first.texts(css(".pane h2, .pane .notes")) == ["Bee 2 Beatrix", "Slow to land"]
}

test "notes that are being typed outlast a stray Escape" {
  tab = open_with(three_bees(), "/bees/2")
  tab.click("Edit name and notes")
  tab.type("Notes", "Slow to land")
  tab.press("escape")
  tab.click("Keep editing")
  tab.click("Save")
  expect tab.texts(css(".pane .notes")) == ["Slow to land"]
}

test "her pane keeps every past exclusion, oldest first" {
  var lab = e1_to_e3()
  _ = lab.mark_bee(mark("RWB"), "", days_ago(2))
  lab.exclude(0, Exclusion { at: days_ago(1), reason: "Side bias" })
  tab = open_with(lab, "/bees/1")
  tab.click("Reinstate")
  tab.click("Reinstate her")
  tab.click("Exclude")
  tab.type("Reason", "Torn wing")
  tab.click("Exclude her")
  expect tab.count(css(".past-exclusions li")) == 1
  tab.click("Reinstate")
  tab.click("Reinstate her")
  tab.reload()
  expect tab.texts(css(".past-exclusions li")) == [
    "Side bias Excluded on Feb 28, 2027, and reinstated on Mar 1, 2027",
    "Torn wing Excluded on Mar 1, 2027, and reinstated on Mar 1, 2027",
  ]
  expect tab.texts(css(".pane header .badge")) == ["Available"]
  expect tab.count(css(".openings button")) == 3
}

test "reinstating her from two tabs records her exclusion once" {
  set_time_limit(120s)
  var lab = three_bees()
  lab.exclude(1, Exclusion { at: days_ago(1), reason: "Torn wing" })
  first = open_with(lab, "/bees/2")
  second = open_tab("/bees/2")
  first.click("Reinstate")
  second.click("Reinstate")
  first.click("Reinstate her")
  second.click("Reinstate her")
  expect first.count(css(".past-exclusions li")) == 1
}

test "an exclusion from an older register is kept when she's reinstated" {
  tab = open_with(older_register(), "/bees/7")
  tab.click("Reinstate")
  tab.click("Reinstate her")
  expect tab.texts(css(".past-exclusions li"))
    == ["Side bias Excluded on Feb 25, 2027, and reinstated on Mar 1, 2027"]
}

// Fills in the form on her pane, and leaves the rest of it as it starts.
fn start_death(tab: BrowserTab, bee: Int, code: Str) {
  tab.visit("/bees/{bee}")
  tab.click("Record her death")
  tab.type("Code on the body", code)
}

fn record_death(tab: BrowserTab, bee: Int, code: Str) {
  start_death(tab, bee, code)
  tab.click("Record it")
}

fn say_she_is_alive(tab: BrowserTab, bee: Int) {
  tab.visit("/bees/{bee}")
  tab.click("She's alive")
  tab.click("Take it back")
}

// Her standing, and then her stage in each study.
fn badges(tab: BrowserTab, bee: Int) -> List<Text> {
  tab.visit("/bees/{bee}")
  tab.texts(css(".pane header .badge, .study .badge"))
}

test "a bee who's found dead no longer costs a living one her trials" {
  set_time_limit(120s)
  var lab = just_marked(["RWB", "RGB"])
  _ = lab.enroll(1, 0, days_ago(0), 0)
  tab = open_with(lab, "/")
  log_at_bench(tab, "R?B", "1", at: "E1")
  start_death(tab, 1, "")
  expect tab.is_disabled("Record it")
  for code in ["R?B", "RGB", "RW", "RWBB", "RXB"] {
    tab.type("Code on the body", code)
    tab.click("Record it")
    expect tab.texts(css("dialog .alert"))
      == ["That isn't her whole mark. All three dots on the body have to match hers."]
  }

  tab.type("Code on the body", "rwb")
  tab.type("Note, if any", " Under the feeder ")
  tab.click("Record it")
  log_at_bench(tab, "R?B", "1", at: "E1")
  expect tab.texts(css(".visits li")) == [
    "R?B Bee 2 Chose Rings at E1 · now Undo Trial",
    "R?B Bee 1 or Bee 2 Chose Rings at E1 · now Possible exposure",
  ]

  tab.reload()
  expect badges(tab, 1) == ["Dead"] and not tab.is_visible("Record her death")
  expect tab.texts(css(".pane > .alert")) == ["Found dead on Mar 1, 2027: Under the feeder"]
  expect tab.texts(css(".openings small")) == List.filled(3, "She's recorded as dead.")
  expect tab.texts(css(".seen li")) == ["Rings possibly, on 1 visit", "Spokes possibly, on 1 visit"]
  expect tab.is_visible("2 marked, of whom 1 may be alive")
  tab.visit("/paints")
  expect tab.texts(css(".stats dt + dd"))[..2] == ["1", "727"]
  expect tab.texts(css(".pot:first-child small"))[1] == "On 1 living bee"
  tab.visit("/patterns")
  expect tab.texts(css(".tile:first-child small"))[1] == "1 living bee may have seen it"
}

test "a bee who's collected is dropped from the study that she's in, unless its tick is cleared" {
  set_time_limit(120s)
  var lab = just_marked(["RWB", "RGB"])
  for bee in 0..2 { _ = lab.enroll(bee, 0, days_ago(0), 0) }
  for code in ["RWB", "RGB", "RGB", "RGB", "RGB"] {
    _ = lab.log_visit(seen(code, at: 0, chose: 0), days_ago(0))
  }

  tab = open_with(lab, "/")
  is_ticked = each(true, false)
  for at, code in ["RWB", "RGB"] {
    start_death(tab, at + 1, code)
    tab.click("Collected")
    if at == 0 and not is_ticked { tab.click("E1 (Training)") }
    tab.click("Record it")
  }

  expect badges(tab, 1) == ["Dead", if is_ticked { "Dropped" } else { "Stopped early" }]
  expect badges(tab, 2) == ["Dead", "Finished"]
  expect tab.texts(css(".pane > .alert")) == ["Collected on Mar 1, 2027"]
  tab.visit("/visits")
  expect downloaded_rows(tab)[..2] == [
    "RWB,1,E1,Rings,Trial,Group A,1,{if is_ticked { 1 } else { 0 }},0",
    "RGB,2,E1,Rings,Trial,Group B,0,0,0",
  ]

  tab.visit("/experiments/1")
  expect tab.texts(css(".group header small")) == [
    if is_ticked {
      "0 bees, rewarded at Rings · no trials yet"
    } else {
      "1 bee, rewarded at Rings · 1 of 1 (100%)"
    },
    "1 bee, rewarded at Spokes · 0 of 4 (0%)",
  ]

  _ = assess(tab, "Pink", "Pink", "Pink")
  tab.click("Issue this mark")
  tab.visit("/experiments/1")
  expect tab.texts(css(".next")) == [
    if is_ticked {
      "The next bee goes in Group A, which is the smallest."
    } else {
      "The next bee is drawn by lot for Group A or Group B."
    },
  ]
}

test "a dead bee's mark is held for her wait, and a longer wait doesn't bring her back" {
  set_time_limit(120s)
  var tab = days_later(open_with(just_marked(["RWB"]), "/"), 10, "/")
  record_death(tab, 1, "RWB")
  expect tab.texts(css(".facts div"))[2] == "Mark held until Apr 30, 2027"
  expect assess(tab, "Red", "White", "Green")
    == ["No other mark is being worn, so this one can't be confused."]

  tab = days_later(tab, 49, "/")
  expect assess(tab, "Red", "White", "Blue") == [
    "Bee 1 has this mark and is recorded as dead, but that could be a mistake. It's held until Apr 30, 2027.",
  ]
  expect tab.is_disabled("Issue this mark")

  tab = days_later(tab, 2, "/")
  _ = assess(tab, "Red", "White", "Blue")
  tab.click("Issue this mark")
  expect tab.address() == "/bees/2"
  set_wait(tab, 90)
  expect tab.is_visible("The waiting period is now 90 days.")
  tab.reload()
  expect badges(tab, 1) == ["Dead"]
  expect tab.texts(css(".pane button")) == ["Edit name and notes", "Exclude"]
  tab.visit("/")
  tab.type("Code", "RWB")
  expect tab.is_visible("It's Bee 2") and not tab.has_text(css("main"), "dead")
}

test "a bee who's presumed gone can be recorded as dead, until her mark is reissued" {
  var lab = e1_to_e3()
  for (code, days) in [("RWB", 70), ("GGG", 70), ("GGG", 1)] {
    _ = lab.mark_bee(mark(code), "", days_ago(days))
  }

  tab = open_with(lab, "/bees/2")
  expect not tab.is_visible("Record her death")
  record_death(tab, 1, "RWB")
  expect badges(tab, 1) == ["Dead"]
  expect tab.texts(css(".facts div"))[2] == "Mark free since Feb 19, 2027"
}

test "a form that was open in a second tab doesn't replace her death" {
  set_time_limit(120s)
  first = open_with(just_marked(["RWB"]), "/")
  second = open_tab("/")
  start_death(second, 1, "RWB")
  second.click("Collected")
  record_death(first, 1, "RWB")
  second.click("Record it")
  expect second.texts(css("dialog .alert")) == ["She's already recorded as dead."]
  expect first.texts(css(".pane > .alert")) == ["Found dead on Mar 1, 2027"]
}

// RWB is marked and recorded as dead. Ten days later, her mark is logged at E1.
fn seen_after_her_death() -> BrowserTab {
  first = open_with(just_marked(["RWB"]), "/")
  record_death(first, 1, "RWB")
  tab = days_later(first, 10, "/")
  log_at_bench(tab, "RWB", "1", at: "E1")
  tab
}

test "a dead bee's mark that's seen again fits nobody, is held, and is warned of" {
  set_time_limit(120s)
  var tab = seen_after_her_death()
  expect tab.texts(css(".visits li"))
    == ["RWB An unknown bee Chose Rings at E1 · now Undo No match"]
  tab.type("Code", "RWB")
  expect tab.is_visible("Bee 1 has this mark, and is recorded as dead.")
  tab.click("Bee 1")
  expect tab.texts(css(".pane > .alert")) == [
    "Found dead on Mar 1, 2027",
    "Her mark has been seen since her death, most recently on Mar 11, 2027.",
  ]
  expect tab.is_visible("None. She's naive to every pattern.")

  tab = days_later(tab, 55, "/bees/1")
  expect tab.texts(css(".facts div"))[2] == "Mark held until May 10, 2027"
  expect assess(tab, "Red", "White", "Blue")
    == ["An unknown bee was seen with this mark on Mar 11, 2027. It's held until May 10, 2027."]
  expect tab.is_disabled("Issue this mark")

  tab.click("Cancel")
  say_she_is_alive(tab, 1)
  expect tab.count(css(".pane > .alert")) == 0
  expect tab.texts(css(".openings li > div"))
    == ["E2 She can join.", "E1 She may have seen Rings.", "E3 She may have seen Rings."]
}

test "undoing that visit takes away the warning and the hold" {
  set_time_limit(120s)
  var tab = seen_after_her_death()
  tab.click("Undo")
  tab = days_later(tab, 55, "/bees/1")
  expect tab.texts(css(".pane > .alert")) == ["Found dead on Mar 1, 2027"]
  _ = assess(tab, "Red", "White", "Blue")
  tab.click("Issue this mark")
  expect tab.address() == "/bees/2"
}

test "taking back her death strikes out the trials that fit her, and exposes her to them" {
  set_time_limit(120s)
  var lab = just_marked(["RWB", "RGB"])
  _ = lab.enroll(0, 2, days_ago(0), 0)
  _ = lab.enroll(1, 0, days_ago(0), 0)
  var tab = open_with(lab, "/")
  start_death(tab, 1, "RWB")
  tab.type("Note, if any", "By the hive")
  tab.click("Record it")
  for code in ["R?B", "RGB", "R?B", "RGB"] { log_at_bench(tab, code, "1", at: "E1") }
  expect badges(tab, 2) == ["Available", "Finished"] and badges(tab, 1) == ["Dead", "Dropped"]

  tab = days_later(tab, 2, "/bees/1")
  saved = stored_text(tab)
  tab.click("She's alive")
  expect tab.has_text(css("dialog"), "so 2 trials will be struck out")
  tab.click("Cancel")
  expect stored_text(tab) == saved

  say_she_is_alive(tab, 1)
  expect badges(tab, 1) == ["In training", "Training"]
  expect tab.texts(css(".stray"))
    == ["She may have seen Rings at another experiment since she joined."]
  expect tab.texts(css(".seen li"))
    == ["Rings possibly, on 2 visits", "Spokes possibly, on 2 visits"]
  expect tab.texts(css(".past-deaths li"))
    == ["Found dead on Mar 1, 2027: By the hive Taken back on Mar 3, 2027"]
  expect badges(tab, 2) == ["In training", "Training"]
  expect tab.texts(css(".study small")) == ["Group A, rewarded at Rings · 2 of 2 (100%)"]
  tab.visit("/patterns")
  expect tab.texts(css(".tile:first-child small"))[1] == "2 living bees may have seen it"

  log_at_bench(tab, "RWB", "1", at: "E3")
  tab.visit("/visits")
  expect downloaded_rows(tab) == [
    "R?B,2,E1,Rings,Struck out,,,,",
    "RGB,2,E1,Rings,Trial,Group A,1,0,0",
    "R?B,2,E1,Rings,Struck out,,,,",
    "RGB,2,E1,Rings,Trial,Group A,1,0,0",
    "RWB,1,E3,Rising,Trial,Group A,1,0,1",
  ]
}

test "her wait starts again when her death is taken back, and Undo leaves that" {
  set_time_limit(120s)
  var tab = open_with(just_marked(["RWB"]), "/")
  record_death(tab, 1, "RWB")
  tab = days_later(tab, 50, "/")
  say_she_is_alive(tab, 1)
  log_at_bench(tab, "RWB", "0", at: "Feeder")
  tab.click("Undo")

  tab = days_later(tab, 59, "/")
  expect badges(tab, 1) == ["Available"]
  expect assess(tab, "Red", "White", "Blue")
    == ["Bee 1 has this mark and may still be alive. It's held until Jun 19, 2027."]
  expect tab.is_disabled("Issue this mark")

  tab = days_later(tab, 2, "/")
  expect badges(tab, 1) == ["Presumed gone"]
  _ = assess(tab, "Red", "White", "Blue")
  tab.click("Issue this mark")
  expect tab.address() == "/bees/2"
}

test "her exclusion and her death come and go apart, and her pane keeps both" {
  set_time_limit(120s)
  var lab = just_marked(["RWB"])
  _ = lab.enroll(0, 0, days_ago(0), 0)
  lab.exclude(0, Exclusion { at: days_ago(0), reason: "Side bias", dropped_from: [0] })
  tab = open_with(lab, "/")
  record_death(tab, 1, "RWB")
  expect badges(tab, 1) == ["Dead", "Dropped"]
  say_she_is_alive(tab, 1)
  expect badges(tab, 1) == ["Excluded", "Dropped"]

  start_death(tab, 1, "RWB")
  tab.click("Collected")
  tab.click("Record it")
  tab.click("Reinstate")
  tab.click("Reinstate her")
  expect badges(tab, 1) == ["Dead", "Stopped early"]
  expect tab.count(css(".past-exclusions li")) == 1 and tab.count(css(".past-deaths li")) == 1

  tab.click("Exclude")
  tab.type("Reason", "Torn wing")
  tab.click("Exclude her")
  say_she_is_alive(tab, 1)
  expect badges(tab, 1) == ["Excluded", "Stopped early"]
  expect tab.texts(css(".past-deaths li")) == [
    "Found dead on Mar 1, 2027 Taken back on Mar 1, 2027",
    "Collected on Mar 1, 2027 Taken back on Mar 1, 2027",
  ]
}

// RWB was marked 70 days ago, and is recorded as dead. RGB is training in E1.
fn dead_beside_a_trainee() -> BrowserTab {
  var lab = e1_to_e3()
  find_dead(edit lab, lab.mark_bee(mark("RWB"), "", days_ago(70)), days_ago(69))
  _ = lab.enroll(lab.mark_bee(mark("RGB"), "", days_ago(1)), 0, days_ago(1), 0)
  open_with(lab, "/bees/1")
}

type Meanwhile = trial | reissue | another_death

test "a yes does nothing if another tab has since changed what it would take back" {
  set_time_limit(120s)
  first = dead_beside_a_trainee()
  first.click("She's alive")
  expect first.has_text(css("dialog"), "so 0 trials will be struck out")
  second = open_tab("/")
  match each(Meanwhile.trial, :reissue, :another_death) {
    :trial => log_at_bench(second, "R?B", "1", at: "E1")
    :reissue => {
      _ = assess(second, "Red", "White", "Blue")
      second.click("Issue this mark")
    }
    :another_death => {
      say_she_is_alive(second, 1)
      record_death(second, 1, "RWB")
    }
  }

  saved = stored_text(second)
  first.click("Take it back")
  expect stored_text(second) == saved
  expect first.has_text(css("body"), "another") and badges(first, 1) == ["Dead"]
}

test "a visit can still be undone after another tab takes back her death, and her wait stands" {
  set_time_limit(120s)
  pane = dead_beside_a_trainee()
  bench = open_tab("/")
  log_at_bench(bench, "RWB", "1", at: "E1")
  say_she_is_alive(pane, 1)
  expect pane.count(css(".seen li")) == 2
  bench.click("Undo")
  expect pane.count(css(".seen li")) == 0 and badges(pane, 1) == ["Available"]
}

test "the question about reinstating her allows for a death since she was excluded" {
  set_time_limit(120s)
  tab = open_with(just_marked(["RWB"]), "/bees/1")
  tab.click("Exclude")
  tab.type("Reason", "Torn wing")
  tab.click("Exclude her")
  tab.click("Bench")
  tab.type("Code", "RWB")
  expect tab.is_visible("Excluded: Torn wing")
  tab.click("Open her pane")
  expect tab.texts(css(".openings small")) == List.filled(3, "She's excluded.")
  tab.click("Reinstate")
  expect tab.is_visible("She'll count in all her groups again, which may leave them uneven.")
  tab.click("Cancel")

  start_death(tab, 1, "RWB")
  tab.press("escape")
  expect tab.is_visible("Discard what you've entered?")
  tab.click("Keep editing")
  tab.click("Record it")
  expect badges(tab, 1) == ["Dead"]
  tab.click("Reinstate")
  expect tab.is_visible(
    "She'll count again in any group that her death doesn't drop her from, which may leave them uneven."
  )
}
