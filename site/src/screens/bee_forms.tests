import test_tabs { css, open_tab }
import ../app { days_ago, open_with, three_bees }
import ../notebook { open_older }
import ../rules/bees { Exclusion }
import ../rules/marks { mark }
import ../rules/register { e1_to_e3, seen }

with test_tabs

test "her name and notes are saved, unless the form is canceled" {
  tab = open_with(three_bees(), "/bees/2")
  tab.click("Edit name and notes")
  tab.type("Name", "Wrong")
  tab.click("Cancel")
  tab.click("Edit name and notes")
  expect tab.value("Name") == "Bea"
  tab.type("Name", "Beatrix")
  tab.type("Notes", "Slow to land")
  tab.click("Save")
  tab.reload()
  expect tab.texts(css(".pane h2, .pane .notes")) == ["Bee 2 Beatrix", "Slow to land"]
}

test "editing an excluded bee leaves her excluded, and reinstating her leaves her notes" {
  var lab = three_bees()
  lab.exclude(1, Exclusion { at: days_ago(1), reason: "Torn wing" })
  tab = open_with(lab, "/bees/2")
  tab.click("Edit name and notes")
  tab.type("Notes", "Slow to land")
  tab.click("Save")
  expect tab.texts(css(".pane h2, .pane .alert, .pane .notes"))
    == ["Bee 2 Bea", "Excluded on Feb 28, 2027: Torn wing", "Slow to land"]
  tab.click("Reinstate")
  tab.click("Reinstate her")
  expect tab.texts(css(".pane h2, .pane .alert, .pane .notes")) == ["Bee 2 Bea", "Slow to land"]
}

test "an excluded bee keeps her records, and is dropped only from the study that she hadn't finished" {
  var lab = three_bees()
  _ = lab.enroll(0, 0, days_ago(1), 0)
  for _ in 0..2 { _ = lab.log_visit(seen("RWB", at: 0, chose: 0), days_ago(1)) }
  _ = lab.enroll(0, 1, days_ago(1), 0)
  _ = lab.log_visit(seen("RWB", at: 1, chose: 3), days_ago(1))
  _ = lab.log_visit(seen("PCY"), days_ago(1))
  tab = open_with(lab, "/bees/1")
  records = tab.texts(css(".seen li, .study small, .visits li, .facts"))
  expect tab.count(css(".visits li")) == 3

  tab.click("Exclude")
  expect tab.is_disabled("Exclude her")
  tab.type("Reason", "Torn wing")
  tab.click("Exclude her")
  expect tab.is_visible("Excluded on Mar 1, 2027: Torn wing")
  expect tab.texts(css(".study .badge")) == ["Finished", "Dropped"]
  expect tab.texts(css(".seen li, .study small, .visits li, .facts")) == records

  tab.click("Reinstate")
  tab.click("Reinstate her")
  expect tab.texts(css(".study .badge")) == ["Finished", "Training"]
}

test "a form that was open in a second tab doesn't replace her exclusion" {
  set_time_limit(120s)
  first = open_with(three_bees(), "/bees/2")
  second = open_tab("/bees/2")
  first.click("Exclude")
  second.click("Exclude")
  first.type("Reason", "Torn wing")
  second.type("Reason", "Side bias")
  first.click("Exclude her")
  second.click("Exclude her")
  expect first.texts(css(".pane > .alert")) == ["Excluded on Mar 1, 2027: Torn wing"]
  expect second.texts(css("dialog .alert"))
    == ["She's already excluded. To change why, reinstate her first."]
}

test "a new name in one tab and new notes in another are both kept" {
  set_time_limit(120s)
  first = open_with(three_bees(), "/bees/2")
  second = open_tab("/bees/2")
  first.click("Edit name and notes")
  second.click("Edit name and notes")
  first.type("Name", "Beatrix")
  second.type("Notes", "Slow to land")
  is_name_first = each(true, false)
  if is_name_first { first.click("Save") }
  second.click("Save")
  if not is_name_first { first.click("Save") }
  expect first.texts(css(".pane h2, .pane .notes")) == ["Bee 2 Beatrix", "Slow to land"]
}

test "notes that are being typed outlast a stray Escape" {
  tab = open_with(three_bees(), "/bees/2")
  tab.click("Edit name and notes")
  tab.type("Notes", "Slow to land")
  tab.press("escape")
  tab.click("Keep editing")
  tab.click("Save")
  expect tab.texts(css(".pane .notes")) == ["Slow to land"]
}

test "her pane keeps every past exclusion, oldest first" {
  var lab = e1_to_e3()
  _ = lab.mark_bee(mark("RWB"), "", days_ago(2))
  lab.exclude(0, Exclusion { at: days_ago(1), reason: "Side bias" })
  tab = open_with(lab, "/bees/1")
  tab.click("Reinstate")
  tab.click("Reinstate her")
  tab.click("Exclude")
  tab.type("Reason", "Torn wing")
  tab.click("Exclude her")
  expect tab.count(css(".past-exclusions li")) == 1
  tab.click("Reinstate")
  tab.click("Reinstate her")
  tab.reload()
  expect tab.texts(css(".past-exclusions li")) == [
    "Side bias Excluded on Feb 28, 2027, and reinstated on Mar 1, 2027",
    "Torn wing Excluded on Mar 1, 2027, and reinstated on Mar 1, 2027",
  ]
  expect tab.texts(css(".pane header .badge")) == ["Available"]
  expect tab.count(css(".openings button")) == 3
}

test "reinstating her from two tabs records her exclusion once" {
  set_time_limit(120s)
  var lab = three_bees()
  lab.exclude(1, Exclusion { at: days_ago(1), reason: "Torn wing" })
  first = open_with(lab, "/bees/2")
  second = open_tab("/bees/2")
  first.click("Reinstate")
  second.click("Reinstate")
  first.click("Reinstate her")
  second.click("Reinstate her")
  expect first.count(css(".past-exclusions li")) == 1
}

test "an exclusion from an older register is kept when she's reinstated" {
  tab = open_older("/bees/7")
  tab.click("Reinstate")
  tab.click("Reinstate her")
  expect tab.texts(css(".past-exclusions li"))
    == ["Side bias Excluded on Feb 25, 2027, and reinstated on Mar 1, 2027"]
}
