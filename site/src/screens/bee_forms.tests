import test_tabs { css }
import ../app { days_ago, open_with, three_bees }
import ../rules/bees { Exclusion }
import ../rules/register { seen }

with test_tabs

test "her name and notes are saved, unless the form is canceled" {
  tab = open_with(three_bees(), "/bees/2")
  tab.click("Edit name and notes")
  tab.type("Name", "Wrong")
  tab.click("Cancel")
  tab.click("Edit name and notes")
  expect tab.value("Name") == "Bea"
  tab.type("Name", "Beatrix")
  tab.type("Notes", "Slow to land")
  tab.click("Save")
  tab.reload()
  expect tab.texts(css(".pane h2, .pane .notes")) == ["Bee 2 Beatrix", "Slow to land"]
}

test "editing an excluded bee leaves her excluded, and reinstating her leaves her notes" {
  var lab = three_bees()
  lab.exclude(1, Exclusion { at: days_ago(1), reason: "Torn wing" })
  tab = open_with(lab, "/bees/2")
  tab.click("Edit name and notes")
  tab.type("Notes", "Slow to land")
  tab.click("Save")
  expect tab.texts(css(".pane h2, .pane .alert, .pane .notes"))
    == ["Bee 2 Bea", "Excluded on Feb 28, 2027: Torn wing", "Slow to land"]
  tab.click("Reinstate")
  tab.click("Reinstate her")
  expect tab.texts(css(".pane h2, .pane .alert, .pane .notes")) == ["Bee 2 Bea", "Slow to land"]
}

test "an excluded bee keeps her records, and is dropped only from the study that she hadn't finished" {
  var lab = three_bees()
  _ = lab.enroll(0, 0, days_ago(1), 0)
  for _ in 0..2 { _ = lab.log_visit(seen("RWB", at: 0, chose: 0), days_ago(1)) }
  _ = lab.enroll(0, 1, days_ago(1), 0)
  _ = lab.log_visit(seen("RWB", at: 1, chose: 3), days_ago(1))
  _ = lab.log_visit(seen("PCY"), days_ago(1))
  tab = open_with(lab, "/bees/1")
  records = tab.texts(css(".seen li, .study small, .visits li, .facts"))
  expect tab.count(css(".visits li")) == 3

  tab.click("Exclude")
  expect tab.is_disabled("Exclude her")
  tab.type("Reason", "Torn wing")
  tab.click("Exclude her")
  expect tab.is_visible("Excluded on Mar 1, 2027: Torn wing")
  expect tab.texts(css(".study .badge")) == ["Finished", "Dropped"]
  expect tab.texts(css(".seen li, .study small, .visits li, .facts")) == records

  tab.click("Reinstate")
  tab.click("Reinstate her")
  expect tab.texts(css(".study .badge")) == ["Finished", "Training"]
}
