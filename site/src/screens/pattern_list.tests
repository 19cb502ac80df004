import test_tabs { css }
import ../rules/register { Register }
import ../testing/labs { e1_to_e3, three_bees }
import ../testing/shorthand { days_ago, mark, seen }
import ../testing/steps { open_with }

with test_tabs

test "a pattern is drawn as it's designed, and saved" {
  tab = open_with(Register(), "/patterns")
  expect tab.is_visible("There are no patterns yet. An experiment needs two.")
  tab.click("Add a pattern")
  expect tab.is_disabled("Save")
  tab.type("Name", "Seven")
  tab.type("Figure", "Dots")
  tab.type("Repeats", "7")
  expect tab.count(css("dialog .pattern circle")) == 7
  tab.click("Save")
  expect tab.texts(css(".tile h2")) == ["Seven"] and tab.count(css(".tile .pattern circle")) == 7
}

test "a figure that's already there is refused, and the form keeps what was typed" {
  tab = open_with(three_bees(), "/patterns")
  tab.click("Add a pattern")
  tab.type("Name", "Target")
  tab.type("Figure", "Rings")
  tab.click("Save")
  expect tab.has_text(css("dialog .alert"), "This is the same figure as Rings.")
  tab.type("Repeats", "2")
  tab.click("Save")
  expect tab.texts(css(".tile h2")).last() == "Target"
}

test "a pattern that's in use counts the living bees who may have seen it, and can only be renamed" {
  var lab = three_bees()
  _ = lab.mark_bee(mark("GGG"), "", days_ago(90))
  _ = lab.log_visit(seen("GGG", at: 1), days_ago(90))
  for code in ["R", "RWB"] { _ = lab.log_visit(seen(code, at: 1), days_ago(1)) }
  _ = lab.log_visit(seen("PCY", at: 0), days_ago(1))
  tab = open_with(lab, "/patterns")
  expect tab.texts(css(".tile:nth-child(4) small"))
    == ["Shown in Study 1 and Study 2", "2 living bees may have seen it"]
  tab.click("Edit Dots")
  expect tab.is_disabled("Figure") and tab.is_disabled("Repeats")
  tab.type("Name", "Four dots")
  tab.click("Save")
  expect tab.texts(css(".tile h2"))[3] == "Four dots"
}

test "each grating is drawn at its own angle" {
  tab = test_tabs.open_tab("/patterns")
  angles = ["vertical", "rising", "horizontal", "falling"].map(
    shape => tab.attribute(css("[data-shape={shape}] g"), "transform") else ""
  )
  expect angles == ["rotate(0)", "rotate(45)", "rotate(90)", "rotate(135)"]
}

test "a new pattern can't have another's name" {
  tab = open_with(e1_to_e3(), "/patterns")
  tab.click("Add a pattern")
  tab.type("Name", "rings")
  tab.click("Save")
  expect tab.is_visible("The name Rings is taken.")
}
