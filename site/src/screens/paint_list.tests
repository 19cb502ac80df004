import test_tabs { BrowserTab, css }
import ../rules/register { Register }
import ../testing/labs { e1_to_e3, three_bees }
import ../testing/shorthand { days_ago, mark }
import ../testing/steps { log_at_bench, open_with }

with test_tabs

test "the supply of marks leaves out what's worn, and what's close to it" {
  var lab = Register()
  _ = lab.mark_bee(mark("GGG"), "", days_ago(1))
  _ = lab.mark_bee(mark("GPP"), "", days_ago(90))
  tab = open_with(lab, "/paints")

  // Nine paints give 729 marks. Green looks like no other, so 3 × 8 are one dot from GGG.
  expect tab.texts(css(".stats dt + dd")) == ["1", "728", "704"]
  expect tab.texts(css(".pot:nth-child(5) small")) == ["Looks like no other", "On 1 living bee"]
}

test "a new paint's look-alikes follow its color until they're set by hand" {
  tab = open_with(three_bees(), "/paints")
  tab.click("Add a paint")
  tab.type("Name", "Teal")
  tab.type("Color", "#109070")
  expect tab.is_checked(css("[aria-label=Green]"))
    and not tab.is_checked(css("[aria-label=Yellow]"))
  tab.click(css("[aria-label=Cyan]"))
  tab.click("Save")
  expect tab.is_visible("Give it one letter, from A to Z.")
  tab.type("Letter", "g")
  tab.click("Save")
  expect tab.is_visible("Green already has this letter.")
  tab.type("Letter", "t")
  tab.click("Save")
  expect tab.texts(css(".pot:last-child small"))[0] == "Looks like Green and Cyan"
  expect tab.texts(css(".pot:nth-child(5) small"))[0] == "Looks like Teal"
}

test "a paint that's out of stock can still be seen on a bee, but isn't offered for a new mark" {
  tab = open_with(three_bees(), "/paints")
  tab.click("Edit Red")
  tab.click("In stock for new marks")
  tab.click("Save")
  expect tab.texts(css(".pot:first-child div > *"))
    == ["Red", "Looks like Orange", "On 2 living bees", "Out of stock"]
  tab.visit("/")
  tab.click("Mark a newcomer")
  expect tab.count(css("input[aria-label='Abdomen: Red']")) == 1
  expect tab.count(css("input[aria-label='Abdomen: Blue']")) == 2
}

// Changes one field of a paint, and returns whatever the form says against that.
fn retype(tab: BrowserTab, paint: Str, field: Str, text: Str) -> List<Text> {
  tab.visit("/paints")
  tab.click("Edit {paint}")
  tab.type(field, text)
  tab.click("Save")
  problems = tab.texts(css("dialog [role=alert]"))
  if not problems.is_empty() { tab.click("Cancel") }
  problems
}

test "a paint keeps its name and letter once a mark or a visit uses it" {
  set_time_limit(120s)
  why = "A bee's mark or a logged visit uses this paint, so its name and letter can't change. Add a different paint as a new one."
  var lab = Register()
  _ = lab.mark_bee(mark("RWB"), "", days_ago(0))
  tab = open_with(lab, "/paints")
  expect retype(tab, "Red", "Name", "Teal") == [why] and retype(tab, "Red", "Letter", "T") == [why]
  expect retype(tab, "Red", "Color", "#aa0000").is_empty()
  tab.click("Edit Red")
  expect tab.value("Color") == "#aa0000" and tab.value("Letter") == "R"
  tab.click("In stock for new marks")
  tab.click("Save")
  expect tab.is_visible("Out of stock")

  expect retype(tab, "Cyan", "Name", "Aqua").is_empty()
  log_at_bench(tab, "C??", "0", at: "Feeder")
  expect retype(tab, "Aqua", "Name", "Cyan") == [why]
}

test "a new paint can't have another's name or color" {
  tab = open_with(e1_to_e3(), "/paints")
  tab.click("Add a paint")
  tab.type("Name", "green")
  tab.type("Letter", "T")
  tab.click("Save")
  expect tab.is_visible("There's already a paint called Green.")
  tab.type("Name", "Teal")
  tab.type("Color", "#ffffff")
  tab.click("Save")
  expect tab.is_visible("White already has this color.")
}
