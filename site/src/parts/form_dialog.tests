import test_tabs { BrowserTab, css, wait }
import ../testing/labs { three_bees }
import ../testing/steps { open_with }

with test_tabs

// Each form's address, the button that opens it, and one of its fields.
const forms: List<(Text, Text, Text)> = [
  ("/", "Mark a newcomer", "Name, if she has one"),
  ("/bees/1", "Edit name and notes", "Notes"),
  ("/bees/1", "Exclude", "Reason"),
  ("/experiments", "Set up an experiment", "Question"),
  ("/patterns", "Add a pattern", "Name"),
  ("/paints", "Edit Red", "Name"),
]

// A click outside the form is the same event as Escape, and a test can't make one.
test "each form asks before Escape or a reload discards what's typed, and only then" {
  set_time_limit(5m)
  tab = open_with(three_bees(), "/")
  for asked, (address, opener, field) in forms {
    tab.visit(address)
    tab.click(opener)
    tab.press("escape")
    expect tab.count(css("dialog")) == 0

    tab.click(opener)
    tab.type(field, "Half a thought")
    tab.press("escape")
    tab.click("Keep editing")
    expect tab.value(field) == "Half a thought"
    tab.press("escape")
    tab.click("Discard")
    expect tab.count(css("dialog")) == 0

    tab.click(opener)
    tab.type(field, "Half a thought")
    expect tab.browser_messages().size == asked
    tab.reload()
    expect tab.browser_messages().size == asked + 1
  }
}

test "each form opens in the middle of the window" {
  set_time_limit(120s)
  tab = open_with(three_bees(), "/")
  for (address, opener, _) in forms {
    tab.visit(address)
    tab.click(opener)
    wait(1s)
    box = tab.bounding_box(css("dialog"))
    expect (opener, (box.y + box.height / 2.0).round()) == (opener, 400.0)
  }
}
