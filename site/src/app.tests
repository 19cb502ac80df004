import json
import test_tabs { BrowserTab, css, open_blank_tab, open_tab }
import ./notebook { Notebook }
import ./rules/register { Register }
import ./testing/labs { e1_to_e3, three_bees, two_trial_studies }
import ./testing/shorthand { days_ago, mark, seen }
import ./testing/steps { log_at_bench, open_with, paint, store, stored_text }

with test_tabs

// An address for each screen of the sample.
const screens = [
  "/", "/bees", "/bees/3", "/experiments", "/experiments/4", "/visits", "/patterns", "/paints",
  "/settings",
]

test "a first visit has the sample, until the lab starts its own register" {
  tab = open_tab("/")
  expect tab.is_visible("14 bees could fit")
  tab.click("Start your own register")
  tab.click("Cancel")
  expect tab.is_visible("14 bees could fit")
  tab.click("Start your own register")
  tab.click("Erase and start")
  tab.reload()
  expect tab.is_visible("No bee has been marked yet")
    and not tab.is_visible("Start your own register")
}

test "a saved register that can't be read is offered as a file" {
  tab = open_tab("/")
  store(tab, "damaged")
  tab.reload()
  tab.click("Download what's saved")
  expect tab.downloads()[0].text() == "damaged"
}

test "no screen offers the sample in place of a saved register that can't be read" {
  tab = open_with("damaged", "/nowhere")
  for address in screens {
    tab.visit(address)
    expect tab.texts(css("main button"))
      == ["Download what's saved", "Open a backup", "Erase the register"]
  }

  expect stored_text(tab) == "damaged"
}

test "when the browser is full, the page says so, and a backup has the unsaved visit" {
  tab = open_with(three_bees(), "/")
  tab.set_storage_full(true)
  tab.type("Code", "RWB")
  tab.click("Seen at the feeder")
  tab.click("Download it now")
  expect json.decode<Notebook>(tab.downloads()[0].text()).lab.visits.size == 1
}

test "the browser asks before leaving, just while there are changes that it couldn't save" {
  tab = open_with(three_bees(), "/")
  is_full = each(true, false)
  tab.set_storage_full(is_full)
  tab.click("Mark a newcomer")
  tab.click("Issue this mark")
  tab.click("Bench")
  tab.reload()
  expect tab.browser_messages().size == if is_full { 1 } else { 0 }
}

test "a bee is presumed gone when her wait ends, even on a page that's left open" {
  var lab = two_trial_studies()
  _ = lab.mark_bee(mark("RWB"), "", days_ago(60) + 5m)
  tab = open_with(lab, "/bees")
  expect tab.is_visible("Available")
  test_tabs.wait(7m)
  expect tab.is_visible("Presumed gone")
}

fn clock_warnings(tab: BrowserTab) -> List<Text> {
  tab.texts(css("main [role=alert]")).filter(text => text.contains("clock"))
}

fn clock_warning(latest: Str) -> Text {
  "This device's clock says that it's Mar 1, 2027, but the latest mark or visit is dated {latest}. Check the clock. Marks that are issued while it's behind will be freed early."
}

test "every screen warns of a clock that's behind the latest visit, and refuses nothing" {
  set_time_limit(120s)
  var lab = three_bees()
  _ = lab.log_visit(seen("RWB"), days_ago(-3))
  tab = open_with(lab, "/")
  for address in screens.list() + ["/experiments/1", "/nowhere"] {
    tab.visit(address)
    expect (address, clock_warnings(tab)) == (address, [clock_warning("Mar 4, 2027")])
  }

  log_at_bench(tab, "PCY", "0", at: "Feeder")
  expect tab.count(css(".visits li")) == 2 and clock_warnings(tab).size == 1
  tab.click("Mark a newcomer")
  tab.click("Issue this mark")
  expect tab.address() == "/bees/4"
}

test "there's a warning just when some mark or visit is over a day ahead, in any order" {
  set_time_limit(120s)
  tab = open_tab("/nowhere")
  for hours in [[23, -72, 0], [25, 0, 0], [0, 72, 25], [-72, 23, 48]] {
    for is_a_mark in [[true, true, true], [false, false, false], [false, true, false]] {
      var lab = Register()
      for id, code in ["RRR", "GGG", "BBB"] {
        at = Clock.now() + 1h * hours[id]
        if is_a_mark[id] {
          _ = lab.mark_bee(mark(code), "", at)
        } else {
          _ = lab.log_visit(seen(code), at)
        }
      }

      store(tab, lab)
      latest = hours.max() else panic("there are three")
      expect clock_warnings(tab)
        == if latest > 24 { [clock_warning("Mar {1 + latest / 24}, 2027")] } else { [] }
    }
  }
}

test "the warning ends once the clock is within a day, even on a page that's left open" {
  var lab = three_bees()
  _ = lab.log_visit(seen("RWB"), days_ago(-1) + 5m)
  tab = open_with(lab, "/bees")
  expect clock_warnings(tab) == [clock_warning("Mar 2, 2027")]
  test_tabs.wait(7m)
  expect clock_warnings(tab).is_empty()
}

test "every screen fits a phone" {
  set_time_limit(120s)
  tab = open_tab("/")
  tab.resize(360, 740)
  for address in screens {
    tab.visit(address)
    expect not tab.overflows_horizontally(css("html"))
  }
}

test "the keyboard can reach everything that has a tooltip" {
  set_time_limit(120s)
  focusable = "button, a[href], input, [tabindex='0']"
  tab = open_tab("/")
  expect tab.count(css("[data-tip]")) > 0
  for address in screens {
    tab.visit(address)
    expect (address, tab.count(css("[data-tip]:not({focusable}):not(:has({focusable}))")))
      == (address, 0)
  }
}

test "a pane that's opened from the foot of the list starts in view" {
  tab = open_tab("/bees")
  tab.resize(each(390, 1360), 500)
  tab.click("Bee 1 Acacia")
  expect 0.0 <= tab.bounding_box(css(".pane h2")).y < 400.0
}

test "random clicks and typing never break a screen" {
  set_time_limit(5m)
  tab = open_with(three_bees(), each("/", "/bees/1", "/experiments/1", "/paints"))
  tab.run_random_steps(60)
}

test "an address with no experiment, or with no screen, says so" {
  tab = open_with(e1_to_e3(), "/experiments/4")
  expect tab.is_visible("The register has no experiment 4.")
  tab.visit("/nowhere")
  expect tab.is_visible("There's nothing at this address.")
}

test "the example in README.md runs as shown" {
  set_time_limit(120s)
  tab = open_tab("/")
  for target in ["Start your own register", "Erase and start"] { tab.click(target) }
  expect tab.is_visible("No bee has been marked yet")

  tab.click("Patterns")
  for name in ["Rings", "Spokes"] {
    tab.click("Add a pattern")
    for field in ["Name", "Figure"] { tab.type(field, name) }
    tab.click("Save")
  }

  for target in ["Experiments", "Set up an experiment"] { tab.click(target) }
  tab.type("Name", "Shapes")
  tab.type("Group A is rewarded at", "Rings")
  tab.type("Group B is rewarded at", "Spokes")
  tab.click("Save")
  expect tab.is_visible("No bee is both naive and free. Mark a newcomer at the feeder.")

  for target in ["Bees", "Mark a newcomer"] { tab.click(target) }
  expect tab.texts(css("dialog .code, .assessment p"))
    == ["RRR", "No other mark is being worn, so this one can't be confused."]
  tab.click("Issue this mark")
  expect tab.texts(css(".openings li > div")) == ["Shapes She can join."]

  for target in ["Enroll in Shapes", "Enroll her"] { tab.click(target) }
  expect tab.is_visible("Bee 1 is in Group A, rewarded at Rings.")
    or tab.is_visible("Bee 1 is in Group B, rewarded at Spokes.")

  for target in ["Bench", "Shapes"] { tab.click(target) }
  tab.type("Code", "RRR")
  expect tab.is_visible("It's Bee 1") and tab.is_visible("A choice is her trial 1 of 30.")
  tab.press_in("Code", "1")
  expect tab.texts(css(".visits li")) == ["RRR Bee 1 Chose Rings at Shapes · now Undo Trial"]

  for target in ["Bees", "Mark a newcomer"] { tab.click(target) }
  paint(tab, "Red", "Green", "Blue")
  expect tab.is_visible("Hard to confuse. Any two of her dots tell her from every living bee.")
  for target in ["Issue this mark", "Bench"] { tab.click(target) }

  tab.type("Code", "R??")
  expect tab.texts(css(".candidates hgroup > *, .forecast")) == [
    "2 bees could fit",
    "Look at her right thorax next.",
    "It's ambiguous, so nobody gets a trial, and each of them may have seen both patterns. That leaves fewer experiments for Bee 2.",
  ]

  tab.press_in("Code", "2")
  expect tab.texts(css(".visits li"))[0]
    == "R?? Bee 1 or Bee 2 Chose Spokes at Shapes · now Undo Possible exposure"
  for target in ["Bees", "Bee 2"] { tab.click(target) }
  expect tab.texts(css(".openings li > div")) == ["Shapes She may have seen Rings."]
}
