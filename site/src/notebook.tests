import test_tabs { BrowserTab, css, open_tab, wait }
import ./app { days_ago, open_with, three_bees }
import ./rules/marks { mark }
import ./rules/register { e1_to_e3 }
import ./rules/soundness { Saved, bee_with, saved_from }
import ./rules/training { Enrollment }

with test_tabs

pub fn text_of(saved: Saved) -> Text { `{"lab":` + json.encode(saved) + "}" }

fn open_saved(saved: Saved) -> BrowserTab {
  tab = open_tab("/nowhere")
  tab.store(:unsent, storage_key, text_of(saved))
  tab.visit("/bees")
  tab
}

// The page saved this before a visit kept the bees who fit it and were presumed gone.
//
// Bees 1 to 4 are RWB, OWP, PPP and CCC, and were presumed gone when 5 to 8 were marked RGB, RGP,
// PPP and CGC. Then came R?B at E1, R?P in poor light at E2, and PPP and C?C at E1. Bee 4 came
// back, joined E3 and did a trial. GGG and VVV were seen and fit nobody. Last, bees 9 and 10 were
// marked RYB and GGG, and bee 7 was excluded.
const older_register: [u8] = embed "older_register.json"

pub fn open_older(address: Str) -> BrowserTab {
  tab = open_tab("/nowhere")
  tab.store(:unsent, storage_key, older_register.utf8())
  tab.visit(address)
  tab
}

fn patterns_seen(tab: BrowserTab, bee: Int) -> List<Text> {
  tab.visit("/bees/{bee}")
  tab.texts(css(".seen li"))
}

fn is_refused(tab: BrowserTab) -> Bool { tab.is_visible("Download what's saved") }

test "a saved register in which two living bees wear one mark isn't opened" {
  var saved = saved_from(three_bees())
  saved.bees.push(bee_with("RWB", saved.bees[0].marked_at + each(1m, 47h)))
  tab = open_saved(saved)
  expect is_refused(tab)
  tab.click("Download what's saved")
  expect tab.downloads()[0].text() == text_of(saved)
}

test "a saved register with an impossible enrollment isn't opened" {
  var saved = saved_from(three_bees())
  joined = Enrollment { bee: 0, experiment: 0, group: :a, at: days_ago(1) }
  saved.enrollments = [joined]
  expect not is_refused(open_saved(saved))
  control = Enrollment { ..joined, group: :control }
  saved.enrollments = if each(true, false) { [joined, joined] } else { [control] }
  expect is_refused(open_saved(saved))
}

// A `Saved` has no `lengthened_at`, like the registers that were saved before that was kept.
test "an older register whose wait was lengthened after a reissue still opens" {
  var season = three_bees()
  for days in [100, 30] { _ = season.mark_bee(mark("GGG"), "", days_ago(days)) }
  season.set_waiting_days(90, days_ago(5))
  expect open_saved(saved_from(season)).is_visible("5 marked, of whom 4 may be alive")
}

test "a tab that's been left open still reads the register after another lengthens the wait" {
  set_time_limit(120s)
  var season = three_bees()
  _ = season.mark_bee(mark("GGG"), "", days_ago(90) + 2m)
  _ = season.mark_bee(mark("GGG"), "", days_ago(1))
  left_open = open_with(season, "/bees")
  wait(3m)
  settings = open_tab("/settings")
  settings.type("Days", "90")
  settings.click("Save")
  expect settings.is_visible("The waiting period is now 90 days.")
  expect left_open.is_visible("5 marked, of whom 4 may be alive")
}

test "a change is timed by the clock, and not by when the screen was last drawn" {
  tab = open_with(three_bees(), "/")
  tab.type("Code", "RWB")
  wait(40s)
  before = Clock.now()
  tab.click("Seen at the feeder")
  saved = json.decode<Notebook>(tab.stored(:unsent, storage_key) else "")
  expect before - 1ms <= saved.lab.visits[0].at <= Clock.now()
}

test "an experiment can be closed, even if a backup gave another one its name" {
  var saved = saved_from(three_bees())
  saved.catalog.experiments[1].name = "Study 0"
  tab = open_saved(saved)
  tab.visit("/experiments/1")
  tab.click("Close experiment")
  expect tab.is_visible("This experiment is closed.")
}

test "an older register's visits expose the bees who fit them and were presumed gone" {
  set_time_limit(120s)
  tab = open_older("/bees")
  expect patterns_seen(tab, 1) == ["Rings possibly, on 1 visit", "Spokes possibly, on 1 visit"]
  expect patterns_seen(tab, 2) == ["Checks possibly, on 1 visit", "Dots possibly, on 1 visit"]
  expect patterns_seen(tab, 5) == ["Rings 1 visit", "Spokes 1 visit"]

  // One's mark had been reissued, and the other wasn't marked yet.
  expect patterns_seen(tab, 3).is_empty() and patterns_seen(tab, 9).is_empty()
  expect tab.is_visible("None. She's naive to every pattern.")
}

test "an older visit in poor light still exposes her after the look-alikes change" {
  tab = open_older("/paints")
  tab.click("Edit Red")
  tab.click(css("[aria-label=Orange]"))
  tab.click("Save")
  expect tab.texts(css(".pot:first-child small"))[0] == "Looks like no other"
  expect patterns_seen(tab, 2) == ["Checks possibly, on 1 visit", "Dots possibly, on 1 visit"]
}

test "a bee who was let in though she may have seen a pattern keeps her trial, and is flagged" {
  tab = open_older("/experiments/3")
  expect tab.texts(css(".member .row")) == ["CCC Bee 4 Training", "1 of 1 (100%)"]
  expect tab.texts(css(".stray"))
    == ["She may have seen Rings at another experiment before she joined."]
}

test "an older register takes no more room once it's saved again" {
  older = older_register.utf8_lossy().replace("\n", "")
  expect json.encode(read(older, Clock.now()) else panic("it opens")).size <= older.size
}

fn saved_lab(tab: BrowserTab) -> Register {
  json.decode<Notebook>(tab.stored(:unsent, storage_key) else "").lab
}

test "saving a paint, an experiment or a pattern leaves the others alone" {
  set_time_limit(120s)
  was = e1_to_e3()
  tab = open_with(was, "/paints")
  tab.click("Edit Green")
  tab.click("In stock for new marks")
  tab.click("Save")
  expect tab.texts(css(".pot:first-child small"))[0] == "Looks like Orange"

  for name in ["E4", "E5", "E6"] {
    tab.visit("/experiments")
    tab.click("Set up an experiment")
    tab.type("Name", name)
    tab.type("Group A is rewarded at", "Rings")
    tab.type("Group B is rewarded at", "Dots")
    tab.click("Save")
  }

  tab.visit("/patterns")
  tab.click("Edit Dots")
  tab.type("Name", "Spots")
  tab.click("Save")

  var paints = copy was.paints.all, patterns = copy was.catalog.patterns
  paints[4].is_in_stock = false
  patterns[3].name = "Spots"
  saved = saved_lab(tab)
  expect saved.paints.all == paints and saved.paints.lookalikes == was.paints.lookalikes
  expect saved.catalog.patterns == patterns
  expect saved.catalog.experiments.size == 6
    and saved.catalog.experiments[..3] == was.catalog.experiments
}
