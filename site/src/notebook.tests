import test_tabs { BrowserTab, css, open_tab, wait }
import ./app { days_ago, open_with, three_bees }
import ./rules/marks { mark }
import ./rules/soundness { Saved, bee_with, saved_from }
import ./rules/training { Enrollment }

with test_tabs

pub fn text_of(saved: Saved) -> Text { `{"lab":` + json.encode(saved) + "}" }

fn open_saved(saved: Saved) -> BrowserTab {
  tab = open_tab("/nowhere")
  tab.store(:unsent, storage_key, text_of(saved))
  tab.visit("/bees")
  tab
}

fn is_refused(tab: BrowserTab) -> Bool { tab.is_visible("Download what's saved") }

test "a saved register in which two living bees wear one mark isn't opened" {
  var saved = saved_from(three_bees())
  saved.bees.push(bee_with("RWB", saved.bees[0].marked_at + each(1m, 47h)))
  tab = open_saved(saved)
  expect is_refused(tab)
  tab.click("Download what's saved")
  expect tab.downloads()[0].text() == text_of(saved)
}

test "a saved register with an impossible enrollment isn't opened" {
  var saved = saved_from(three_bees())
  joined = Enrollment { bee: 0, experiment: 0, group: :a, at: days_ago(1) }
  saved.enrollments = [joined]
  expect not is_refused(open_saved(saved))
  control = Enrollment { ..joined, group: :control }
  saved.enrollments = if each(true, false) { [joined, joined] } else { [control] }
  expect is_refused(open_saved(saved))
}

// A `Saved` has no `lengthened_at`, like the registers that were saved before that was kept.
test "an older register whose wait was lengthened after a reissue still opens" {
  var season = three_bees()
  for days in [100, 30] { _ = season.mark_bee(mark("GGG"), "", days_ago(days)) }
  season.set_waiting_days(90, days_ago(5))
  expect open_saved(saved_from(season)).is_visible("5 marked, of whom 4 may be alive")
}

test "a tab that's been left open still reads the register after another lengthens the wait" {
  set_time_limit(120s)
  var season = three_bees()
  _ = season.mark_bee(mark("GGG"), "", days_ago(90) + 2m)
  _ = season.mark_bee(mark("GGG"), "", days_ago(1))
  left_open = open_with(season, "/bees")
  wait(3m)
  settings = open_tab("/settings")
  settings.type("Days", "90")
  settings.click("Save")
  expect settings.is_visible("The waiting period is now 90 days.")
  expect left_open.is_visible("5 marked, of whom 4 may be alive")
}

test "a change is timed by the clock, and not by when the screen was last drawn" {
  tab = open_with(three_bees(), "/")
  tab.type("Code", "RWB")
  wait(40s)
  before = Clock.now()
  tab.click("Seen at the feeder")
  saved = json.decode<Notebook>(tab.stored(:unsent, storage_key) else "")
  expect before - 1ms <= saved.lab.visits[0].at <= Clock.now()
}

test "an experiment can be closed, even if a backup gave another one its name" {
  var saved = saved_from(three_bees())
  saved.catalog.experiments[1].name = "Study 0"
  tab = open_saved(saved)
  tab.visit("/experiments/1")
  tab.click("Close experiment")
  expect tab.is_visible("This experiment is closed.")
}
