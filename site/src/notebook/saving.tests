import test_tabs { BrowserTab, css, open_tab, wait }
import ../rules/training { Enrollment }
import ../testing/labs { e1_to_e3, three_bees }
import ../testing/saves { bee_with, older_register, saved_from, text_of }
import ../testing/shorthand { days_ago, mark }
import ../testing/steps { free_marks, open_backup, open_with, set_wait }

with test_tabs

fn patterns_seen(tab: BrowserTab, bee: Int) -> List<Text> {
  tab.visit("/bees/{bee}")
  tab.texts(css(".seen li"))
}

fn is_refused(tab: BrowserTab) -> Bool { tab.is_visible("Download what's saved") }

test "a saved register in which two living bees wear one mark isn't opened" {
  var saved = saved_from(three_bees())
  saved.bees.push(bee_with("RWB", saved.bees[0].marked_at + each(1m, 47h)))
  tab = open_with(saved, "/bees")
  expect is_refused(tab)
  tab.click("Download what's saved")
  expect tab.downloads()[0].text() == text_of(saved)
}

test "a saved register with an impossible enrollment isn't opened" {
  var saved = saved_from(three_bees())
  joined = Enrollment { bee: 0, experiment: 0, group: :a, at: days_ago(1) }
  saved.enrollments = [joined]
  expect not is_refused(open_with(saved, "/bees"))
  control = Enrollment { ..joined, group: :control }
  saved.enrollments = if each(true, false) { [joined, joined] } else { [control] }
  expect is_refused(open_with(saved, "/bees"))
}

// A `Saved` has no `lengthened_at`, like the registers that were saved before that was kept.
test "an older register whose wait was lengthened after a reissue still opens" {
  var season = three_bees()
  for days in [100, 30] { _ = season.mark_bee(mark("GGG"), "", days_ago(days)) }
  season.set_waiting_days(90, days_ago(5))
  expect open_with(saved_from(season), "/bees").is_visible("5 marked, of whom 4 may be alive")
}

test "a tab that's been left open still reads the register after another lengthens the wait" {
  set_time_limit(120s)
  var season = three_bees()
  _ = season.mark_bee(mark("GGG"), "", days_ago(90) + 2m)
  _ = season.mark_bee(mark("GGG"), "", days_ago(1))
  left_open = open_with(season, "/bees")
  wait(3m)
  settings = open_tab("/settings")
  set_wait(settings, 90)
  expect settings.is_visible("The waiting period is now 90 days.")
  expect left_open.is_visible("5 marked, of whom 4 may be alive")
}

test "an older register's visits expose the bees who fit them and were presumed gone" {
  set_time_limit(120s)
  tab = open_with(older_register(), "/bees")
  expect patterns_seen(tab, 1) == ["Rings possibly, on 1 visit", "Spokes possibly, on 1 visit"]
  expect patterns_seen(tab, 2) == ["Checks possibly, on 1 visit", "Dots possibly, on 1 visit"]
  expect patterns_seen(tab, 5) == ["Rings 1 visit", "Spokes 1 visit"]

  // One's mark had been reissued, and the other wasn't marked yet.
  expect patterns_seen(tab, 3).is_empty() and patterns_seen(tab, 9).is_empty()
  expect tab.is_visible("None. She's naive to every pattern.")
}

test "an older visit in poor light still exposes her after the look-alikes change" {
  tab = open_with(older_register(), "/paints")
  tab.click("Edit Red")
  tab.click(css("[aria-label=Orange]"))
  tab.click("Save")
  expect tab.texts(css(".pot:first-child small"))[0] == "Looks like no other"
  expect patterns_seen(tab, 2) == ["Checks possibly, on 1 visit", "Dots possibly, on 1 visit"]
}

test "a bee who was let in though she may have seen a pattern keeps her trial, and is flagged" {
  tab = open_with(older_register(), "/experiments/3")
  expect tab.texts(css(".member .row")) == ["CCC Bee 4 Training", "1 of 1 (100%)"]
  expect tab.texts(css(".stray"))
    == ["She may have seen Rings at another experiment before she joined."]
}

test "an older register that's opened as a backup is brought up to date, and stays so" {
  set_time_limit(120s)
  tab = open_with(e1_to_e3(), "/settings")
  open_backup(tab, older_register())
  expect tab.has_text(css("dialog"), "The backup has 10 bees and 8 visits.")
  tab.click("Replace the register")
  tab.reload()
  expect patterns_seen(tab, 1) == ["Rings possibly, on 1 visit", "Spokes possibly, on 1 visit"]
  expect patterns_seen(tab, 2) == ["Checks possibly, on 1 visit", "Dots possibly, on 1 visit"]
  expect patterns_seen(tab, 3).is_empty() and patterns_seen(tab, 9).is_empty()
  tab.visit("/bees/4")
  expect tab.is_visible("She may have seen Rings at another experiment before she joined.")
  expect free_marks(tab) == "721"
}
