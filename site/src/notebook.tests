import test_tabs { BrowserTab, css, open_tab, wait }
import ./rules/training { Enrollment }
import ./testing/labs { e1_to_e3, three_bees }
import ./testing/saves { bee_with, older_register, saved_from, text_of }
import ./testing/shorthand { days_ago, mark }
import ./testing/steps {
  erase, free_marks, log_at_bench, open_backup, open_with, replace_by, set_wait, store,
  stored_notebook, stored_text,
}

with test_tabs

fn patterns_seen(tab: BrowserTab, bee: Int) -> List<Text> {
  tab.visit("/bees/{bee}")
  tab.texts(css(".seen li"))
}

fn is_refused(tab: BrowserTab) -> Bool { tab.is_visible("Download what's saved") }

test "a saved register in which two living bees wear one mark isn't opened" {
  var saved = saved_from(three_bees())
  saved.bees.push(bee_with("RWB", saved.bees[0].marked_at + each(1m, 47h)))
  tab = open_with(saved, "/bees")
  expect is_refused(tab)
  tab.click("Download what's saved")
  expect tab.downloads()[0].text() == text_of(saved)
}

test "a saved register with an impossible enrollment isn't opened" {
  var saved = saved_from(three_bees())
  joined = Enrollment { bee: 0, experiment: 0, group: :a, at: days_ago(1) }
  saved.enrollments = [joined]
  expect not is_refused(open_with(saved, "/bees"))
  control = Enrollment { ..joined, group: :control }
  saved.enrollments = if each(true, false) { [joined, joined] } else { [control] }
  expect is_refused(open_with(saved, "/bees"))
}

// A `Saved` has no `lengthened_at`, like the registers that were saved before that was kept.
test "an older register whose wait was lengthened after a reissue still opens" {
  var season = three_bees()
  for days in [100, 30] { _ = season.mark_bee(mark("GGG"), "", days_ago(days)) }
  season.set_waiting_days(90, days_ago(5))
  expect open_with(saved_from(season), "/bees").is_visible("5 marked, of whom 4 may be alive")
}

test "a tab that's been left open still reads the register after another lengthens the wait" {
  set_time_limit(120s)
  var season = three_bees()
  _ = season.mark_bee(mark("GGG"), "", days_ago(90) + 2m)
  _ = season.mark_bee(mark("GGG"), "", days_ago(1))
  left_open = open_with(season, "/bees")
  wait(3m)
  settings = open_tab("/settings")
  set_wait(settings, 90)
  expect settings.is_visible("The waiting period is now 90 days.")
  expect left_open.is_visible("5 marked, of whom 4 may be alive")
}

test "a change is timed by the clock, and not by when the screen was last drawn" {
  tab = open_with(three_bees(), "/")
  tab.type("Code", "RWB")
  wait(40s)
  before = Clock.now()
  tab.click("Seen at the feeder")
  saved = stored_notebook(tab)
  expect before - 1ms <= saved.lab.visits[0].at <= Clock.now()
}

test "an experiment can be closed, even if a backup gave another one its name" {
  var saved = saved_from(three_bees())
  saved.catalog.experiments[1].name = "Study 0"
  tab = open_with(saved, "/bees")
  tab.visit("/experiments/1")
  tab.click("Close experiment")
  expect tab.is_visible("This experiment is closed.")
}

test "an older register's visits expose the bees who fit them and were presumed gone" {
  set_time_limit(120s)
  tab = open_with(older_register(), "/bees")
  expect patterns_seen(tab, 1) == ["Rings possibly, on 1 visit", "Spokes possibly, on 1 visit"]
  expect patterns_seen(tab, 2) == ["Checks possibly, on 1 visit", "Dots possibly, on 1 visit"]
  expect patterns_seen(tab, 5) == ["Rings 1 visit", "Spokes 1 visit"]

  // One's mark had been reissued, and the other wasn't marked yet.
  expect patterns_seen(tab, 3).is_empty() and patterns_seen(tab, 9).is_empty()
  expect tab.is_visible("None. She's naive to every pattern.")
}

test "an older visit in poor light still exposes her after the look-alikes change" {
  tab = open_with(older_register(), "/paints")
  tab.click("Edit Red")
  tab.click(css("[aria-label=Orange]"))
  tab.click("Save")
  expect tab.texts(css(".pot:first-child small"))[0] == "Looks like no other"
  expect patterns_seen(tab, 2) == ["Checks possibly, on 1 visit", "Dots possibly, on 1 visit"]
}

test "a bee who was let in though she may have seen a pattern keeps her trial, and is flagged" {
  tab = open_with(older_register(), "/experiments/3")
  expect tab.texts(css(".member .row")) == ["CCC Bee 4 Training", "1 of 1 (100%)"]
  expect tab.texts(css(".stray"))
    == ["She may have seen Rings at another experiment before she joined."]
}

test "an older register takes no more room once it's saved again" {
  older = older_register().replace("\n", "")
  expect json.encode(read(older, Clock.now()) else panic("it opens")).size <= older.size
}

// A register of 300 bees who share these trials in E1, with each visit as older pages wrote it.
fn older_season(trials: Int) -> Text {
  var season = e1_to_e3()
  at = days_ago(1)
  design = experiments.Design { first: 0, second: 1, trials: 99 }
  season.save_experiment(0, Experiment { name: "E1", design })
  for dots in marks.paintable(season.paints)[..300] {
    _ = season.enroll(season.mark_bee(dots, "", at), 0, at, 0)
  }

  each_bees = season.bee_ids().map(
    id => `{"at":"`
      + "{at}"
      + `","sighting":{"glimpse":`
      + json.encode(glimpses.of(season.bees[id].mark))
      + `,"experiment":0,"choice":0},"candidates":[`
      + "{id}"
      + `],"shown":[0,1],"is_trial":true,"is_struck":false}`
  )
  log = List.filled_by(trials, id => copy each_bees[id % 300]).join(",")
  text_of(season).replace(`"visits":[]`, `"visits":[` + log + "]")
}

// How much of the browser's room the page is using.
fn room_taken(tab: BrowserTab) -> Int {
  tab.stored_keys(:unsent).sum(key => key.size + (tab.stored(:unsent, key)?.size else 0))
}

type History = only_opened | only_logged | erased | erased_by_the_last_release

test "a browser that held a large older register has room for 19,000 visits" {
  set_time_limit(5m)
  history = each(History.only_opened, :only_logged, :erased, :erased_by_the_last_release)
  tab = open_tab("/nowhere")
  if history == :erased_by_the_last_release {
    tab.store(:unsent, "marked-bees.replaced", older_season(10_800))
    store(tab, Notebook { lab: Register(), edition: 1 })
    tab.reload()
  } else {
    store(tab, older_season(10_800))
  }

  if history is :only_logged | :erased {
    log_at_bench(tab, "RRR", "0", at: "Feeder")
    fresh = open_tab("/", browser: "fresh")
    replace_by(fresh, stored_text(tab) else "")
    expect room_taken(tab) == room_taken(fresh)
    if history == :erased { erase(tab) }
  }

  replace_by(tab, older_season(19_000))
  expect tab.count(css("main [role=alert]")) == 0
  next = open_tab("/settings")
  next.click("Erase the register")
  expect next.has_text(css("dialog"), "the 300 bees and 19,000 visits here")
}

test "whichever release saved before, the browser holds nothing but the register" {
  set_time_limit(5m)
  current = text_of(three_bees())
  from_a_later_release = current.replace(`"waiting_days"`, `"hive":"North","waiting_days"`)
  was = each(older_register(), from_a_later_release, current)
  tab = open_tab("/nowhere")
  for is_copied in [false, true] {
    for save in ["none", "visit", "erase", "backup"] {
      store(tab, was)
      if is_copied { tab.store(:unsent, "marked-bees.replaced", was) }
      tab.visit("/")
      match save {
        "visit" => log_at_bench(tab, "RRR", "0", at: "Feeder")
        "erase" => erase(tab)
        "backup" => replace_by(tab, was)
        else => {}
      }

      expect (is_copied, save, tab.stored_keys(:unsent)) == (is_copied, save, [storage_key])
    }
  }
}

test "a copy that another tab has just left doesn't cost a save its room" {
  tab = open_with(three_bees(), "/")
  tab.store(:unsent, "marked-bees.replaced", "x".repeat(5_200_000))
  replace_by(tab, older_season(300))
  expect stored_notebook(tab).lab.visits.size == 300
}

// Chromium has room for this many characters, counting those of the keys.
const browser_room = 5 * 1024 * 1024

test "a visit is saved when there's room for it or for a copy of the register, but not for both" {
  set_time_limit(120s)
  older = text_of(three_bees()).replace(`"Ada"`, `"Ada","notes":""`)
  tab = open_tab("/nowhere")
  store(tab, older)
  tab.store(:local, "other", "x".repeat(browser_room - 2 * older.size - each(100, 200, 250, 400)))
  for count in 1..=2 {
    log_at_bench(tab, "RWB", "0", at: "Feeder")
    expect tab.count(css("main [role=alert]")) == 0
      and stored_notebook(tab).lab.visits.size == count
  }
}

test "a backup that doesn't fit leaves an older register as it was" {
  set_time_limit(120s)
  tab = open_with(older_register(), "/")
  replace_by(tab, older_season(24_000))
  expect tab.has_text(css("main [role=alert]"), "couldn't save")
  expect stored_text(tab) == older_register()
  expect tab.stored_keys(:unsent) == [storage_key]
}

test "what an earlier release couldn't read is kept, until the register is replaced" {
  tab = open_with(three_bees(), "/")
  tab.store(:unsent, "marked-bees.unread", "damaged")
  log_at_bench(tab, "RRR", "0", at: "Feeder")
  expect tab.stored(:unsent, "marked-bees.unread") == "damaged"
  if each(true, false) { erase(tab) } else { replace_by(tab, older_register()) }
  expect tab.stored_keys(:unsent) == [storage_key]
}

test "saving a paint, an experiment or a pattern leaves the others alone" {
  set_time_limit(120s)
  was = e1_to_e3()
  tab = open_with(was, "/paints")
  tab.click("Edit Green")
  tab.click("In stock for new marks")
  tab.click("Save")
  expect tab.texts(css(".pot:first-child small"))[0] == "Looks like Orange"

  for name in ["E4", "E5", "E6"] {
    tab.visit("/experiments")
    tab.click("Set up an experiment")
    tab.type("Name", name)
    tab.type("Group A is rewarded at", "Rings")
    tab.type("Group B is rewarded at", "Dots")
    tab.click("Save")
  }

  tab.visit("/patterns")
  tab.click("Edit Dots")
  tab.type("Name", "Spots")
  tab.click("Save")

  var paints = copy was.paints.all, patterns = copy was.catalog.patterns
  paints[4].is_in_stock = false
  patterns[3].name = "Spots"
  saved = stored_notebook(tab).lab
  expect saved.paints.all == paints and saved.paints.lookalikes == was.paints.lookalikes
  expect saved.catalog.patterns == patterns
  expect saved.catalog.experiments.size == 6
    and saved.catalog.experiments[..3] == was.catalog.experiments
}

test "an older register that's opened as a backup is brought up to date, and stays so" {
  set_time_limit(120s)
  tab = open_with(e1_to_e3(), "/settings")
  open_backup(tab, older_register())
  expect tab.has_text(css("dialog"), "The backup has 10 bees and 8 visits.")
  tab.click("Replace the register")
  tab.reload()
  expect patterns_seen(tab, 1) == ["Rings possibly, on 1 visit", "Spokes possibly, on 1 visit"]
  expect patterns_seen(tab, 2) == ["Checks possibly, on 1 visit", "Dots possibly, on 1 visit"]
  expect patterns_seen(tab, 3).is_empty() and patterns_seen(tab, 9).is_empty()
  tab.visit("/bees/4")
  expect tab.is_visible("She may have seen Rings at another experiment before she joined.")
  expect free_marks(tab) == "721"
}
