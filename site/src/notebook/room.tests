import test_tabs { BrowserTab, css, open_tab }
import ../testing/labs { e1_to_e3, three_bees }
import ../testing/saves { older_register, text_of }
import ../testing/shorthand { days_ago }
import ../testing/steps {
  erase, log_at_bench, open_with, replace_by, store, stored_notebook, stored_text,
}

with test_tabs

test "an older register takes no more room once it's saved again" {
  older = older_register().replace("\n", "")
  expect json.encode(read(older, Clock.now()) else panic("it opens")).size <= older.size
}

// A register of 300 bees who share these trials in E1, with each visit as older pages wrote it.
fn older_season(trials: Int) -> Text {
  var season = e1_to_e3()
  at = days_ago(1)
  design = experiments.Design { first: 0, second: 1, trials: 99 }
  season.save_experiment(0, Experiment { name: "E1", design })
  for dots in marks.paintable(season.paints)[..300] {
    _ = season.enroll(season.mark_bee(dots, "", at), 0, at, 0)
  }

  each_bees = season.bee_ids().map(
    id => `{"at":"`
      + "{at}"
      + `","sighting":{"glimpse":`
      + json.encode(glimpses.of(season.bees[id].mark))
      + `,"experiment":0,"choice":0},"candidates":[`
      + "{id}"
      + `],"shown":[0,1],"is_trial":true,"is_struck":false}`
  )
  log = List.filled_by(trials, id => copy each_bees[id % 300]).join(",")
  text_of(season).replace(`"visits":[]`, `"visits":[` + log + "]")
}

// How much of the browser's room the page is using.
fn room_taken(tab: BrowserTab) -> Int {
  tab.stored_keys(:unsent).sum(key => key.size + (tab.stored(:unsent, key)?.size else 0))
}

type History = only_opened | only_logged | erased | erased_by_the_last_release

test "a browser that held a large older register has room for 19,000 visits" {
  set_time_limit(5m)
  history = each(History.only_opened, :only_logged, :erased, :erased_by_the_last_release)
  tab = open_tab("/nowhere")
  if history == :erased_by_the_last_release {
    tab.store(:unsent, "marked-bees.replaced", older_season(10_800))
    store(tab, Notebook { lab: Register(), edition: 1 })
    tab.reload()
  } else {
    store(tab, older_season(10_800))
  }

  if history is :only_logged | :erased {
    log_at_bench(tab, "RRR", "0", at: "Feeder")
    fresh = open_tab("/", browser: "fresh")
    replace_by(fresh, stored_text(tab) else "")
    expect room_taken(tab) == room_taken(fresh)
    if history == :erased { erase(tab) }
  }

  replace_by(tab, older_season(19_000))
  expect tab.count(css("main [role=alert]")) == 0
  next = open_tab("/settings")
  next.click("Erase the register")
  expect next.has_text(css("dialog"), "the 300 bees and 19,000 visits here")
}

test "whichever release saved before, the browser holds nothing but the register" {
  set_time_limit(5m)
  current = text_of(three_bees())
  from_a_later_release = current.replace(`"waiting_days"`, `"hive":"North","waiting_days"`)
  was = each(older_register(), from_a_later_release, current)
  tab = open_tab("/nowhere")
  for is_copied in [false, true] {
    for save in ["none", "visit", "erase", "backup"] {
      store(tab, was)
      if is_copied { tab.store(:unsent, "marked-bees.replaced", was) }
      tab.visit("/")
      match save {
        "visit" => log_at_bench(tab, "RRR", "0", at: "Feeder")
        "erase" => erase(tab)
        "backup" => replace_by(tab, was)
        else => {}
      }

      expect (is_copied, save, tab.stored_keys(:unsent)) == (is_copied, save, [storage_key])
    }
  }
}

test "a copy that another tab has just left doesn't cost a save its room" {
  tab = open_with(three_bees(), "/")
  tab.store(:unsent, "marked-bees.replaced", "x".repeat(5_200_000))
  replace_by(tab, older_season(300))
  expect stored_notebook(tab).lab.visits.size == 300
}

// Chromium has room for this many characters, counting those of the keys.
const browser_room = 5 * 1024 * 1024

test "a visit is saved when there's room for it or for a copy of the register, but not for both" {
  set_time_limit(120s)
  older = text_of(three_bees()).replace(`"Ada"`, `"Ada","notes":""`)
  tab = open_tab("/nowhere")
  store(tab, older)
  tab.store(:local, "other", "x".repeat(browser_room - 2 * older.size - each(100, 200, 250, 400)))
  for count in 1..=2 {
    log_at_bench(tab, "RWB", "0", at: "Feeder")
    expect tab.count(css("main [role=alert]")) == 0
      and stored_notebook(tab).lab.visits.size == count
  }
}

test "a backup that doesn't fit leaves an older register as it was" {
  set_time_limit(120s)
  tab = open_with(older_register(), "/")
  replace_by(tab, older_season(24_000))
  expect tab.has_text(css("main [role=alert]"), "couldn't save")
  expect stored_text(tab) == older_register()
  expect tab.stored_keys(:unsent) == [storage_key]
}

test "what an earlier release couldn't read is kept, until the register is replaced" {
  tab = open_with(three_bees(), "/")
  tab.store(:unsent, "marked-bees.unread", "damaged")
  log_at_bench(tab, "RRR", "0", at: "Feeder")
  expect tab.stored(:unsent, "marked-bees.unread") == "damaged"
  if each(true, false) { erase(tab) } else { replace_by(tab, older_register()) }
  expect tab.stored_keys(:unsent) == [storage_key]
}
