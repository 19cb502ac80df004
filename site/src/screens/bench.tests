import random
import test_tabs { BrowserTab, css, open_blank_tab, open_tab, wait }
import ../notebook { Notebook }
import ../rules/experiments { Experiment }
import ../rules/register { Register }
import ../testing/labs { e1_to_e3, just_marked, three_bees, two_trial_studies }
import ../testing/shorthand { days_ago, mark, seen }
import ../testing/steps { log_at_bench, open_with, poor_light, replace_by, store }

with test_tabs

// Ada is in group A of Study 0, which is rewarded at Rings.
fn at_study_0() -> BrowserTab {
  var lab = three_bees()
  _ = lab.enroll(0, 0, days_ago(1), 0)
  tab = open_with(lab, "/")
  tab.click("Study 0")
  tab
}

fn forecast(tab: BrowserTab) -> Text { tab.texts(css(".forecast")).join("") }

fn latest(tab: BrowserTab) -> List<Text> { tab.texts(css(".visits li")) }

test "a known bee's choices are her trials, until she has done them all" {
  tab = at_study_0()
  tab.type("Code", "RW")
  expect forecast(tab) == "A choice is her trial 1 of 2."
  tab.click("Chose Rings")
  expect tab.value("Code") == ""
  expect latest(tab) == ["RW? Bee 1 Ada Chose Rings at Study 0 · now Undo Trial"]
  tab.type("Code", "RWB")
  expect forecast(tab) == "A choice is her trial 2 of 2."
  tab.press_in("Code", "2")
  tab.type("Code", "RWB")
  expect forecast(tab).starts_with("She isn't training here")
  tab.visit("/bees/1")
  expect tab.texts(css(".study small")) == ["Group A, rewarded at Rings · 1 of 2 (50%)"]
  expect tab.count(css(".strip .right:first-child + .wrong")) == 1
}

test "an ambiguous sighting credits nobody, and bars every candidate" {
  tab = at_study_0()
  tab.click("Left thorax: Red")
  expect forecast(tab)
    == "It's ambiguous, so nobody gets a trial, and each of them may have seen both patterns. That leaves fewer experiments for Bee 2 Bea."
  tab.click("Chose Rings")
  expect latest(tab)
    == ["R?? Bee 1 Ada or Bee 2 Bea Chose Rings at Study 0 · now Undo Possible exposure"]
  tab.visit("/bees/1")
  expect tab.has_text(css(".study"), "no trials yet")
  tab.visit("/bees/2")
  expect tab.texts(css(".openings small"))
    == ["She can join.", "She may have seen Rings.", "She may have seen Rings."]
}

test "a double press logs one visit, and a bee with no dots is logged only on purpose" {
  tab = at_study_0()
  tab.type("Code", "RWB")
  tab.click("Didn't land")
  tab.click("Didn't land")
  tab.click("Cancel")
  expect latest(tab) == ["RWB Bee 1 Ada Didn't land at Study 0 · now Undo Exposure"]
  tab.click("Feeder")
  tab.click("Seen at the feeder")
  tab.click("Log it anyway")
  expect latest(tab)[0]
    == "??? Bee 1 Ada, Bee 2 Bea, or Bee 3 Cleo At the feeder · now Undo Sign of life"
}

test "the question about a bee with no dots warns that a lone bee is taken to be her" {
  var lab = two_trial_studies()
  _ = lab.enroll(lab.mark_bee(mark("RWB"), "Ada", days_ago(1)), 0, days_ago(1), 0)
  tab = open_with(lab, "/")
  tab.click("Study 0")
  tab.click("Chose Rings")
  expect tab.has_text(css("dialog"), "If there's only one, it counts as hers, and may be a trial.")
  tab.click("Log it anyway")
  expect latest(tab) == ["??? Bee 1 Ada Chose Rings at Study 0 · now Undo Trial"]
}

test "Undo takes back one visit, with its exposure" {
  tab = at_study_0()
  for code in ["GGG", "PCY"] {
    tab.type("Code", code)
    tab.click("Chose Spokes")
  }

  tab.click("Undo")
  expect latest(tab) == ["GGG An unknown bee Chose Spokes at Study 0 · now No match"]
  tab.visit("/bees/3")
  expect tab.is_visible("None. She's naive to every pattern.")
}

test "a code with a mistake, a number with no button or a browser's shortcut logs nothing" {
  tab = at_study_0()
  for (code, key) in [("RXB", "1"), ("RWB", "3"), ("RWB", "ctrl+1")] {
    tab.type("Code", code)
    tab.press_in("Code", key)
  }

  expect latest(tab).is_empty() and tab.value("Code") == "RWB"
}

test "two observers' tabs share one log, and neither can undo the other's visit" {
  set_time_limit(120s)
  first = at_study_0()
  second = open_tab("/")
  first.type("Code", "RWB")
  second.type("Code", "PCY")
  first.click("Chose Rings")
  second.click("Seen at the feeder")
  expect latest(first).size == 2 and latest(second).size == 2
  expect second.is_visible("Undo") and not first.is_visible("Undo")
}

test "after a reload, the bench is still at the last visit's experiment" {
  tab = at_study_0()
  tab.type("Code", "RWB")
  tab.click("Chose Rings")
  tab.reload()
  expect tab.is_visible("Chose Rings")
}

test "poor light lasts from one visit to the next, but a doubt about the sides doesn't" {
  tab = at_study_0()
  tab.click(poor_light)
  tab.click("Left and right may be swapped")
  tab.type("Code", "YOV")
  tab.click("Chose Rings")
  expect latest(tab) == ["YOV Bee 1 Ada Chose Rings at Study 0 · now Undo Trial"]
  expect tab.is_checked(poor_light)
  expect not tab.is_checked("Left and right may be swapped")
}

fn station_of(tab: BrowserTab) -> Text { tab.texts(css(".stations [aria-pressed=true]")).join("") }

// The tab's station, and whether Poor light is on.
fn setup_of(tab: BrowserTab) -> (Text, Bool) { (station_of(tab), tab.is_checked(poor_light)) }

fn mark_ggc_and_return(tab: BrowserTab) {
  for target in [
    "Mark a newcomer",
    "Left thorax: Green",
    "Right thorax: Green",
    "Abdomen: Cyan",
    "Issue this mark",
  ] {
    tab.click(if target.has(':') { css("dialog [aria-label='{target}']") } else { target })
  }

  tab.click("Bench")
}

fn go_to_bees_and_return(tab: BrowserTab) {
  tab.click("Bees")
  tab.click("Bench")
}

fn close_or_reopen_e1(tab: BrowserTab) {
  tab.click("Experiments")
  tab.click(css("a[href='/experiments/1']"))
  tab.click(
    if tab.is_visible("Close experiment") { "Close experiment" } else { "Reopen experiment" }
  )
}

// The first bee is in E1.
fn with_trainee(codes: [Str]) -> Register {
  var lab = just_marked(codes)
  _ = lab.enroll(0, 0, days_ago(0), 0)
  lab
}

fn open_backup_last_at_e3(tab: BrowserTab) {
  var lab = e1_to_e3()
  _ = lab.log_visit(seen("VVV", at: 2), days_ago(0))
  replace_by(tab, lab)
}

test "a newcomer who's marked at the feeder is logged at the feeder" {
  set_time_limit(120s)
  tab = open_with(with_trainee(["RWB"]), "/")
  tab.click("E1")
  log_at_bench(tab, "RWB", "1")
  tab.click("Feeder")
  mark_ggc_and_return(tab)
  expect station_of(tab) == "Feeder"
  log_at_bench(tab, "GGC", "0")
  expect latest(tab)[0] == "GGC Bee 2 At the feeder · now Undo Sign of life"
  tab.click("E2")
  tab.reload()
  expect station_of(tab) == "E2"
  tab.visit("/bees/2")
  expect tab.texts(css(".openings small")) == ["She can join.", "She can join.", "She can join."]
}

test "each tab keeps its station, and a new one starts at the latest visit's" {
  set_time_limit(120s)
  var lab = with_trainee(["RWB", "GGC"])
  _ = lab.enroll(1, 1, days_ago(0), 0)
  first = open_with(lab, "/")
  first.click("E1")
  log_at_bench(first, "RWB", "1")
  (second, third) = (open_tab("/"), open_tab("/"))
  expect [second, third].map(station_of) == ["E1", "E1"]
  second.click("E2")
  log_at_bench(second, "GGC", "1")

  first.type("Code", "RWB")
  first.click("Open her pane")
  first.back()
  first.type("Code", "RWB")
  expect station_of(first) == "E1" and forecast(first) == "A choice is her trial 2 of 4."
  go_to_bees_and_return(third)
  expect station_of(third) == "E1"

  for tab in [first, second, third] { tab.reload() }
  expect [first, second, third, open_tab("/")].map(station_of) == ["E1", "E2", "E1", "E2"]
}

test "a closed experiment gives Feeder for good, and a backup starts the bench afresh" {
  set_time_limit(120s)
  tab = open_with(e1_to_e3(), "/")
  tab.click("E1")
  tab.click(poor_light)
  for _ in 0..2 {
    close_or_reopen_e1(tab)
    tab.click("Bench")
    expect setup_of(tab) == ("Feeder", true)
  }

  tab.click("E2")
  open_backup_last_at_e3(tab)
  tab.click("Bench")
  expect setup_of(tab) == ("E3", false)
}

test "Back from another page gives the tab's latest station, or Feeder if that has closed" {
  set_time_limit(120s)
  tab = open_with(e1_to_e3(), "/")
  tab.click("E2")
  tab.visit("/bees")
  tab.click("Bench")
  tab.click("E1")
  for _ in 0..2 { tab.back() }
  expect station_of(tab) == "E1"
  tab.visit("/experiments/1")
  tab.click("Close experiment")
  tab.back()
  expect station_of(tab) == "Feeder"
}

test "a tab keeps its station and its switch from screen to screen, even in a full browser" {
  set_time_limit(120s)
  tab = open_with(e1_to_e3(), "/")
  tab.set_storage_full(true)
  for target in ["E2", poor_light] { tab.click(target) }
  go_to_bees_and_return(tab)
  expect setup_of(tab) == ("E2", true)
}

test "the bench starts afresh even if the register that was replaced couldn't be read" {
  set_time_limit(120s)
  tab = open_tab("/")
  for _ in 0..2 {
    wait(1s)
    store(tab, "damaged")
    open_backup_last_at_e3(tab)
    tab.click("Bench")
    expect setup_of(tab) == ("E3", false)
    tab.click("E1")
    tab.click(poor_light)
  }
}

test "Poor light stays as its own tab left it" {
  set_time_limit(120s)
  tab = open_with(with_trainee(["RWB", "OWB"]), "/")
  tab.click("E1")
  tab.click(poor_light)
  log_at_bench(tab, "RWB", "1")
  mark_ggc_and_return(tab)
  log_at_bench(tab, "RWB", "1")
  tab.reload()
  log_at_bench(tab, "RWB", "1")
  expect tab.texts(css(".visits .badge")) == List.filled(3, "Possible exposure")
  expect not open_tab("/").is_checked(poor_light)

  tab.click(poor_light)
  go_to_bees_and_return(tab)
  tab.type("Code", "RWB")
  expect not tab.is_checked(poor_light) and forecast(tab) == "A choice is her trial 1 of 4."
}

type Observer = ann | bo
type Station = Int where 0 <= it < 3

const station_names = ["Feeder", "E1", "E2", "E3"]

type Step =
  | choose(Observer, Station)
  | switch_light(Observer)
  | log(Observer)
  | leave(Observer)
  | come_back(Observer, by_back: Bool)
  | reload(Observer)
  | new_tab(Observer)
  | close_or_reopen_e1
  | open_backup

// A tab, and what its bench should show. It has no station until it has shown one.
data Desk {
  tab: BrowserTab,
  is_at_bench: Bool = true,
  station: Int? = none,
  is_light_poor: Bool = false,
}

data Session { desks: List<Desk>, office: BrowserTab, latest: Int = 0, is_e1_open: Bool = true }

fn Session.is_open(self, station: Int) -> Bool { station != 1 or @is_e1_open }

fn Session.arrive(edit self, at: Int) {
  if not @desks[at].is_at_bench { return }
  wanted = @desks[at].station else @latest
  @desks[at].station = if @is_open(wanted) { wanted } else { 0 }
}

fn Session.come_back(edit self, who: Observer, by_back: Bool = false) {
  edit desk = @desks[Int(who)]
  if desk.is_at_bench { return }
  if by_back { desk.tab.back() } else { desk.tab.click("Bench") }
  desk.is_at_bench = true
  @arrive(Int(who))
}

fn Session.play(edit self, step: Step) {
  match step {
    :choose(who, station) => if @is_open(station) {
      @come_back(who)
      @desks[Int(who)].tab.click(station_names[station])
      @desks[Int(who)].station = station
    }
    :switch_light(who) => {
      @come_back(who)
      edit desk = @desks[Int(who)]
      desk.tab.click(poor_light)
      desk.is_light_poor = not desk.is_light_poor
    }
    :log(who) => {
      @come_back(who)
      log_at_bench(@desks[Int(who)].tab, "GGG", "0")
      @latest = @desks[Int(who)].station else panic("the bench is showing")
    }
    :leave(who) => if replace(edit @desks[Int(who)].is_at_bench, false) {
      @desks[Int(who)].tab.click("Bees")
    }
    :come_back(who, by_back) => @come_back(who, by_back: by_back)
    :reload(who) => {
      @desks[Int(who)].tab.reload()
      @arrive(Int(who))
    }
    :new_tab(who) => {
      @desks[Int(who)].tab.close()
      @desks[Int(who)] = Desk { tab: open_tab("/") }
      @arrive(Int(who))
    }
    :close_or_reopen_e1 => {
      close_or_reopen_e1(@office)
      @is_e1_open = not @is_e1_open
    }
    :open_backup => {
      open_backup_last_at_e3(@office)
      (@latest, @is_e1_open) = (3, true)
      for at in 0..@desks.size {
        (@desks[at].station, @desks[at].is_light_poor) = (none, false)
        @arrive(at)
      }
    }
  }

  for desk in @desks {
    if desk.is_at_bench and desk.station is some(station) {
      expect setup_of(desk.tab) == (station_names[station], desk.is_light_poor)
    }
  }
}

// Opening the tabs is slow, so this draws a few long sessions.
test "only its observer, a closed experiment or a new register changes a tab's bench" {
  set_time_limit(5m)
  office = open_with(e1_to_e3(), "/settings")
  desks = Observer.all.map(_ => Desk { tab: open_tab("/"), station: 0 })
  var session = Session { desks, office }, dice = random.new(each(0..4))
  for _ in 0..50 {
    who = Observer.all[dice.below(2)]
    steps: List<Step> = [
      :choose(who, 1), :choose(who, dice.below(3)), :switch_light(who), :log(who), :leave(who),
      :leave(who), :come_back(who, true), :come_back(who, false), :reload(who), :new_tab(who),
      :close_or_reopen_e1, :open_backup,
    ]

    session.play(steps[dice.below(steps.size)])
  }
}

// The dots, the line that says who fits and the choices are all between the top bar and the bottom
// one.
fn expect_all_in_view(tab: BrowserTab) {
  top_bar = tab.bounding_box(css(".shell > header"))
  bottom_bar = tab.bounding_box(css(".shell nav"))
  for part in [
    ".spot:nth-child(1)", ".spot:nth-child(2)", ".spot:nth-child(3)", ".candidates hgroup",
    ".log .choices",
  ] {
    box = tab.bounding_box(css(part))
    expect top_bar.y + top_bar.height <= box.y and 0.0 <= box.y
    expect box.y + box.height <= bottom_bar.y and bottom_bar.y < 800.0
  }
}

test "on a phone, a visit is logged without scrolling" {
  set_time_limit(120s)
  tab = open_with(just_marked(["RWB", "RGB"]), "/")
  tab.resize(390, 800)
  for target in ["E1", "Left thorax: Red", "Abdomen: Blue"] { tab.click(target) }
  expect tab.is_visible("2 bees could fit") and tab.count(css(".log .choices button")) == 3
  expect_all_in_view(tab)
  tab.click("Chose Rings")
  expect latest(tab).size == 1
  expect_all_in_view(tab)
}

test "on a touch screen, the choices stay put and in view, whoever fits" {
  set_time_limit(120s)
  tab = open_blank_tab()
  tab.add_touch_screen()
  tab.resize(390, 800)
  tab.visit("/")
  choices = tab.bounding_box(css(".log .choices"))

  // In the sample, these fit several bees, one, a dead one, one who's presumed gone, and nobody.
  for code in ["?P", "RCY", "CCR", "OOG", "BBB"] {
    tab.type("Code", code)
    expect_all_in_view(tab)
    expect tab.bounding_box(css(".log .choices")) == choices
  }
}

// A register that has an open experiment with each of these names.
fn with_stations(names: [Str]) -> Register {
  var lab = e1_to_e3()
  for id, name in names {
    lab.save_experiment(id, Experiment { name, design: copy lab.design(id % 3) })
  }

  lab
}

fn expect_station_in_view(tab: BrowserTab, name: Str) {
  row = tab.bounding_box(css(".stations"))
  chosen = tab.bounding_box(css(".stations [aria-pressed=true]"))
  expect station_of(tab) == name

  // A row scrolls by whole pixels.
  expect row.x - 1.0 < chosen.x and chosen.x + chosen.width < row.x + row.width + 1.0
  expect_all_in_view(tab)
}

const long_names = ["Rings and spokes", "Checks and dots", "Rising and falling", "Flower shapes"]

test "on a phone, the station is in view when the observer comes back" {
  set_time_limit(120s)
  tab = open_with(with_stations(long_names), "/")
  tab.resize(390, 800)
  tab.click("Flower shapes")
  go_to_bees_and_return(tab)
  expect_station_in_view(tab, "Flower shapes")
}

test "on a phone, any station is in view, however its row came to be drawn" {
  set_time_limit(120s)
  var lab = with_stations(long_names.list() + ["Oblique gratings", "More or fewer"])
  id = each(1, 3, 5)
  name = copy lab.catalog.experiments[id].name
  _ = lab.log_visit(seen("GGG", at: id), days_ago(0))
  tab = open_with(lab, "/")
  for width in [390, 1280, 360] { tab.resize(width, 800) }
  expect_station_in_view(tab, name)
  tab.reload()
  expect_station_in_view(tab, name)

  // A code with a mistake takes the row away.
  for code in ["X", "R"] { tab.type("Code", code) }
  expect_station_in_view(tab, name)

  // Another tab renames the experiment that comes first.
  lab.save_experiment(0, Experiment {
    ..lab.catalog.experiments[0],
    name: "Rings and spokes, second season",
  })

  store(tab, lab)
  expect_station_in_view(tab, name)

  // The next register's bench is at the feeder.
  store(tab, Notebook { lab: with_stations(long_names), edition: 1 })
  expect_station_in_view(tab, "Feeder")
}
