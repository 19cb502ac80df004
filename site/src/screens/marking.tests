import test_tabs { BrowserTab, css, open_tab, wait }
import ../rules/paints { Paint }
import ../rules/register { Register }
import ../testing/labs { e1_to_e3, just_marked, three_bees }
import ../testing/saves { bee_with, older_register, saved_from }
import ../testing/shorthand { days_ago, find_dead, mark, seen, seen_in_poor_light }
import ../testing/steps {
  assess, days_later, dots_in, free_marks, log_at_bench, open_with, paint, poor_light, set_wait,
}

with test_tabs

fn open_dialog(lab: Register) -> BrowserTab {
  tab = open_with(lab, "/bees")
  tab.click("Mark a newcomer")
  tab
}

test "the suggested mark is issued, and her pane opens" {
  tab = open_dialog(three_bees())
  expect tab.texts(css("dialog .code")) == ["BBR"]
  expect tab.is_visible("Very hard to confuse. All three dots differ from every living bee's.")
  tab.click("Suggest another")
  expect dots_in(tab, "dialog .portrait") == ["#256bf0ff", "#256bf0ff", "#ff8a1fff"]
  tab.type("Name, if she has one", " Dot ")
  tab.click("Issue this mark")
  expect tab.address() == "/bees/4" and tab.count(css("dialog")) == 0
  expect tab.texts(css(".pane h2")) == ["Bee 4 Dot"]
  expect tab.is_visible("Blue left, Blue right, Orange abdomen")
}

test "a mark that's chosen by hand comes with a warning if it's close to another" {
  tab = open_dialog(three_bees())
  paint(tab, "Yellow", "Orange", "Blue")
  expect tab.has_text(css(".assessment"), "she could pass for Bee 1 Ada.")
  paint(tab, "Red", "White", "Green")
  expect tab.is_visible("Only one dot clearly tells her from Bee 1 Ada or Bee 2 Bea.")
  paint(tab, "Red", "Pink", "Pink")
  expect tab.has_text(css(".assessment"), "Any two of her dots")
}

test "a living bee's mark can't be issued, and one whose wait is over can" {
  var lab = three_bees()
  _ = lab.mark_bee(Mark { left: 4, right: 4, abdomen: 4 }, "Eve", days_ago(61))
  tab = open_dialog(lab)
  paint(tab, "Red", "White", "Blue")
  expect tab.is_disabled("Issue this mark")
  expect tab.is_visible(
    "Bee 1 Ada has this mark and may still be alive. It's held until Apr 28, 2027."
  )
  paint(tab, "Green", "Green", "Green")
  expect tab.is_visible("Bee 4 Eve wore this mark, and her waiting period is over.")
  tab.click("Issue this mark")
  expect tab.address() == "/bees/5"
}

test "two tabs that are offered the same mark can't both issue it" {
  set_time_limit(120s)
  first = open_dialog(three_bees())
  second = open_tab("/bees")
  second.click("Mark a newcomer")
  first.click("Issue this mark")
  expect second.has_text(css(".assessment"), "Bee 4 has this mark")
  expect second.is_disabled("Issue this mark")
}

test "with no paint in stock, the dialog says what to do" {
  var lab = Register()
  for id in lab.paints.ids() {
    lab.save_paint(id, Paint { ..lab.paints.all[id], is_in_stock: false }, [])
  }

  tab = open_dialog(lab)
  expect tab.has_text(css("dialog"), "No mark is free") and tab.is_disabled("Issue this mark")
}

// Opens the dialog, and returns the mark that it suggests.
fn suggestion(tab: BrowserTab) -> Text {
  tab.visit("/bees")
  tab.click("Mark a newcomer")
  tab.texts(css("dialog .code")).join("")
}

test "a mark that was seen flying and fit nobody is held for the waiting period" {
  (days, seen_on, until) =
    each((0, "Mar 1, 2027", "Apr 30, 2027"), (59, "Jan 1, 2027", "Mar 2, 2027"))
  var lab = e1_to_e3()
  _ = lab.log_visit(seen("RRR", at: 0), days_ago(days))
  tab = open_with(lab, "/")
  expect free_marks(tab) == "728" and suggestion(tab) != "RRR"
  paint(tab, "Red", "Red", "Red")
  expect tab.is_disabled("Issue this mark")
  expect tab.texts(css(".assessment p"))
    == ["An unknown bee was seen with this mark on {seen_on}. It's held until {until}."]
}

test "once its hold is over the mark is issued, to a bee who has seen nothing" {
  var lab = e1_to_e3()
  _ = lab.log_visit(seen("RRR", at: 0), days_ago(61))
  tab = open_with(lab, "/")
  expect free_marks(tab) == "729" and suggestion(tab) == "RRR"
  tab.click("Issue this mark")
  expect tab.is_visible("Enroll in E1")
}

test "a visit that's undone or half seen holds no mark" {
  tab = open_with(e1_to_e3(), "/")
  code = each("RRR", "RR?")
  log_at_bench(tab, code, "0", at: "E1")
  if code == "RRR" { tab.click("Undo") }
  expect free_marks(tab) == "729" and suggestion(tab) == "RRR"
  tab.click("Issue this mark")
  expect tab.address() == "/bees/1"
}

test "a mark that's seen flying in another tab can't be issued from a dialog that was open" {
  set_time_limit(120s)
  tab = open_dialog(e1_to_e3())
  expect not tab.is_disabled("Issue this mark")
  log_at_bench(open_tab("/"), "RRR", "0", at: "Feeder")
  expect tab.is_disabled("Issue this mark")
}

test "an older register's visits hold marks too, and a mark that was issued anyway stays" {
  tab = open_with(older_register(), "/bees/10")
  expect tab.is_visible("Green left, Green right, Green abdomen")

  // Seven marks are worn, GGG among them, and VVV is held.
  expect free_marks(tab) == "721"
}

fn close_to(codes: Str) -> Text {
  "This is close to an unknown bee's mark. {codes} fit nobody when seen, and may still be flying."
}

test "a mark that's close to an unknown bee's comes with a warning, and can be issued" {
  tab = open_with(e1_to_e3(), "/")
  log_at_bench(tab, "RRR", "0", at: "Feeder")
  is_close = each(true, false)
  expect assess(tab, "Red", if is_close { "Red" } else { "Green" }, "Green") == [
    if is_close {
      close_to("RRR")
    } else {
      "No other mark is being worn, so this one can't be confused."
    },
  ]

  tab.click("Issue this mark")
  expect tab.address() == "/bees/1"
}

test "that warning allows for look-alikes and sides, lasts as long as the hold, and hides no other" {
  var lab = three_bees()
  for (code, days) in [("YOP", 1), ("YOP", 2), ("RWC", 59), ("RWP", 61), ("RRR", 1), ("GG?", 1)] {
    _ = lab.log_visit(seen(code), days_ago(days))
  }

  tab = open_with(lab, "/")
  expect assess(tab, "Red", "White", "Green")
    == ["Only one dot clearly tells her from Bee 1 Ada or Bee 2 Bea.", close_to("YOP and RWC")]
}

// RWB was marked 61 days ago. OWB is in E1, and gets the trial when RWB is read there in poor
// light.
fn rwb_is_read(is_dead: Bool) -> BrowserTab {
  var lab = e1_to_e3()
  _ = lab.mark_bee(mark("RWB"), "", days_ago(61))
  if is_dead { find_dead(edit lab, 0, days_ago(61)) }
  _ = lab.enroll(lab.mark_bee(mark("OWB"), "", days_ago(0)), 0, days_ago(0), 0)
  tab = open_with(lab, "/")
  expect free_marks(tab) == "728"
  tab.click("Bench")
  tab.click(poor_light)
  log_at_bench(tab, "RWB", "1", at: "E1")
  expect tab.texts(css(".visits li")) == ["RWB Bee 2 Chose Rings at E1 · now Undo Trial"]
  tab
}

test "a mark that was read whole is held, though the visit was another bee's" {
  set_time_limit(120s)
  is_dead = each(false, true)
  var tab = rwb_is_read(is_dead)
  expect free_marks(tab) == "727"
  refusal = "This mark was read on Mar 1, 2027. It's held until Apr 30, 2027."
  expect assess(tab, "Red", "White", "Blue") == [refusal] and tab.is_disabled("Issue this mark")
  tab.click("Cancel")
  tab.visit("/bees/1")
  expect tab.texts(css(".pane header .badge")) == [if is_dead { "Dead" } else { "Presumed gone" }]
  expect tab.texts(css(".facts div"))[1..]
    == ["Last sign Dec 30, 2026", "Mark held until Apr 30, 2027"]

  tab = days_later(tab, 59, "/")
  expect assess(tab, "Red", "White", "Blue") == [refusal] and tab.is_disabled("Issue this mark")
  tab = days_later(tab, 2, "/")
  _ = assess(tab, "Red", "White", "Blue")
  tab.click("Issue this mark")
  expect tab.address() == "/bees/3"
}

test "Undo takes back that hold" {
  set_time_limit(120s)
  tab = rwb_is_read(each(false, true))
  tab.click("Undo")
  _ = assess(tab, "Red", "White", "Blue")
  tab.click("Issue this mark")
  expect tab.address() == "/bees/3"
}

test "a mark is held as it was read, and isn't an unknown bee's if it fit a known one" {
  set_time_limit(120s)
  tab = open_with(just_marked(["OWB"]), "/")
  tab.click(poor_light)
  for (code, free) in [("R?B", "728"), ("RWB", "727")] {
    log_at_bench(tab, code, "0", at: "Feeder")
    expect free_marks(tab) == free
  }

  for target in ["Bench", poor_light, "Left and right may be swapped"] { tab.click(target) }
  tab.type("Code", "WOB")
  tab.click("Seen at the feeder")
  expect tab.texts(css(".visits .badge")) == List.filled(3, "Sign of life")
  expect free_marks(tab) == "726"

  _ = assess(tab, "Red", "White", "Blue")
  expect tab.is_disabled("Issue this mark")
  paint(tab, "White", "Orange", "Blue")
  expect tab.is_disabled("Issue this mark")
  paint(tab, "Red", "White", "Green")
  expect tab.texts(css(".assessment p")) == ["Only one dot clearly tells her from Bee 1."]
  tab.click("Issue this mark")
  expect tab.address() == "/bees/2"
}

test "a register in which a mark was issued just after it was read still opens" {
  var lab = just_marked(["OWB"])
  var swapped = seen("WOB")
  swapped.glimpse.is_side_unsure = true
  for sighting in [seen_in_poor_light("R?B"), seen_in_poor_light("RWB"), swapped] {
    _ = lab.log_visit(sighting, days_ago(0))
  }

  var saved = saved_from(lab)
  saved.bees.push(bee_with("RWB", days_ago(0) + 1m))
  tab = open_with(saved, "/bees")
  expect tab.is_visible("2 marked, of whom 2 may be alive") and free_marks(tab) == "726"
}

test "a reading that outlasts her own wait is given in the refusal" {
  var lab = e1_to_e3()
  for code in ["RWB", "OWB"] { _ = lab.mark_bee(mark(code), "", days_ago(10)) }
  find_dead(edit lab, 0, days_ago(10))
  _ = lab.log_visit(seen_in_poor_light("RWB"), days_ago(1))
  expect assess(open_with(lab, "/"), "Red", "White", "Blue") == [
    "Bee 1 has this mark and is recorded as dead, but that could be a mistake. It's held until Apr 29, 2027. It was last read on Feb 28, 2027.",
  ]
}

test "the holds on marks that were read follow the waiting period" {
  set_time_limit(120s)
  var tab = open_with(just_marked(["OWB"]), "/")
  tab.click(poor_light)
  for code in ["RWB", "GGG"] { log_at_bench(tab, code, "0") }
  for (days, until) in [(90, "May 30, 2027"), (10, "Mar 11, 2027")] {
    set_wait(tab, days)
    expect assess(tab, "Red", "White", "Blue")
      == ["This mark was read on Mar 1, 2027. It's held until {until}."]
    expect tab.is_disabled("Issue this mark")
    paint(tab, "Green", "Green", "Green")
    expect tab.texts(css(".assessment p"))
      == ["An unknown bee was seen with this mark on Mar 1, 2027. It's held until {until}."]
    expect tab.is_disabled("Issue this mark")
    tab.click("Cancel")
  }

  expect free_marks(tab) == "726"
  tab = days_later(tab, 11, "/")
  expect free_marks(tab) == "729"
  for at, (left, right, abdomen) in [("Red", "White", "Blue"), ("Green", "Green", "Green")] {
    _ = assess(tab, left, right, abdomen)
    tab.click("Issue this mark")
    expect tab.address() == "/bees/{at + 2}"
  }
}

test "the suggestions start over once every free mark has been passed over" {
  var lab = just_marked(["RRR"])
  for id in lab.paints.ids() {
    was = copy lab.paints.all[id]
    is_in_stock = was.name == "Red" or was.name == "Green"
    lab.save_paint(id, Paint { ..was, is_in_stock }, lab.paints.lookalikes_of(id))
  }

  tab = open_dialog(lab)
  for code in ["GGG", "RGG", "GRG", "GGR", "RRG", "RGR", "GRR", "GGG", "RGG"] {
    expect tab.texts(css("dialog .code")) == [code]
    tab.click("Suggest another")
  }
}
