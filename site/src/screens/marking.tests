import test_tabs { BrowserTab, css, open_tab, wait }
import ../app { days_ago, dots_in, log_at_bench, open_with, three_bees }
import ../notebook { open_older }
import ../rules/paints { Paint }
import ../rules/register { Register, e1_to_e3, seen }

with test_tabs

fn paint(tab: BrowserTab, left: Str, right: Str, abdomen: Str) {
  tab.click("Left thorax: {left}")
  tab.click("Right thorax: {right}")
  tab.click("Abdomen: {abdomen}")
}

// Opens the dialog, chooses a mark and returns what's said about it.
pub fn assess(tab: BrowserTab, left: Str, right: Str, abdomen: Str) -> List<Text> {
  tab.visit("/bees")
  tab.click("Mark a newcomer")
  paint(tab, left, right, abdomen)
  tab.texts(css(".assessment p"))
}

fn open_dialog(lab: Register) -> BrowserTab {
  tab = open_with(lab, "/bees")
  tab.click("Mark a newcomer")
  tab
}

test "the suggested mark is issued, and her pane opens" {
  tab = open_dialog(three_bees())
  expect tab.texts(css("dialog .code")) == ["BBR"]
  expect tab.is_visible("Very hard to confuse. All three dots differ from every living bee's.")
  tab.click("Suggest another")
  expect dots_in(tab, "dialog .portrait") == ["#256bf0ff", "#256bf0ff", "#ff8a1fff"]
  tab.type("Name, if she has one", " Dot ")
  tab.click("Issue this mark")
  expect tab.address() == "/bees/4" and tab.count(css("dialog")) == 0
  expect tab.texts(css(".pane h2")) == ["Bee 4 Dot"]
  expect tab.is_visible("Blue left, Blue right, Orange abdomen")
}

test "a mark that's chosen by hand comes with a warning if it's close to another" {
  tab = open_dialog(three_bees())
  paint(tab, "Yellow", "Orange", "Blue")
  expect tab.has_text(css(".assessment"), "she could pass for Bee 1 Ada.")
  paint(tab, "Red", "White", "Green")
  expect tab.is_visible("Only one dot clearly tells her from Bee 1 Ada or Bee 2 Bea.")
  paint(tab, "Red", "Pink", "Pink")
  expect tab.has_text(css(".assessment"), "Any two of her dots")
}

test "a living bee's mark can't be issued, and one whose wait is over can" {
  var lab = three_bees()
  _ = lab.mark_bee(Mark { left: 4, right: 4, abdomen: 4 }, "Eve", days_ago(61))
  tab = open_dialog(lab)
  paint(tab, "Red", "White", "Blue")
  expect tab.is_disabled("Issue this mark")
  expect tab.is_visible(
    "Bee 1 Ada has this mark and may still be alive. It's held until Apr 28, 2027."
  )
  paint(tab, "Green", "Green", "Green")
  expect tab.is_visible("Bee 4 Eve wore this mark, and her waiting period is over.")
  tab.click("Issue this mark")
  expect tab.address() == "/bees/5"
}

test "two tabs that are offered the same mark can't both issue it" {
  set_time_limit(120s)
  first = open_dialog(three_bees())
  second = open_tab("/bees")
  second.click("Mark a newcomer")
  first.click("Issue this mark")
  expect second.has_text(css(".assessment"), "Bee 4 has this mark")
  expect second.is_disabled("Issue this mark")
}

test "with no paint in stock, the dialog says what to do" {
  var lab = Register()
  for id in lab.paints.ids() {
    lab.save_paint(id, Paint { ..lab.paints.all[id], is_in_stock: false }, [])
  }

  tab = open_dialog(lab)
  expect tab.has_text(css("dialog"), "No mark is free") and tab.is_disabled("Issue this mark")
}

fn free_marks(tab: BrowserTab) -> Text {
  tab.visit("/paints")
  tab.texts(css(".stats dt + dd"))[1]
}

// Opens the dialog, and returns the mark that it suggests.
fn suggestion(tab: BrowserTab) -> Text {
  tab.visit("/bees")
  tab.click("Mark a newcomer")
  tab.texts(css("dialog .code")).join("")
}

test "a mark that was seen flying and fit nobody is held for the waiting period" {
  (days, seen_on, until) =
    each((0, "Mar 1, 2027", "Apr 30, 2027"), (59, "Jan 1, 2027", "Mar 2, 2027"))
  var lab = e1_to_e3()
  _ = lab.log_visit(seen("RRR", at: 0), days_ago(days))
  tab = open_with(lab, "/")
  expect free_marks(tab) == "728" and suggestion(tab) != "RRR"
  paint(tab, "Red", "Red", "Red")
  expect tab.is_disabled("Issue this mark")
  expect tab.texts(css(".assessment p"))
    == ["An unknown bee was seen with this mark on {seen_on}. It's held until {until}."]
}

test "once its hold is over the mark is issued, to a bee who has seen nothing" {
  var lab = e1_to_e3()
  _ = lab.log_visit(seen("RRR", at: 0), days_ago(61))
  tab = open_with(lab, "/")
  expect free_marks(tab) == "729" and suggestion(tab) == "RRR"
  tab.click("Issue this mark")
  expect tab.is_visible("Enroll in E1")
}

test "a visit that's undone or half seen holds no mark" {
  tab = open_with(e1_to_e3(), "/")
  code = each("RRR", "RR?")
  log_at_bench(tab, code, "E1", "0")
  if code == "RRR" { tab.click("Undo") }
  expect free_marks(tab) == "729" and suggestion(tab) == "RRR"
  tab.click("Issue this mark")
  expect tab.address() == "/bees/1"
}

test "a mark that's seen flying in another tab can't be issued from a dialog that was open" {
  set_time_limit(120s)
  tab = open_dialog(e1_to_e3())
  expect not tab.is_disabled("Issue this mark")
  log_at_bench(open_tab("/"), "RRR", "Feeder", "0")
  expect tab.is_disabled("Issue this mark")
}

test "an older register's visits hold marks too, and a mark that was issued anyway stays" {
  tab = open_older("/bees/10")
  expect tab.is_visible("Green left, Green right, Green abdomen")

  // Seven marks are worn, GGG among them, and VVV is held.
  expect free_marks(tab) == "721"
}

fn close_to(codes: Str) -> Text {
  "This is close to an unknown bee's mark. {codes} fit nobody when seen, and may still be flying."
}

test "a mark that's close to an unknown bee's comes with a warning, and can be issued" {
  tab = open_with(e1_to_e3(), "/")
  log_at_bench(tab, "RRR", "Feeder", "0")
  is_close = each(true, false)
  expect assess(tab, "Red", if is_close { "Red" } else { "Green" }, "Green") == [
    if is_close {
      close_to("RRR")
    } else {
      "No other mark is being worn, so this one can't be confused."
    },
  ]

  tab.click("Issue this mark")
  expect tab.address() == "/bees/1"
}

test "that warning allows for look-alikes and sides, lasts as long as the hold, and hides no other" {
  var lab = three_bees()
  for (code, days) in [("YOP", 1), ("YOP", 2), ("RWC", 59), ("RWP", 61), ("RRR", 1), ("GG?", 1)] {
    _ = lab.log_visit(seen(code), days_ago(days))
  }

  tab = open_with(lab, "/")
  expect assess(tab, "Red", "White", "Green")
    == ["Only one dot clearly tells her from Bee 1 Ada or Bee 2 Bea.", close_to("YOP and RWC")]
}
