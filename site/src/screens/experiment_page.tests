import test_tabs { becomes_true, css, role }
import ../rules/bees { Exclusion }
import ../rules/experiments { Design, Experiment }
import ../rules/register { Register }
import ../testing/labs { three_bees, three_candidates }
import ../testing/shorthand { days_ago, mark, seen }
import ../testing/steps { open_with, store }

with test_tabs

// Study 0 takes 12 trials here. Ada and Cleo are in group A, and Bea and Dot are in group B. In
// each record, a 0 is a choice of Rings and a 1 is a choice of Spokes.
fn under_way() -> Register {
  var lab = three_bees()
  lab.save_experiment(0, Experiment {
    name: "Study 0",
    design: Design { first: 0, second: 1, trials: 12 },
  })

  _ = lab.mark_bee(mark("BBP"), "Dot", days_ago(2))
  for (code, record) in [
    ("RWB", "011010000100"), ("RGG", "0111"), ("PCY", "111100"), ("BBP", "000"),
  ] {
    _ = lab.enroll(
      lab.wearer(mark(code), days_ago(1)) else panic("she's marked"),
      0,
      days_ago(1),
      0,
    )
    for digit in record.bytes {
      _ = lab.log_visit(seen(code, at: 0, chose: digit - '0'), days_ago(1))
    }
  }

  lab.exclude(3, Exclusion { at: days_ago(1), reason: "Side bias", dropped_from: [0] })
  lab
}

test "each group lists its bees, and pools all but those who were dropped" {
  tab = open_with(under_way(), "/experiments/1")
  expect tab.texts(css(".group header small"))
    == ["2 bees, rewarded at Rings · 10 of 18 (56%)", "1 bee, rewarded at Spokes · 3 of 4 (75%)"]
  expect tab.texts(css(".member")) == [
    "RWB Bee 1 Ada Finished 8 of 12 (67%)",
    "PCY Bee 3 Cleo Training 2 of 6 (33%)",
    "RGG Bee 2 Bea Training 3 of 4 (75%)",
    "BBP Bee 4 Dot Dropped 0 of 3 (0%)",
  ]
  expect tab.attribute(css(".group.group-b .pattern"), "data-shape") == "spokes"
}

test "the curves are drawn from each block's pooled score" {
  tab = open_with(under_way(), "/experiments/1")
  expect tab.texts(css(".curve .block")) == ["1–5", "6–10", "11–12"]

  // Group A has 3 of 10, 5 of 6 and 2 of 2. The plot has 0% at 212, and 100% at 12.
  expect tab.attribute(css(".curve .group-a polyline"), "points") == "124,152 284,46 444,12"
  expect tab.attribute(css(".curve .group-b polyline"), "points") == "124,62"
  expect tab.attribute(css(".curve .group-b circle"), "aria-label")
    == "Group B, trials 1–5: 3 of 4 (75%)"
}

test "the keyboard can bring up a point's score" {
  tab = open_with(under_way(), "/experiments/1")
  tab.focus(role(:img, "Group A, trials 1–5: 3 of 10 (30%)"))
  tab.press("tab")
  expect becomes_true(2s, () => tab.texts(role(:tooltip)) == ["Group A, trials 6–10: 5 of 6 (83%)"])
}

test "only a naive bee is offered, and she takes the place that was freed" {
  var lab = under_way()
  for code in ["CCC", "YYG"] { _ = lab.mark_bee(mark(code), "", days_ago(1)) }
  _ = lab.log_visit(seen("?C", at: 0), days_ago(1))
  tab = open_with(lab, "/experiments/1")
  expect tab.texts(css(".eligible a")) == ["Bee 6"]
  expect tab.is_visible("The next bee goes in Group B, which is the smallest.")
  tab.click("Enroll Bee 6")
  tab.click("Enroll her")
  expect tab.texts(css(".group.group-b a")) == ["Bee 2 Bea", "Bee 6", "Bee 4 Dot"]
  expect tab.has_text(css(".newcomers"), "No bee is both naive and free.")
}

test "a bee who's exposed in another tab while the question is open isn't enrolled" {
  set_time_limit(120s)
  tab = open_with(three_bees(), "/experiments/3")
  expect tab.is_visible("She mustn't have seen Rings, Dots, or Rising bars, even possibly.")
  tab.click("Enroll Bee 1 Ada")
  bench = test_tabs.open_tab("/")
  bench.click("Study 0")
  bench.type("Code", "R")
  bench.click("Didn't land")
  tab.click("Enroll her")
  expect tab.is_visible("She can't join. She may have seen Rings.")
    and tab.count(css(".member")) == 0
}

test "a trainee who strays to a ruled-out pattern is flagged" {
  var lab = three_bees()
  _ = lab.enroll(0, 2, days_ago(1), 0)
  _ = lab.log_visit(seen("R", at: 0), days_ago(1))
  expect open_with(lab, "/experiments/3").texts(css(".stray"))
    == ["She may have seen Rings at another experiment since she joined."]
}

test "the list gives each experiment's groups, and how many can join" {
  tab = open_with(under_way(), "/experiments")
  expect tab.texts(css(".tile footer")) == [
    "Group A: 2 Group B: 1 0 can join",
    "Group A: 0 Group B: 0 Control: 0 1 can join",
    "Group A: 0 Group B: 0 0 can join",
  ]
  tab.click("Study 1")
  expect tab.is_visible("The next bee is drawn by lot for Group A, Group B, or Control.")
}

test "a tie is drawn by lot, so the first bee may go in any of the three groups" {
  set_time_limit(120s)
  lab = three_bees()
  var firsts = Set<Text>()
  tab = open_with(lab, "/")
  for _ in 0..24 {
    store(tab, lab)
    tab.visit("/experiments/2")
    tab.click("Enroll Bee 1 Ada")
    tab.click("Enroll her")
    firsts.add(tab.texts(css(".group:has(.member) h2")).join(""))
    if firsts.size == 3 { break }
  }

  expect firsts.keys().sorted() == ["Control", "Group A", "Group B"]
}

test "a missing trainee is flagged if a visit elsewhere fit her, though it's taken as another's" {
  var lab = three_bees()
  _ = lab.enroll(lab.mark_bee(mark("RYB"), "", days_ago(70)), 2, days_ago(70), 0)
  expect lab.log_visit(seen("R?B", at: 0), days_ago(1)).candidates == [0]
  expect open_with(lab, "/experiments/3").texts(css(".stray"))
    == ["She may have seen Rings at another experiment since she joined."]
}

test "a naive bee leaves every list of who can join once she's presumed gone" {
  is_gone = each(false, true)
  tab = open_with(three_candidates(days_ago(if is_gone { 61 } else { 0 })), "/experiments/2")
  expect tab.texts(css(".eligible a")).join(", ") == if is_gone { "" } else { "Bee 2, Bee 3" }
  tab.visit("/experiments")
  expect tab.texts(css(".tile footer"))[1]
    == "Group A: 1 Group B: 0 {if is_gone { 0 } else { 2 }} can join"
  tab.visit("/bees")
  expect tab.count(css("td", text: "E2")) == if is_gone { 0 } else { 2 }
}
