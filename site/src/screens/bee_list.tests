import test_tabs { css, open_tab }
import ../testing/labs { three_bees, twelve_bees }
import ../testing/shorthand { days_ago, mark, seen, spellings }
import ../testing/steps { open_with, search }

with test_tabs

test "each bee is listed with her standing and what she can join, latest first" {
  var lab = three_bees()
  _ = lab.mark_bee(mark("GGG"), "", days_ago(70))
  _ = lab.enroll(2, 0, days_ago(2), 0)
  _ = lab.log_visit(seen("RGG", at: 0), days_ago(1))
  tab = open_with(lab, "/bees")
  expect tab.is_visible("4 marked, of whom 3 may be alive")
  expect tab.texts(css("tbody tr")) == [
    "Bee 2 Bea RGG Available Study 1 1 day ago",
    "Bee 1 Ada RWB Available Study 0, Study 1, Study 2 2 days ago",
    "Bee 3 Cleo PCY In training 2 days ago",
    "Bee 4 GGG Presumed gone 2 months ago",
  ]
}

test "an empty register says so" {
  expect open_with(Register(), "/bees").is_visible("No bee has been marked yet.")
}

test "in the made-up season, a search for Bee 1 doesn't list bees 10 to 17" {
  tab = open_tab("/bees")
  search(tab, "Bee 1")
  expect tab.texts(css("tbody .row-link")) == ["Bee 1 Acacia"]
}

test "any bee's number finds just her, with a pane open or not" {
  set_time_limit(120s)
  lab = twelve_bees()
  tab = open_with(lab, each("/bees", "/bees/5"))
  for number in 0..=13 {
    her: List<Text> = if lab.bees.get(number - 1) is some(bee) {
      [bee.title(number - 1)]
    } else {
      []
    }

    for words in spellings(number) {
      search(tab, words)
      expect (words, tab.texts(css("tbody .row-link"))) == (words, her)
    }
  }
}
