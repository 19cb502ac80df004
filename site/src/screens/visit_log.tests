import csv
import test_tabs { BrowserTab, css }
import time
import ../app { days_ago, open_with, three_bees }
import ../rules/bees { Exclusion }
import ../rules/marks { mark }
import ../rules/register { Register, e1_to_e3, seen }

with test_tabs

// Ada is in group B of Study 0, which is rewarded at Spokes. Cleo was a control in Study 1.
fn five_visits() -> Register {
  var lab = three_bees()
  _ = lab.enroll(0, 0, days_ago(1), 1)
  _ = lab.enroll(2, 1, days_ago(1), 2)
  for sighting in [
    seen("RWB", at: 0, chose: 1),
    seen("R", at: 0, chose: 1),
    seen("?W", at: 0, chose: 0),
    seen("P", at: 1, chose: 2),
    seen("GGG"),
  ] {
    _ = lab.log_visit(sighting, time.parse("2027-02-28T09:30:00Z") else panic("that's a time"))
  }

  lab.exclude(2, Exclusion { at: days_ago(0), reason: "Side bias", dropped_from: [1] })
  lab
}

test "the log has every visit, latest first" {
  tab = open_with(five_visits(), "/visits")
  expect tab.texts(css("tbody td:nth-child(3)")) == ["GGG", "P??", "?W?", "R??", "RWB"]
  expect tab.texts(css("tbody td:nth-child(4)"))
    == ["An unknown bee", "Bee 3 Cleo", "Bee 1 Ada", "Bee 1 Ada, Bee 2 Bea", "Bee 1 Ada"]
  expect tab.texts(css("tbody td:nth-child(6)")) == ["", "Checks", "Rings", "Spokes", "Spokes"]
  expect tab.texts(css("tbody .badge"))
    == ["No match", "Trial", "Trial", "Possible exposure", "Trial"]
}

test "her pane leads to the visits that may have been hers" {
  tab = open_with(five_visits(), "/bees/2")
  tab.click("See her 1 visit in the log")
  expect tab.texts(css("tbody td:nth-child(3)")) == ["R??"]
}

test "a trial that's struck out stays in the log, and leaves her score" {
  tab = open_with(five_visits(), "/visits")
  tab.click("Strike out visit 3")
  tab.click("Strike it out")
  expect tab.texts(css("tbody .badge"))[2] == "Struck out"
  tab.visit("/bees/1")
  expect tab.texts(css(".study small")) == ["Group B, rewarded at Spokes · 1 of 1 (100%)"]
}

test "the spreadsheet scores each trial, and has only the rows that match" {
  tab = open_with(five_visits(), "/visits")
  tab.click("Download these as CSV")
  expect tab.downloads()[0].body.starts_with("\u{feff}")
  expect csv.rows(tab.downloads()[0].text(), ',').map(cells => cells.join(",")) == [
    "visit,time,seen,candidates,experiment,choice,effect,group,correct,dropped,strayed",
    "1,2027-02-28T09:30:00.000Z,RWB,1,Study 0,Spokes,Trial,Group B,1,0,0",
    "2,2027-02-28T09:30:00.000Z,R??,1 2,Study 0,Spokes,Possible exposure,,,,",
    "3,2027-02-28T09:30:00.000Z,?W?,1,Study 0,Rings,Trial,Group B,0,0,0",
    "4,2027-02-28T09:30:00.000Z,P??,3,Study 1,Checks,Trial,Control,,1,0",
    "5,2027-02-28T09:30:00.000Z,GGG,,,,No match,,,,",
  ]

  tab.type("Search", "Cleo")
  test_tabs.wait(1s)
  tab.click("Download these as CSV")
  expect tab.downloads()[1].text().lines().size == 2
}

// The rows of a new download, without the header or the times.
pub fn downloaded_rows(tab: BrowserTab) -> List<Text> {
  tab.click("Download these as CSV")
  file = tab.downloads().last() else panic("one was just downloaded")
  csv.rows(file.text(), ',')[1..].map(cells => cells[2..].join(","))
}

test "the spreadsheet flags the trials that came after she strayed, even if it omits that visit" {
  var lab = e1_to_e3()
  _ = lab.enroll(lab.mark_bee(mark("RWB"), "", days_ago(1)), 2, days_ago(1), 0)
  for sighting in [seen("RWB", at: 2, chose: 4), seen("RWB", at: 0, chose: 0)] {
    _ = lab.log_visit(sighting, days_ago(1))
  }

  _ = lab.log_visit(seen("RWB", at: 2, chose: 4), days_ago(1))
  tab = open_with(lab, "/visits")
  rows: List<Text> = [
    "RWB,1,E3,Rising,Trial,Group A,1,0,0",
    "RWB,1,E1,Rings,Exposure,,,,",
    "RWB,1,E3,Rising,Trial,Group A,1,0,1",
  ]

  expect downloaded_rows(tab) == rows
  tab.type("Search", "Rising")
  test_tabs.wait(1s)
  expect downloaded_rows(tab) == [rows[0], rows[2]]
  tab.visit("/bees/1")
  expect tab.texts(css(".study > .muted")) == ["Group A, rewarded at Rising · 2 of 2 (100%)"]
}

test "an empty log says so" {
  tab = open_with(Register(), "/visits")
  expect tab.is_visible("No visit has been logged yet.")
    and tab.is_disabled("Download these as CSV")
}
