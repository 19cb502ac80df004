import test_tabs { BrowserTab }
import ./notebook { Notebook }
import ./rules/bees { Exclusion }
import ./rules/register { Register }
import ./testing/labs { three_bees, two_trial_studies }
import ./testing/shorthand { days_ago, find_dead, mark, seen }
import ./testing/steps { open_backup, open_with, store, stored_notebook }

with test_tabs

table Question    | address: Str | button: Str          | yes: Str {
  erase           | "/settings"  | "Erase the register" | "Erase and start"
  open_backup     | "/settings"  | "Open a backup"      | "Replace the register"
  enroll          | "/bees/2"    | "Enroll in Study 0"  | "Enroll her"
  reinstate       | "/bees/3"    | "Reinstate"          | "Reinstate her"
  take_back_death | "/bees/4"    | "She's alive"        | "Take it back"
  strike          | "/visits"    | "Strike out visit 1" | "Strike it out"
  restore_trial   | "/visits"    | "Restore visit 2"    | "Restore it"
  log_unread      | "/"          | "Didn't land"        | "Log it anyway"
}

// The first bee has done a trial and had one struck out. The second is free, the third is excluded
// and the fourth is dead.
fn season(codes: [Str]) -> Register {
  var lab = two_trial_studies()
  for code in codes { _ = lab.mark_bee(mark(code), "", days_ago(2)) }
  _ = lab.enroll(0, 0, days_ago(1), 0)
  _ = lab.log_visit(seen(codes[0], at: 0, chose: 0), days_ago(1))
  _ = lab.log_visit(seen(codes[0], at: 0, chose: 1), days_ago(1))
  lab.strike(1)
  lab.exclude(2, Exclusion { at: days_ago(1), reason: "Torn wing" })
  find_dead(edit lab, lab.mark_bee(mark("VVV"), "", days_ago(2)), days_ago(1))
  lab
}

fn ask(question: Question, lab: Register) -> BrowserTab {
  tab = open_with(lab, question.address)
  if question == :open_backup { open_backup(tab, three_bees()) } else { tab.click(question.button) }

  expect tab.is_visible(question.yes)
  tab
}

test "no yes changes a register that has taken the place of the one it was asked about" {
  question = Question.all[each(0..Question.all.size)]
  tab = ask(question, season(["RWB", "RGG", "PCY"]))
  other = Notebook { lab: season(["GGG", "BBB", "WWW"]), edition: 1 }
  store(tab, other)
  tab.click(question.yes)
  expect stored_notebook(tab) == other
}

test "no yes loses a bee who was marked while the question was up" {
  question = Question.all[each(0..Question.all.size)]
  var lab = season(["RWB", "RGG", "PCY"])
  tab = ask(question, lab)
  _ = lab.mark_bee(mark("GGG"), "Eve", days_ago(0))
  store(tab, lab)
  tab.click(question.yes)
  expect stored_notebook(tab).lab.bees.get(4)?.name == "Eve"
}
