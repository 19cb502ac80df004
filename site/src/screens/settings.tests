import test_tabs { BrowserTab, css, open_tab }
import ../notebook { Notebook }
import ../rules/register { Register }
import ../testing/labs { three_bees, two_trial_studies }
import ../testing/saves { bee_with, saved_from, text_of }
import ../testing/shorthand { days_ago, find_dead, mark, seen, seen_in_poor_light }
import ../testing/steps { erase, open_backup, open_with, replace_by, set_wait, stored_notebook }

with test_tabs

test "a shorter wait warns of the marks that it frees, and then frees them" {
  tab = open_with(three_bees(), "/settings")
  tab.type("Days", "0")
  expect tab.is_disabled("Save")
  tab.type("Days", "1")
  expect tab.has_text(css("form .alert"), "free the marks of 3 bees")
  tab.click("Save")
  tab.visit("/bees")
  expect tab.is_visible("3 marked, of whom 0 may be alive")
}

test "a shorter wait also warns of the marks that it frees from unknown bees" {
  var lab = three_bees()
  for (code, days) in [("GGG", 5), ("GGG", 4), ("VVV", 5), ("VVV", 0), ("WWW", 70)] {
    _ = lab.log_visit(seen(code), days_ago(days))
  }

  tab = open_with(lab, "/settings")
  tab.type("Days", "1")
  expect tab.has_text(css("form .alert"), "free the marks of 4 bees")
}

test "a shorter wait also warns of a mark that was read at another bee's visit" {
  var lab = three_bees()
  _ = lab.log_visit(seen_in_poor_light("OWB"), days_ago(2))
  tab = open_with(lab, "/settings")
  tab.type("Days", "1")
  expect tab.has_text(css("form .alert"), "free the marks of 4 bees")
}

test "a shorter wait warns of a dead bee's mark too, but doesn't count her as alive" {
  var lab = three_bees()
  find_dead(edit lab, 0, days_ago(1))
  tab = open_with(lab, "/settings")
  tab.type("Days", "1")
  expect tab.texts(css("form .alert")) == [
    "This would free the marks of 2 bees who may be alive under the present period, and of 1 bee recorded as dead.",
  ]
}

test "a longer wait is refused if it would put one mark on two living bees" {
  var lab = three_bees()
  for days in [70, 1] { _ = lab.mark_bee(mark("GGG"), "", days_ago(days)) }
  tab = open_with(lab, "/settings")
  set_wait(tab, 90)
  expect tab.has_text(css("form .alert"), "Bee 4 would count as alive again")
  tab.type("Days", "69")
  tab.click("Save")
  expect tab.is_visible("The waiting period is now 69 days.")
}

test "a backup brings back what was erased" {
  tab = open_with(three_bees(), "/settings")
  tab.click("Download a backup")
  backup = copy tab.downloads()[0]
  expect backup.name == "marked-bees-2027-03-01.json"
  erase(tab)
  expect tab.is_visible("No bee has been marked yet")

  tab.click("Settings")
  open_backup(tab, backup.text())
  expect tab.is_visible(
    "The backup has 3 bees and 0 visits. It takes the place of the 0 bees and 0 visits here."
  )
  tab.click("Replace the register")
  expect tab.is_visible("3 marked, of whom 3 may be alive")
}

test "a file that isn't a backup changes nothing" {
  tab = open_with(three_bees(), "/settings")
  open_backup(tab, "\{}")
  expect tab.has_text(css(".toast"), "That file isn't a backup")
  tab.visit("/bees")
  expect tab.count(css("tbody tr")) == 3
}

test "another tab starts over when the register is replaced" {
  set_time_limit(120s)
  bench = open_with(three_bees(), "/")
  bench.click("Study 2")
  bench.type("Code", "RWB")
  settings = open_tab("/settings")
  erase(settings)
  expect bench.value("Code") == "" and bench.is_visible("Seen at the feeder")
}

test "a bee isn't enrolled in a register that was opened while the question was up" {
  set_time_limit(120s)
  pane = open_with(three_bees(), "/bees/1")
  pane.click("Enroll in Study 0")
  var other = two_trial_studies()
  _ = other.mark_bee(mark("GGG"), "Eve", days_ago(1))
  settings = open_tab("/settings")
  replace_by(settings, other)
  pane.click("Enroll her")
  expect pane.is_visible("The register has changed in another tab, so nothing was done.")
  expect pane.texts(css(".pane h2")) == ["Bee 1 Eve"]
  expect pane.texts(css(".openings small")) == ["She can join.", "She can join.", "She can join."]
}

test "a backup in which two living bees wear one mark changes nothing" {
  var lab = saved_from(three_bees())
  lab.bees.push(bee_with("RWB", lab.bees[0].marked_at + each(1m, 47h)))
  tab = open_with(three_bees(), "/settings")
  open_backup(tab, lab)
  expect tab.has_text(css(".toast"), "it breaks the register's rules")
  tab.visit("/bees")
  expect tab.count(css("tbody tr")) == 3
}

test "a large register that can't be read can still be erased" {
  tab = open_with("x".repeat(3_000_000), "/")
  erase(tab)
  tab.reload()
  expect tab.is_visible("No bee has been marked yet")
}

test "a question about a register that can't be read doesn't describe the sample" {
  tab = open_with("damaged", "/")
  if each(true, false) { tab.click("Erase the register") } else { open_backup(tab, three_bees()) }

  expect tab.has_text(css("dialog"), "the register that can't be read")
}

test "whatever was saved, replacing it leaves just the new register in the browser" {
  set_time_limit(120s)
  tab = open_tab("/nowhere")
  was = each(none, some("damaged"), some(text_of(two_trial_studies())))
  tab.store(:unsent, notebook.storage_key, was)
  tab.visit("/settings")
  lab = each(Register(), three_bees())
  if lab == Register() { erase(tab) } else { replace_by(tab, lab) }
  expect tab.stored_keys(:unsent) == [notebook.storage_key]
  expect stored_notebook(tab).lab == lab
}

test "agreeing to erase the sample doesn't erase a register that was begun meanwhile" {
  set_time_limit(120s)
  asked = open_tab("/")
  asked.click("Start your own register")
  other = open_tab("/")
  other.click("Start your own register")
  other.click("Erase and start")
  other.click("Mark a newcomer")
  other.click("Issue this mark")
  asked.click("Erase and start")
  expect other.is_visible("1 marked, of whom 1 may be alive")
  expect asked.is_visible("The register has changed in another tab, so nothing was done.")
}
