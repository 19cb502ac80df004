import ../testing/labs { two_trial_studies }
import ../testing/shorthand { day, mark, seen }

fn two_reds_and_a_pink() -> Register {
  var lab = two_trial_studies()
  for code in ["RWB", "RGG", "PPP"] { _ = lab.mark_bee(mark(code), "", day(0)) }
  lab
}

test "a pattern that she has seen bars her wherever it's used or ruled out" {
  var lab = two_reds_and_a_pink()
  _ = lab.log_visit(seen("RWB", at: 0), day(1))
  expect bar(lab, 0, 0, day(1)) == :saw(0) and bar(lab, 0, 2, day(1)) == :saw(0)
  expect open_to(lab, 0, day(1)) == [1]
  expect lab.enroll(0, 2, day(1), 0) fails :barred(:saw(0))
}

test "an ambiguous sighting bars every candidate, and the feeder bars nobody" {
  var lab = two_reds_and_a_pink()
  _ = lab.log_visit(seen("PPP"), day(1))
  _ = lab.log_visit(seen("R", at: 1), day(1))
  expect bar(lab, each(0, 1), 2, day(1)) == :may_have_seen(3)
  expect eligible_bees(lab, 2, day(1)) == [2]
  expect eligible_bees(lab, 0, day(1)) == [0, 1, 2]
}

test "she trains in one experiment at a time, and never in the same one twice" {
  var lab = two_reds_and_a_pink()
  _ = lab.enroll(0, 0, day(0), 0)
  _ = lab.log_visit(seen("RWB", at: 0, chose: 0), day(1))
  expect bar(lab, 0, 1, day(1)) == :busy_in(0)
  _ = lab.log_visit(seen("RWB", at: 0, chose: 1), day(1))
  expect bar(lab, 0, 1, day(1)) is none and bar(lab, 0, 0, day(1)) == :already_joined
}

test "nobody joins a closed experiment, and an excluded or vanished bee joins nothing" {
  var lab = two_reds_and_a_pink()
  lab.save_experiment(0, experiments.Experiment { ..lab.catalog.experiments[0], is_open: false })
  lab.exclude(1, bees.Exclusion { at: day(1), reason: "Torn wing" })
  expect bar(lab, 0, 0, day(1)) == :closed
  expect bar(lab, 1, 1, day(1)) == :excluded
  expect bar(lab, 2, 1, day(61)) == :presumed_gone
}

test "a bee whose mark was reissued joins nothing, even if the clock goes back into her wait" {
  var lab = two_reds_and_a_pink()
  _ = lab.mark_bee(mark("RWB"), "", day(61))
  _ = lab.log_visit(seen("RWB", at: 0), day(61))
  expect lab.enroll(0, 0, day(59), 0) fails :barred(_)
}

test "a visit exposes those who fit it when it was logged, whatever looks alike later" {
  var lab = two_trial_studies()
  for code in ["OWB", "PWB"] { _ = lab.mark_bee(mark(code), "", day(0)) }
  _ = lab.mark_bee(mark("RGB"), "", day(61))
  var sighting = seen("R?B", at: 0)
  sighting.glimpse.is_color_unsure = true
  expect lab.log_visit(sighting, day(61)).candidates == [2]

  // Red now looks like Pink, and no longer like Orange. The clock is behind when RYB is marked.
  lab.save_paint(0, copy lab.paints.all[0], [7])
  _ = lab.mark_bee(mark("RYB"), "", day(50))
  lab.set_waiting_days(90, day(62))
  expect eligible_bees(lab.upgraded(), 0, day(62)) == [1, 3]
}
