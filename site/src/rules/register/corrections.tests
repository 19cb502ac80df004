import ../../testing/labs { e1_to_e3, two_trial_studies }
import ../../testing/shorthand { day, find_dead, mark, seen }

// RWB is recorded as dead, and so R?B has earned RGB a trial in E1.
fn trial_that_fits_the_dead() -> Register {
  var lab = e1_to_e3()
  for code in ["RWB", "RGB"] { _ = lab.mark_bee(mark(code), "", day(0)) }
  _ = lab.enroll(1, 0, day(0), 0)
  find_dead(edit lab, 0, day(1))
  _ = lab.log_visit(seen("R?B", at: 0, chose: 0), day(2))
  lab
}

test "only the last visit can be undone, which leaves no trace of it" {
  var lab = two_trial_studies()
  _ = lab.mark_bee(mark("RWB"), "", day(0))
  first = lab.log_visit(seen("RWB"), day(1))
  before = copy lab
  second = lab.log_visit(seen("RWB", at: 0), day(2))
  expect lab.undo_visit(first) fails :not_the_last_visit
  lab.undo_visit(second)
  expect lab == before
}

test "a death that's taken back outranks a strike by hand, before it or after" {
  var lab = trial_that_fits_the_dead()
  if each(true, false) {
    lab.strike(0)
    expect lab.visits[0].struck_by == :hand
  }

  lab.take_back_death(0, day(3))
  lab.strike(0)
  expect lab.visits[0].struck_by == :death_taken_back
}

test "a trial that fit a dead bee can be restored only until her death is taken back" {
  var lab = trial_that_fits_the_dead()
  lab.strike(0)
  lab.restore_trial(0)
  expect lab == trial_that_fits_the_dead()
  if each(true, false) { lab.strike(0) }
  lab.take_back_death(0, day(3))
  expect lab.restore_trial(0) fails :ambiguous_trial
  find_dead(edit lab, 0, day(4))
  expect lab.restore_trial(0) fails :ambiguous_trial
}

test "only a trial that's struck out can be restored" {
  var lab = trial_that_fits_the_dead()
  _ = lab.log_visit(seen("GGG"), day(2))
  lab.strike(1)
  expect lab.restore_trial(each(0, 1)) fails :not_struck
}

test "her trial can be restored after she has died and her mark has gone to another" {
  var lab = trial_that_fits_the_dead()
  lab.strike(0)
  find_dead(edit lab, 1, day(3))
  _ = lab.enroll(lab.mark_bee(mark("RGB"), "", day(70)), 0, day(70), 0)
  lab.restore_trial(0)
  expect [1, 2].map(bee => training.trials_done(lab, bee, 0)) == [1, 0]
}
