import ../testing/labs { e1_to_e3, two_trial_studies }
import ../testing/shorthand {
  day, find_dead, glimpse, mark, pattern, refused_for, seen, seen_in_poor_light,
}
import ./issuing
import ./patterns { Figure }

test "a paint that's out of stock isn't issued or suggested" {
  var lab = Register()
  lab.save_paint(0, Paint { ..lab.paints.all[0], is_in_stock: false }, [])
  expect lab.mark_bee(mark("WWR"), "", day(0)) fails :out_of_stock
  expect issuing.suggest(lab, day(0), []) == mark("OOO")
}

test "the wait can't be lengthened while that would put one mark on two living bees" {
  var lab = Register()
  _ = lab.mark_bee(mark("RWB"), "", day(0))
  _ = lab.mark_bee(mark("RWB"), "", day(70))
  expect lab.set_waiting_days(90, day(80)) fails :already_reissued(0)
  lab.set_waiting_days(79, day(80))
  lab.set_waiting_days(90, day(91))
}

test "a saved register is read back, unless it breaks the rules" {
  var lab = Register()
  _ = lab.mark_bee(mark("RWB"), "Ada", day(0))
  _ = lab.mark_bee(mark("RWG"), "Bea", day(0))
  saved = json.encode(lab)
  expect json.try_decode<Register>(saved) == lab
  expect json.try_decode<Register>(saved.replace(`"abdomen":4`, `"abdomen":5`)) is none
  expect json.try_decode<Register>(saved.replace(`"abdomen":4`, `"abdomen":9`)) is none
}

test "an ambiguous sighting starts the wait again for every candidate, and for no other bee" {
  var lab = Register()
  for code in ["RWB", "RGG", "PPP"] { _ = lab.mark_bee(mark(code), "", day(0)) }
  expect lab.log_visit(seen("R"), day(50)).candidates == [0, 1]
  expect refused_for(lab, mark("RWB"), day(110)) is some(:given_to(0, _))
  expect refused_for(lab, mark("RGG"), day(110)) is some(:given_to(1, _))
  expect lab.mark_bee(mark("PPP"), "", day(61)) == 3
}

test "only the last visit can be taken back, which leaves no trace of it" {
  var lab = two_trial_studies()
  _ = lab.mark_bee(mark("RWB"), "", day(0))
  first = lab.log_visit(seen("RWB"), day(1))
  before = copy lab
  second = lab.log_visit(seen("RWB", at: 0), day(2))
  expect lab.take_back(first) fails :not_the_last_visit
  lab.take_back(second)
  expect lab == before
}

test "a card that an experiment shows or rules out can't be redrawn under its bees" {
  var lab = two_trial_studies()
  lab.save_pattern(5, pattern("Pinwheel", :pinwheel))
  design = Design { first: 0, second: 1, trials: 2, also_unseen: [5] }
  lab.save_experiment(0, Experiment { name: "Study 0", design })
  _ = lab.enroll(lab.mark_bee(mark("RWB"), "", day(0)), 0, day(0), 0)
  id = each(0, 1, 5)
  was = copy lab.catalog.patterns[id]
  figure = each(Figure { ..was.figure, shape: :falling }, Figure { ..was.figure, repeats: 5 })
  expect lab.save_pattern(id, Pattern { ..was, figure }) fails :figure_in_use
  expect lab.save_pattern(id, Pattern { ..was, name: "Renamed" }) succeeds
}

test "an experiment's design is fixed once a bee has visited it" {
  var lab = two_trial_studies()
  longer = Experiment { name: "Longer", design: Design { first: 0, second: 1, trials: 9 } }
  _ = lab.log_visit(seen("RWB", at: 0), day(0))
  expect lab.save_experiment(0, longer) fails :design_in_use
  lab.save_experiment(1, longer)
}

test "a death needs her whole mark on the body, and is recorded once" {
  var lab = Register()
  for code in ["RWB", "RGB"] { _ = lab.mark_bee(mark(code), "", day(0)) }
  death = Death { at: day(each(1, 100)), kind: :collected }
  for code in ["", "RW", "R?B", "RGB", "WRB", "OWB"] {
    body = Glimpse { ..glimpse(code), is_color_unsure: true, is_side_unsure: true }
    expect lab.record_death(0, body, death) fails :not_her_body
  }

  lab.record_death(0, glimpse("RWB"), death)
  expect find_dead(edit lab, 0, day(101)) fails :already_dead
  expect lab.bees.map(bee => bee.death) == [death, none]
}

test "a body with a reissued mark can only be its new wearer's" {
  var lab = Register()
  for marked_on in [0, 61] { _ = lab.mark_bee(mark("RWB"), "", day(marked_on)) }
  expect find_dead(edit lab, 0, day(62)) fails :mark_reissued
  find_dead(edit lab, 1, day(62))
  expect lab.log_visit(seen("RWB"), day(63)).candidates.is_empty()
}

test "a longer wait isn't refused for a dead bee, and her mark stays its new wearer's" {
  var lab = Register()
  _ = lab.mark_bee(mark("RWB"), "", day(0))
  find_dead(edit lab, 0, day(10))
  _ = lab.mark_bee(mark("RWB"), "", day(61))
  lab.set_waiting_days(90, day(61))
  expect not lab.has_shared_mark(day(61))
    and holds.on_mark(lab, mark("RWB"), day(61))?.reason == :given_to(1, none)
  find_dead(edit lab, 1, day(62))
  expect holds.on_mark(lab, mark("RWB"), day(62))?.reason == :given_to(1, none)
}

test "taking back a death goes by who fit each visit when it was logged, whatever the clock said" {
  var lab = e1_to_e3()
  _ = lab.mark_bee(mark("RWB"), "", day(0))
  find_dead(edit lab, 0, day(10))
  _ = lab.log_visit(seen_in_poor_light("OWB", at: 1), day(5))
  _ = lab.log_visit(seen_in_poor_light("PWB", at: 0), day(11))

  // Red now looks like Pink, and no longer like Orange.
  lab.save_paint(0, copy lab.paints.all[0], [7])
  lab.take_back_death(0, day(12))
  expect eligibility.exposures(lab, 0).map(it => it.pattern) == [2, 3]
  expect lab.visits.all(visit => visit.candidates.is_empty())
}

test "each death answers only for its own bee, and for the visits while it stood" {
  var lab = e1_to_e3()
  for code in ["RWB", "RWG", "RGB"] { _ = lab.mark_bee(mark(code), "", day(0)) }
  _ = lab.enroll(2, 0, day(0), 0)
  for bee in 0..2 { find_dead(edit lab, bee, day(1)) }
  for code in ["R", "R?B", "R?B"] { _ = lab.log_visit(seen(code, at: 0, chose: 0), day(1)) }
  lab.strike(2)
  expect [0, 1].map(bee => lab.trials_at_stake(bee)) == [2, 1]

  lab.take_back_death(1, day(2))
  expect lab.visits.map(it => it.is_struck) == [true, false, true] and lab.trials_at_stake(0) == 1
  expect eligibility.exposures(lab, 0).is_empty()

  find_dead(edit lab, 1, day(3))
  _ = lab.log_visit(seen("RWG", at: 1), day(3))
  expect eligibility.exposures(lab, 1).map(it => (it.pattern, it.possible)) == [(0, 1), (1, 1)]
  expect lab.trials_at_stake(1) == 0
}

test "a death can't be taken back twice, or once her mark is reissued" {
  var lab = Register()
  _ = lab.mark_bee(mark("RWB"), "", day(0))
  find_dead(edit lab, 0, day(0))
  lab.take_back_death(0, day(100))
  expect lab.take_back_death(0, day(101)) fails :not_dead
  find_dead(edit lab, 0, day(101))
  _ = lab.mark_bee(mark("RWB"), "", day(161))
  expect lab.take_back_death(0, day(161)) fails :mark_reissued
}

test "neither Undo, another death nor a clock that's behind shortens a wait that started again" {
  var lab = Register()
  _ = lab.mark_bee(mark("RWB"), "", day(0))
  for taken_back_on in [50, 20] {
    find_dead(edit lab, 0, day(1))
    lab.take_back_death(0, day(taken_back_on))
  }

  visit = lab.log_visit(seen(each("RWB", "GGG")), day(55))
  if each(true, false) { find_dead(edit lab, 0, day(56)) }
  lab.take_back(visit)
  expect refused_for(lab, mark("RWB"), day(110)) is some(:given_to(0, _))
  expect lab.mark_bee(mark("RWB"), "", day(110) + 1ms) == 1
}

// RWB is recorded as dead, and so R?B has earned RGB a trial in E1.
fn trial_that_fits_the_dead() -> Register {
  var lab = e1_to_e3()
  for code in ["RWB", "RGB"] { _ = lab.mark_bee(mark(code), "", day(0)) }
  _ = lab.enroll(1, 0, day(0), 0)
  find_dead(edit lab, 0, day(1))
  _ = lab.log_visit(seen("R?B", at: 0, chose: 0), day(2))
  lab
}

test "a death that's taken back outranks a strike by hand, before it or after" {
  var lab = trial_that_fits_the_dead()
  if each(true, false) {
    lab.strike(0)
    expect lab.visits[0].struck_by == :hand
  }

  lab.take_back_death(0, day(3))
  lab.strike(0)
  expect lab.visits[0].struck_by == :death_taken_back
}

test "a trial that fit a dead bee can be restored only until her death is taken back" {
  var lab = trial_that_fits_the_dead()
  lab.strike(0)
  lab.restore(0)
  expect lab == trial_that_fits_the_dead()
  if each(true, false) { lab.strike(0) }
  lab.take_back_death(0, day(3))
  expect lab.restore(0) fails :ambiguous_trial
  find_dead(edit lab, 0, day(4))
  expect lab.restore(0) fails :ambiguous_trial
}

test "only a trial that's struck out can be restored" {
  var lab = trial_that_fits_the_dead()
  _ = lab.log_visit(seen("GGG"), day(2))
  lab.strike(1)
  expect lab.restore(each(0, 1)) fails :not_struck
}

test "her trial can be restored after she has died and her mark has gone to another" {
  var lab = trial_that_fits_the_dead()
  lab.strike(0)
  find_dead(edit lab, 1, day(3))
  _ = lab.enroll(lab.mark_bee(mark("RGB"), "", day(70)), 0, day(70), 0)
  lab.restore(0)
  expect [1, 2].map(bee => training.trials_done(lab, bee, 0)) == [1, 0]
}
