import ../../testing/labs { two_trial_studies }
import ../../testing/shorthand { day, find_dead, mark, pattern, seen }
import ../patterns { Figure }

test "the wait can't be lengthened while that would put one mark on two living bees" {
  var lab = Register()
  _ = lab.mark_bee(mark("RWB"), "", day(0))
  _ = lab.mark_bee(mark("RWB"), "", day(70))
  expect lab.set_waiting_days(90, day(80)) fails :already_reissued(0)
  lab.set_waiting_days(79, day(80))
  lab.set_waiting_days(90, day(91))
}

test "a longer wait isn't refused for a dead bee, and her mark stays its new wearer's" {
  var lab = Register()
  _ = lab.mark_bee(mark("RWB"), "", day(0))
  find_dead(edit lab, 0, day(10))
  _ = lab.mark_bee(mark("RWB"), "", day(61))
  lab.set_waiting_days(90, day(61))
  expect not lab.has_shared_mark(day(61))
    and holds.on_mark(lab, mark("RWB"), day(61))?.reason == :given_to(1, none)
  find_dead(edit lab, 1, day(62))
  expect holds.on_mark(lab, mark("RWB"), day(62))?.reason == :given_to(1, none)
}

test "a card that an experiment shows or rules out can't be redrawn under its bees" {
  var lab = two_trial_studies()
  lab.save_pattern(5, pattern("Pinwheel", :pinwheel))
  design = Design { first: 0, second: 1, trials: 2, also_unseen: [5] }
  lab.save_experiment(0, Experiment { name: "Study 0", design })
  _ = lab.enroll(lab.mark_bee(mark("RWB"), "", day(0)), 0, day(0), 0)
  id = each(0, 1, 5)
  was = copy lab.catalog.patterns[id]
  figure = each(Figure { ..was.figure, shape: :falling }, Figure { ..was.figure, repeats: 5 })
  expect lab.save_pattern(id, Pattern { ..was, figure }) fails :figure_in_use
  expect lab.save_pattern(id, Pattern { ..was, name: "Renamed" }) succeeds
}

test "an experiment's design is fixed once a bee has visited it" {
  var lab = two_trial_studies()
  longer = Experiment { name: "Longer", design: Design { first: 0, second: 1, trials: 9 } }
  _ = lab.log_visit(seen("RWB", at: 0), day(0))
  expect lab.save_experiment(0, longer) fails :design_in_use
  lab.save_experiment(1, longer)
}
