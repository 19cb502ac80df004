import ../../testing/labs { e1_to_e3 }
import ../../testing/shorthand {
  day, find_dead, glimpse, mark, refused_for, seen, seen_in_poor_light,
}

test "a death needs her whole mark on the body, and is recorded once" {
  var lab = Register()
  for code in ["RWB", "RGB"] { _ = lab.mark_bee(mark(code), "", day(0)) }
  death = Death { at: day(each(1, 100)), kind: :collected }
  for code in ["", "RW", "R?B", "RGB", "WRB", "OWB"] {
    body = Glimpse { ..glimpse(code), is_color_unsure: true, is_side_unsure: true }
    expect lab.record_death(0, body, death) fails :not_her_body
  }

  lab.record_death(0, glimpse("RWB"), death)
  expect find_dead(edit lab, 0, day(101)) fails :already_dead
  expect lab.bees.map(bee => bee.death) == [death, none]
}

test "a body with a reissued mark can only be its new wearer's" {
  var lab = Register()
  for marked_on in [0, 61] { _ = lab.mark_bee(mark("RWB"), "", day(marked_on)) }
  expect find_dead(edit lab, 0, day(62)) fails :mark_reissued
  find_dead(edit lab, 1, day(62))
  expect lab.log_visit(seen("RWB"), day(63)).candidates.is_empty()
}

test "taking back a death goes by who fit each visit when it was logged, whatever the clock said" {
  var lab = e1_to_e3()
  _ = lab.mark_bee(mark("RWB"), "", day(0))
  find_dead(edit lab, 0, day(10))
  _ = lab.log_visit(seen_in_poor_light("OWB", at: 1), day(5))
  _ = lab.log_visit(seen_in_poor_light("PWB", at: 0), day(11))

  // Red now looks like Pink, and no longer like Orange.
  lab.save_paint(0, copy lab.paints.all[0], [7])
  lab.take_back_death(0, day(12))
  expect eligibility.exposures(lab, 0).map(it => it.pattern) == [2, 3]
  expect lab.visits.all(visit => visit.candidates.is_empty())
}

test "each death answers only for its own bee, and for the visits while it stood" {
  var lab = e1_to_e3()
  for code in ["RWB", "RWG", "RGB"] { _ = lab.mark_bee(mark(code), "", day(0)) }
  _ = lab.enroll(2, 0, day(0), 0)
  for bee in 0..2 { find_dead(edit lab, bee, day(1)) }
  for code in ["R", "R?B", "R?B"] { _ = lab.log_visit(seen(code, at: 0, chose: 0), day(1)) }
  lab.strike(2)
  expect [0, 1].map(bee => lab.trials_at_stake(bee)) == [2, 1]

  lab.take_back_death(1, day(2))
  expect lab.visits.map(it => it.is_struck) == [true, false, true] and lab.trials_at_stake(0) == 1
  expect eligibility.exposures(lab, 0).is_empty()

  find_dead(edit lab, 1, day(3))
  _ = lab.log_visit(seen("RWG", at: 1), day(3))
  expect eligibility.exposures(lab, 1).map(it => (it.pattern, it.possible)) == [(0, 1), (1, 1)]
  expect lab.trials_at_stake(1) == 0
}

test "a death can't be taken back twice, or once her mark is reissued" {
  var lab = Register()
  _ = lab.mark_bee(mark("RWB"), "", day(0))
  find_dead(edit lab, 0, day(0))
  lab.take_back_death(0, day(100))
  expect lab.take_back_death(0, day(101)) fails :not_dead
  find_dead(edit lab, 0, day(101))
  _ = lab.mark_bee(mark("RWB"), "", day(161))
  expect lab.take_back_death(0, day(161)) fails :mark_reissued
}

test "neither Undo, another death nor a clock that's behind shortens a wait that started again" {
  var lab = Register()
  _ = lab.mark_bee(mark("RWB"), "", day(0))
  for taken_back_on in [50, 20] {
    find_dead(edit lab, 0, day(1))
    lab.take_back_death(0, day(taken_back_on))
  }

  visit = lab.log_visit(seen(each("RWB", "GGG")), day(55))
  if each(true, false) { find_dead(edit lab, 0, day(56)) }
  lab.undo_visit(visit)
  expect refused_for(lab, mark("RWB"), day(110)) is some(:given_to(0, _))
  expect lab.mark_bee(mark("RWB"), "", day(110) + 1ms) == 1
}
