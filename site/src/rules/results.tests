import ../testing/labs { two_trial_studies }
import ../testing/shorthand { day, mark, seen }
import ./bees { Exclusion }

// RWB is in group A of experiment 2, which rewards pattern 3, and PPP is in group B.
fn two_trainees() -> Register {
  var lab = two_trial_studies()
  for code in ["RWB", "PPP"] {
    _ = lab.enroll(lab.mark_bee(mark(code), "", day(0)), 2, day(0), 0)
  }

  lab
}

fn stages(lab: Register, now: Moment) -> List<Stage> {
  of_experiment(lab, 2, now).map(it => it.stage)
}

expect Score { correct: 2, trials: 3 }.percent() == 67 and score([]).percent() is none
expect [1, 10, 11, 50, 51, 999].map(block_size) == [1, 1, 5, 5, 10, 100]

test "the same choice is right for one group and wrong for the other" {
  var lab = two_trainees()
  for code in ["RWB", "PPP", "RWB"] { _ = lab.log_visit(seen(code, at: 2, chose: 3), day(1)) }
  members = of_experiment(lab, 2, day(1))
  expect members.map(it => it.outcomes) == [[true, true], [false]]
  expect curve(members, 1) == [Score { correct: 1, trials: 2 }, Score { correct: 1, trials: 1 }]
  expect curve(members, 5) == [pooled(members)] and pooled(members).percent() == 67
}

test "a control is scored on the first pattern" {
  var lab = two_trial_studies()
  expect lab.enroll(lab.mark_bee(mark("RWB"), "", day(0)), 1, day(0), 2) == :control
  for choice in [2, 3] {
    _ = lab.log_visit(seen("RWB", at: 1, chose: Size(choice)), day(1))
  }

  expect of_bee(lab, 0, day(1))[0].outcomes == [true, false]
}

test "a bee who stops coming is missing, and one who's excluded counts unless she's dropped" {
  var lab = two_trainees()
  for _ in 0..2 { _ = lab.log_visit(seen("RWB", at: 2, chose: 3), day(1)) }
  expect stages(lab, day(1)) == [:finished, :training]
  expect stages(lab, day(99)) == [:finished, :missing]
  lab.exclude(0, Exclusion { at: day(2), reason: "Side bias", dropped_from: [2] })
  lab.exclude(1, Exclusion { at: day(2), reason: "Torn wing" })
  expect stages(lab, day(2)) == [:dropped, :stopped]
  members = of_experiment(lab, 2, day(2))
  expect counted(members, :a).is_empty() and counted(members, :b).size == 1
}

test "straying to a ruled-out pattern is flagged, unless all her trials came first" {
  var lab = two_trainees()
  for _ in 0..2 { _ = lab.log_visit(seen("RWB", at: 2, chose: 3), day(1)) }
  _ = lab.log_visit(seen("???", at: 0), day(2))
  expect of_experiment(lab, 2, day(2)).map(it => it.stray_sight) == [none, 0]
  for _ in 0..2 { _ = lab.log_visit(seen("PPP", at: 2, chose: 3), day(3)) }
  expect of_bee(lab, 1, day(3))[0].stray_sight == 0
}
