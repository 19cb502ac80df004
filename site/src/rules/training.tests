import ../testing/labs { two_trial_studies }
import ../testing/shorthand { day, mark, seen }
import ./bees { Exclusion }
import ./eligibility
import ./marks

fn one_trainee() -> Register {
  var lab = two_trial_studies()
  for code in ["RWB", "RGG"] { _ = lab.mark_bee(mark(code), "", day(0)) }
  _ = lab.enroll(0, 0, day(0), 0)
  lab
}

test "a trial is a choice by a bee who's known, at her own experiment, until she has finished" {
  var lab = one_trainee()
  expect not lab.log_visit(seen("R", at: 0, chose: 0), day(1)).is_trial
  expect not lab.log_visit(seen("RWB", at: 0), day(1)).is_trial
  expect not lab.log_visit(seen("RWB", at: 1, chose: 2), day(1)).is_trial
  expect not lab.log_visit(seen("RGG", at: 0, chose: 0), day(1)).is_trial
  expect lab.log_visit(seen("RW", at: 0, chose: 0), day(1)).is_trial
  expect lab.log_visit(seen("RWB", at: 0, chose: 1), day(1)).is_trial
  expect not lab.log_visit(seen("RWB", at: 0, chose: 1), day(1)).is_trial
  expect trials_done(lab, 0, 0) == 2 and trials_done(lab, 1, 0) == 0
}

test "a trial that's struck out stops counting, but she has still seen the patterns" {
  var lab = one_trainee()
  _ = lab.log_visit(seen("RWB", at: 0, chose: 0), day(1))
  lab.strike(0)
  expect trials_done(lab, 0, 0) == 0
  expect eligibility.bar(lab, 0, 2, day(1)) == :saw(0)
}

test "an excluded bee keeps her trials and her mark, earns no more, and is still a candidate" {
  var lab = one_trainee()
  _ = lab.log_visit(seen("RWB", at: 0, chose: 0), day(1))
  lab.exclude(0, Exclusion { at: day(1), reason: "Side bias", dropped_from: [0] })
  expect not lab.log_visit(seen("RWB", at: 0, chose: 0), day(2)).is_trial
  expect lab.log_visit(seen("R"), day(2)).candidates == [0, 1]
  expect trials_done(lab, 0, 0) == 1 and lab.wearer(mark("RWB"), day(62)) == 0
}

test "the next newcomer takes a dropped bee's place, whatever the die says" {
  var lab = one_trainee()
  lab.exclude(0, Exclusion { at: day(1), reason: "Side bias", dropped_from: [0] })
  expect smallest_groups(lab, 0) == [:a, :b]
  expect lab.enroll(1, 0, day(1), 1) == :b
  expect lab.enroll(lab.mark_bee(mark("PPP"), "", day(1)), 0, day(1), each(0, 1, 5)) == :a
}

test "three groups fill evenly, however the die falls" (rolls: [u8; 9]) {
  var lab = two_trial_studies()
  for paint, roll in rolls {
    bee = lab.mark_bee(marks.Mark { left: paint, right: 0, abdomen: 0 }, "", day(0))
    _ = lab.enroll(bee, 1, day(0), roll)
  }

  expect Group.all.map(group => group_size(lab, 1, group)) == [3, 3, 3]
}

test "a tie is drawn evenly by the die's faces, between three groups or two" {
  var lab = two_trial_studies()
  for code in ["RWB", "RGG"] { _ = lab.mark_bee(mark(code), "", day(0)) }
  expect draws(lab, 0) == [2, 2, 2]
  expect lab.enroll(0, 1, day(0), 1) == :b
  expect draws(lab, 1) == [3, 0, 3]
}

// For each group of experiment 1, how many of the die's faces would put this bee in it.
fn draws(lab: Register, bee: BeeId) -> List<Size> {
  var faces = List.filled(Group.all.size, Size(0))
  for roll in 0..die_faces {
    var trial = lab
    faces[Int(trial.enroll(bee, 1, day(0), roll))] += 1
  }

  faces
}
