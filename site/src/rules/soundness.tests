import json { Json }
import ../testing/labs { two_trial_studies }
import ../testing/saves { Saved, bee_with, saved_from }
import ../testing/shorthand { day, mark, seen }
import ./bees { Bee }
import ./experiments { Experiment }
import ./register { Register }

// RWB has done one trial in experiment 0. RGG has joined nothing, and has been to experiment 1.
fn sound() -> Saved {
  var lab = two_trial_studies()
  for code in ["RWB", "RGG"] { _ = lab.mark_bee(mark(code), "", day(0)) }
  _ = lab.enroll(0, 0, day(0), 0)
  _ = lab.log_visit(seen("RWB", at: 0, chose: 0), day(0))
  _ = lab.log_visit(seen("RGG", at: 1, chose: 2), day(0))
  saved_from(lab)
}

fn is_read_after(change: fn(edit Saved)) -> Bool {
  var saved = sound()
  change(edit saved)
  json.try_decode<Register>(json.encode(saved)) is not none
}

fn joining(bee: Size, experiment: Size, group: experiments.Group) -> Enrollment {
  Enrollment { bee, experiment, group, at: day(0) }
}

test "a register isn't read if a mark was reissued sooner than any waiting period allows" {
  expect not is_read_after(it => it.bees.push(bee_with("RWB", day(0) + 1m)))
  expect not is_read_after(it => it.bees.push(bee_with("RWB", day(1))))
  expect is_read_after(it => it.bees.push(bee_with("RWB", day(1) + 1ms)))
}

test "a register isn't read if a bee is in an experiment twice, or in a group that it lacks" {
  expect not is_read_after(it => it.enrollments.push(joining(0, 0, :b)))
  expect not is_read_after(it => it.enrollments.append([joining(1, 0, :a), joining(1, 0, :a)]))
  expect not is_read_after(it => it.enrollments.push(joining(1, 0, :control)))
  expect is_read_after(it => it.enrollments.push(joining(1, 0, :b)))
  expect is_read_after(it => it.enrollments.push(joining(0, 1, :control)))
}

test "a register isn't read if a trained bee went on to a study that rules out her pattern" {
  expect not is_read_after(it => it.enrollments.push(joining(0, 2, :a)))

  // She may have joined that one first, and left it when it was closed.
  expect is_read_after(it => it.enrollments.insert(0, joining(0, 2, :a)))
}

test "a register isn't read if a visit hides a pattern, or names a bee who doesn't fit" {
  expect not is_read_after(it => it.visits[1].shown = [])
  expect not is_read_after(it => it.visits[1].shown = [2, 4])
  expect not is_read_after(it => it.visits[1].sighting.experiment = none)
  expect not is_read_after(it => it.visits[1].candidates = [0])
}

test "a register isn't read if it credits a trial that wasn't earned" {
  expect not is_read_after(it => it.visits[1].is_trial = true)
  expect not is_read_after(it => it.visits[0].sighting.choice = each(none, some(2)))
  expect is_read_after(it => it.visits[0].sighting.choice = 1)
}

test "a register isn't read if it has one figure or one paint under two names" {
  expect not is_read_after(it => it.catalog.patterns[4].figure.shape = :rings)
  expect not is_read_after(it => it.paints.all[8].letter = "R")
  expect not is_read_after(it => it.paints.all[8].color = it.paints.all[0].color)
  expect is_read_after(
    it => for edit pattern in it.catalog.patterns { pattern.figure.shape = :artwork }
  )
}

test "a mark that's reissued too soon is shared until the first bee's wait ends" {
  var saved = sound()
  saved.bees.push(bee_with("RWB", day(2)))
  lab = json.decode<Register>(json.encode(saved))
  expect lab.has_shared_mark(day(each(0, 2, 60))) and not lab.has_shared_mark(day(60) + 1ms)
}

test "a clock that's set back doesn't make a reissued mark look shared" {
  var lab = Register()
  for marked_on in [0, 70] { _ = lab.mark_bee(mark("RWB"), "", day(marked_on)) }
  if each(false, true) { lab.set_waiting_days(90, day(91)) }
  expect not json.decode<Register>(json.encode(lab)).has_shared_mark(day(each(-9000, 30, 80)))
}

test "a register isn't read if a visit says that it fit a dead bee who isn't dead" {
  expect not is_read_after(it => it.visits[1].dead_fit = [each(0, 2)])
  expect is_read_after(it => {
    it.bees[0].death = bees.Death { at: day(0), kind: :collected }
    it.visits[1].dead_fit = [0]
  })
}

test "a register isn't read if a death was taken back after her last sign" {
  death = bees.Death { at: day(0), kind: :collected }
  days = each(0, 1)
  past = bees.PastDeath { death, taken_back_at: day(days) }
  expect is_read_after(it => it.bees[0].past_deaths = [past]) == (days == 0)
}
