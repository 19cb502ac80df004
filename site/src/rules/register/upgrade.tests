import ../../testing/labs { e1_to_e3 }
import ../../testing/saves { without_strike_causes }
import ../../testing/shorthand { day, find_dead, mark, seen }

// RWB is marked on day 0 and seen on day 20, so she's presumed gone after day 80.
fn old_bee_and_trainee(today: Int) -> Register {
  var lab = e1_to_e3()
  _ = lab.mark_bee(mark("RWB"), "", day(0))
  _ = lab.log_visit(seen("RWB"), day(20))
  _ = lab.enroll(lab.mark_bee(mark("RGB"), "", day(today)), 0, day(today), 0)
  lab
}

test "an older strike is put down to her death, even if the clock was some weeks out" {
  (died_on, trial_on) = each((100, 100), (100, 105), (100, 110), (100, 170), (90, 80), (30, -5))
  var lab = old_bee_and_trainee(died_on)
  find_dead(edit lab, 0, day(died_on))
  _ = lab.log_visit(seen("R?B", at: 0, chose: 0), day(trial_on))
  lab.take_back_death(0, day(died_on + 10))
  expect without_strike_causes(lab).upgraded().visits.map(it => it.struck_by)
    == [none, :death_taken_back]
}

test "an older strike is put down to a hand if she was only presumed gone, between two deaths" {
  var lab = old_bee_and_trainee(100)
  find_dead(edit lab, 0, day(25))
  lab.take_back_death(0, day(30))
  expect lab.log_visit(seen("R?B", at: 0, chose: 0), day(100)).exposes(0)
  lab.strike(1)
  find_dead(edit lab, 0, day(101))
  lab.take_back_death(0, day(102))
  _ = lab.log_visit(seen("RWB"), day(103))
  lab.set_waiting_days(each(30, 60, 200), day(104))
  expect lab.visits[1].struck_by == :hand and without_strike_causes(lab).upgraded() == lab
}

test "no clock is wrong enough to restore a trial that may have been hers" {
  var lab = old_bee_and_trainee(200)
  find_dead(edit lab, 0, day(200))
  _ = lab.log_visit(seen("R?B", at: 0, chose: 0), day(each(-9000, 150, 259)))
  lab.take_back_death(0, day(each(0, 201, 9000)))
  lab = json.decode<Register>(json.encode(lab)).upgraded()
  expect lab.restore_trial(1) fails :ambiguous_trial
}
