import ../testing/shorthand { day, find_dead, mark, refused_for, seen, seen_in_poor_light }
import ./issuing

test "a mark is held to the last moment of the waiting period" {
  var lab = Register()
  expect lab.mark_bee(mark("RWB"), "", day(0)) == 0
  expect refused_for(lab, mark("RWB"), day(60)) is some(:given_to(0, _))
  expect lab.mark_bee(mark("RWB"), "", day(60) + 1ms) == 1
  expect lab.heir(0) == 1 and lab.heir(1) is none
}

test "an unknown bee's mark is held as it was read, from the latest date that it was seen on" {
  var lab = Register()
  var sighting = seen("RWB")
  (sighting.glimpse.is_color_unsure, sighting.glimpse.is_side_unsure) = (true, true)
  for seen_on in [0, 10, 5] { _ = lab.log_visit(sighting, day(seen_on)) }
  expect held_marks(lab, 60, day(10)).keys() == [mark("RWB")]
  expect on_mark(lab, mark("RWB"), day(each(-9000, 70)))
    == Hold { reason: :seen_on_unknown_bee(day(10)), until: day(70) }
  expect refused_for(lab, mark("RWB"), day(70)) == :seen_on_unknown_bee(day(10))
  expect lab.mark_bee(mark("RWB"), "", day(70) + 1ms) == 0
}

test "a hold runs from the latest reading, and only one that fit nobody is an unknown bee's" {
  var lab = Register()
  _ = lab.mark_bee(mark("OWB"), "", day(0))
  _ = lab.log_visit(seen_in_poor_light("RWB"), day(10))
  _ = lab.log_visit(seen("RWB"), day(5))
  expect on_mark(lab, mark("RWB"), day(each(-9000, 70)))
    == Hold { reason: :read_on_known_bee(day(10)), until: day(70) }
  expect [65, 66].map(today => issuing.close_unknowns(lab, mark("RWG"), day(today)).size) == [1, 0]
  expect refused_for(lab, mark("RWB"), day(70)) == :read_on_known_bee(day(10))
  expect lab.mark_bee(mark("RWB"), "", day(70) + 1ms) == 1
}

test "a clock that's been set back doesn't free a mark" {
  var lab = Register()
  _ = lab.mark_bee(mark("RWB"), "", day(1000))
  expect refused_for(lab, mark("RWB"), day(0)) is some(:given_to(0, _))
}

test "a bee who turns up after her wait has her mark held again" {
  var lab = Register()
  _ = lab.mark_bee(mark("RWB"), "", day(0))
  _ = lab.log_visit(seen("RWB"), day(100))
  expect refused_for(lab, mark("RWB"), day(101)) is some(:given_to(0, _))
}

test "a dead bee's mark isn't worn, but is held until the wait from her last sign ends" {
  var lab = Register()
  _ = lab.mark_bee(mark("RRR"), "", day(0))
  _ = lab.log_visit(seen("RRR"), day(5))
  find_dead(edit lab, 0, day(10))
  expect issuing.worn_marks(lab, day(10)).is_empty()
    and held_marks(lab, 60, day(10)).keys() == [mark("RRR")]
  expect issuing.suggest(lab, day(10), []) == mark("RRO")
  expect refused_for(lab, mark("RRR"), day(65)) is some(:given_to(0, _))
  expect lab.mark_bee(mark("RRR"), "", day(65) + 1ms) == 1
}

test "only her whole mark counts as seen since her death, and the latest date is given" {
  var lab = Register()
  for code in ["RWB", "OWB"] { _ = lab.mark_bee(mark(code), "", day(0)) }
  _ = lab.log_visit(seen("RWB"), day(1))
  find_dead(edit lab, 0, day(1))
  for code in ["RW", "OWB"] { _ = lab.log_visit(seen_in_poor_light(code), day(30)) }
  expect seen_since_death(lab, 0) is none

  // In poor light these are OWB's visits, but they hold RWB all the same.
  for seen_on in [20, 10] { _ = lab.log_visit(seen_in_poor_light("RWB"), day(seen_on)) }
  expect seen_since_death(lab, 0) == day(20) and for_bee(lab, 0).until == day(80)
  _ = lab.log_visit(seen("RWB"), day(5))
  expect seen_since_death(lab, 0) == day(20) and for_bee(lab, 0).until == day(80)
}
