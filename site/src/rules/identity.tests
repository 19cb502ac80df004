import ../testing/shorthand { day, find_dead, glimpse, mark }

test "a bee who's presumed gone is a candidate only if no living bee fits" {
  var lab = Register()
  _ = lab.mark_bee(mark("RWB"), "Old", day(0))
  _ = lab.mark_bee(mark("RGG"), "Young", day(50))
  expect candidates(lab, glimpse("R"), day(60)) == [0, 1]
  expect candidates(lab, glimpse("R"), day(61)) == [1]
  expect candidates(lab, glimpse("RW"), day(61)) == [0]
  expect candidates(lab, glimpse("P"), day(61)).is_empty()
}

test "a reissued mark means only its new wearer" {
  var lab = Register()
  _ = lab.mark_bee(mark("RWB"), "Old", day(0))
  _ = lab.mark_bee(mark("RWB"), "Young", day(61))
  expect candidates(lab, glimpse("RWB"), day(each(30, 61, 200))) == [1]
}

test "a dead bee is never a candidate, and doesn't keep out one who's presumed gone" {
  var lab = Register()
  _ = lab.mark_bee(mark("RWB"), "Old", day(0))
  _ = lab.mark_bee(mark("RGG"), "Young", day(50))
  find_dead(edit lab, 1, day(51))
  now = day(each(0, 51, 61, 200))
  expect candidates(lab, glimpse("R"), now) == [0]
  expect candidates(lab, glimpse("RGG"), now).is_empty()
}
