import ./glimpses { glimpse }
import ./marks { mark }
import ./register { day }

test "a bee who's presumed gone is a candidate only if no living bee fits" {
  var lab = Register()
  _ = lab.mark_bee(mark("RWB"), "Old", day(0))
  _ = lab.mark_bee(mark("RGG"), "Young", day(50))
  expect candidates(lab, glimpse("R"), day(60)) == [0, 1]
  expect candidates(lab, glimpse("R"), day(61)) == [1]
  expect candidates(lab, glimpse("RW"), day(61)) == [0]
  expect candidates(lab, glimpse("P"), day(61)).is_empty()
}

test "a reissued mark means only its new wearer" {
  var lab = Register()
  _ = lab.mark_bee(mark("RWB"), "Old", day(0))
  _ = lab.mark_bee(mark("RWB"), "Young", day(61))
  expect candidates(lab, glimpse("RWB"), day(each(30, 61, 200))) == [1]
}
