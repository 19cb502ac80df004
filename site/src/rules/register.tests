import ../testing/shorthand { day, mark, refused_for, seen }
import ./issuing

test "a paint that's out of stock isn't issued or suggested" {
  var lab = Register()
  lab.save_paint(0, Paint { ..lab.paints.all[0], is_in_stock: false }, [])
  expect lab.mark_bee(mark("WWR"), "", day(0)) fails :out_of_stock
  expect issuing.suggest(lab, day(0), []) == mark("OOO")
}

test "a saved register is read back, unless it breaks the rules" {
  var lab = Register()
  _ = lab.mark_bee(mark("RWB"), "Ada", day(0))
  _ = lab.mark_bee(mark("RWG"), "Bea", day(0))
  saved = json.encode(lab)
  expect json.try_decode<Register>(saved) == lab
  expect json.try_decode<Register>(saved.replace(`"abdomen":4`, `"abdomen":5`)) is none
  expect json.try_decode<Register>(saved.replace(`"abdomen":4`, `"abdomen":9`)) is none
}

test "an ambiguous sighting starts the wait again for every candidate, and for no other bee" {
  var lab = Register()
  for code in ["RWB", "RGG", "PPP"] { _ = lab.mark_bee(mark(code), "", day(0)) }
  expect lab.log_visit(seen("R"), day(50)).candidates == [0, 1]
  expect refused_for(lab, mark("RWB"), day(110)) is some(:given_to(0, _))
  expect refused_for(lab, mark("RGG"), day(110)) is some(:given_to(1, _))
  expect lab.mark_bee(mark("PPP"), "", day(61)) == 3
}
