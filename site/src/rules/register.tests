import ./marks { mark }

// The moment at which this many days have passed since the tests' first morning.
pub fn day(number: Int) -> Moment {
  (Moment.checked_from_ms(1_800_000_000_000) else panic("that's in 2027")) + 24h * number
}

test "a mark is held to the last moment of the waiting period" {
  var lab = Register()
  expect lab.mark_bee(mark("RWB"), "", day(0)) == 0
  expect lab.mark_bee(mark("RWB"), "", day(60)) fails :mark_taken(0)
  expect lab.mark_bee(mark("RWB"), "", day(60) + 1ms) == 1
  expect lab.heir(0) == 1 and lab.heir(1) is none
}

test "a clock that's been set back doesn't free a mark" {
  var lab = Register()
  _ = lab.mark_bee(mark("RWB"), "", day(1000))
  expect lab.mark_bee(mark("RWB"), "", day(0)) fails :mark_taken(0)
}

test "a paint that's out of stock isn't issued or suggested" {
  var lab = Register()
  lab.save_paint(0, Paint { ..lab.paints.all[0], is_in_stock: false }, [])
  expect lab.mark_bee(mark("WWR"), "", day(0)) fails :out_of_stock
  expect lab.suggest_mark(day(0), []) == mark("OOO")
}

test "the wait can't be lengthened while that would put one mark on two living bees" {
  var lab = Register()
  _ = lab.mark_bee(mark("RWB"), "", day(0))
  _ = lab.mark_bee(mark("RWB"), "", day(70))
  expect lab.set_waiting_days(90, day(80)) fails :already_reissued(0)
  lab.set_waiting_days(79, day(80))
  lab.set_waiting_days(90, day(91))
}

test "a saved register is read back, unless it breaks the rules" {
  var lab = Register()
  _ = lab.mark_bee(mark("RWB"), "Ada", day(0))
  _ = lab.mark_bee(mark("RWG"), "Bea", day(0))
  saved = json.encode(lab)
  expect json.try_decode<Register>(saved) == lab
  expect json.try_decode<Register>(saved.replace(`"abdomen":4`, `"abdomen":5`)) is none
  expect json.try_decode<Register>(saved.replace(`"abdomen":4`, `"abdomen":9`)) is none
}
