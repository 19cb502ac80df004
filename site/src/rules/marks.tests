import ../testing/shorthand { mark }

fn gap_of(a: Str, b: Str) -> Int { gap(paints.starter_box(), mark(a), mark(b)) }

expect mark("RWB").code(paints.starter_box()) == "RWB"
expect gap_of("RWB", "GPY") == 3
expect gap_of("RWB", "RGP") == 2
expect gap_of("RWB", "RWG") == 1

test "look-alike paints and swapped sides don't tell marks apart" {
  expect gap_of("RWB", "OYV") == 0
  expect gap_of("RWB", "WRB") == 0
  expect gap_of("RWB", "YOG") == 1
}

test "the first 16 suggestions can all be told apart with a dot hidden" {
  box = paints.starter_box()
  var worn = List<Mark>(), gaps = List<Int>()
  for _ in 0..16 {
    next = suggest(box, worn, [], []) else panic("there are 729 marks")
    gaps.push(clearance(box, next, worn))
    worn.push(next)
  }

  // The nine paints fall into six sets of look-alikes, so six marks can differ in every dot.
  expect gaps == [3, 3, 3, 3, 3, 3, 2, 2, 2, 2, 2, 2, 2, 2, 2, 2]
}

test "a mark that's new is suggested before one that's retired, and never one that's declined" {
  box = paints.starter_box()
  expect suggest(box, [], [], []) == mark("RRR")
  expect suggest(box, [], [mark("RRR")], [mark("RRO")]) == mark("RRY")
}

test "there's no suggestion when the paints in stock have no mark left" {
  var box = Paintbox()
  expect suggest(box, [], [], []) is none
  box.save(0, paints.starter_box().all[0], [])
  expect suggest(box, [], [mark("RRR")], []) == mark("RRR")
  expect suggest(box, [mark("RRR")], [], []) is none
}
