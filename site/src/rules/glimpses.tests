import ../testing/shorthand { glimpse, mark }

// Which of four similar marks a glimpse could have been.
fn fitting(seen: Glimpse) -> List<Str> {
  ["RWB", "OYB", "WRB", "RWG"].filter(code => seen.fits(paints.starter_box(), mark(code)))
}

test "each dot that's seen narrows the marks down" {
  expect fitting(glimpse("")) == ["RWB", "OYB", "WRB", "RWG"]
  expect fitting(glimpse("??B")) == ["RWB", "OYB", "WRB"]
  expect fitting(glimpse("?W")) == ["RWB", "RWG"]
  expect fitting(glimpse("RWB")) == ["RWB"]
  expect fitting(glimpse("G")).is_empty()
}

test "each doubt widens them again" {
  seen = glimpse("RWB")
  expect fitting(Glimpse { ..seen, is_color_unsure: true }) == ["RWB", "OYB"]
  expect fitting(Glimpse { ..seen, is_side_unsure: true }) == ["RWB", "WRB"]
  expect fitting(Glimpse { ..glimpse("Y"), is_color_unsure: true, is_side_unsure: true }).size == 4
}

test "a code is read in either case, and one with a strange letter or a fourth dot isn't" {
  box = paints.starter_box()
  expect from_code(box, " r?b ") == Glimpse { left: 0, abdomen: 5 }
  expect glimpse("w").code(box) == "W??"
  expect from_code(box, each("RX", "RWBG", "é", "R B")) is none
}
