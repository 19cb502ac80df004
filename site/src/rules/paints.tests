fn teal() -> Paint {
  Paint { name: "Teal", letter: "T", color: colors.rgb(0x10, 0x90, 0x70) }
}

test "paints look alike in both directions, and only in the pairs that are listed" {
  box = starter_box()
  expect box.are_alike(0, 1) and box.are_alike(1, 0) and box.are_alike(4, 4)
  expect not box.are_alike(1, 2)
}

test "saving a paint replaces its look-alikes, from both sides" {
  var box = starter_box()
  box.save(9, teal(), [4, 5])
  expect box.lookalikes_of(5) == [6, 9]
  box.save(5, copy box.all[5], [])
  expect box.lookalikes_of(9) == [4] and box.lookalikes_of(6).is_empty()
}

test "no two paints have the same name, letter or color" {
  var box = starter_box()
  expect box.save(9, Paint { ..teal(), name: "GREEN " }, []) fails :name("Green")
  expect box.save(9, Paint { ..teal(), letter: "B" }, []) fails :letter("Blue")
  expect box.save(0, Paint { ..teal(), color: colors.rgb(255, 255, 255) }, []) fails :color("White")
}

test "a new color is close to the paints that resemble it" {
  expect starter_box().close_to(teal().color) == [4]
}
