import ./rules/marks
import ./testing/shorthand { day }

test "the sample's marks are hard to confuse, and none of it lies in the future" {
  lab = season(day(0))
  for id, bee in lab.bees {
    expect marks.clearance(lab.paints, bee.mark, lab.bees[..id].map(it => it.mark)) >= 2
    expect bee.last_sign_at <= day(0)
  }

  expect lab.bee_ids().count(id => lab.may_be_alive(id, day(0))) == 14
}

test "the sample has a dead bee" {
  expect season(day(0)).bees.filter(bee => bee.is_dead()).map(bee => bee.name) == ["Tuart"]
}
