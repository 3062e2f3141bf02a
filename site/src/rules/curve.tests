test "a line fills the steps between its ends, in either direction" {
  (low, high) = (Point { step: 2, height: 10 }, Point { step: 5, height: 70 })
  expect Curve.through([low, high]).heights == [0, 0, 10, 30, 50, 70]
  expect Curve.through([high, low]).heights == [0, 0, 10, 30, 50, 70]
}

test "a line ends at the pointer and changes nothing beside it" (
  before: Curve,
  from: Point,
  to: Point,
) {
  var curve = copy before
  curve.draw(from, to)
  expect curve.at(to.step) == to.height
  for step in 0..400 {
    if step < min(from.step, to.step) or step > max(from.step, to.step) {
      expect curve.at(step) == before.at(step)
    }
  }
}
