import /test/tripod { aimed, join_between }

test "two bearings lead to where a third does, whatever the lens and the tilts" {
  (focal, pitch) = (each(0.4, 0.67, 1.25), each(0.0, 8.0))
  truth = List.filled_by(3, i => aimed(12.0 * F64(i) / focal, pitch * F64(i % 2), F64(i), focal))
  joins = [(0, 1), (2, 1), (0, 2)].map(
    ((first, second)) => join_between(truth, first, second).consensus.ties
  )
  found = best_focal(joins)
  expect (found / focal).is_near(1.0, 0.02)

  across = Bearing.of_ties(joins[0], found).then(Bearing.of_ties(joins[1], found).reversed())
  expect across.miss(joins[2]) < 0.002
}

test "a step along a wall is a shift, and a step toward it a zoom" {
  zoom = each(1.0, 1.5)
  ties = join_between([aimed(0.0), aimed(0.0)], 0, 1).consensus.ties.map(tie => {
    Tie { ..tie, to: Point { x: zoom * tie.to.x - 0.4, y: zoom * tie.to.y } }
  })

  bearing = Bearing.of_ties(ties, best_focal([copy ties]))
  expect bearing.distance().is_near(0.4, 0.001)
  expect bearing.reversed().miss(ties.map(tie => tie.reversed())) < 0.001
}

test "the steps of a circle add up to a turn, and what's behind the camera lands nowhere" {
  step = Bearing.of_ties(join_between([aimed(0.0), aimed(30.0)], 0, 1).consensus.ties, 2.0 / 3.0)
  var bearing = Bearing.same(2.0 / 3.0)
  for count in 1..=12 {
    bearing = bearing.then(step)
    if 4 <= count <= 8 { expect bearing.carry(Point { x: 0.0, y: 0.0 }) is none }
  }

  expect bearing.distance() < 0.01 and bearing.swing.to_degrees().is_near(-360.0, 0.5)
}
