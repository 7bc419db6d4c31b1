import /test/tripod { aimed, join_between, worst_error }

test "a rough guess is brought to the true angles and focal lengths" {
  focal = each(0.45, 0.67, 1.0)
  truth = [aimed(0.0, 15.0, 0.0, focal), aimed(30.0, 15.0, 2.0, focal), aimed(15.0, -5.0, 0.0, 1.2)]
  joins = [join_between(truth, 0, 1), join_between(truth, 2, 1), join_between(truth, 0, 2)]
  found = adjusted([aimed(0.0), aimed(40.0), aimed(20.0, -15.0)], joins)
  expect worst_error(found, truth) < 0.2
  expect found[0].focal.is_near(focal, 0.005)
}

test "a few wrong matches hardly count" {
  truth = [aimed(0.0, 10.0), aimed(35.0, 10.0)]
  var join = join_between(truth, 0, 1)
  for edit tie in join.consensus.ties[..join.ties().size / 8] { tie.to.y += 0.05 }
  expect worst_error(adjusted([aimed(0.0), aimed(30.0)], [join]), truth) < 0.2
}

test "photos that weren't zoomed get one focal length, though their ties are close together" {
  truth = [aimed(0.0, 10.0), aimed(35.0, 10.0)]
  var join = join_between(truth, 0, 1)
  join.consensus.ties.retain(tie => tie.from.squared_distance(Point { x: 0.3, y: 0.2 }) < 0.015)
  found = adjusted(truth, [join])
  expect found[0].focal.is_near(found[1].focal, 1e-4)
}
