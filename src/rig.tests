import /test/tripod { aimed, join_between, join_by, worst_error }
import ./geometry { Tie }

fn fit_by(count: Size, best_first: [Join]) -> Rig? { fit(count, Trusted { best_first }) }

fn in_a_row(truth: [Camera]) -> List<Join> {
  List.filled_by(truth.size - 1, i => join_between(truth, i, i + 1))
}

test "a camera on a tripod is found, whatever its lens and its tilt" {
  (focal, pitch) = (each(0.35, 0.67, 1.4), each(-20.0, 0.0, 20.0))
  truth = List.filled_by(4, i => aimed(F64(i) * 20.0 / focal, pitch, 0.0, focal))
  found = fit_by(4, in_a_row(truth)) else panic("it was taken for a wall")
  expect worst_error(found.cameras, truth) < 0.5
}

test "so is a shot that's zoomed, on its side or upside down" {
  odd = aimed(20.0, 5.0, each(0.0, 90.0, 180.0), each(0.67, 1.2))
  truth = [aimed(0.0), odd, aimed(40.0)]
  found = fit_by(3, in_a_row(truth)) else panic("it was taken for a wall")
  expect worst_error(found.cameras, truth) < 0.3
}

test "a join that contradicts earlier ones is left out" {
  truth = [aimed(0.0), aimed(25.0), aimed(50.0)]
  (claimed, kept) = each((50.0, 3), (55.0, 2))
  across = join_between([truth[0], truth[1], aimed(claimed)], 0, 2)
  found = fit_by(3, in_a_row(truth) + [across]) else panic("it was taken for a wall")
  expect found.joins.size == kept and worst_error(found.cameras, truth) < 0.2
}

test "a camera that moved along a wall, or didn't move, wasn't turned" {
  step = each(0.0, 0.4)
  ties = join_between([aimed(0.0), aimed(0.0)], 0, 1).consensus.ties
  moved = ties.map(tie => Tie { ..tie, to: Point { ..tie.to, x: tie.to.x - step } })
  copied = ties.map(tie => Tie { ..tie, to: tie.from })
  expect fit_by(2, [join_by(0, 1, each(moved, copied))]) is none
}

test "a circle is closed, though each step seems longer than it was" {
  truth = List.filled_by(10, i => aimed(36.0 * F64(i), 8.0))
  reach = each(0.0, 0.25)
  joins = List.filled_by(10, i => join_between(truth, i, (i + 1) % 10, reach))
  closed = fit_by(10, joins) else panic("it was taken for a wall")
  expect closed.goes_round() and closed.joins.all(join => closed.typical_miss(join) < 0.006)
  expect fit_by(10, joins[..9])?.goes_round() == false
}

test "two doors that look alike don't close a circle" {
  truth = List.filled_by(each(6, 9), i => aimed(36.0 * F64(i)))
  ties = join_between(truth, 0, 1).consensus.ties[..30]
  false_join = join_by(truth.size - 1, 0, ties)
  found = fit_by(truth.size, in_a_row(truth) + [false_join]) else panic("it was taken for a wall")
  expect not found.goes_round() and found.joins.size == truth.size - 1
}
