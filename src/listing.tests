import /test/tripod { aimed, join_between }
import ./consensus { spots_to_join }
import ./joins { Join }

// Every two photos that have enough ties are joined, if their numbers are at most `farthest` apart.
// A 24 mm lens has a radius of 200 pixels.
fn plan_for(truth: [Camera], width: Int = 300, farthest: Size = 99) -> Layout {
  var joins = List<Join>()
  for second in 0..truth.size {
    for first in max(second - farthest, 0)..second {
      joins.push(join_between(truth, first, second))
    }
  }

  shots = List.filled_by(truth.size, photo => Shot { photo, width, height: width * 2 / 3 })
  best_first = joins.filter(join => join.ties().size >= spots_to_join)
  arrange(shots, Trusted { best_first }, shots.map(_ => List<Edge>()))
}

fn order_of(plan: Layout) -> List<Size> { plan.placements.map(each => each.shot.photo) }

test "level shots are cropped to their corners, at their own resolution" {
  plan = plan_for([aimed(40.0), aimed(80.0), aimed(0.0)])
  expect order_of(plan) == [2, 0, 1] and plan.cropped_out.is_empty()

  // They span 153.7 degrees, and a photo's side is 5/4 as far away as its middle.
  expect 530 <= plan.width <= 538 and 159 <= plan.height <= 162
}

test "a shot that's mostly outside the largest rectangle keeps its place" {
  truth = [aimed(0.0), aimed(40.0), aimed(80.0), aimed(30.0, 32.0), aimed(50.0, 15.0)].list()
  tall = plan_for(truth)
  expect order_of(tall) == [0, 3, 1, 4, 2] and tall.cropped_out == [2]
  expect tall.width * tall.height > 538 * 162

  wide = plan_for(truth + [aimed(120.0)])
  expect order_of(wide) == [0, 3, 1, 4, 2, 5] and wide.cropped_out == [3]
}

test "a view ends 60 degrees above and below the horizon" {
  plan = plan_for(List.filled_by(15, i => aimed(35.0 * F64(i / 5), 30.0 * F64(i % 5 - 2))))
  expect F64(plan.height).is_near(2.0 * 200.0 * F64(60).to_radians().tan(), 2.0)
}

test "shots that are all above that still get a view" {
  plan = plan_for(List.filled_by(3, i => aimed(25.0 * F64(i), -80.0, 0.0, focal: 2.0)))
  expect plan.placements.size == 3 and plan.width * plan.height > 40_000
}

fn circle(pitch: F64) -> List<Camera> {
  List.filled_by(10, i => aimed(100.0 - 36.0 * F64(i), pitch))
}

test "a full circle is one turn wide, and starts with its first photo" {
  // The last shot is a hair to the left of the first, so both are split by the cut.
  plan = plan_for(circle(8.0) + [aimed(99.9, 10.0)])
  expect plan.is_full_circle() and (plan.width - 1257).abs() <= 1 and plan.cropped_out.is_empty()
  expect order_of(plan) == [0, 9, 8, 7, 6, 5, 4, 3, 2, 1, 10]
}

test "a full circle that a JPEG couldn't hold is made smaller" {
  plan = plan_for(circle(0.0), width: 18_000)
  expect plan.is_full_circle() and 58_000 < plan.width <= jpeg_writer.max_side
}

test "a circle whose ends aren't joined isn't full, and shows nothing twice" {
  plan = plan_for(circle(0.0), farthest: 1)
  expect not plan.is_full_circle() and (plan.width - 1257).abs() <= 6
}

test "a circle with no level band is cropped like any other view, even across its cut" {
  // One side of the room is shot upward. The five steep shots of the other cover the most.
  pitches = [30.0, 30.0, 30.0, 15.0, -5.0, -25.0, -32.0, -25.0, -5.0, 15.0, 30.0, 30.0]
  plan = plan_for(List.filled_by(12, i => aimed(30.0 * F64(i), pitches[i])))
  expect plan.turn is not none and not plan.is_full_circle()
  expect order_of(plan).filter(photo => not plan.cropped_out.has(photo)) == [10, 11, 0, 1, 2]
}
