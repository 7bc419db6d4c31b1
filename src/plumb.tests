import /test/rooms { Shot }
import /test/tripod { aimed }
import ./cameras { rotation_by }

// Returns how many degrees out the vertical is, when it's found from cameras that are all askew.
fn lean(truth: [Camera], seen: [List<Edge>] = []) -> F64 {
  found = upright(truth.map(camera => camera.turned(rotation_by(vec3(0.4, 1.0, -2.0)))), seen)
  down = vec3(0.0, 1.0, 0.0)
  space.angle_between(found[0].axes.times(truth[0].axes.transpose()).apply(down), down).to_degrees()
}

test "a swing shows which way is down, however the shots are tilted" {
  (odd, even) = each((0.0, 0.0), (20.0, 20.0), (-20.0, 20.0), (50.0, 0.0))
  count = each(2, 3, 12)
  expect lean(List.filled_by(count, i => aimed(30.0 * F64(i), [even, odd][i % 2]))) < 0.01
}

test "a shot on its side doesn't tip the others" {
  expect lean([aimed(0.0, 10.0, each(90.0, -90.0, 180.0)), aimed(30.0, 10.0), aimed(60.0, 10.0)])
    < 0.01
}

test "shots that face one way, and show no edges, are taken to be level on average" {
  expect lean([aimed(0.0, -15.0), aimed(0.0, 15.0)]) < 0.01
  expect lean([aimed(0.0, 0.0), aimed(2.0, 20.0, 1.0)]).is_near(10.0, 0.5)
}

test "they are even if one of them is crooked" {
  (yaw, roll) = (each(0.0, 8.0, 14.0), each(-30.0, 15.0, 30.0))
  expect lean([aimed(0.0), aimed(yaw, 0.0, roll)]) < roll.abs()
}

test "a room's edges make up for a camera that wasn't level" {
  angles = each(
    [(0.0, 15.0, 3.0), (35.0, 12.0, 5.0)],
    [(0.0, 0.0, 0.0), (0.0, 20.0, 0.0)],
    [(0.0, 20.0, 0.0), (10.0, 20.0, 0.0)],
  )
  room = rooms.furnished(each(0..3), :cream)
  seen = angles.map(((yaw, pitch, roll)) => {
    edges.find(room.photograph(Shot { yaw, pitch, roll, width: 400 }).shrunk_to(192).green)
  })

  truth = angles.map(((yaw, pitch, roll)) => aimed(yaw, pitch, roll))
  expect lean(truth) > 4.0 and lean(truth, seen) < 0.5
}
