// An upright cylinder around a camera, whose radius is the focal length. It's unrolled so that x is
// the distance around it from straight ahead, and y the distance below the horizon.
import math { pi }
import ./cameras { Camera }
import ./geometry { Point }

// It ends 60 degrees above and below the horizon, since it would have to be endless to reach 90.
const steepest = F64(3).sqrt()

pub fn unrolled(camera: Camera, place: Point) -> Point {
  ray = camera.ray(place)
  Point { x: camera.focal * ray.x.atan2(ray.z), y: camera.focal * ray.y / ray.x.hypot(ray.z) }
}

// Returns points that reach as far as a photo does. `corner` is its bottom right.
pub fn outline(camera: Camera, corner: Point) -> List<Point> {
  end = camera.focal * steepest
  var points = List<Point>()
  for step in -64..=64 {
    along = F64(step) / 64.0
    for (x, y) in [(along, -1.0), (along, 1.0), (-1.0, along), (1.0, along)] {
      point = unrolled(camera, Point { x: x * corner.x, y: y * corner.y })
      points.push(Point { x: point.x, y: point.y.clamp(-end, end) })
    }
  }

  // A photo that shows what's straight down or straight up goes all the way round.
  axes = camera.axes
  depth = axes.z.y.abs() / camera.focal
  if axes.x.y.abs() <= corner.x * depth and axes.y.y.abs() <= corner.y * depth {
    y = if axes.z.y > 0.0 { end } else { -end }
    for angle in [-pi, pi] { points.push(Point { x: camera.focal * angle, y }) }
  }

  points
}
