// Works out which way is down: roughly from how the camera was held, and then from upright edges.
import vectors { Vec3, vec3 }
import extra/space { Mat3, Quat }
import ./cameras { Camera, Ray }
import ./edges { Edge }

// Turns all the cameras alike, so that y is straight down. `seen` has each one's edges.
pub fn upright(held: [Camera], seen: [List<Edge>]) -> List<Camera> {
  rough = rough_down(held)
  var levels = levels_as_held(held, rough)
  as_held = square_to(levels, rough)
  for i, own in seen { levels.append(own.map(edge => level_by(edge, held[i]))) }

  down = square_to_most(levels, as_held)
  righting = Quat.rotation_between(down, vec3(0.0, 1.0, 0.0)) else panic("down has a length of 1")
  held.map(camera => camera.turned(Mat3.from_quat(righting)))
}

// A direction that should be horizontal, and how much it counts.
data Level { ray: Ray, weight: F64 }

// A camera's own level counts as much as an edge of this many rows.
const camera_rows = 10.0

// The sine of 15 degrees.
const least_swing = 0.26

// A camera may be tilted, but it's held about level from side to side. That doesn't settle the tilt
// of shots that all face one way, so those are taken to be level on average.
fn levels_as_held(held: [Camera], rough: Ray) -> List<Level> {
  var levels = held.map(camera => Level { ray: sideways(camera, rough), weight: camera_rows })
  if levels.all(a => levels.all(b => a.ray.cross(b.ray).length() < least_swing)) {
    levels.push(Level { ray: levels[0].ray.cross(rough), weight: camera_rows / 5.0 })
  }

  levels
}

// The mean of the photos' own downs, apart from any that's on its side.
fn rough_down(held: [Camera]) -> Ray {
  typical = held.max_by(camera => held.sum(other => camera.axes.y.dot(other.axes.y)))
    else panic("a group has photos")
  var total: Ray = Vec3.zero()
  for camera in held {
    along = camera.axes.y.dot(typical.axes.y)
    if along > camera.axes.x.dot(typical.axes.y).abs() { total = total + camera.axes.y }
  }

  total.scale(1.0 / total.length())
}

fn sideways(camera: Camera, down: Ray) -> Ray {
  (across, along) = (camera.axes.x, camera.axes.y)
  if across.dot(down).abs() < along.dot(down).abs() { across } else { along }
}

// A vertical edge and the camera are in one upright plane, and what's square to that is level.
fn level_by(edge: Edge, camera: Camera) -> Level {
  ray = camera.ray(edge.top).cross(camera.ray(edge.bottom))
  Level { ray: ray.scale(1.0 / ray.length()), weight: F64(edge.rows) }
}

// An edge that leans by more than this isn't taken for a vertical. It's in radians, for each round.
const tolerances = [0.2, 0.15, 0.1, 0.1, 0.07, 0.07, 0.05, 0.05, 0.05]

fn square_to_most(levels: [Level], start: Ray) -> Ray {
  var down = start
  for tolerance in tolerances {
    down = square_to(
      levels.map(each => {
        nearness = max(1.0 - (each.ray.dot(down) / tolerance).powi(2), 0.0)
        Level { ..each, weight: each.weight * nearness * nearness }
      }),
      down,
    )
  }

  down
}

// Returns the direction that's most nearly square to them all, by inverse iteration. If several
// are, it's the nearest to `start`.
fn square_to(levels: [Level], start: Ray) -> Ray {
  var spread = Mat3.from_scale(vec3(1e-4, 1e-4, 1e-4))
  for Level { ray, weight } in levels {
    spread = spread + Mat3 {
      x: ray.scale(weight * ray.x),
      y: ray.scale(weight * ray.y),
      z: ray.scale(weight * ray.z),
    }
  }

  inverse = spread.inverse() else panic("the spread is positive definite")
  var down = start
  for _ in 0..8 {
    next = inverse.apply(down)
    down = next.scale(1.0 / next.length())
  }

  down
}
