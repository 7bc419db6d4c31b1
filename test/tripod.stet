// Cameras whose true angles are known, and the ties that their photos would have.
import random
import vectors { vec3 }
import /src/cameras { Camera, Ray, rotation_by }
import /src/consensus { Consensus }
import /src/geometry { Point, Similarity, Tie }
import /src/joins { Join }

// It's turned `yaw` to the right, `pitch` down and `roll` clockwise, in degrees.
pub fn aimed(yaw: F64, pitch: F64 = 0.0, roll: F64 = 0.0, focal: F64 = 2.0 / 3.0) -> Camera {
  Camera { axes: rotation_by(vec3(0.0, 0.0, roll.to_radians())), focal }
    .turned(rotation_by(vec3(-pitch.to_radians(), 0.0, 0.0)))
    .turned(rotation_by(vec3(0.0, yaw.to_radians(), 0.0)))
}

// Returns where a ray meets the plane of a camera's photo, or none if it points away.
pub fn place_of(ray: Ray, camera: Camera) -> Point? {
  own = camera.axes.transpose().apply(ray)
  if own.z <= 0.0 { return none }
  Point { x: camera.focal * own.x / own.z, y: camera.focal * own.y / own.z }
}

// The photos are three by two, and each match is off by about a third of a pixel in a thousand.
// The camera is held `reach` meters out in front, and what it sees is a little over two away.
pub fn join_between(truth: [Camera], first: Size, second: Size, reach: F64 = 0.0) -> Join {
  var rng = random.new(100 * first + second), ties = List<Tie>()
  moved = (truth[second].axes.z - truth[first].axes.z).scale(reach)
  for i in 0..200 {
    from = Point { x: rng.float() - 0.5, y: (rng.float() - 0.5) / 1.5 }
    seen = truth[first].ray(from).scale(2.0 + 0.05 * F64(i % 5))
    to = place_of(seen - moved, truth[second]) else continue
    if to.x.abs() > 0.5 or to.y.abs() > 0.5 / 1.5 { continue }
    ties.push(Tie {
      from,
      to: Point { x: to.x + rng.normal() / 3000.0, y: to.y + rng.normal() / 3000.0 },
    })
  }

  join_by(first, second, ties)
}

// Photos are placed by their ties alone, so this has no motion.
pub fn join_by(first: Size, second: Size, ties: [Tie]) -> Join {
  Join { first, second, consensus: Consensus { motion: Similarity {}, ties } }
}

// Returns the most degrees that any photo's corner is out by, as seen from the first camera.
pub fn worst_error(found: [Camera], truth: [Camera]) -> F64 {
  back = truth[0].axes.times(found[0].axes.transpose())
  var worst = 0.0
  for i, camera in found {
    for corner in [Point { x: 0.5, y: 0.33 }, Point { x: -0.5, y: -0.33 }] {
      worst = max(worst, (camera.turned(back).ray(corner) - truth[i].ray(corner)).length())
    }
  }

  worst.to_degrees()
}
