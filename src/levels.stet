// Finds which way is down from directions that should be horizontal, though some of them aren't.
import vectors { vec3 }
import extra/space { Mat3 }
import ./cameras { Camera, Ray }
import ./edges { Edge }

// A direction that should be horizontal, and how much it counts.
pub data Level { ray: Ray, weight: F64 }

// It counts for less the farther it is from level, and for nothing at `tolerance`.
fn Level.weight_within(self, tolerance: F64, down: Ray) -> F64 {
  nearness = max(1.0 - (@ray.dot(down) / tolerance).powi(2), 0.0)
  @weight * nearness * nearness
}

// A vertical edge and the camera are in one upright plane, and what's square to that is level.
pub fn Level.of_edge(edge: Edge, camera: Camera) -> Level {
  ray = camera.ray(edge.top).cross(camera.ray(edge.bottom))
  Level { ray: ray.scale(1.0 / ray.length()), weight: F64(edge.rows) }
}

// In radians, which is about a degree.
const plumb_tolerance = 0.02

// Returns how many rows of edges stand upright if this is down.
pub fn support(verticals: [Level], down: Ray) -> F64 {
  verticals.sum(each => each.weight_within(plumb_tolerance, down))
}

const edges_tried = 24

// Returns each direction in which two of the longest edges meet, on the same side as `rough`.
pub fn meetings(verticals: [Level], rough: Ray) -> List<Ray> {
  longest = verticals.sorted_by(each => -each.weight).first_items(edges_tried).list()
  var found = List<Ray>()
  for i, own in longest {
    for other in longest[..i] {
      ray = own.ray.cross(other.ray)

      // Two edges that are nearly in line, such as one in two photos, could meet anywhere.
      if ray.length() < 0.1 { continue }
      sign = if ray.dot(rough) < 0.0 { -1.0 } else { 1.0 }
      found.push(ray.scale(sign / ray.length()))
    }
  }

  found
}

// About one side of a door.
const plain_rows = 80.0

// Refines the guess with the most support, if it has half as much again as `to_beat` and some more.
pub fn plainest(guesses: [Ray], verticals: [Level], to_beat: F64) -> Ray? {
  best = try guesses.max_by(guess => support(verticals, guess))
  if support(verticals, best) < 1.5 * to_beat + plain_rows { return none }
  square_to_most(verticals, best, close_rounds)
}

// An edge that leans by more than this isn't taken for a vertical. It's in radians, for each round.
// A rough guess needs the wide rounds to reach the true verticals. One where two edges meet is
// close already, and they would only let slanted edges pull it away.
const wide_rounds = [0.2, 0.15, 0.1, 0.1, 0.07, 0.07]
const close_rounds = [0.05, 0.05, 0.05]

// Improves a guess that may be several degrees out.
pub fn refined(levels: [Level], rough: Ray) -> Ray {
  square_to_most(levels, square_to_most(levels, rough, wide_rounds), close_rounds)
}

fn square_to_most(levels: [Level], start: Ray, rounds: [F64]) -> Ray {
  var down = start
  for tolerance in rounds {
    down = square_to(
      levels.map(each => Level { ..each, weight: each.weight_within(tolerance, down) }),
      down,
    )
  }

  down
}

// Returns the direction that's most nearly square to them all, by inverse iteration. If several
// are, it's the nearest to `start`.
pub fn square_to(levels: [Level], start: Ray) -> Ray {
  var spread = Mat3.from_scale(vec3(1e-4, 1e-4, 1e-4))
  for Level { ray, weight } in levels {
    spread = spread + Mat3 {
      x: ray.scale(weight * ray.x),
      y: ray.scale(weight * ray.y),
      z: ray.scale(weight * ray.z),
    }
  }

  inverse = spread.inverse() else panic("the spread is positive definite")
  var down = start
  for _ in 0..8 {
    next = inverse.apply(down)
    down = next.scale(1.0 / next.length())
  }

  down
}
