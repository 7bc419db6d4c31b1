// Works out which way is down: roughly from how the camera was held, and then from upright edges.
import vectors { Vec3, vec3 }
import extra/space { Mat3, Quat }
import ./cameras { Camera, Ray }
import ./edges { Edge }

// Turns all the cameras alike, so that y is straight down. `seen` has each one's edges.
pub fn upright(held: [Camera], seen: [List<Edge>]) -> List<Camera> {
  down = down_for(held, seen)
  righting = Quat.rotation_between(down, vec3(0.0, 1.0, 0.0)) else panic("down has a length of 1")
  held.map(camera => camera.turned(Mat3.from_quat(righting)))
}

fn down_for(held: [Camera], seen: [List<Edge>]) -> Ray {
  rough = rough_down(held)
  var verticals = List<Level>()
  for i, own in seen { verticals.append(own.map(edge => level_by(edge, held[i]))) }

  // In a short swing, one crooked shot passes for a steep tilt, from which no edge looks upright.
  // So the edges are also asked by themselves.
  as_held = down_as_held(held, rough, verticals)
  guesses = meetings(verticals, rough).filter(guess => {
    2 * held.count(camera => is_nearly_level(camera, guess)) >= held.size
  })

  plainest(guesses, verticals, to_beat: support(verticals, as_held)) else as_held
}

// A shot that seems to be rolled by less than this many radians is taken to be level.
const least_roll = 0.035

// Returns how far clockwise a crooked shot was rolled, by its own edges, or 0 for any other.
pub fn roll_of(seen: [Edge]) -> F64 {
  camera = Camera {}
  verticals = seen.map(edge => level_by(edge, camera))
  guesses = meetings(verticals, camera.axes.y).filter(guess => guess.z.abs() < most_tilt)
  down = plainest(guesses, verticals, to_beat: 0.0) else return 0.0
  roll = down.x.atan2(down.y)
  if roll.abs() < least_roll { 0.0 } else { roll }
}

// The sines of 10 and 35 degrees.
const most_roll = 0.17
const most_tilt = 0.57

// Floorboards all run one way too, but if that were down, most shots would be far from level.
fn is_nearly_level(camera: Camera, down: Ray) -> Bool {
  camera.axes.x.dot(down).abs() < most_roll and camera.axes.z.dot(down).abs() < most_tilt
}

const edges_tried = 24

// Returns each direction in which two of the longest edges meet, on the same side as `rough`.
fn meetings(verticals: [Level], rough: Ray) -> List<Ray> {
  longest = verticals.sorted_by(each => -each.weight).first_items(edges_tried).list()
  var found = List<Ray>()
  for i, own in longest {
    for other in longest[..i] {
      ray = own.ray.cross(other.ray)

      // Two edges that are nearly in line, such as one in two photos, could meet anywhere.
      if ray.length() < 0.1 { continue }
      sign = if ray.dot(rough) < 0.0 { -1.0 } else { 1.0 }
      found.push(ray.scale(sign / ray.length()))
    }
  }

  found
}

// About one side of a door.
const plain_rows = 80.0

// Refines the guess with the most support, if it has half as much again as `to_beat` and some more.
fn plainest(guesses: [Ray], verticals: [Level], to_beat: F64) -> Ray? {
  best = try guesses.max_by(guess => support(verticals, guess))
  if support(verticals, best) < 1.5 * to_beat + plain_rows { return none }
  square_to_most(verticals, best, tolerances.last_items(3))
}

// In radians, which is about a degree.
const plumb_tolerance = 0.02

// Returns how many rows of edges stand upright if this is down.
fn support(verticals: [Level], down: Ray) -> F64 {
  verticals.sum(each => each.weight_within(plumb_tolerance, down))
}

// A direction that should be horizontal, and how much it counts.
data Level { ray: Ray, weight: F64 }

// It counts for less the farther it is from level, and for nothing at `tolerance`.
fn Level.weight_within(self, tolerance: F64, down: Ray) -> F64 {
  nearness = max(1.0 - (@ray.dot(down) / tolerance).powi(2), 0.0)
  @weight * nearness * nearness
}

// A camera's own level counts as much as an edge of this many rows.
const camera_rows = 10.0

// The sine of 15 degrees.
const least_swing = 0.26

// A camera may be tilted, but it's held about level from side to side. That doesn't settle the tilt
// of shots that all face one way, so those are taken to be level on average, unless they've swung
// at a steep tilt that some edges bear out.
fn down_as_held(held: [Camera], rough: Ray, verticals: [Level]) -> Ray {
  var levels = held.map(camera => Level { ray: sideways(camera, rough), weight: camera_rows })
  if are_in_line(levels.map(each => each.ray)) {
    levels.push(Level { ray: levels[0].ray.cross(rough), weight: camera_rows / 5.0 })
    return square_to_most(levels + verticals, square_to(levels, rough), tolerances)
  }

  swung = square_to_most(levels + verticals, square_to(levels, rough), tolerances)
  faces_one_way = are_in_line(held.map(camera => camera.axes.z))
  if not faces_one_way or support(verticals, swung) > camera_rows { return swung }
  square_to_most(verticals, rough, tolerances)
}

fn are_in_line(rays: [Ray]) -> Bool {
  rays.all(a => rays.all(b => a.cross(b).length() < least_swing))
}

// The mean of the photos' own downs, apart from any that's on its side.
fn rough_down(held: [Camera]) -> Ray {
  typical = held.max_by(camera => held.sum(other => camera.axes.y.dot(other.axes.y)))
    else panic("a group has photos")
  var total: Ray = Vec3.zero()
  for camera in held {
    along = camera.axes.y.dot(typical.axes.y)
    if along > camera.axes.x.dot(typical.axes.y).abs() { total = total + camera.axes.y }
  }

  total.scale(1.0 / total.length())
}

fn sideways(camera: Camera, down: Ray) -> Ray {
  (across, along) = (camera.axes.x, camera.axes.y)
  if across.dot(down).abs() < along.dot(down).abs() { across } else { along }
}

// A vertical edge and the camera are in one upright plane, and what's square to that is level.
fn level_by(edge: Edge, camera: Camera) -> Level {
  ray = camera.ray(edge.top).cross(camera.ray(edge.bottom))
  Level { ray: ray.scale(1.0 / ray.length()), weight: F64(edge.rows) }
}

// An edge that leans by more than this isn't taken for a vertical. It's in radians, for each round.
const tolerances = [0.2, 0.15, 0.1, 0.1, 0.07, 0.07, 0.05, 0.05, 0.05]

fn square_to_most(levels: [Level], start: Ray, rounds: [F64]) -> Ray {
  var down = start
  for tolerance in rounds {
    down = square_to(
      levels.map(each => Level { ..each, weight: each.weight_within(tolerance, down) }),
      down,
    )
  }

  down
}

// Returns the direction that's most nearly square to them all, by inverse iteration. If several
// are, it's the nearest to `start`.
fn square_to(levels: [Level], start: Ray) -> Ray {
  var spread = Mat3.from_scale(vec3(1e-4, 1e-4, 1e-4))
  for Level { ray, weight } in levels {
    spread = spread + Mat3 {
      x: ray.scale(weight * ray.x),
      y: ray.scale(weight * ray.y),
      z: ray.scale(weight * ray.z),
    }
  }

  inverse = spread.inverse() else panic("the spread is positive definite")
  var down = start
  for _ in 0..8 {
    next = inverse.apply(down)
    down = next.scale(1.0 / next.length())
  }

  down
}
