// Guesses which way is down in a view. All such guesses are here, and the first that applies wins.
//
// For shots that were turned on the spot, `upright` goes by:
// 1. the room's edges alone, if far more of them then stand upright;
// 2. how the camera was held, as its `Swing` shows, with a small correction from the edges.
//
// For any other view, `mean_turn` goes by:
// 1. the shots' turns less their own rolls, in a listing view where `without_rolls` believes those;
// 2. the shots' turns as they are.
import vectors { Vec3, vec3 }
import extra/space { Mat3, Quat }
import ./cameras { Camera, Ray }
import ./edges { Edge }
import ./geometry { turn_between }
import ./levels { Level, meetings, plainest, refined, square_to, support }

// Turns all the cameras alike, so that y is straight down. `seen` has each one's edges.
pub fn upright(held: [Camera], seen: [List<Edge>]) -> List<Camera> {
  var verticals = List<Level>()
  for i, own in seen {
    verticals.append(own.map(edge => Level.of_edge(edge, held[i])))
  }

  rough = rough_down(held)
  as_held = down_as_held(held, rough, verticals)
  down = down_by_edges(held, rough, verticals, rival: as_held) else as_held
  righting = Quat.rotation_between(down, vec3(0.0, 1.0, 0.0)) else panic("down has a length of 1")
  held.map(camera => camera.turned(Mat3.from_quat(righting)))
}

// The mean of the photos' own downs, apart from any that's on its side.
fn rough_down(held: [Camera]) -> Ray {
  typical = held.max_by(camera => held.sum(other => camera.axes.y.dot(other.axes.y)))
    else panic("a group has photos")
  var total: Ray = Vec3.zero()
  for camera in held {
    along = camera.axes.y.dot(typical.axes.y)
    if along > camera.axes.x.dot(typical.axes.y).abs() { total = total + camera.axes.y }
  }

  total.scale(1.0 / total.length())
}

// In a short swing, one crooked shot passes for a steep tilt, from which no edge looks upright. So
// the edges are also asked by themselves. Returns none unless their answer plainly beats `rival`.
fn down_by_edges(held: [Camera], rough: Ray, verticals: [Level], rival: Ray) -> Ray? {
  guesses = meetings(verticals, rough).filter(guess => {
    2 * held.count(camera => is_nearly_level(camera, guess)) >= held.size
  })

  plainest(guesses, verticals, to_beat: support(verticals, rival))
}

// The sines of 10 and 35 degrees.
const most_roll = 0.17
const most_tilt = 0.57

// Floorboards all run one way too, but if that were down, most shots would be far from level.
fn is_nearly_level(camera: Camera, down: Ray) -> Bool {
  camera.axes.x.dot(down).abs() < most_roll and camera.axes.z.dot(down).abs() < most_tilt
}

// A camera's own level counts as much as an edge of this many rows.
const camera_rows = 10.0

// A camera may be tilted, but it's held about level from side to side.
fn down_as_held(held: [Camera], rough: Ray, verticals: [Level]) -> Ray {
  sides = held.map(camera => Level { ray: sideways(camera, rough), weight: camera_rows })
  match swing_of(held, sides) {
    :wide => square_to_sides(sides, rough, verticals)
    :narrow => {
      swung = square_to_sides(sides, rough, verticals)
      if support(verticals, swung) > camera_rows { swung } else { refined(verticals, rough) }
    }
    :not_sideways => {
      ahead = Level { ray: sides[0].ray.cross(rough), weight: camera_rows / 5.0 }
      square_to_sides(sides + [ahead], rough, verticals)
    }
  }
}

fn sideways(camera: Camera, down: Ray) -> Ray {
  (across, along) = (camera.axes.x, camera.axes.y)
  if across.dot(down).abs() < along.dot(down).abs() { across } else { along }
}

fn square_to_sides(sides: [Level], rough: Ray, verticals: [Level]) -> Ray {
  refined(sides + verticals, square_to(sides, rough))
}

type Swing =
  // The shots face several ways, which settles their tilt.
  | wide
  // They face one way, but their sides don't line up. That's a swing at a steep tilt if some edges
  // bear it out. Otherwise one was crooked, and they're taken to be level on average.
  | narrow
  // Their sides line up, which leaves their tilt open. They're taken to be level on average, but
  // so weakly that any edge counts for more.
  | not_sideways

fn swing_of(held: [Camera], sides: [Level]) -> Swing {
  if are_in_line(sides.map(side => side.ray)) { return :not_sideways }
  if are_in_line(held.map(camera => camera.axes.z)) { :narrow } else { :wide }
}

// The sine of 15 degrees.
const least_swing = 0.26

fn are_in_line(rays: [Ray]) -> Bool {
  rays.all(a => rays.all(b => a.cross(b).length() < least_swing))
}

// In radians. A shot that's turned this far from the rest was taken with the camera on its side.
const on_its_side = 0.7

// Returns the turn that counts as level, given each shot's. Most of them were meant to be.
pub fn mean_turn(turns: [F64]) -> F64 {
  typical = turns.min_by(turn => distance_to_all(turns, turn)) else 0.0
  near = turns.map(turn => turn_between(typical, turn)).filter(apart => apart.abs() < on_its_side)
  typical + near.sum() / F64(near.size)
}

// Takes each shot's own roll out of its turn, if the rolls explain why the turns differ. `seen` has
// each one's edges.
pub fn without_rolls(turns: [F64], seen: [List<Edge>]) -> List<F64> {
  unrolled = List.filled_by(turns.size, i => turns[i] - roll_of(seen[i]))
  if spread(unrolled) < spread(turns) / 2.0 { unrolled } else { turns }
}

fn distance_to_all(turns: [F64], turn: F64) -> F64 {
  turns.sum(other => turn_between(turn, other).abs())
}

fn spread(turns: [F64]) -> F64 { turns.sum(turn => distance_to_all(turns, turn)) }

// A shot that seems to be rolled by less than this many radians is taken to be level.
const least_roll = 0.035

// Returns how far clockwise a crooked shot was rolled, by its own edges, or 0 for any other.
fn roll_of(seen: [Edge]) -> F64 {
  camera = Camera {}
  verticals = seen.map(edge => Level.of_edge(edge, camera))
  guesses = meetings(verticals, camera.axes.y).filter(guess => guess.z.abs() < most_tilt)
  down = plainest(guesses, verticals, to_beat: 0.0) else return 0.0
  roll = down.x.atan2(down.y)
  if roll.abs() < least_roll { 0.0 } else { roll }
}
