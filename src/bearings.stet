// Says roughly where one photo is as seen from another, by way of any joins between them. Unlike a
// rig, this fits each join by itself, so a wrong one doesn't spoil the rest.
import vectors { Vec3, vec3 }
import extra/space { Mat3, Quat }
import ./cameras { Camera, Ray }
import ./geometry { Point, Tie }
import ./joins
import ./lens

// `rays` carries one photo's rays to another's. `swing` adds up how many radians each step on the
// way turns to the side, so it may pass a full turn.
pub type Bearing { focal: F64, rays: Mat3<F64> = Mat3.identity(), pub readonly swing: F64 = 0.0 }

// From a photo to itself.
pub fn Bearing.same(focal: F64) -> Bearing { Bearing { focal } }

// Turns both photos to face the middle of their ties, where they only differ by a roll and a zoom.
pub fn Bearing.of_ties(ties: [Tie], focal: F64) -> Bearing {
  first = facing(ties.map(tie => tie.from), focal)
  second = facing(ties.map(tie => tie.to), focal)
  faced =
    ties.filter_map(tie => Tie { from: try first.carry(tie.from), to: try second.carry(tie.to) })
  motion = joins.motion_of(faced)
  between = Mat3 {
    x: vec3(motion.cos, motion.sin, 0.0),
    y: vec3(-motion.sin, motion.cos, 0.0),
    z: vec3(motion.shift.x / focal, motion.shift.y / focal, 1.0),
  }

  rays = second.rays.transpose().times(between).times(first.rays)
  Bearing { focal, rays, swing: rays.z.x.atan2(rays.z.z) }
}

fn facing(places: [Point], focal: F64) -> Bearing {
  var middle: Ray = Vec3.zero()
  for place in places { middle = middle + Camera { focal }.ray(place) }
  turn =
    Quat.rotation_between(middle, vec3(0.0, 0.0, 1.0)) else panic("a photo's rays all point ahead")
  Bearing { focal, rays: Mat3.from_quat(turn) }
}

// In long sides. Turning a lens this long is the same as moving along a wall.
const longest_focal = 1000.0
const focal_steps = 30

// Returns the focal length under which these joins' ties meet best.
pub fn best_focal(joins: [List<Tie>]) -> F64 {
  focals = List.filled_by(focal_steps + 1, step => {
    1.0 / (1.0 / longest_focal + lens.max_bend * F64(step) / F64(focal_steps))
  })

  misses = focals.map(focal => joins.sum(ties => Bearing.of_ties(ties, focal).miss(ties)))
  focals[misses.find_min_by(each => each) else panic("some lengths are tried")]
}

pub fn Bearing.then(self, next: Bearing) -> Bearing {
  Bearing { ..self, rays: next.rays.times(@rays), swing: @swing + next.swing }
}

pub fn Bearing.reversed(self) -> Bearing {
  (x, y, z) = (@rays.x, @rays.y, @rays.z)

  // This is the inverse times the square of the zoom, and a ray's length doesn't matter.
  rays = Mat3 { x: y.cross(z), y: z.cross(x), z: x.cross(y) }.transpose()
  Bearing { ..self, rays, swing: -@swing }
}

inline fn Bearing.ray(self, place: Point) -> Ray { vec3(place.x, place.y, @focal) }

// Returns where a place lands in the other photo's plane, or none if that's behind the camera.
pub inline fn Bearing.carry(self, place: Point) -> Point? {
  ray = @rays.apply(@ray(place))
  if ray.z > 0.0 {
    Point { x: @focal * ray.x / ray.z, y: @focal * ray.y / ray.z }
  } else {
    none
  }
}

// Returns how far it puts these ties from meeting on average, in fields of view.
pub fn Bearing.miss(self, ties: [Tie]) -> F64 {
  total = ties.sum(tie => space.angle_between(@rays.apply(@ray(tie.from)), @ray(tie.to)))
  total / F64(ties.size) / @field()
}

// How far apart the photos' middles are, in fields of view.
pub fn Bearing.distance(self) -> F64 { @rays.z.x.hypot(@rays.z.y).atan2(@rays.z.z) / @field() }

// The angle across a photo's long side.
fn Bearing.field(self) -> F64 { 2.0 * (0.5 / @focal).atan() }
