// A camera that's turned on the spot, and how well two of its positions explain their ties.
import vectors { Vec3, vec3 }
import extra/space { Mat3, Quat }
import ./geometry { Point, Tie }

// A direction from the camera, with x to the right, y down and z ahead.
pub type Ray = Vec3<F64>

pub type Rotation = Mat3<F64>

// Turns about a ray, by as many radians as it's long.
pub fn rotation_by(ray: Ray) -> Rotation { Mat3.from_quat(Quat.from_rotation_vector(ray)) }

// `axes` has the camera's own right, down and ahead. The focal length is in long sides, and the
// default is a 24 mm lens on a full-frame camera.
pub data Camera { axes: Rotation = Mat3.identity(), focal: F64 = 2.0 / 3.0 }

// Returns what a place in the photo looks at, with a length of 1.
pub fn Camera.ray(self, place: Point) -> Ray {
  ray = vec3(place.x, place.y, @focal)
  @axes.apply(ray.scale(1.0 / ray.length()))
}

// How far it's turned to the right, in radians.
pub fn Camera.heading(self) -> F64 { @axes.z.x.atan2(@axes.z.z) }

pub fn Camera.turned(self, rotation: Rotation) -> Camera {
  Camera { ..self, axes: rotation.times(@axes) }
}

// Returns how far a ray lands from a place, in the flat photo. An angle would favor a wide lens.
// It's only exact for a near miss, but it makes sense even for a ray that's beside the camera.
pub fn Camera.miss(self, ray: Ray, place: Point) -> Point {
  length = vec3(place.x, place.y, @focal).length()
  ahead = ray.dot(@axes.z) / @focal
  Point {
    x: (ray.dot(@axes.x) - place.x * ahead) * length,
    y: (ray.dot(@axes.y) - place.y * ahead) * length,
  }
}

// Returns how far each tie misses in the second camera's photo.
pub fn misses_of(ties: [Tie], first: Camera, second: Camera) -> List<Point> {
  ties.map(tie => second.miss(first.ray(tie.from), tie.to))
}

// The median, which a few wrong matches don't move.
pub fn typical_length(misses: [Point]) -> F64 {
  misses.map(miss => miss.x.hypot(miss.y)).sorted_by(length => length)[misses.size / 2]
}
