// A photo is laid on a surface, and that's unrolled onto its view.
import math { tau }
import vectors { vec3 }
import ./cameras { Camera, Ray }
import ./cropping { Span }
import ./cylinder
import ./geometry { Point, Similarity }
import ./lens { Lens }

pub type Surface =
  | bent(Lens)       // A cylinder that leans as the photo does, or a plane if the lens has no bend.
  | upright(Camera)  // An upright cylinder around the camera. It's never turned in the view.

pub const flat: Surface = :bent(Lens {})

// Returns where a place in the photo is, once the surface has been unrolled.
pub fn Surface.unrolled(self, place: Point) -> Point {
  match self {
    :bent(own_lens) => own_lens.bent(place)
    :upright(camera) => cylinder.unrolled(camera, place)
  }
}

// Returns unrolled points that reach as far as a photo does. `corner` is its bottom right.
pub fn Surface.outline(self, corner: Point) -> List<Point> {
  match self {
    :bent(own_lens) => own_lens.outline(corner)
    :upright(camera) => cylinder.outline(camera, corner)
  }
}

// Only an upright cylinder can be followed all the way round.
pub fn Surface.circumference(self) -> F64? {
  if self is :upright(camera) { tau * camera.focal } else { none }
}

// Returns the photo's line for a column of the view. `back` carries the view onto the unrolled
// surface, which has to be flat or upright.
pub fn Surface.column(self, x: Int, back: Similarity) -> Line {
  top = back.apply(Point { x: F64(x), y: 0.0 })
  step = vec3(-back.sin, back.cos, 0.0)
  match self {
    :bent(_) => Line { start: vec3(top.x, top.y, 1.0), step }
    :upright(Camera { axes, focal }) => {
      (angle, inward) = (top.x / focal, axes.transpose())
      start = inward.apply(vec3(focal * angle.sin(), top.y, focal * angle.cos()))
      units = vec3(1.0, 1.0, 1.0 / focal)
      Line { start: start.times(units), step: inward.apply(step).times(units) }
    }
  }
}

// A column of a flat view or of an upright cylinder is a straight line in a photo. Row y is at
// `start` plus y times `step`, once that's divided by its z.
pub data Line { start: Ray, step: Ray }

pub fn Line.ray_at(self, y: Int) -> Ray { @start + @step.scale(F64(y)) }

pub fn Line.place_at(self, y: Int) -> Point {
  ray = @ray_at(y)
  Point { x: ray.x / ray.z, y: ray.y / ray.z }
}

// Returns those of `rows` that are in a photo whose bottom right is `corner`.
pub fn Line.rows_within(self, corner: Point, rows: Span) -> Span? {
  var first = F64(rows.top), last = F64(rows.bottom - 1)
  for inward in [
    vec3(1.0, 0.0, corner.x),
    vec3(-1.0, 0.0, corner.x),
    vec3(0.0, 1.0, corner.y),
    vec3(0.0, -1.0, corner.y),
  ] {
    (inside, gained) = (inward.dot(@start), inward.dot(@step))
    if inside + gained * first < 0.0 {
      if gained <= 0.0 { return none }
      first = (-inside / gained).ceil()
    } else if inside + gained * last < 0.0 {
      last = (-inside / gained).floor()
    }

    if first > last { return none }
  }

  Span { top: first.to_int_clamped(0, 1 << 30), bottom: last.to_int_clamped(0, 1 << 30) + 1 }
}
