// Works out which of a view's pixels each photo covers. It goes by their outlines and never by
// their colors, so something black in a photo is still covered.
import vectors { vec3 }
import ./cameras { Camera, Ray }
import ./cropping { Column, Span }
import ./cylinder
import ./geometry { Point, Similarity }
import ./layout { Layout, Placement }

// A column of a flat view or of an upright cylinder is a straight line in a photo. Row y is at
// `start` plus y times `step`, once that's divided by its z.
pub data Line { start: Ray, step: Ray }

// `back` undoes a placement's `onto_view`, and `camera` is that placement's.
pub fn Line.of_column(x: Int, back: Similarity, camera: Camera?) -> Line {
  top = back.apply(Point { x: F64(x), y: 0.0 })
  step = vec3(-back.sin, back.cos, 0.0)
  Camera { axes, focal } = camera else return Line { start: vec3(top.x, top.y, 1.0), step }

  (angle, inward) = (top.x / focal, axes.transpose())
  start = inward.apply(vec3(focal * angle.sin(), top.y, focal * angle.cos()))
  units = vec3(1.0, 1.0, 1.0 / focal)
  Line { start: start.times(units), step: inward.apply(step).times(units) }
}

pub fn Line.ray_at(self, y: Int) -> Ray { @start + @step.scale(F64(y)) }

pub fn Line.place_at(self, y: Int) -> Point {
  ray = @ray_at(y)
  Point { x: ray.x / ray.z, y: ray.y / ray.z }
}

// Returns those of `rows` that are in a photo whose bottom right is `corner`.
pub fn Line.rows_within(self, corner: Point, rows: Span) -> Span? {
  var first = F64(rows.top), last = F64(rows.bottom - 1)
  for inward in [
    vec3(1.0, 0.0, corner.x),
    vec3(-1.0, 0.0, corner.x),
    vec3(0.0, 1.0, corner.y),
    vec3(0.0, -1.0, corner.y),
  ] {
    (inside, gained) = (inward.dot(@start), inward.dot(@step))
    if inside + gained * first < 0.0 {
      if gained <= 0.0 { return none }
      first = (-inside / gained).ceil()
    } else if inside + gained * last < 0.0 {
      last = (-inside / gained).floor()
    }

    if first > last { return none }
  }

  Span { top: first.to_int_clamped(0, 1 << 30), bottom: last.to_int_clamped(0, 1 << 30) + 1 }
}

// In long sides. A photo fades to nothing at its edge, so a pixel has to be inside that by far more
// than the painting's rounding errors.
const margin = 1e-4

// Returns the covered rows of each column. A photo that has no camera has to be flat.
pub fn columns(plan: Layout) -> List<Column> {
  var found = List.filled(plan.width, Column())
  for each in plan.to_paint() {
    // A photo that's shrunk to be painted may change its shape a little.
    (width, height) = each.painted_size(each.shot.width, each.shot.height)
    (own, painted) =
      (Point.corner_of(each.shot.width, each.shot.height), Point.corner_of(width, height))
    corner = Point { x: min(own.x, painted.x) - margin, y: min(own.y, painted.y) - margin }

    (reach, back) = (each.reach(), each.onto_view.inverse())
    rows = Span { top: reach.top, bottom: min(reach.bottom, plan.height) }
    for x in reach.left..min(reach.right, plan.width) {
      line = Line.of_column(x, back, each.camera)
      if line.rows_within(corner, rows) is some(span) { found[x].push(span) }
    }
  }

  found.map(spans => cropping.merged(spans))
}

// A photo's share is measured at this many places each way.
const samples = 100

// Returns the share of a photo's own pixels that are within a view.
pub fn share_shown(placement: Placement, plan: Layout) -> F64 {
  corner = Point.corner_of(placement.shot.width, placement.shot.height)
  appearances = plan.appearances(placement)
  var shown = 0
  for at in 0..samples * samples {
    sample = Point.of_pixel(F64(at % samples), F64(at / samples), samples, samples)
    place = Point { x: 2.0 * corner.x * sample.x, y: 2.0 * corner.y * sample.y }
    unrolled = placement.camera.map(camera => cylinder.unrolled(camera, place)) else place
    shown += appearances.count(each => {
      Point { x, y } = each.onto_view.apply(unrolled)
      0.0 <= x + 0.5 < F64(plan.width) and 0.0 <= y + 0.5 < F64(plan.height)
    })
  }

  F64(shown) / F64(samples * samples)
}
