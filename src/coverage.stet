// Works out which of a view's pixels each photo covers. It goes by their outlines and never by
// their colors, so something black in a photo is still covered.
import ./cropping { Column, Span }
import ./geometry { Point }
import ./layout { Layout, Placement }

// In long sides. A photo fades to nothing at its edge, so a pixel has to be inside that by far more
// than the painting's rounding errors.
const margin = 1e-4

// Returns the covered rows of each column. The view has to be flat or upright.
pub fn columns(plan: Layout) -> List<Column> {
  var found = List.filled(plan.width, Column())
  for each in plan.to_paint() {
    // A photo that's shrunk to be painted may change its shape a little.
    (width, height) = each.painted_size(each.shot.width, each.shot.height)
    (own, painted) =
      (Point.corner_of(each.shot.width, each.shot.height), Point.corner_of(width, height))
    corner = Point { x: min(own.x, painted.x) - margin, y: min(own.y, painted.y) - margin }

    (reach, back) = (each.reach(), each.onto_view.inverse())
    rows = Span { top: reach.top, bottom: min(reach.bottom, plan.height) }
    for x in reach.left..min(reach.right, plan.width) {
      line = each.surface.column(x, back)
      if line.rows_within(corner, rows) is some(span) { found[x].push(span) }
    }
  }

  found.map(spans => cropping.merged(spans))
}

// A photo's share is measured at this many places each way.
const samples = 100

// Returns the share of a photo's own pixels that are within a view.
pub fn share_shown(placement: Placement, plan: Layout) -> F64 {
  corner = Point.corner_of(placement.shot.width, placement.shot.height)
  appearances = plan.appearances(placement)
  var shown = 0
  for at in 0..samples * samples {
    sample = Point.of_pixel(F64(at % samples), F64(at / samples), samples, samples)
    place = Point { x: 2.0 * corner.x * sample.x, y: 2.0 * corner.y * sample.y }
    unrolled = placement.surface.unrolled(place)
    shown += appearances.count(each => {
      Point { x, y } = each.onto_view.apply(unrolled)
      0.0 <= x + 0.5 < F64(plan.width) and 0.0 <= y + 0.5 < F64(plan.height)
    })
  }

  F64(shown) / F64(samples * samples)
}
