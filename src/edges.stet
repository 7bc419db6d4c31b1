// Finds the long, straight edges that run down a thumbnail, such as a door frame's.
import ./geometry { Point }
import ./pictures { Plane }

// `rows` is how many of the thumbnail's it runs through.
pub data Edge { top: Point, bottom: Point, rows: Size }

// Where an edge crosses each row, from `top` on, and whether it's brighter on the right.
data Trace { top: Size, xs: List<F64>, rises: Bool }

pub fn find(plane: Plane) -> List<Edge> {
  var found = List<Edge>(), open = List<Trace>()
  for y in 0..plane.height {
    var continued = crossings(plane.row(y), y)
    for edit each in continued {
      if open.find_where(earlier => earlier.leads_to(each)) is some(at) {
        earlier = open.swap_remove(at)
        each = Trace { ..earlier, xs: earlier.xs + each.xs }
      }
    }

    found.append(open.filter_map(each => each.straightened(plane)))
    open = continued
  }

  found + open.filter_map(each => each.straightened(plane))
}

// The corner between two walls may be no more than this many shades.
const least_contrast = 4.0

// Starts a trace wherever a row's brightness changes fastest.
fn crossings(row: [u8], y: Size) -> List<Trace> {
  var found = List<Trace>()
  for x in 3..row.size - 3 {
    rises = row[x + 1] > row[x - 1]
    var changes = [0.0; 5]
    for i, edit each in changes {
      rise = F64(row[x + i - 1]) - F64(row[x + i - 3])
      each = max(if rises { rise } else { -rise }, 0.0)
    }

    [first, before, change, after, last] = changes
    if change < least_contrast or change <= before or change < after { continue }

    // A parabola's peak would be drawn toward whole pixels, and hide a slight lean.
    middle = F64(x) + (after - before + 2.0 * (last - first)) / changes.sum()
    found.push(Trace { top: y, xs: [middle], rises })
  }

  found
}

fn Trace.leads_to(self, next: Trace) -> Bool {
  @rises == next.rises and (@xs[@xs.size - 1] - next.xs[0]).abs() < 0.8
}

// A trace bends in this many rows at each end, where it meets another edge.
const frayed = 2
const least_rows = 8

// In pixels, as a root mean square.
const most_wobble = 0.15

// Fits a line to the trace, unless it's short or crooked.
fn Trace.straightened(self, plane: Plane) -> Edge? {
  if @xs.size < least_rows + 2 * frayed { return none }

  xs = @xs[frayed..@xs.size - frayed]
  (count, half) = (F64(xs.size), F64(xs.size - 1) / 2.0)
  middle = xs.sum() / count
  var xx = 0.0, xy = 0.0, yy = 0.0
  for row, each in xs {
    (x, y) = (each - middle, F64(row) - half)
    (xx, xy, yy) = (xx + x * x, xy + x * y, yy + y * y)
  }

  slope = xy / yy
  if xx - slope * xy > count * most_wobble * most_wobble { return none }

  top = F64(@top + frayed)
  Edge {
    top: Point.of_pixel(middle - slope * half, top, plane.width, plane.height),
    bottom: Point.of_pixel(middle + slope * half, top + 2.0 * half, plane.width, plane.height),
    rows: xs.size,
  }
}
