// Turns and zooms all of a group's cameras at once, until their ties meet (bundle adjustment).
import vectors { vec3 }
import ./cameras { Camera, misses_of, rotation_by, typical_length }
import ./geometry { Point }
import ./joins { Join }

// A camera can turn about three axes, and zoom.
const freedoms = 4

fn nudged(camera: Camera, amounts: [F64]) -> Camera {
  turned = camera.turned(rotation_by(vec3(amounts[0], amounts[1], amounts[2])))
  Camera { ..turned, focal: camera.focal * amounts[3].exp() }
}

const max_rounds = 30

// In radians. A longer step may overshoot, and a shorter one moves nothing by a pixel.
const longest_step = 0.4
const shortest_step = 1e-5

// Each round is a step of the Gauss-Newton method.
pub fn adjusted(take held: List<Camera>, joins: [Join]) -> List<Camera> {
  for _ in 0..max_rounds {
    var equations = Equations(held.size * freedoms)
    for join in joins {
      equations.add_ties(join, held[join.first], held[join.second])
      equations.add_zoom(join, (held[join.first].focal / held[join.second].focal).ln())
    }

    step = equations.solve()

    // Shots along a wall drive the focal length up without end, until rounding swamps the
    // equations.
    if not step.all(each => each.is_finite()) { break }
    length = step.map(each => each.abs()).max_by(each => each) else break
    if length < shortest_step { break }
    amounts = step.map(each => each * min(longest_step / length, 1.0))
    for i, edit camera in held { camera = nudged(camera, amounts.chunk(i, freedoms)) }
  }

  held
}

// The normal equations. Each row ends with its right-hand side.
type Equations { rows: List<List<F64>> }

// Turning every camera alike changes nothing. This keeps them still in any such direction.
const stiffness = 1e-6

fn Equations.new(size: Size) -> Equations {
  var rows = List.filled(size, List.filled(size + 1, 0.0))
  for i, edit row in rows { row[i] = stiffness }
  Equations { rows }
}

// Slopes are measured over a nudge of this size.
const nudge = 1e-7

fn Equations.add_ties(edit self, join: Join, first: Camera, second: Camera) {
  misses = misses_of(join.ties(), first, second)
  slopes = List.filled_by(2 * freedoms, freedom => {
    var amounts = [0.0; freedoms], pair = [first, second]
    amounts[freedom % freedoms] = nudge
    pair[freedom / freedoms] = nudged(pair[freedom / freedoms], amounts)
    moved = misses_of(join.ties(), pair[0], pair[1])
    List.filled_by(misses.size, i => {
      Point { x: (moved[i].x - misses[i].x) / nudge, y: (moved[i].y - misses[i].y) / nudge }
    })
  })

  // A tie that misses by far more than the join's others, as on near furniture, counts for little.
  usual = 2.0 * typical_length(misses) + shortest_step
  weights = misses.map(miss => 1.0 / (1.0 + dot(miss, miss) / (usual * usual)))
  starts = [join.first * freedoms, join.second * freedoms]
  for a, own in slopes {
    edit row = @rows[starts[a / freedoms] + a % freedoms]
    for b, other in slopes {
      row[starts[b / freedoms] + b % freedoms] += weighted_dot(weights, own, other)
    }

    row[row.size - 1] -= weighted_dot(weights, own, misses)
  }
}

// Photos whose focal lengths are within about this share of each other likely had the same one.
const same_zoom = 0.005

// Ties that are all on one painting say little about the zoom, so a small one is pulled to nothing.
// Ties that are well spread outweigh this, so a lens can still zoom a little as it focuses.
fn Equations.add_zoom(edit self, join: Join, zoom: F64) {
  weight = 1.0 / (1.0 + (zoom / same_zoom).powi(2)).powi(2)
  (first, second) = (join.first * freedoms + 3, join.second * freedoms + 3)
  for (own, other, excess) in [(first, second, zoom), (second, first, -zoom)] {
    edit row = @rows[own]
    row[own] += weight
    row[other] -= weight
    row[row.size - 1] -= weight * excess
  }
}

fn dot(a: Point, b: Point) -> F64 { a.x * b.x + a.y * b.y }

fn weighted_dot(weights: [F64], a: [Point], b: [Point]) -> F64 {
  var total = 0.0
  for i, weight in weights { total += weight * dot(a[i], b[i]) }
  total
}

// Gaussian elimination. The matrix is positive definite, so no rows need to be swapped.
fn Equations.solve(take self) -> List<F64> {
  size = @rows.size
  for i in 0..size {
    pivot = copy @rows[i]
    for edit row in @rows[i + 1..] {
      // Most pairs of photos have no join.
      if row[i] == 0.0 { continue }
      factor = row[i] / pivot[i]
      for k in i..=size { row[k] -= factor * pivot[k] }
    }
  }

  var answer = List.filled(size, 0.0)
  for i, row in reverse @rows {
    var rest = row[size]
    for k in i + 1..size { rest -= row[k] * answer[k] }
    answer[i] = rest / row[i]
  }

  answer
}
