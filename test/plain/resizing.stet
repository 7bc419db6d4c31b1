// The plain version of src/resizing.stet.
import /src/pictures { Plane, Side, to_pixel }

// The old pixels that one new pixel is made from, and how much each counts.
data Taps { first: Int, weights: List<F32> }

// A triangular filter that's two new pixels wide, so that fine patterns blur and don't alias.
fn taps(from: Side, to: Side) -> List<Taps> {
  step = F64(from) / F64(to)
  reach = max(step, 1.0)
  List.filled_by(to, i => {
    center = (F64(i) + 0.5) * step - 0.5
    first = (center - reach + 1.0).to_int_clamped(0, from - 1)
    last = (center + reach).to_int_clamped(first, from - 1)
    weights = List.filled_by(last - first + 1, k => reach - (F64(first + k) - center).abs())
    total = weights.sum()
    Taps { first, weights: weights.map(weight => F32(weight / total)) }
  })
}

fn add_weighted(edit sums: [F32], row: [u8], weight: F32) {
  require sums.size == row.size

  for x in 0..row.size { sums[x] += F32(row[x]) * weight }
}

pub fn resized(plane: Plane, width: Side, height: Side) -> Plane {
  columns = taps(plane.width, width)
  var out = Plane.blank(width, height), sums = List.filled(plane.width, F32(0))
  for y, rows in taps(plane.height, height) {
    sums.fill(0.0)
    for k, weight in rows.weights { add_weighted(edit sums, plane.row(rows.first + k), weight) }

    edit row = out.row(y)
    for x, column in columns {
      var sum = F32(0)
      for k, weight in column.weights { sum += sums[column.first + k] * weight }
      row[x] = to_pixel(sum)
    }
  }

  out
}
