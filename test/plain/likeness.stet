// The plain version of src/likeness.stet, which carries every pixel across before it looks at any.
import /src/consensus { Consensus }
import /src/likeness { Likeness, Slack }
import /src/pictures { Color, Gain, Picture, burnt_out }
import /src/stamps { Stamps }

// The photos are compared in squares of this many thumbnail pixels, which overlap a little.
const patch_side = 8
const patch_step = 6

// `gain` makes the second photo's colors into the first's.
pub fn measure(
  first: Picture,
  second: Picture,
  agreed: Consensus,
  gain: Gain,
  slack: Slack,
  stamps: Stamps,
) -> Likeness {
  // Bare wall can be found anywhere, so each photo's detail has to be sought in the other.
  patches = sought(first, second, agreed, gain, slack, stamps) + sought(
    second,
    first,
    agreed.reversed(),
    [1.0 / gain[0], 1.0 / gain[1], 1.0 / gain[2]],
    slack,
    stamps.reversed(),
  )
  Likeness {
    detail: if patches.is_empty() { 0.0 } else { share_found(patches) },
    texture: share_found(patches.filter(each => each.detail is :texture)),
    missing: patches.count(each => not each.is_found),
  }
}

// A patch with texture varies in every direction, and one with an edge only in one.
type Detail = edge | texture

data Patch { detail: Detail, is_found: Bool }

// What's in both photos is found twice, once from each.
fn share_found(patches: [Patch]) -> F64 {
  found = F64(patches.count(each => each.is_found)) / 2.0
  missing = F64(patches.count(each => not each.is_found))
  if missing == 0.0 { 1.0 } else { found / (found + missing) }
}

// A picture's red, green and blue, row by row. They're NaN where it doesn't reach, and so is every
// sum that includes such a pixel, which keeps tests out of the vector loops.
data Sheet { width: Size, planes: [List<F32>; 3] }

// What's brighter than `brightest` is cut off there.
fn Sheet.new(
  width: Size,
  height: Size,
  brightest: Color,
  color_at: fn(Int, Int) -> Color?,
) -> Sheet {
  blank = List.filled(width * height, F32.nan())
  var planes = [blank, blank, blank]
  for y in 0..height {
    for x in 0..width {
      color = color_at(x, y) else continue
      for channel in 0..3 {
        planes[channel][y * width + x] = min(color[channel], brightest[channel])
      }
    }
  }

  Sheet { width, planes }
}

type Row = [F32; patch_side]

// A patch's mean color, and how far each pixel of each of its three planes is from that.
data Square { mean: Color, rows: [[Row; patch_side]; 3] }

fn Sheet.square_at(self, left: Int, top: Int) -> Square? {
  var square = Square { mean: [0.0; 3], rows: [[[0.0; patch_side]; patch_side]; 3] }
  for channel, edit rows in square.rows {
    var sums: Row = [0.0; patch_side]
    for y, edit row in rows {
      row.copy_from(@planes[channel][(top + y) * @width + left..][..patch_side])
      for x in 0..patch_side { sums[x] += row[x] }
    }

    mean = sums.sum() / F32(patch_side * patch_side)
    if mean.is_nan() { return none }
    square.mean[channel] = mean
    for edit row in rows {
      for x in 0..patch_side { row[x] -= mean }
    }
  }

  square
}

// Looks in `other` for each patch of `own` that has some detail and is inside the overlap.
fn sought(
  own: Picture,
  other: Picture,
  agreed: Consensus,
  gain: Gain,
  slack: Slack,
  stamps: Stamps,
) -> List<Patch> {
  // What's burnt out in one photo is cut off at the same brightness in the other.
  var brightest = [burnt_out; 3]
  for channel in 0..3 { brightest[channel] *= min(gain[channel], 1.0) }

  sheet = Sheet(own.width(), own.height(), brightest, (x, y) => {
    [F32(own.red.at(x, y)), F32(own.green.at(x, y)), F32(own.blue.at(x, y))]
  })

  // This is the other photo as the first would have seen it, with a margin all around.
  seen = Sheet(own.width() + 2 * slack.across, own.height() + 2 * slack.down, brightest, (x, y) => {
    place = own.red.place_of(x - slack.across, y - slack.down)
    [red, green, blue] = try other.sample_place(agreed.carry(place))
    [red * gain[0], green * gain[1], blue * gain[2]]
  })

  var patches = List<Patch>()
  for top in 0..=own.height() - patch_side by patch_step {
    for left in 0..=own.width() - patch_side by patch_step {
      expected = seen.square_at(left + slack.across, top + slack.down) else continue
      square = sheet.square_at(left, top) else panic("a patch is inside its own photo")
      detail = detail_in(square) else continue
      middle = own.red.place_of(left + patch_side / 2, top + patch_side / 2)
      if stamps.hide_either(middle, agreed.carry(middle)) { continue }
      is_found = has_same_pattern(square, expected) or seen.has_nearby(square, left, top, slack)

      // What's near the other photo's edge may have shifted out of it.
      is_near_edge =
        [left, left + 2 * slack.across].any(x => seen.square_at(x, top + slack.down) is none)
      if is_found or not is_near_edge { patches.push(Patch { detail, is_found }) }
    }
  }

  patches
}

// Among hundreds of places, some would have the same pattern by chance, so the color counts too.
fn Sheet.has_nearby(self, square: Square, left: Int, top: Int, slack: Slack) -> Bool {
  for y in top..=top + 2 * slack.down {
    for x in left..=left + 2 * slack.across {
      if @square_at(x, y) is some(candidate)
          and has_same_color(square, candidate)
          and has_same_pattern(square, candidate) {
        return true
      }
    }
  }

  false
}

// The variance of brightness that a patch needs to have any detail, and the squared gradient that
// it needs in its weakest direction to have texture.
const min_variance: F32 = 25.0
const min_texture: F32 = 12.0

fn detail_in(square: Square) -> Detail? {
  var gray = [F32(0); patch_side * patch_side]
  for rows in square.rows {
    for at, edit each in gray { each += rows[at / patch_side][at % patch_side] / 3.0 }
  }

  if gray.sum(each => each * each) < min_variance * F32(gray.size) { return none }

  var xx = F32(0), yy = F32(0), xy = F32(0)
  for y in 1..patch_side {
    for x in 1..patch_side {
      at = y * patch_side + x
      falling = gray[at] - gray[at - patch_side - 1]
      rising = gray[at - patch_side] - gray[at - 1]
      (dx, dy) = ((falling + rising) / 2.0, (falling - rising) / 2.0)
      (xx, yy, xy) = (xx + dx * dx, yy + dy * dy, xy + dx * dy)
    }
  }

  weakest = (xx + yy) / 2.0 - ((xx - yy) / 2.0).hypot(xy)
  if weakest > min_texture * F32((patch_side - 1) * (patch_side - 1)) { :texture } else { :edge }
}

// One may be a little darker, as the edge of a photo is.
fn has_same_color(own: Square, other: Square) -> Bool {
  (a, b) = (own.mean, other.mean)
  scale = ((a.sum() + 1.0) / (b.sum() + 1.0)).clamp(0.8, 1.25)
  [0, 1, 2].all(channel => (a[channel] - scale * b[channel]).abs() < 8.0)
}

// Noise alone may vary this much.
const noise_variance: F32 = 9.0

// Correlates two squares, so that their contrast doesn't matter.
fn has_same_pattern(own: Square, other: Square) -> Bool {
  noise = noise_variance * F32(3 * patch_side * patch_side)
  dot(own, other) > 0.75 * (dot(own, own) * dot(other, other) + noise * noise).sqrt()
}

fn dot(a: Square, b: Square) -> F32 {
  var sums: Row = [0.0; patch_side]
  for channel in 0..3 {
    for y in 0..patch_side {
      for x in 0..patch_side { sums[x] += a.rows[channel][y][x] * b.rows[channel][y][x] }
    }
  }

  sums.sum()
}
