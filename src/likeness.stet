// Measures how much of the detail in an overlap looks the same in both photos.
import arrays
import ./consensus { Consensus }
import ./pictures { Picture, burnt_out }

// The photos are compared in squares of this many thumbnail pixels, which overlap a little.
const patch_side = 8
const patch_step = 6

pub type Color = [F32; 3]

// How many pixels from its expected place a patch may be found.
pub data Slack { across: Size, down: Size }

// The shares of an overlap's detail, and of its texture, that are in both photos. The long edges of
// a door and a ceiling would outweigh a painting, which is why texture is also counted alone. Bare
// wall counts neither way.
pub data Likeness { detail: F64, texture: F64 }

// `gain` makes the second photo's colors into the first's.
pub fn measure(
  first: Picture,
  second: Picture,
  agreed: Consensus,
  gain: Color,
  slack: Slack,
) -> Likeness {
  // Bare wall can be found anywhere, so each photo's detail has to be sought in the other.
  patches = sought(first, second, agreed, gain, slack)
    + sought(second, first, agreed.reversed(), arrays.map(gain, factor => 1.0 / factor), slack)
  Likeness {
    detail: if patches.is_empty() { 0.0 } else { share_found(patches) },
    texture: share_found(patches.filter(each => each.detail is :texture)),
  }
}

// A patch with texture varies in every direction, and one with an edge only in one.
type Detail = edge | texture

data Patch { detail: Detail, is_found: Bool }

// What's in both photos is found twice, once from each.
fn share_found(patches: [Patch]) -> F64 {
  found = F64(patches.count(each => each.is_found)) / 2.0
  missing = F64(patches.count(each => not each.is_found))
  if missing == 0.0 { 1.0 } else { found / (found + missing) }
}

// Rows of colors, with none where a photo doesn't reach.
data Sheet { width: Size, colors: List<Color?> }

type Square = [Color; patch_side * patch_side]

fn Sheet.square_at(self, left: Int, top: Int) -> Square? {
  var square: Square = [[0.0; 3]; patch_side * patch_side]
  for y in 0..patch_side {
    for x in 0..patch_side {
      square[y * patch_side + x] = try @colors[(top + y) * @width + left + x]
    }
  }

  square
}

// Looks in `other` for each patch of `own` that has some detail and is inside the overlap.
fn sought(
  own: Picture,
  other: Picture,
  agreed: Consensus,
  gain: Color,
  slack: Slack,
) -> List<Patch> {
  // What's burnt out in one photo is cut off at the same brightness in the other.
  brightest = arrays.map(gain, factor => min(factor, 1.0) * burnt_out)

  // This is the other photo as the first would have seen it, with a margin all around.
  (width, height) = (own.width() + 2 * slack.across, own.height() + 2 * slack.down)
  seen = Sheet {
    width,
    colors: List.filled_by(width * height, at => {
      place = own.red.place_of(at % width - slack.across, at / width - slack.down)
      [red, green, blue] = try other.sample_place(agreed.carry(place))
      capped([red * gain[0], green * gain[1], blue * gain[2]], brightest)
    }),
  }

  var patches = List<Patch>()
  for top in 0..=own.height() - patch_side by patch_step {
    for left in 0..=own.width() - patch_side by patch_step {
      expected = seen.square_at(left + slack.across, top + slack.down) else continue
      square = square_of(own, left, top, brightest)
      detail = detail_in(square) else continue
      is_found = has_same_pattern(square, expected) or seen.has_nearby(square, left, top, slack)

      // What's near the other photo's edge may have shifted out of it.
      is_near_edge =
        [left, left + 2 * slack.across].any(x => seen.square_at(x, top + slack.down) is none)
      if is_found or not is_near_edge { patches.push(Patch { detail, is_found }) }
    }
  }

  patches
}

fn capped(color: Color, brightest: Color) -> Color {
  [min(color[0], brightest[0]), min(color[1], brightest[1]), min(color[2], brightest[2])]
}

fn square_of(picture: Picture, left: Int, top: Int, brightest: Color) -> Square {
  var square: Square = [[0.0; 3]; patch_side * patch_side]
  for at, edit color in square {
    (x, y) = (left + at % patch_side, top + at / patch_side)
    color = capped(
      [F32(picture.red.at(x, y)), F32(picture.green.at(x, y)), F32(picture.blue.at(x, y))],
      brightest,
    )
  }

  square
}

// Among hundreds of places, some would have the same pattern by chance, so the color counts too.
fn Sheet.has_nearby(self, square: Square, left: Int, top: Int, slack: Slack) -> Bool {
  for y in top..=top + 2 * slack.down {
    for x in left..=left + 2 * slack.across {
      if @square_at(x, y) is some(candidate)
          and has_same_color(square, candidate)
          and has_same_pattern(square, candidate) {
        return true
      }
    }
  }

  false
}

// The variance of brightness that a patch needs to have any detail, and the squared gradient that
// it needs in its weakest direction to have texture.
const min_variance: F32 = 25.0
const min_texture: F32 = 12.0

fn detail_in(square: Square) -> Detail? {
  gray = arrays.map(square, color => color.sum() / 3.0)
  mean = gray.sum() / F32(gray.size)
  if gray.sum(each => (each - mean) * (each - mean)) < min_variance * F32(gray.size) { return none }

  var xx = F32(0), yy = F32(0), xy = F32(0)
  for y in 1..patch_side {
    for x in 1..patch_side {
      at = y * patch_side + x
      falling = gray[at] - gray[at - patch_side - 1]
      rising = gray[at - patch_side] - gray[at - 1]
      (dx, dy) = ((falling + rising) / 2.0, (falling - rising) / 2.0)
      (xx, yy, xy) = (xx + dx * dx, yy + dy * dy, xy + dx * dy)
    }
  }

  weakest = (xx + yy) / 2.0 - ((xx - yy) / 2.0).hypot(xy)
  if weakest > min_texture * F32((patch_side - 1) * (patch_side - 1)) { :texture } else { :edge }
}

fn mean_color(square: Square) -> Color {
  var mean: Color = [0.0; 3]
  for color in square {
    for channel in 0..3 { mean[channel] += color[channel] / F32(square.size) }
  }

  mean
}

// One may be a little darker, as the edge of a photo is.
fn has_same_color(own: Square, other: Square) -> Bool {
  (a, b) = (mean_color(own), mean_color(other))
  scale = ((a.sum() + 1.0) / (b.sum() + 1.0)).clamp(0.8, 1.25)
  [0, 1, 2].all(channel => (a[channel] - scale * b[channel]).abs() < 8.0)
}

// Noise alone may vary this much.
const noise_variance: F32 = 9.0

// Correlates two squares, so that their contrast doesn't matter.
fn has_same_pattern(own: Square, other: Square) -> Bool {
  (own_mean, other_mean) = (mean_color(own), mean_color(other))
  var own_squares = F32(0), other_squares = F32(0), products = F32(0)
  for at in 0..own.size {
    for channel in 0..3 {
      (a, b) = (own[at][channel] - own_mean[channel], other[at][channel] - other_mean[channel])
      own_squares += a * a
      other_squares += b * b
      products += a * b
    }
  }

  noise = noise_variance * F32(3 * own.size)
  products > 0.75 * (own_squares * other_squares + noise * noise).sqrt()
}
