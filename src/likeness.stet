// Measures how much of the detail in an overlap looks the same in both photos.
import ./geometry { Point }
import ./overlays { Overlay }
import ./pictures { Color, Gain, Picture, burnt_out }
import ./stamps { Stamps }

// The photos are compared in squares of this many thumbnail pixels, which overlap a little.
const patch_side = 8
const patch_step = 6

// How many pixels from its expected place a patch may be found.
pub data Slack { across: Size, down: Size }

pub const on_tripod = Slack { across: 1, down: 1 }

// When a camera is held out in front and turned, near furniture shifts against the wall by up to a
// tenth of the photo, mostly sideways.
pub const hand_held = Slack { across: 18, down: 8 }

// The shares of an overlap's detail, and of its texture, that are in both photos. The long edges of
// a door and a ceiling would outweigh a painting, which is why texture is also counted alone. Bare
// wall counts neither way. `missing` is how many patches are in only one of the photos.
pub data Likeness { detail: F64, texture: F64, missing: Size }

// `gain` makes the second photo's colors into the first's. What `stamps` hide is left out.
pub fn measure(
  first: Picture,
  second: Picture,
  overlay: Overlay,
  gain: Gain,
  slack: Slack,
  stamps: Stamps,
) -> Likeness {
  // Bare wall can be found anywhere, so each photo's detail has to be sought in the other.
  tally(
    sought(first, second, overlay, gain, slack, stamps)
      + sought(second, first, overlay.reversed(), undone(gain), slack, stamps.reversed())
  )
}

fn undone(gain: Gain) -> Gain { [1.0 / gain[0], 1.0 / gain[1], 1.0 / gain[2]] }

fn tally(patches: [Patch]) -> Likeness {
  Likeness {
    detail: if patches.is_empty() { 0.0 } else { share_found(patches) },
    texture: share_found(patches.filter(each => each.detail is :texture)),
    missing: patches.count(each => not each.is_found),
  }
}

// A patch with texture varies in every direction, and one with an edge only in one.
type Detail = edge | texture

data Patch { detail: Detail, is_found: Bool }

// What's in both photos is found twice, once from each.
fn share_found(patches: [Patch]) -> F64 {
  found = F64(patches.count(each => each.is_found)) / 2.0
  missing = F64(patches.count(each => not each.is_found))
  if missing == 0.0 { 1.0 } else { found / (found + missing) }
}

// A picture's red, green and blue, row by row. They're NaN where it doesn't reach, and so is every
// sum that includes such a pixel, which keeps tests out of the vector loops. Most of an overlap is
// bare wall that's never looked at, so it's filled in a cell at a time as it's needed.
data Sheet { width: Size, height: Size, planes: [List<F32>; 3], is_filled: List<Bool> }

const cell_side = 4

fn Sheet.new(width: Size, height: Size) -> Sheet {
  blank = List.filled(width * height, F32.nan())
  cells = width.ceil_div(cell_side) * height.ceil_div(cell_side)
  Sheet { width, height, planes: [blank, blank, blank], is_filled: List.filled(cells, false) }
}

// Fills in a patch, and those up to `slack` around it. What's brighter than `brightest` is cut off.
inline fn Sheet.fill(
  edit self,
  left: Size,
  top: Size,
  slack: Slack,
  brightest: Color,
  color_at: fn(Int, Int) -> Color?,
) {
  (right, bottom) = (left + slack.across + patch_side, top + slack.down + patch_side)
  for row in (top - slack.down) / cell_side..bottom.ceil_div(cell_side) {
    for column in (left - slack.across) / cell_side..right.ceil_div(cell_side) {
      if replace(edit @is_filled[row * @width.ceil_div(cell_side) + column], true) { continue }
      for y in row * cell_side..min((row + 1) * cell_side, @height) {
        for x in column * cell_side..min((column + 1) * cell_side, @width) {
          color = color_at(x, y) else continue
          for channel in 0..3 {
            @planes[channel][y * @width + x] = min(color[channel], brightest[channel])
          }
        }
      }
    }
  }
}

type Row = [F32; patch_side]

// A patch's mean color, and how far each pixel of each of its three planes is from that.
data Square { mean: Color, rows: [[Row; patch_side]; 3] }

simd fn Sheet.square_at(self, left: Int, top: Int) -> Square? {
  var square = Square { mean: [0.0; 3], rows: [[[0.0; patch_side]; patch_side]; 3] }
  for channel, edit rows in square.rows {
    var sums: Row = [0.0; patch_side]
    for y, edit row in rows {
      row.copy_from(@planes[channel][(top + y) * @width + left..][..patch_side])
      for x in 0..patch_side { sums[x] += row[x] }
    }

    mean = sums.sum() / F32(patch_side * patch_side)
    if mean.is_nan() { return none }
    square.mean[channel] = mean
    for edit row in rows {
      for x in 0..patch_side { row[x] -= mean }
    }
  }

  square
}

// Looks in `other` for each patch of `own` that has some detail and is inside the overlap.
fn sought(
  own: Picture,
  other: Picture,
  overlay: Overlay,
  gain: Gain,
  slack: Slack,
  stamps: Stamps,
) -> List<Patch> {
  // What's burnt out in one photo is cut off at the same brightness in the other.
  var brightest = [burnt_out; 3]
  for channel in 0..3 { brightest[channel] *= min(gain[channel], 1.0) }

  grid = overlay.grid(own.red.column_places(slack.across), other.red)
  ys = List.filled_by(own.height() + 2 * slack.down, y => own.red.place_of(0, y - slack.down).y)

  // `seen` is the other photo as the first would have seen it, with a margin all around.
  var sheet = Sheet(own.width(), own.height())
  var seen = Sheet(own.width() + 2 * slack.across, ys.size)
  var patches = List<Patch>()
  for top in 0..=own.height() - patch_side by patch_step {
    for left in 0..=own.width() - patch_side by patch_step {
      (x, y) = (left + slack.across, top + slack.down)
      if not grid.lands_inside(x, ys[y]) { continue }

      sheet.fill(left, top, no_slack, brightest, (column, row) => {
        [
          F32(own.red.at(column, row)),
          F32(own.green.at(column, row)),
          F32(own.blue.at(column, row)),
        ]
      })

      square = sheet.square_at(left, top) else panic("a patch is inside its own photo")
      detail = detail_in(square) else continue
      middle = own.red.place_of(left + patch_side / 2, top + patch_side / 2)
      landed = grid.carry(x + patch_side / 2, middle.y) else continue
      if stamps.hide_either(middle, landed) { continue }

      seen.fill(
        x,
        y,
        no_slack,
        brightest,
        (column, row) => seen_at(other, try grid.carry(column, ys[row]), gain),
      )
      expected = seen.square_at(x, y) else continue
      if has_same_pattern(square, expected) {
        patches.push(Patch { detail, is_found: true })
        continue
      }

      seen.fill(
        x,
        y,
        slack,
        brightest,
        (column, row) => seen_at(other, try grid.carry(column, ys[row]), gain),
      )
      is_found = seen.has_nearby(square, left, top, slack)

      // What's near the other photo's edge may have shifted out of it.
      is_near_edge = [left, x + slack.across].any(beside => seen.square_at(beside, y) is none)
      if is_found or not is_near_edge { patches.push(Patch { detail, is_found }) }
    }
  }

  patches
}

const no_slack = Slack { across: 0, down: 0 }

inline fn seen_at(other: Picture, place: Point, gain: Gain) -> Color? {
  [red, green, blue] = try other.sample_place(place)
  [red * gain[0], green * gain[1], blue * gain[2]]
}

// Among hundreds of places, some would have the same pattern by chance, so the color counts too.
fn Sheet.has_nearby(self, square: Square, left: Int, top: Int, slack: Slack) -> Bool {
  for y in top..=top + 2 * slack.down {
    for x in left..=left + 2 * slack.across {
      if @square_at(x, y) is some(candidate)
          and has_same_color(square, candidate)
          and has_same_pattern(square, candidate) {
        return true
      }
    }
  }

  false
}

// The variance of brightness that a patch needs to have any detail, and the squared gradient that
// it needs in its weakest direction to have texture.
const min_variance: F32 = 25.0
const min_texture: F32 = 12.0

fn detail_in(square: Square) -> Detail? {
  var gray = [F32(0); patch_side * patch_side]
  for rows in square.rows {
    for at, edit each in gray { each += rows[at / patch_side][at % patch_side] / 3.0 }
  }

  if gray.sum(each => each * each) < min_variance * F32(gray.size) { return none }

  var xx = F32(0), yy = F32(0), xy = F32(0)
  for y in 1..patch_side {
    for x in 1..patch_side {
      at = y * patch_side + x
      falling = gray[at] - gray[at - patch_side - 1]
      rising = gray[at - patch_side] - gray[at - 1]
      (dx, dy) = ((falling + rising) / 2.0, (falling - rising) / 2.0)
      (xx, yy, xy) = (xx + dx * dx, yy + dy * dy, xy + dx * dy)
    }
  }

  weakest = (xx + yy) / 2.0 - ((xx - yy) / 2.0).hypot(xy)
  if weakest > min_texture * F32((patch_side - 1) * (patch_side - 1)) { :texture } else { :edge }
}

// One may be a little darker, as the edge of a photo is.
fn has_same_color(own: Square, other: Square) -> Bool {
  (a, b) = (own.mean, other.mean)
  scale = ((a.sum() + 1.0) / (b.sum() + 1.0)).clamp(0.8, 1.25)
  [0, 1, 2].all(channel => (a[channel] - scale * b[channel]).abs() < 8.0)
}

// Noise alone may vary this much.
const noise_variance: F32 = 9.0

// Correlates two squares, so that their contrast doesn't matter.
fn has_same_pattern(own: Square, other: Square) -> Bool {
  noise = noise_variance * F32(3 * patch_side * patch_side)
  dot(own, other) > 0.75 * (dot(own, own) * dot(other, other) + noise * noise).sqrt()
}

simd fn dot(a: Square, b: Square) -> F32 {
  var sums: Row = [0.0; patch_side]
  for channel in 0..3 {
    for y in 0..patch_side {
      for x in 0..patch_side { sums[x] += a.rows[channel][y][x] * b.rows[channel][y][x] }
    }
  }

  sums.sum()
}
