// Paints one photo onto one tile of a view. Each pixel is the weighted mean of the photos so far,
// and one that no photo covers stays black.
import masks
import ./cropping { Span }
import ./geometry { Bounds, Point, Similarity }
import ./layout { Placement, Reach }
import ./patches { Patch, lead, spare_side }
import ./pictures { Area, Gain, Side }
import ./strips { Squares, Strip, strip_height, strip_width }
import ./surfaces { Surface }
import ./vectors { Floats, Words, fused_sum, greater, lanes, lesser }

// How a view's pixels are found in a photo of this size. It covers the view's columns from `left`
// up to `right`, and its rows from `top` up to `bottom`.
pub data Projection {
  back: Similarity,
  surface: Surface,
  gain: Gain,
  weight: F32,
  width: Side,
  height: Side,
  left: Size,
  right: Size,
  top: Size,
  bottom: Size,
}

pub fn Projection.new(placement: Placement, width: Side, height: Side) -> Projection {
  require width >= 2, height >= 2

  Reach { left, right, top, bottom } = placement.reach()
  Projection {
    back: placement.onto_view.inverse(),
    surface: placement.surface,
    gain: placement.shot.gain,
    weight: placement.shot.weight,
    width,
    height,
    left,
    right,
    top,
    bottom,
  }
}

const tile_strips = 8
pub const tile_height = tile_strips * strip_height

pub type Tile {
  pub readonly left: Size = 0,
  pub readonly top: Size = 0,
  pub strips: List<Strip> = [],
  weights: List<Squares> = [],
  samples: List<Samples> = List.filled(2 * lanes, Samples {}),
  sights: List<Sights> = List.filled(2 * lanes, Sights {}),
  corners: List<[Words; 4]> = List.filled(2 * lanes, [[0; lanes]; 4]),
}

pub fn Tile.new() -> Tile { Tile {} }

// Makes it a black tile at another place, with no strips from `bottom` on.
pub fn Tile.clear(edit self, left: Size, top: Size, bottom: Size) {
  count = min((bottom - top).ceil_div(strip_height), tile_strips)
  (@left, @top) = (left, top)
  @strips.truncate(count)
  @strips.grow_to(count, Strip {})
  @weights.grow_to(count, [[[0.0; lanes]; lanes]; 4])
  for i, edit strip in @strips {
    for edit squares in strip.colors { clear(edit squares) }
    clear(edit @weights[i])
  }
}

simd fn clear(edit squares: Squares) {
  for part in 0..4 {
    for block in 0..lanes {
      for k in 0..lanes { squares[part][block][k] = 0.0 }
    }
  }
}

// A tile that's to be painted some more later, with its colors as bytes.
pub type SavedTile { colors: List<[[u8; lanes]; lanes]>, weights: List<Squares> }

pub const saved_pixel_size = 7

pub simd fn Tile.saved(self) -> SavedTile {
  var colors = List.filled(@strips.size * 12, [[u8(0); lanes]; lanes])
  for at, edit squares in colors {
    own = @strips[at / 12].colors[at / 4 % 3][at % 4]
    for block in 0..lanes {
      for k in 0..lanes { squares[block][k] = u8(own[block][k].to_int_clamped(0, 255)) }
    }
  }

  SavedTile { colors, weights: @weights[..@strips.size] }
}

pub simd fn Tile.restore(edit self, saved: SavedTile) {
  @weights[..@strips.size].copy_from(saved.weights)
  for at, squares in saved.colors {
    edit own = @strips[at / 12].colors[at / 4 % 3][at % 4]
    for block in 0..lanes {
      for k in 0..lanes { own[block][k] = F32(squares[block][k]) }
    }
  }
}

// Returns the part of the photo that painting a tile reads, or none if it would change nothing.
pub fn Projection.area_under(self, tile: Tile) -> Area? {
  claim if result is some(area) { area.is_within(@width, @height) }

  (right, bottom) = (tile.left + strip_width, tile.top + tile.strips.size * strip_height)
  if right <= @left or tile.left >= @right or bottom <= @top or tile.top >= @bottom { return none }

  Bounds { low, high } = match @surface {
    :bent(lens) => @bent_bounds(lens.bend, tile, right, bottom)
    :upright(_) => try @upright_bounds(tile, right, bottom)
  }

  (left, width) = try @pixels_between(low.x, high.x, @width)
  (top, height) = try @pixels_between(low.y, high.y, @height)
  Area { left, top, width, height }
}

// Returns a box in the photo that holds the tile.
fn Projection.bent_bounds(self, bend: F64, tile: Tile, right: Size, bottom: Size) -> Bounds {
  // On the cylinder the tile is a rectangle, so its corners are its extremes.
  var box = Bounds {}
  for corner in 0..4 {
    (x, y) = ([tile.left, right - 1][corner % 2], [tile.top, bottom - 1][corner / 2])
    box.add(@back.apply(Point { x: F64(x), y: F64(y) }))
  }

  // Flattening stretches a column more, the farther it is from the middle.
  Bounds { low, high } = box
  (first, last) = (flattened(bend, low.x), flattened(bend, high.x))
  (least, most) = (flattened(bend, F64(0).clamp(low.x, high.x)).1, max(first.1, last.1))
  (highest, lowest) = (min(low.y * least, low.y * most), max(high.y * least, high.y * most))
  Bounds { low: Point { x: first.0, y: highest }, high: Point { x: last.0, y: lowest } }
}

// Part of the tile may be behind the camera, so this box only holds the part that's in the photo.
fn Projection.upright_bounds(self, tile: Tile, right: Size, bottom: Size) -> Bounds? {
  corner = Point.corner_of(@width, @height)
  var box = Bounds {}
  for x in max(tile.left, @left)..min(right, @right) {
    line = @surface.column(x, @back)
    span = line.rows_within(corner, Span { top: tile.top, bottom }) else continue
    box.add(line.place_at(span.top))
    box.add(line.place_at(span.bottom - 1))
  }

  if box.low.x <= box.high.x { box } else { none }
}

// Returns where a column of the cylinder is in the photo, and how much taller it is there.
fn flattened(bend: F64, u: F64) -> (F64, F64) {
  angle = F32((u * bend).clamp(-1.5, 1.5))
  stretch = F64(tan_ratio(angle))
  (u * stretch, (1.0 + F64(angle) * stretch * F64(angle) * stretch).sqrt())
}

// Returns the first pixel and the count, along a side of the photo, that two places need.
fn Projection.pixels_between(self, from: F64, to: F64, side: Side) -> (Size, Side)? {
  unit = F64(max(@width, @height))

  // This is far more than the painting's rounding errors.
  spare = 0.25 + unit * 2e-5
  middle = F64(side) * 0.5 - 0.5
  (low, high) = (from * unit + middle - spare, to * unit + middle + spare)
  if high < -0.5 or low > F64(side) - 0.5 { return none }

  first = low.to_int_clamped(0, side - 2)
  (first, high.to_int_clamped(first, side - 2) + 2 - first)
}

// For each pixel of a square: the top left of the four photo pixels around it, how far it is across
// and down from there, and its share of the new color.
//
// They're worked out in place, since scratch space of their own made painting slower. So until
// `finish`, `across` and `down` are measured from the photo's center, and `share` is `spare`.
data Samples {
  left: [i32; lanes] = [0; lanes],
  top: [i32; lanes] = [0; lanes],
  across: Floats = [0.0; lanes],
  down: Floats = [0.0; lanes],
  share: Floats = [0.0; lanes],
}

// Room for one stage of locating to leave a number for the next.
inline fn Samples.spare(self) -> edit Floats { @share }

// What finishing a sample needs to know of its photo, and of the part of it that may be read.
data Frame {
  weight: F32,
  half_width: F32,
  half_height: F32,
  first_x: F32,
  first_y: F32,
  last_left: i32,
  last_top: i32,
}

inline fn Projection.frame(self, area: Area) -> Frame {
  Frame {
    weight: @weight,
    half_width: F32(@width) * 0.5,
    half_height: F32(@height) * 0.5,
    first_x: F32(area.left),
    first_y: F32(area.top),
    last_left: i32(area.left + area.width - 2),
    last_top: i32(area.top + area.height - 2),
  }
}

// Finishes pixel `k`, and adds its weight to `totals`. One that's outside the photo has no weight,
// and is sampled from the edge of the frame.
inline fn Samples.finish(edit self, k: Size, frame: Frame, is_in_reach: Bool, edit totals: Floats) {
  (from_center_x, from_center_y) = (@across[k], @down[k])
  inside =
    weight_at(nearness(from_center_x, frame.half_width), nearness(from_center_y, frame.half_height))
  weight = if is_in_reach { inside * frame.weight } else { 0.0 }
  total = totals[k] + weight
  totals[k] = total
  @share[k] = if weight > 0.0 { weight / total } else { 0.0 }

  x = fused_sum(from_center_x, frame.half_width) - 0.5
  y = fused_sum(from_center_y, frame.half_height) - 0.5
  (@left[k], @across[k]) = pixel_and_rest(x, frame.first_x, frame.last_left)
  (@top[k], @down[k]) = pixel_and_rest(y, frame.first_y, frame.last_top)
}

// Returns the pixel before a place, from `first` to `last`, and how far the place is past it.
inline fn pixel_and_rest(place: F32, first: F32, last: i32) -> (i32, F32) {
  within = lesser(greater(place, first), F32(last) + 1.0)
  pixel = min(i32(within.to_int_clamped(0, 1 << 30)), last)
  (pixel, within - F32(pixel))
}

// `patch` has to hold the projection's area under this tile.
pub fn Tile.paint(edit self, projection: Projection, patch: Patch) {
  if projection.surface is :upright(_) { projection.aim(@left, @top, edit @sights) }
  for i, edit strip in @strips {
    for half in 0..2 {
      top = @top + i * strip_height + half * 4
      if top + 4 <= projection.top or top >= projection.bottom { continue }
      edit weights = @weights[i][half * 2..][..2]
      match projection.surface {
        :bent(lens) => locate_bent(projection, lens.bend, @left, top, edit weights, edit @samples)
        :upright(_) =>
          locate_upright(projection, @sights, top - @top, patch.area, edit weights, edit @samples)
      }

      blend(patch, @samples, edit @corners, projection.gain, half, edit strip)
    }
  }
}

// Places are exact at the start of each run of this many pixels, counting from the projection's
// left, and are worked out from there in single precision.
const run = 64

const columns: [i32; lanes] = [0, 1, 2, 3, 0, 1, 2, 3, 0, 1, 2, 3, 0, 1, 2, 3]
const rows: [i32; lanes] = [0, 0, 0, 0, 1, 1, 1, 1, 2, 2, 2, 2, 3, 3, 3, 3]

// This is `lens.flattened` for a row of squares, whose weights it adds to.
simd fn locate_bent(
  projection: Projection,
  lens_bend: F64,
  left: Size,
  top: Size,
  edit weights: [[Floats; lanes]],
  edit samples: [Samples],
) {
  require weights.size == 2

  back = projection.back
  skipped = (left - projection.left).floor_mod(run)
  var starts = [[[F32(0); lanes]; 2]; 4], spans = [u32(0); lanes]
  for i in 0..4 {
    x = F64(left - skipped + i * run)
    for k in 0..lanes {
      origin = back.apply(Point { x, y: F64(i32(top) +% rows[k]) })
      (starts[i][0][k], starts[i][1][k]) = (F32(origin.x), F32(origin.y))
    }
  }

  (first_row, end_row) = (i32(projection.top - top), i32(projection.bottom - top))
  span = u32(projection.right - projection.left)
  for k in 0..lanes {
    spans[k] = if first_row <= rows[k] and rows[k] < end_row { span } else { 0 }
  }

  (step_u, step_v, bend) = (F32(back.cos), F32(back.sin), F32(lens_bend))
  unit = F32(max(projection.width, projection.height))
  frame =
    projection.frame(Area { left: 0, top: 0, width: projection.width, height: projection.height })
  for square, edit out in samples {
    number = (skipped + 4 * square) / run
    in_run = i32((skipped + 4 * square) % run)
    (own, next) = (starts[number], starts[number + 1])
    for k in 0..lanes {
      place = in_run +% columns[k]
      steps = F32(place & (run - 1))
      u = (if place < run { own[0][k] } else { next[0][k] }) + steps * step_u
      v = (if place < run { own[1][k] } else { next[1][k] }) + steps * step_v
      angle = lesser(greater(u * bend, -1.5), 1.5)
      stretch = tan_ratio(angle)
      slope = angle * stretch
      out.across[k] = u * stretch * unit
      out.down[k] = v
      out.spare()[k] = slope
    }
  }

  // The stages are loops of their own, so that several squares can be under way at once.
  for edit out in samples {
    for k in 0..lanes {
      slope = out.spare()[k]
      out.down[k] = out.down[k] * (1.0 + slope * slope).sqrt() * unit
    }
  }

  for square, edit out in samples {
    in_span = i32(left + 4 * square - projection.left)
    edit totals = weights[square % 2][square / 2]
    for k in 0..lanes {
      out.finish(k, frame, u32.wrap(in_span +% columns[k]) < spans[k], edit totals)
    }
  }
}

// For each pixel of a square, the x, y and z of its column's `Line`, in the photo's pixels.
data Sights { start: [Floats; 3] = [[0.0; lanes]; 3], step: [Floats; 3] = [[0.0; lanes]; 3] }

// The lines start at the row `top`.
fn Projection.aim(self, left: Size, top: Size, edit sights: [Sights]) {
  unit = F64(max(@width, @height))
  for square, edit out in sights {
    // A column that's out of reach has no depth, or it might see the photo again a turn away.
    out = Sights {}
    for column in 0..4 {
      x = left + 4 * square + column
      if x < @left or x >= @right { continue }
      line = @surface.column(x, @back)
      (start, step) = (line.ray_at(top), line.step)
      for axis, scale in [unit, unit, 1.0] {
        for k in column..lanes by 4 {
          out.start[axis][k] = F32(start.component(axis) * scale)
          out.step[axis][k] = F32(step.component(axis) * scale)
        }
      }
    }
  }
}

// This is `locate_bent` for an upright cylinder, so many rows `below` the start of the sights.
simd fn locate_upright(
  projection: Projection,
  sights: [Sights],
  below: Size,
  area: Area,
  edit weights: [[Floats; lanes]],
  edit samples: [Samples],
) {
  require weights.size == 2, sights.size == samples.size, samples.size <= 2 * lanes

  frame = projection.frame(area)
  for square, edit out in samples {
    Sights { start, step } = sights[square]
    for k in 0..lanes {
      y = F32(below) + F32(rows[k])
      depth = start[2][k] + y * step[2][k]
      scale = 1.0 / greater(depth, 1e-6)
      out.across[k] = (start[0][k] + y * step[0][k]) * scale
      out.down[k] = (start[1][k] + y * step[1][k]) * scale
      out.spare()[k] = depth
    }
  }

  for square, edit out in samples {
    edit totals = weights[square % 2][square / 2]
    for k in 0..lanes {
      depth = out.spare()[k]
      out.finish(k, frame, depth > 0.0, edit totals)
    }
  }
}

// tan(angle) / angle, by a continued fraction. It's right to six places within any photo.
inline fn tan_ratio(angle: F32) -> F32 {
  squared = angle * angle
  (945.0 + squared * (squared - 105.0)) / (945.0 + squared * (15.0 * squared - 420.0))
}

// This is 1 in the middle of a photo's side, and falls to 0 at its edges.
inline fn nearness(from_center: F32, half_side: F32) -> F32 {
  greater(1.0 - (from_center / half_side).abs(), 0.0)
}

// The fourth power keeps the fade to the middle of an overlap. In a wider fade, furniture that the
// two photos disagree about would show twice.
inline fn weight_at(across: F32, down: F32) -> F32 {
  squared = across * across * down * down
  squared * squared
}

// This is the second pixel of a square's second row.
const anchor = 5

// Finds the four photo pixels around each of the view's. Returns a bit for each square that
// matters.
inline fn pick_corners(
  patch: Patch,
  samples: [Samples],
  gain: Gain,
  edit corners: [[Words; 4]],
) -> u64 {
  require samples.size <= 2 * lanes, corners.size == samples.size

  (origin, stride) = (patch.origin(), patch.stride)

  // With a share below this, no pixel would change by half a shade.
  least_share = 0.49 / (255.0 * max(max(gain[0], gain[1]), max(gain[2], 1.0)))
  var matter: u64 = 0, scattered: u64 = 0
  for square, each in samples {
    if masks.bitmask_x16(k => each.share[k] < least_share) == 0xffff { continue }
    matter |= u64(1) << square

    // The pixels that a square needs are nearly always within eight by eight, and then shuffles can
    // pick them out.
    (left, top) = (each.left[anchor] -% lead, each.top[anchor] -% lead)
    var places: Words = [0; lanes], farthest: Words = [0; lanes]
    for k in 0..lanes {
      (x, y) = (u32.wrap(each.left[k] -% left), u32.wrap(each.top[k] -% top))
      (places[k], farthest[k]) = (y *% spare_side +% x, max(x, y))
    }

    if masks.bitmask_x16(k => farthest[k] >= spare_side - 1) != 0 {
      scattered |= u64(1) << square
      continue
    }

    near = patch.pixels[origin + Int(top) * stride + left..][..7 * stride + spare_side]
    (upper, lower) = (four_rows(near, 0, stride), four_rows(near, 4, stride))
    var picked = [[u32(0); lanes]; 4]
    for corner in 0..4 {
      for k in 0..lanes {
        place = places[k] +% u32(corner / 2 * spare_side + corner % 2)
        picked[corner][k] = if place < 32 { upper[place % 32] } else { lower[place % 32] }
      }
    }

    corners[square] = picked
  }

  while scattered != 0 {
    square = masks.first_set_bit(scattered)
    scattered = masks.clear_first_set_bit(scattered)
    corners[square] = gather(patch.pixels, origin, stride, samples[square])
  }

  matter
}

simd fn blend(
  patch: Patch,
  samples: [Samples],
  edit corners: [[Words; 4]],
  gain: Gain,
  half: Size,
  edit strip: Strip,
) {
  require half < 2, samples.size <= 2 * lanes, corners.size == samples.size

  matter = pick_corners(patch, samples, gain, edit corners)

  // A color is left where it is in its word, and the gain makes up for that exactly.
  factors = [gain[0], gain[1] / 256.0, gain[2] / 65536.0]
  for square, each in samples {
    if ((matter >> square) & 1) == 0 { continue }

    [a, b, c, d] = corners[square]
    var colors = [[F32(0); lanes]; 3]
    for color in 0..3 {
      mask = u32(255) << (8 * color)
      old_color = strip.colors[color][half * 2 + square % 2][square / 2]
      for k in 0..lanes {
        above = mix_whole(i32.wrap(a[k] & mask), i32.wrap(b[k] & mask), each.across[k])
        below = mix_whole(i32.wrap(c[k] & mask), i32.wrap(d[k] & mask), each.across[k])
        new_color = fused_sum(above, (below - above) * each.down[k]) * factors[color]
        mixed = fused_sum(old_color[k], (new_color - old_color[k]) * each.share[k])
        colors[color][k] = lesser(mixed + 0.5, 255.0).floor()
      }
    }

    for color in 0..3 {
      strip.colors[color][half * 2 + square % 2][square / 2] = colors[color]
    }
  }
}

inline fn mix_whole(from: i32, to: i32, share: F32) -> F32 {
  fused_sum(F32(from), F32(to -% from) * share)
}

inline fn four_rows(pixels: [u32], first: Int, stride: Size) -> [u32; 4 * spare_side] {
  var found = [u32(0); 4 * spare_side]
  for y in 0..4 {
    row = pixels[(first + y) * stride..][..spare_side]
    for x in 0..spare_side { found[y * spare_side + x] = row[x] }
  }

  found
}

fn gather(pixels: [u32], origin: Int, stride: Size, samples: Samples) -> [Words; 4] {
  var corners = [[u32(0); lanes]; 4]
  for k in 0..lanes {
    at = origin + Int(samples.top[k]) * stride + samples.left[k]
    (corners[0][k], corners[1][k]) = (pixels[at], pixels[at + 1])
    (corners[2][k], corners[3][k]) = (pixels[at + stride], pixels[at + stride + 1])
  }

  corners
}
