// Finds where a picture's brightness changes in every direction, by Shi and Tomasi's measure.
//
// The filters run a row at a time, and keep only the last few rows, so that they stay in the cache.
// Each leaves out the columns that it can't reach, so its rows begin a little further right.
import masks
import ./pictures { Plane }
import ./vectors { each_lane, greater, lanes }

// `cell` says which square of a coarse grid the peak is in.
pub data Peak { x: F64, y: F64, strength: F32, cell: Int }

pub const grid = 10

// Peaks keep this far from the edges, which leaves room for a signature and for the blurs.
pub const margin = 20

// The squared gradient that a corner needs in its weakest direction. Sensor noise stays below it.
const min_strength: F32 = 1.5

// A picture that has been blurred twice, which loses this many pixels along each edge.
pub const border = 4

// Its values are whole numbers, in these fractions of a shade.
pub const blurred_unit: F32 = 1.0 / 65536.0

pub data Blurred { stride: Size = 0, values: List<u32> = [] }

// The latest rows of some stage, each under its number modulo `kept`.
type Ring { stride: Size, values: List<F32> }

const kept = 5

fn Ring.new(stride: Size) -> Ring { Ring { stride, values: List.filled(kept * stride, 0.0) } }

inline fn Ring.row(self, y: Size) -> edit [F32] { @values[y % kept * @stride..][..@stride] }

// Strengths begin at this column.
const first_column = 5

// Returns the peaks row by row, and replaces `blurred`. That keeps its memory for the next call.
pub fn find(plane: Plane, edit blurred: Blurred) -> List<Peak> {
  (width, height) = (plane.width, plane.height)
  rows = width.ceil_div(lanes)
  stride = (rows + 1) * lanes
  blurred.stride = stride
  blurred.values.grow_to(stride * (height - 2 * border), 0)

  var smooth = Ring(stride), strengths = Ring(stride), peaks = List<Peak>()
  var across = Ring(stride), down = Ring(stride), both = Ring(stride)
  var columns = List.filled(stride, u16(0)), xx = List.filled(stride, F32(0))
  var yy = List.filled(stride, F32(0)), xy = List.filled(stride, F32(0))
  for y in 2..height - 2 {
    smooth_row(plane, y, edit columns, edit smooth.row(y))
    if y >= 6 {
      edit row = blurred.values[(y - 2 - border) * stride..][..stride]
      blur_down(smooth, y - 2, rows, edit xx)
      blur_across_whole(xx, rows, edit row)
    }

    if y < margin - 3 or y > height - margin + 4 { continue }
    multiply_gradients(smooth, y - 1, rows, edit xx, edit yy, edit xy)
    blur_across(xx, rows, edit across.row(y - 1))
    blur_across(yy, rows, edit down.row(y - 1))
    blur_across(xy, rows, edit both.row(y - 1))
    if y <= margin { continue }

    blur_down(across, y - 3, rows, edit xx)
    blur_down(down, y - 3, rows, edit yy)
    blur_down(both, y - 3, rows, edit xy)
    measure(xx, yy, xy, rows, edit strengths.row(y - 3))
    if y >= margin + 5 { add_peaks(strengths, y - 5, width, height, edit peaks) }
  }

  peaks
}

// The weights are 1, 4, 6, 4 and 1. Dividing by their sum is exact, so it's left for later.
inline fn blur(a: F32, b: F32, c: F32, d: F32, e: F32) -> F32 {
  (b + d).mul_add(4.0, a + e) + 6.0 * c
}

// Nothing wraps, since two of these make a pixel at most 256 times as large.
inline fn blur_whole(a: u16, b: u16, c: u16, d: u16, e: u16) -> u16 {
  a +% e +% 4 *% (b +% d +% c) +% 2 *% c
}

simd fn smooth_row(plane: Plane, y: Size, edit columns: [u16], edit smooth: [F32]) {
  (a, b, c) = (plane.row(y - 2), plane.row(y - 1), plane.row(y))
  (d, e) = (plane.row(y + 1), plane.row(y + 2))
  edit sums = columns[..c.size]
  for x in 0..c.size { sums[x] = blur_whole(a[x], b[x], c[x], d[x], e[x]) }

  rows = c.size.ceil_div(lanes)
  from = columns[..rows * lanes + 4]
  edit out = smooth[..rows * lanes]
  each_lane(rows, x => {
    out[x] = F32(blur_whole(from[x], from[x + 1], from[x + 2], from[x + 3], from[x + 4]))
  })
}

simd fn blur_down(ring: Ring, y: Size, rows: Size, edit blurred: [F32]) {
  count = rows * lanes
  (a, b, c) = (ring.row(y - 2)[..count], ring.row(y - 1)[..count], ring.row(y)[..count])
  (d, e) = (ring.row(y + 1)[..count], ring.row(y + 2)[..count])
  edit out = blurred[..count]
  each_lane(rows, x => { out[x] = blur(a[x], b[x], c[x], d[x], e[x]) })
}

simd fn blur_across(values: [F32], rows: Size, edit blurred: [F32]) {
  from = values[..rows * lanes + 4]
  edit out = blurred[..rows * lanes]
  each_lane(rows, x => {
    out[x] = blur(from[x], from[x + 1], from[x + 2], from[x + 3], from[x + 4])
  })
}

simd fn blur_across_whole(values: [F32], rows: Size, edit blurred: [u32]) {
  from = values[..rows * lanes + 4]
  edit out = blurred[..rows * lanes]
  each_lane(rows, x => {
    out[x] = u32(
      blur(from[x], from[x + 1], from[x + 2], from[x + 3], from[x + 4]).to_int_clamped(0, 1 << 24)
    )
  })
}

simd fn multiply_gradients(
  smooth: Ring,
  y: Size,
  rows: Size,
  edit across: [F32],
  edit down: [F32],
  edit both: [F32],
) {
  require rows * lanes <= across.size, rows * lanes <= down.size, rows * lanes <= both.size

  count = rows * lanes
  (above, below) = (smooth.row(y - 1)[1..][..count], smooth.row(y + 1)[1..][..count])
  middle = smooth.row(y)[..count + 2]
  each_lane(rows, x => {
    (dx, dy) = (middle[x + 2] - middle[x], below[x] - above[x])
    across[x] = dx * dx
    down[x] = dy * dy
    both[x] = dx * dy
  })
}

// A gradient is 512 times too large, its square has been blurred twice, and `measure` doubles that.
const strength_scale: F32 = 1.0 / (512.0 * 512.0 * 256.0 * 2.0)

// A strength is how much the brightness changes in the direction where it changes least.
simd fn measure(across: [F32], down: [F32], both: [F32], rows: Size, edit strengths: [F32]) {
  (xx, yy, xy) = (across[..rows * lanes], down[..rows * lanes], both[..rows * lanes])
  edit out = strengths[..rows * lanes]
  each_lane(rows, x => {
    (difference, twice) = (xx[x] - yy[x], xy[x] + xy[x])
    out[x] = (xx[x] + yy[x] - (difference * difference + twice * twice).sqrt()) * strength_scale
  })
}

// A peak is the strongest within two pixels. Of two that are equally strong, it's the earlier.
simd fn add_peaks(strengths: Ring, y: Size, width: Size, height: Size, edit peaks: List<Peak>) {
  (above, own, below) = (strengths.row(y - 1), strengths.row(y), strengths.row(y + 1))
  (top, bottom) = (strengths.row(y - 2), strengths.row(y + 2))
  for left in margin..width - margin by lanes {
    at = left - first_column - 2
    (b, c, d) = (above[at..][..lanes + 4], own[at..][..lanes + 4], below[at..][..lanes + 4])
    if masks.bitmask_x16(k => c[k + 2] >= min_strength) == 0 { continue }

    (a, e) = (top[at..][..lanes + 4], bottom[at..][..lanes + 4])
    var found = u64(masks.bitmask_x16(k => {
      earlier = greater(greater(greatest(a, k), greatest(b, k)), greater(c[k], c[k + 1]))
      later = greater(greater(greatest(d, k), greatest(e, k)), greater(c[k + 3], c[k + 4]))
      (c[k + 2] > earlier) & (c[k + 2] >= greater(later, min_strength))
    }))

    while found != 0 {
      k = masks.first_set_bit(found)
      found = masks.clear_first_set_bit(found)
      (x, here) = (left + k, c[k + 2])
      if x >= width - margin { break }
      peaks.push(Peak {
        x: F64(x) + summit(c[k + 1], here, c[k + 3]),
        y: F64(y) + summit(b[k + 2], here, d[k + 2]),
        strength: here,
        cell: y * grid / height * grid + x * grid / width,
      })
    }
  }
}

inline fn greatest(row: [F32], at: Int) -> F32 {
  greater(greater(greater(row[at], row[at + 1]), greater(row[at + 2], row[at + 3])), row[at + 4])
}

// Returns where a parabola through three values peaks, which is within half a step of the middle.
fn summit(before: F32, here: F32, after: F32) -> F64 {
  (rise, fall) = (F64(here) - F64(before), F64(here) - F64(after))
  0.5 * (rise - fall) / (rise + fall)
}
