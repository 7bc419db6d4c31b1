// JPEG's cosine transform of an 8 by 8 block.
import masks
import math { pi }
import /src/vectors { Floats, Words, fused_difference, fused_sum, lanes }

pub type Matrix = [[F32; 8]; 8]

// A file lists a block's coefficients in this order, from coarse to fine.
pub const zigzag: [u8; 64] = [
  0, 1, 8, 16, 9, 2, 3, 10, 17, 24, 32, 25, 18, 11, 4, 5,
  12, 19, 26, 33, 40, 48, 41, 34, 27, 20, 13, 6, 7, 14, 21, 28,
  35, 42, 49, 56, 57, 50, 43, 36, 29, 22, 15, 23, 30, 37, 44, 51,
  58, 59, 52, 45, 38, 31, 39, 46, 53, 60, 61, 54, 47, 55, 62, 63,
]

const waves: Matrix = make_waves()

fn make_waves() -> Matrix {
  var matrix: Matrix = [[0.0; 8]; 8]
  for frequency in 0..8 {
    height = if frequency == 0 { F64(0.125).sqrt() } else { 0.5 }
    for x in 0..8 {
      matrix[frequency][x] = F32(height * (F64((2 * x + 1) * frequency) * pi / 16.0).cos())
    }
  }

  matrix
}

// Sixteen blocks are transformed side by side, one in each lane. The sums are those of a product of
// matrices, in the same order, but a term is only multiplied once if it recurs with either sign.

// The coefficients of sixteen blocks, in zigzag order.
pub const group_size = 64 * lanes

// Where each coefficient is in zigzag order.
pub const places: [u8; 64] = find_places()

fn find_places() -> [u8; 64] {
  var found = [u8(0); 64]
  for k, place in zigzag { found[place] = u8(k) }
  found
}

pub type Line = [Floats; 8]

inline fn add_term(
  edit sums: Floats,
  values: Floats,
  wave: F32,
  is_first: Bool,
  is_fused: Bool = false,
) {
  for k in 0..lanes {
    term = values[k] * wave.abs()
    sums[k] = if is_first {
      term
    } else if is_fused {
      if wave < 0.0 { fused_difference(sums[k], term) } else { fused_sum(sums[k], term) }
    } else if wave < 0.0 {
      sums[k] - term
    } else {
      sums[k] + term
    }
  }
}

pub inline fn line_to_frequencies(pixels: Line) -> Line {
  var line: Line = [[0.0; lanes]; 8]
  for x in 0..8 {
    for frequency in 0..8 {
      add_term(edit line[frequency], pixels[x], waves[frequency][x], x == 0)
    }
  }

  line
}

// Only the first `count` frequencies are used.
inline fn line_to_pixels(count: Int, frequency_at: fn(Int, Int) -> F32) -> Line {
  var line: Line = [[0.0; lanes]; 8]
  for frequency in 0..count {
    var values: Floats = [0.0; lanes]
    for k in 0..lanes { values[k] = frequency_at(frequency, k) }
    for x in 0..8 {
      add_term(edit line[x], values, waves[frequency][x], frequency == 0, x % 4 == 0)
    }
  }

  line
}

// Scratch space. `columns[x][y]` is row y once it has been transformed across, and `pixels` is
// indexed the same way.
pub data Workspace {
  columns: List<Line> = List.filled(8, [[0.0; lanes]; 8]),
  pixels: List<[Words; 8]> = List.filled(8, [[0; lanes]; 8]),
} where columns.size == 8, pixels.size == 8

// Writes a group's blocks side by side, in rows that are `stride` apart, and clears the group.
pub fn take_pixels(
  edit group: [i16],
  steps: Matrix,
  edit space: Workspace,
  stride: Size,
  edit pixels: [u8],
) {
  proved require group.size == group_size and 7 * stride + 8 * lanes <= pixels.size
  claim never panics

  side = side_in_use(group)
  transform_rows(group, steps, side, edit space.columns)
  transform_columns(space.columns, side, edit space.pixels)
  write_pixels(space.pixels, stride, edit pixels)
  clear(edit group[..used_within(side) * lanes])
}

// Most blocks have only coarse detail. In zigzag order, this many coefficients come before any
// whose row and column add up to `side`, or more. They're rounded up to whole vectors.
inline fn used_within(side: Size) -> Size {
  if side == 8 { 64 } else { (side * (side + 1) / 2).round_up(2) }
}

// Returns 4, 6 or 8. All coefficients beyond that many rows or columns are 0.
simd fn side_in_use(group: [i16]) -> Size {
  require group.size == group_size

  if not is_zero(group, 21, 64) { 8 } else if not is_zero(group, 10, 21) { 6 } else { 4 }
}

inline fn is_zero(group: [i16], first: Int, end: Int) -> Bool {
  require group.size == group_size, 0 <= first < end - 1, end <= 64

  var bits = [i16(0); 2 * lanes]
  for pair in 0..(end - first + 1) / 2 {
    for k in 0..2 * lanes { bits[k] |= group[max(end - 2 - 2 * pair, first) * lanes + k] }
  }

  masks.bitmask_x32(k => bits[k] != 0) == 0
}

simd fn clear(edit values: [i16]) {
  zeros = [i16(0); 2 * lanes]
  for pair in 0..values.size / (2 * lanes) {
    for k in 0..2 * lanes { values[pair * 2 * lanes + k] = zeros[k] }
  }
}

simd fn transform_rows(group: [i16], steps: Matrix, side: Size, edit columns: [Line]) {
  require group.size == group_size, side <= 8, columns.size == 8

  for y in 0..side {
    if side < 8 and side - y <= 3 {
      transform_row(group, steps, y, 3, edit columns)
    } else if side < 8 {
      transform_row(group, steps, y, 6, edit columns)
    } else {
      transform_row(group, steps, y, 8, edit columns)
    }
  }
}

inline fn transform_row(group: [i16], steps: Matrix, y: Size, count: Int, edit columns: [Line]) {
  require group.size == group_size, y < 8, columns.size == 8

  line = line_to_pixels(
    count,
    (x, k) => F32(group[Int(places[y * 8 + x] % 64) * lanes + k]) * steps[y][x],
  )
  for x in 0..8 {
    for k in 0..lanes { columns[x][y][k] = line[x][k] }
  }
}

simd fn transform_columns(columns: [Line], side: Size, edit pixels: [[Words; 8]]) {
  if side == 4 {
    transform_each_column(columns, 4, edit pixels)
  } else if side == 6 {
    transform_each_column(columns, 6, edit pixels)
  } else {
    transform_each_column(columns, 8, edit pixels)
  }
}

inline fn transform_each_column(columns: [Line], count: Int, edit pixels: [[Words; 8]]) {
  require pixels.size == columns.size

  for x, column in columns {
    line = line_to_pixels(count, (y, k) => column[y][k])
    var shades: [Words; 8] = [[0; lanes]; 8]
    for y in 0..8 {
      for k in 0..lanes {
        shades[y][k] = u32(fused_sum(line[y][k], 128.5).to_int_clamped(0, 255))
      }
    }

    pixels[x] = shades
  }
}

simd fn write_pixels(columns: [[Words; 8]], stride: Size, edit pixels: [u8]) {
  require columns.size == 8

  for y in 0..8 {
    // Each word has four pixels of a row.
    var words: [Words; 2] = [[0; lanes]; 2]
    for x in 0..8 {
      for k in 0..lanes { words[x / 4][k] |= columns[x][y][k] <<% (x % 4 * 8) }
    }

    edit row = pixels[y * stride..][..8 * lanes]
    for k in 0..lanes {
      row.store_le32(8 * k, words[0][k])
      row.store_le32(8 * k + 4, words[1][k])
    }
  }
}
