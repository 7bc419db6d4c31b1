// JPEG's cosine transform of an 8 by 8 block.
import masks
import math { pi }
import /src/vectors { Floats, Words, lanes }

pub type Matrix = [[F32; 8]; 8]

// A file lists a block's coefficients in this order, from coarse to fine.
pub const zigzag: [u8; 64] = [
  0, 1, 8, 16, 9, 2, 3, 10, 17, 24, 32, 25, 18, 11, 4, 5,
  12, 19, 26, 33, 40, 48, 41, 34, 27, 20, 13, 6, 7, 14, 21, 28,
  35, 42, 49, 56, 57, 50, 43, 36, 29, 22, 15, 23, 30, 37, 44, 51,
  58, 59, 52, 45, 38, 31, 39, 46, 53, 60, 61, 54, 47, 55, 62, 63,
]

const waves: Matrix = make_waves()

fn make_waves() -> Matrix {
  var matrix: Matrix = [[0.0; 8]; 8]
  for frequency in 0..8 {
    height = if frequency == 0 { F64(0.125).sqrt() } else { 0.5 }
    for x in 0..8 {
      matrix[frequency][x] = F32(height * (F64((2 * x + 1) * frequency) * pi / 16.0).cos())
    }
  }

  matrix
}

// Sixteen blocks are transformed side by side, one in each lane. The sums are those of a product of
// matrices, in the same order, but a term is only multiplied once if it recurs with either sign.

// The coefficients of sixteen blocks, in zigzag order.
pub const group_size = 64 * lanes

// Where each coefficient is in zigzag order.
pub const places: [u8; 64] = find_places()

fn find_places() -> [u8; 64] {
  var found = [u8(0); 64]
  for k, place in zigzag { found[place] = u8(k) }
  found
}

pub type Line = [Floats; 8]

inline fn add_term(edit sums: Floats, values: Floats, wave: F32, is_first: Bool) {
  for k in 0..lanes {
    term = values[k] * wave.abs()
    sums[k] = if is_first { term } else if wave < 0.0 { sums[k] - term } else { sums[k] + term }
  }
}

pub inline fn line_to_frequencies(pixels: Line) -> Line {
  var line: Line = [[0.0; lanes]; 8]
  for x in 0..8 {
    for frequency in 0..8 {
      add_term(edit line[frequency], pixels[x], waves[frequency][x], x == 0)
    }
  }

  line
}

// Only the first `count` frequencies are used.
inline fn line_to_pixels(frequencies: Line, count: Int) -> Line {
  var line: Line = [[0.0; lanes]; 8]
  for frequency in 0..count {
    for x in 0..8 {
      add_term(edit line[x], frequencies[frequency], waves[frequency][x], frequency == 0)
    }
  }

  line
}

// Writes a group's blocks side by side, in rows that are `stride` apart, and clears the group.
pub simd fn take_pixels(edit group: [i16], steps: Matrix, stride: Size, edit pixels: [u8]) {
  require group.size == group_size

  // Most blocks have only coarse detail. In zigzag order, the first 10 coefficients are within
  // four rows and columns, and the first 22 within seven.
  if is_zero_from(group, 22) {
    if is_zero_from(group, 10) {
      write_pixels(group, 4, 10, steps, stride, edit pixels)
    } else {
      write_pixels(group, 7, 22, steps, stride, edit pixels)
    }
  } else {
    write_pixels(group, 8, 64, steps, stride, edit pixels)
  }

  for pair in 0..32 {
    for k in 0..2 * lanes { group[pair * 2 * lanes + k] = 0 }
  }
}

inline fn is_zero_from(group: [i16], first: Int) -> Bool {
  require group.size == group_size, 0 <= first <= 64

  var bits = [i16(0); 2 * lanes]
  for pair in first / 2..32 {
    for k in 0..2 * lanes { bits[k] |= group[pair * 2 * lanes + k] }
  }

  masks.bitmask_x32(k => bits[k] != 0) == 0
}

// Only the first `used` coefficients may be other than 0, and they're all within `side` rows.
inline fn write_pixels(
  group: [i16],
  side: Int,
  used: Int,
  steps: Matrix,
  stride: Size,
  edit pixels: [u8],
) {
  require group.size == group_size, 0 <= side <= 8

  var rows: [Line; 8] = [[[0.0; lanes]; 8]; 8]
  for y in 0..side {
    for x in 0..side {
      if places[y * 8 + x] >= used { continue }
      var values: Floats = [0.0; lanes]
      for k in 0..lanes {
        values[k] = F32(group[Int(places[y * 8 + x]) * lanes + k]) * steps[y][x]
      }

      for to in 0..8 { add_term(edit rows[y][to], values, waves[x][to], x == 0) }
    }
  }

  // Each word has four pixels of a row.
  var words: [[Words; 8]; 2] = [[[0; lanes]; 8]; 2]
  for x in 0..8 {
    var column: Line = [[0.0; lanes]; 8]
    for y in 0..side { column[y] = rows[y][x] }

    line = line_to_pixels(column, side)
    for y in 0..8 {
      for k in 0..lanes {
        words[x / 4][y][k] |= u32((line[y][k] + 128.5).to_int_clamped(0, 255)) << (x % 4 * 8)
      }
    }
  }

  for y in 0..8 {
    edit row = pixels[y * stride..][..8 * lanes]
    for k in 0..lanes {
      row.store_le32(8 * k, words[0][y][k])
      row.store_le32(8 * k + 4, words[1][y][k])
    }
  }
}
