// JPEG's cosine transform of an 8 by 8 block, as two products of matrices. A row is one vector.
import math { pi }

pub type Matrix = [[F32; 8]; 8]

// A file lists a block's coefficients in this order, from coarse to fine.
pub const zigzag: [u8; 64] = [
  0, 1, 8, 16, 9, 2, 3, 10, 17, 24, 32, 25, 18, 11, 4, 5,
  12, 19, 26, 33, 40, 48, 41, 34, 27, 20, 13, 6, 7, 14, 21, 28,
  35, 42, 49, 56, 57, 50, 43, 36, 29, 22, 15, 23, 30, 37, 44, 51,
  58, 59, 52, 45, 38, 31, 39, 46, 53, 60, 61, 54, 47, 55, 62, 63,
]

const waves: Matrix = make_waves(transposed: false)
const waves_transposed: Matrix = make_waves(transposed: true)

fn make_waves(transposed: Bool) -> Matrix {
  var matrix: Matrix = [[0.0; 8]; 8]
  for frequency in 0..8 {
    height = if frequency == 0 { F64(0.125).sqrt() } else { 0.5 }
    for x in 0..8 {
      value = F32(height * (F64((2 * x + 1) * frequency) * pi / 16.0).cos())
      if transposed { matrix[x][frequency] = value } else { matrix[frequency][x] = value }
    }
  }

  matrix
}

inline fn product(a: Matrix, b: Matrix) -> Matrix {
  var out: Matrix = [[0.0; 8]; 8]
  for row in 0..8 {
    var sums = [F32(0); 8]
    for inner in 0..8 {
      factor = a[row][inner]
      for k in 0..8 { sums[k] += factor * b[inner][k] }
    }

    out[row] = sums
  }

  out
}

pub inline fn to_frequencies(pixels: Matrix) -> Matrix {
  product(waves, product(pixels, waves_transposed))
}

pub inline fn to_pixels(frequencies: Matrix) -> Matrix {
  product(waves_transposed, product(frequencies, waves))
}
