// The plain cosine transform of a block, as two products of matrices.
import math { pi }
import /src/formats/dct { Matrix }

const waves: Matrix = make_waves(transposed: false)
const waves_transposed: Matrix = make_waves(transposed: true)

fn make_waves(transposed: Bool) -> Matrix {
  var matrix: Matrix = [[0.0; 8]; 8]
  for frequency in 0..8 {
    height = if frequency == 0 { F64(0.125).sqrt() } else { 0.5 }
    for x in 0..8 {
      value = F32(height * (F64((2 * x + 1) * frequency) * pi / 16.0).cos())
      if transposed { matrix[x][frequency] = value } else { matrix[frequency][x] = value }
    }
  }

  matrix
}

fn product(a: Matrix, b: Matrix) -> Matrix {
  var out: Matrix = [[0.0; 8]; 8]
  for row in 0..8 {
    var sums = [F32(0); 8]
    for inner in 0..8 {
      factor = a[row][inner]
      for k in 0..8 { sums[k] += factor * b[inner][k] }
    }

    out[row] = sums
  }

  out
}

pub fn to_frequencies(pixels: Matrix) -> Matrix {
  product(waves, product(pixels, waves_transposed))
}

pub fn to_pixels(frequencies: Matrix) -> Matrix {
  product(waves_transposed, product(frequencies, waves))
}
