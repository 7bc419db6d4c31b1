// Turns a JPEG's brightness and differences of color (YCbCr) into red, green and blue.
import /src/vectors { Floats, lanes }

// Each of these has had a half added, so that cutting off its fraction rounds it.
inline fn from_ycbcr(luma: [u8], blueness: [u8], redness: [u8]) -> [Floats; 3] {
  require luma.size == lanes, blueness.size == lanes, redness.size == lanes

  var colors = [[F32(0); lanes]; 3]
  for k in 0..lanes {
    (y, cb, cr) = (F32(luma[k]) + 0.5, F32(blueness[k]) - 128.0, F32(redness[k]) - 128.0)
    colors[0][k] = y + 1.402 * cr
    colors[1][k] = y - 0.344136 * cb - 0.714136 * cr
    colors[2][k] = y + 1.772 * cb
  }

  colors
}

inline fn shade(value: F32) -> u8 { u8(value.to_int_clamped(0, 255)) }

// Converts so many rows of sixteen pixels where they are.
pub simd fn to_rgb(rows: Size, edit first: [u8], edit second: [u8], edit third: [u8]) {
  require rows * lanes <= first.size, rows * lanes <= second.size, rows * lanes <= third.size

  for row in 0..rows {
    at = row * lanes
    [red, green, blue] =
      from_ycbcr(first[at..][..lanes], second[at..][..lanes], third[at..][..lanes])
    for k in 0..lanes {
      (first[at + k], second[at + k], third[at + k]) =
        (shade(red[k]), shade(green[k]), shade(blue[k]))
    }
  }
}
