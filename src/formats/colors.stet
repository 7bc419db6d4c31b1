// Turns a JPEG's brightness and differences of color (YCbCr) into red, green and blue.
import /src/vectors { Floats, fused_difference, fused_sum, lanes }

// Each of these has had a half added, so that cutting off its fraction rounds it.
inline fn from_ycbcr(luma: [u8], blueness: [u8], redness: [u8]) -> [Floats; 3] {
  require luma.size == lanes, blueness.size == lanes, redness.size == lanes

  var colors = [[F32(0); lanes]; 3]
  for k in 0..lanes {
    (y, cb, cr) =
      (fused_sum(F32(luma[k]), 0.5), F32(i32(blueness[k]) - 128), F32(i32(redness[k]) - 128))
    colors[0][k] = cr.mul_add(1.402, y)
    colors[1][k] = fused_difference(fused_difference(y, 0.344136 * cb), 0.714136 * cr)
    colors[2][k] = cb.mul_add(1.772, y)
  }

  colors
}

inline fn shade(value: F32) -> u8 { u8(value.to_int_clamped(0, 255)) }

// Converts so many rows of sixteen pixels where they are.
pub simd fn to_rgb(rows: Size, edit first: [u8], edit second: [u8], edit third: [u8]) {
  require rows * lanes <= first.size, rows * lanes <= second.size, rows * lanes <= third.size

  for row in 0..rows {
    at = row * lanes
    [red, green, blue] =
      from_ycbcr(first[at..][..lanes], second[at..][..lanes], third[at..][..lanes])
    for k in 0..lanes {
      (first[at + k], second[at + k], third[at + k]) =
        (shade(red[k]), shade(green[k]), shade(blue[k]))
    }
  }
}

// These two put each pixel's red, green and blue in one word, from the low byte up.
pub simd fn pack_ycbcr(rows: Size, luma: [u8], blueness: [u8], redness: [u8], edit words: [u32]) {
  require rows * lanes <= luma.size, rows * lanes <= blueness.size, rows * lanes <= redness.size
  require rows * lanes <= words.size

  for row in 0..rows {
    at = row * lanes
    [red, green, blue] =
      from_ycbcr(luma[at..][..lanes], blueness[at..][..lanes], redness[at..][..lanes])
    for k in 0..lanes {
      words[at + k] = packed(shade(red[k]), shade(green[k]), shade(blue[k]))
    }
  }
}

pub simd fn pack_rgb(rows: Size, red: [u8], green: [u8], blue: [u8], edit words: [u32]) {
  require rows * lanes <= red.size, rows * lanes <= green.size, rows * lanes <= blue.size
  require rows * lanes <= words.size

  for i in 0..rows * lanes { words[i] = packed(red[i], green[i], blue[i]) }
}

inline fn packed(red: u8, green: u8, blue: u8) -> u32 {
  u32(red) | (u32(green) << 8) | (u32(blue) << 16)
}
