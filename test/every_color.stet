// Checks all 16 million YCbCr colors against the plain version, which is too slow unless optimized.
import error
import /src/formats/colors
import ./plain/jpeg_pixels as plain

fn main() {
  for luma in 0..256 {
    var first = List.filled(1 << 16, u8(luma))
    var second = List.filled_by(1 << 16, i => u8(i / 256))
    var third = List.filled_by(1 << 16, i => u8(i % 256))
    var red = copy first, green = copy second, blue = copy third
    plain.convert_to_rgb(edit red, edit green, edit blue)
    colors.to_rgb(1 << 12, edit first, edit second, edit third)
    if first != red or second != green or third != blue {
      fail error.other("a color with a brightness of {luma} is wrong")
    }
  }
}
