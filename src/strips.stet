// A piece of a view that's sixteen JPEG blocks side by side, in the form that vector code paints
// it.
import ./vectors { Floats, lanes }

pub const strip_width = 8 * lanes
pub const strip_height = 8

// A square of four by four pixels, row by row, is one vector. These are each block's top left
// square, then each one's top right, and so on.
pub type Squares = [[Floats; lanes]; 4]

// Red, green and blue, which are whole numbers from 0 to 255.
pub data Strip { colors: [Squares; 3] = [[[[0.0; lanes]; lanes]; 4]; 3] }

pub inline fn Strip.pixel(self, color: Int, x: Int, y: Int) -> edit F32 {
  @colors[color][y / 4 * 2 + x / 4 % 2][x / 8][y % 4 * 4 + x % 4]
}

// If a view ends within a strip, its last column and row are repeated to fill their blocks.
pub fn Strip.pad(edit self, width: Size, height: Size) {
  if width >= strip_width and height >= strip_height { return }
  for color in 0..3 {
    for y in 0..strip_height {
      first = if y < height { width } else { 0 }
      for x in first..min(width.round_up(8), strip_width) {
        @pixel(color, x, y) = @pixel(color, min(x, width - 1), min(y, height - 1))
      }
    }
  }
}
