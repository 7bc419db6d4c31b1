// A camera that's held upright saves its picture sideways, with an Exif tag that says so.
import /src/pictures { Picture, Plane }

// How to show the stored pixels: mirror them, and then swap rows for columns. The cases are in the
// order of the tag's values, from 1.
pub table Orientation | mirrors_x: Bool | mirrors_y: Bool | swaps: Bool {
  upright             | false           | false           | false
  mirrored            | true            | false           | false
  upside_down         | true            | true            | false
  flipped             | false           | true            | false
  transposed          | false           | false           | true
  turn_right          | false           | true            | true
  transverse          | true            | true            | true
  turn_left           | true            | false           | true
}

const orientation_tag = 0x112

// Reads Exif data, which is a small TIFF file. Like a viewer, it takes damaged data to say nothing.
pub fn read_orientation(tiff: [u8]) -> Orientation? {
  is_little = tiff.starts_with("II")
  directory = Int(try if is_little { tiff.le32(4) } else { tiff.be32(4) })
  for i in 0..try read_u16(tiff, directory, is_little) {
    entry = directory + 2 + 12 * i
    if read_u16(tiff, entry, is_little) == orientation_tag {
      return Orientation.all.get(try read_u16(tiff, entry + 8, is_little) - 1)
    }
  }

  none
}

fn read_u16(tiff: [u8], at: Int, is_little: Bool) -> Int? {
  Int(try if is_little { tiff.le16(at) } else { tiff.be16(at) })
}

pub fn Orientation.apply(self, take stored: Picture) -> Picture {
  if self is :upright { return stored }
  Picture { red: @turned(stored.red), green: @turned(stored.green), blue: @turned(stored.blue) }
}

// Returns where a pixel that's shown at (x, y) is, in a picture that's stored at this size.
pub fn Orientation.stored_place(self, x: Int, y: Int, width: Size, height: Size) -> (Int, Int) {
  (across, down) = if @swaps { (y, x) } else { (x, y) }
  (
    if @mirrors_x { width - 1 - across } else { across },
    if @mirrors_y { height - 1 - down } else { down },
  )
}

// Going through a strip of columns at a time keeps the rows that a swap writes in the cache.
const strip = 32

fn Orientation.turned(self, stored: Plane) -> Plane {
  (width, height) = (stored.width, stored.height)
  var shown = if @swaps { Plane.blank(height, width) } else { Plane.blank(width, height) }
  (x_step, y_step) = if @swaps { (height, 1) } else { (1, width) }
  (mirrors_x, mirrors_y) = (@mirrors_x, @mirrors_y)
  for left in 0..width by strip {
    for y in 0..height {
      row = stored.row(if mirrors_y { height - 1 - y } else { y })
      for x in left..min(left + strip, width) {
        shown.pixels[x * x_step + y * y_step] = row[if mirrors_x { width - 1 - x } else { x }]
      }
    }
  }

  shown
}
