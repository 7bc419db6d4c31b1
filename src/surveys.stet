// Reduces a photo to what it takes to compare it with others.
import crc
import ./corners { Features }
import ./pictures { Picture, Plane, Side, Thumbnail }
import ./sketches { Sketch }

// Corners are found at this size, however large the photo is.
pub const working_side = 1280
const thumbnail_side = 192

// All that's kept of a photo while it's compared with the others. It's about 350 KB, which
// its copies share.
pub data Survey {
  width: Side,
  height: Side,
  features: Frozen<Features>,
  thumbnail: Frozen<Thumbnail>,
  sketch: Frozen<Sketch>,
  checksum: u32,
}

pub fn Survey.new(photo: Picture) -> Survey {
  Survey.of_working(photo.width(), photo.height(), photo.shrunk_to(working_side))
}

// `working` is a photo of this size, shrunk to `working_side`.
pub fn Survey.of_working(width: Side, height: Side, take working: Picture) -> Survey {
  (thumbnail, sketch, gray) = small_copies(working)
  Survey {
    width,
    height,
    features: Frozen.of(corners.find(gray)),
    checksum: crc.crc32(0, thumbnail.picture.green.pixels),
    thumbnail: Frozen.of(thumbnail),
    sketch: Frozen.of(sketch),
  }
}

pub fn Survey.long_side(self) -> Side { max(@width, @height) }

// The picture is freed before corners are sought, which takes the most memory.
fn small_copies(take working: Picture) -> (Thumbnail, Sketch, Plane) {
  (Thumbnail(working, thumbnail_side), Sketch(working), working.gray())
}
