// Reads a photo in whichever format its first bytes say, whatever its name is.
import /src/pictures { Picture, Side }
import ./jpeg { Jpeg }
import ./jpeg_stream { Mark }
import ./png

// A JPEG's pixels are worked out as they're needed.
pub type Source = jpeg(Jpeg) | whole(Picture)

pub fn open(file: [u8]) -> Source {
  if png.is_png(file) { :whole(png.decode(file)) } else { :jpeg(jpeg.open(file)) }
}

pub fn Source.size(self) -> (Side, Side) {
  match self {
    :jpeg(opened) => opened.size()
    :whole(picture) => (picture.width(), picture.height())
  }
}

// Reads all of the photo. The marks let any part of it be found again.
pub fn Source.resized(self, width: Side, height: Side) -> (Picture, List<Mark>) {
  match self {
    :jpeg(opened) => opened.resized(width, height)
    :whole(picture) => (picture.resized(width, height), [])
  }
}

pub fn decode(file: [u8]) -> Picture {
  if png.is_png(file) { png.decode(file) } else { jpeg.decode(file) }
}
