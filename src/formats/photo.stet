// Reads a photo in whichever format its first bytes say, whatever its name is.
import /src/patches { Patch }
import /src/pictures { Area, Picture, Side }
import ./jpeg { Jpeg }
import ./jpeg_stream { Mark }
import ./jpeg_window { Window }
import ./png

// A JPEG's pixels are worked out as they're needed.
pub type Source = jpeg(Jpeg) | whole(Picture)

// This many of a file's first bytes say which format it's in.
pub const signature_size = 8

pub fn is_photo(start: [u8]) -> Bool { png.is_png(start) or jpeg.is_jpeg(start) }

pub fn open(file: [u8]) -> Source {
  claim never panics
  claim terminates
  claim if succeeds { pictures.is_photo_size(result.size().0, result.size().1) }

  if png.is_png(file) { :whole(png.decode(file)) } else { :jpeg(jpeg.open(file)) }
}

pub fn Source.size(self) -> (Side, Side) {
  match self {
    :jpeg(opened) => opened.size()
    :whole(picture) => (picture.width(), picture.height())
  }
}

// How many bytes it holds, apart from any that are still compressed.
pub fn Source.decoded_size(self) -> Size {
  match self {
    :jpeg(opened) => opened.decoded_size()
    :whole(picture) => 3 * picture.red.pixels.size
  }
}

// Reads all of the photo. The marks let any part of it be found again.
pub fn Source.resized(self, width: Side, height: Side) -> (Picture, List<Mark>) {
  claim never panics
  claim terminates

  match self {
    :jpeg(opened) => opened.resized(width, height)
    :whole(picture) => (picture.resized(width, height), [])
  }
}

pub spec fn Source.suits(self, window: Window) -> Bool {
  self is not :jpeg(_) or self is :jpeg(opened) and opened.suits(window)
}

// Moves a patch to an area of the photo.
pub fn Source.cut(
  self,
  marks: [Mark],
  area: Area,
  least_rows: Size,
  edit window: Window,
  edit patch: Patch,
) {
  proved require area.is_within(@size().0, @size().1)
  proved require @suits(window)
  claim never panics
  claim terminates
  claim @suits(window)

  match self {
    :jpeg(opened) => opened.cut(marks, area, least_rows, edit window, edit patch)
    :whole(picture) => patch.cut_from(picture, area)
  }
}
