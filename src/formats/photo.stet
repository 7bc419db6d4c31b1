// Reads a photo in whichever format its first bytes say, whatever its name is.
import /src/pictures { Picture }
import ./jpeg
import ./png

pub fn decode(file: [u8]) -> Picture {
  if png.is_png(file) { png.decode(file) } else { jpeg.decode(file) }
}
