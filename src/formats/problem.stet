// Why a file couldn't be read as a photo.
pub table Problem | message: Str {
  other_format    | "it isn't a JPEG or a PNG"
  damaged         | "it's damaged or cut short"
  unusual_jpeg    | "it's a CMYK, 12-bit, lossless or arithmetic-coded JPEG"
  too_large       | "it's over 500 megapixels, or 65,535 pixels a side"
}
