// Makes Exif data that has just an orientation, whose values are from 1 to 8.

pub fn big_endian(value: u8) -> List<u8> {
  concat(["MM", [0, 42, 0, 0, 0, 8], [0, 1], [1, 0x12, 0, 3, 0, 0, 0, 1, 0, value, 0, 0]])
}

// Any of a JPEG's segments.
pub fn segment(marker: u8, body: [u8]) -> List<u8> {
  concat([[0xff, marker], u16(body.size + 2).be_bytes(), body])
}

pub fn exif_segment(value: u8) -> List<u8> {
  segment(0xe1, concat(["Exif\0\0", big_endian(value)]))
}

pub fn with_orientation(jpeg: [u8], value: u8) -> List<u8> {
  concat([jpeg[..2], exif_segment(value), jpeg[2..]])
}
