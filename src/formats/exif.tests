import /test/exif_maker { big_endian }

// Shows the picture whose stored rows are 1 2 3 and 4 5 6, and returns its width and its pixels.
fn shown(value: u8) -> (Int, List<u8>) {
  plane = Plane { width: 3, height: 2, pixels: [1, 2, 3, 4, 5, 6] }
  orientation = read_orientation(big_endian(value)) else panic("no orientation")
  picture = orientation.apply(Picture { red: plane, green: plane, blue: plane })
  (picture.width(), picture.blue.pixels)
}

test shown {
  1 => (3, [1, 2, 3, 4, 5, 6])
  2 => (3, [3, 2, 1, 6, 5, 4])
  3 => (3, [6, 5, 4, 3, 2, 1])
  4 => (3, [4, 5, 6, 1, 2, 3])
  5 => (2, [1, 4, 2, 5, 3, 6])
  6 => (2, [4, 1, 5, 2, 6, 3])
  7 => (2, [6, 3, 5, 2, 4, 1])
  8 => (2, [3, 6, 2, 5, 1, 4])
}

test "the tag is found after others, in little-endian data" {
  other: [u8; 12] = [0x0f, 1, 2, 0, 1, 0, 0, 0, 0, 0, 0, 0]
  tag: [u8; 12] = [0x12, 1, 3, 0, 1, 0, 0, 0, 8, 0, 0, 0]
  expect read_orientation(concat(["II", [42, 0, 8, 0, 0, 0], [2, 0], other, tag])) == :turn_left
}

test "damaged data says nothing" {
  expect read_orientation(big_endian(each(0, 9))) is none
  for size in 0..20 { expect read_orientation(big_endian(6)[..size]) is none }
}
