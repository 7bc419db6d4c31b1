fn chunk(name: Str, body: [u8]) -> List<u8> {
  named = concat([name, body])
  concat([u32(body.size).be_bytes(), named, crc.crc32(0, named).be_bytes()])
}

// `fields` is the depth, the color type and whether it's interlaced. `rows` has the filter bytes.
fn png_of(width: u32, height: u32, fields: [u8; 3], rows: [u8]) -> List<u8> {
  header = concat([width.be_bytes(), height.be_bytes(), [fields[0], fields[1], 0, 0, fields[2]]])
  size = u16(rows.size)
  stored = concat([[0x78, 1, 1], size.le_bytes(), (~size).le_bytes(), rows, [0; 4]])
  concat([
    signature,
    chunk("IHDR", header),
    chunk("PLTE", [1, 2, 3, 4, 5, 6, 7, 8, 9]),
    chunk("IDAT", stored[..5]),
    chunk("IDAT", stored[5..]),
    chunk("IEND", []),
  ])
}

fn two_pixels(depth: u8, color: u8, row: [u8]) -> List<u8> {
  picture = decode(png_of(2, 1, [depth, color, 0], concat([[0], row])))
  concat([picture.red.pixels, picture.green.pixels, picture.blue.pixels])
}

test two_pixels {
  8, 2, [1, 2, 3, 4, 5, 6]                    => [1, 4, 2, 5, 3, 6]
  8, 6, [1, 2, 3, 99, 4, 5, 6, 99]            => [1, 4, 2, 5, 3, 6]
  16, 2, [1, 9, 2, 9, 3, 9, 4, 9, 5, 9, 6, 9] => [1, 4, 2, 5, 3, 6]
  8, 4, [7, 99, 8, 99]                        => [7, 8, 7, 8, 7, 8]
  1, 0, [0x40]                                => [0, 255, 0, 255, 0, 255]
  4, 0, [0x1f]                                => [17, 255, 17, 255, 17, 255]
  2, 3, [0x90]                                => [7, 4, 8, 5, 9, 6]
}

// Returns the row that 1 2 3 stands for, below the row 10 50 20.
fn unfiltered(filter: u8) -> List<u8> {
  copy decode(png_of(3, 2, [8, 0, 0], [0, 10, 50, 20, filter, 1, 2, 3])).red.row(1)
}

test unfiltered {
  0 => [1, 2, 3]
  1 => [1, 3, 6]
  2 => [11, 52, 23]
  3 => [6, 30, 28]
  4 => [11, 52, 23]
}

test paeth {
  10, 20, 19 => 10
  10, 20, 11 => 20
  10, 20, 15 => 15
}

test "an interlaced picture is put in order" {
  rows: List<u8> = [0, 1, 0, 3, 0, 7, 9, 0, 2, 0, 8, 0, 4, 5, 6]
  expect decode(png_of(3, 3, [8, 0, 1], rows)).red.pixels == [1, 2, 3, 4, 5, 6, 7, 8, 9]
}

test "a changed byte, or a missing end, is noticed" {
  file = png_of(2, 1, [8, 0, 0], [0, 1, 2])
  for at in signature.size..file.size {
    var changed = copy file
    changed[at] ^= 4
    expect decode(changed) fails :damaged
    expect decode(file[..at]) fails :damaged
  }
}

test "nonsense with good checksums is damage too" {
  expect decode(png_of(0x7fff_ffff, 0x7fff_ffff, [16, 6, 0], [0])) fails :damaged
  expect decode(png_of(60_000, 60_000, [8, 2, 0], [0])) fails :damaged
  expect decode(png_of(1, 1, [8, 3, 0], [0, 3])) fails :damaged
  expect decode(png_of(1, 1, [8, 0, 0], [5, 0])) fails :damaged
  expect decode(png_of(1, 1, [4, 2, 0], [0, 0, 0])) fails :damaged
  expect decode(png_of(0, 1, [8, 0, 0], [0])) fails :damaged
}
