// Makes PNGs, without compressing them.
import crc
import /src/pictures { Picture }

fn png_chunk(name: Str, body: [u8]) -> List<u8> {
  named = concat([name, body])
  concat([u32(body.size).be_bytes(), named, crc.crc32(0, named).be_bytes()])
}

// Each row is a stored block of its own.
pub fn png_of(picture: Picture) -> List<u8> {
  (width, height) = (picture.width(), picture.height())
  var data: List<u8> = [0x78, 1]
  for y in 0..height {
    size = u16(1 + 3 * width)
    data.append(concat([[u8(Int(y + 1 == height))], size.le_bytes(), (~size).le_bytes(), [0]]))
    for x in 0..width {
      data.extend([picture.red.at(x, y), picture.green.at(x, y), picture.blue.at(x, y)])
    }
  }

  concat([
    [0x89, 'P', 'N', 'G', '\r', '\n', 0x1a, '\n'],
    png_chunk("IHDR", concat([u32(width).be_bytes(), u32(height).be_bytes(), [8, 2, 0, 0, 0]])),
    png_chunk("IDAT", data + [0, 0, 0, 0]),
    png_chunk("IEND", []),
  ])
}
