// Reads a PNG file of any depth and color type. Transparency is ignored, as a photo has none.
import crc
import /src/pictures { Picture, Side, is_photo_size }
import ./exif { Orientation }
import ./inflate
import ./problem { Problem }

const signature: [u8; 8] = [0x89, 'P', 'N', 'G', '\r', '\n', 0x1a, '\n']

pub fn is_png(file: [u8]) -> Bool { file.starts_with(signature) }

table Color  | code: u8 | channels: Int {
  gray       | 0        | 1
  rgb        | 2        | 3
  indexed    | 3        | 1
  gray_alpha | 4        | 2
  rgb_alpha  | 6        | 4
}

table allows_depth(color: Color, depth: u8) -> Bool {
  _                 | 8           => true
  :gray or :indexed | 1 or 2 or 4 => true
  :indexed          | _           => false
  _                 | 16          => true
  _                 | _           => false
}

data Header { width: Side, height: Side, depth: u8, color: Color, is_interlaced: Bool }
  where allows_depth(color, depth)

fn read_header(body: [u8]) -> Header? {
  if body.size != 13 or body[10] != 0 or body[11] != 0 or body[12] > 1 { return none }

  color = try Color.all.first_where(each => each.code == body[9])
  if not allows_depth(color, body[8]) { return none }
  Header {
    width: try Side.of(body.load_be32(0)),
    height: try Side.of(body.load_be32(4)),
    depth: body[8],
    color,
    is_interlaced: body[12] == 1,
  }
}

// Returns a chunk's name and its body.
fn next_chunk(file: [u8], edit at: Size) -> ([u8], [u8]) {
  size = file.be32(at) else fail Problem.damaged
  chunk = file.slice(at + 4, at + 8 + size) else fail Problem.damaged
  if file.be32(at + 8 + size) != crc.crc32(0, chunk) { fail Problem.damaged }
  at += 12 + Int(size)
  (chunk[..4], chunk[4..])
}

pub fn decode(file: [u8]) -> Picture {
  claim never panics
  claim terminates
  claim if succeeds { is_photo_size(result.width(), result.height()) }

  if not is_png(file) { fail Problem.other_format }

  var at: Size = signature.size
  (first_name, first_body) = next_chunk(file, edit at)
  if first_name != "IHDR".bytes { fail Problem.damaged }
  header = read_header(first_body) else fail Problem.damaged

  var compressed = List<u8>(), palette = List<u8>(), orientation = Orientation.upright
  loop {
    (name, body) = next_chunk(file, edit at)
    match name.utf8() else "" {
      "IDAT" => compressed.extend(body)
      "PLTE" => palette = body
      "eXIf" => orientation = exif.read_orientation(body) else :upright
      "IEND" => return orientation.apply(header.read_pixels(compressed, palette))
      else => {}
    }
  }
}

// A lattice of pixels. An interlaced file sends seven, and any other file just one.
data Pass {
  left: Size,
  top: Size,
  step_x: Side,
  step_y: Side,
  columns: Side,
  rows: Side,
  row_size: Size,
}

// Whether a pass's pixels are inside the picture, and a row of it has room for them.
spec fn Pass.fits(self, header: Header) -> Bool {
  @left + (@columns - 1) * @step_x < header.width
    and @top + (@rows - 1) * @step_y < header.height
    and @columns * header.pixel_bits() <= 8 * @row_size
    and @row_size < 1 << 35
}

// The bytes that it takes, with a filter for each row.
fn Pass.size(self) -> i128 { i128(@rows) * (1 + @row_size) }

const interlacing = [
  (0, 0, 8, 8),
  (4, 0, 8, 8),
  (0, 4, 4, 8),
  (2, 0, 4, 4),
  (0, 2, 2, 4),
  (1, 0, 2, 2),
  (0, 1, 1, 2),
]

fn Header.pixel_bits(self) -> Int { @color.channels * @depth }

fn Header.passes(self) -> List<Pass> {
  claim never panics
  claim result.size <= 7 and every pass in result { pass.fits(self) }

  lattices: List<(Int, Int, Int, Int)> = if @is_interlaced {
    copy interlacing[..]
  } else {
    [(0, 0, 1, 1)]
  }

  lattices.filter_map(((left, top, step_x, step_y)) => {
    if left >= @width or top >= @height { return none }
    (columns, rows) = ((@width - left).ceil_div(step_x), (@height - top).ceil_div(step_y))
    Pass {
      left,
      top,
      step_x,
      step_y,
      columns,
      rows,
      row_size: (columns * @pixel_bits()).ceil_div(8),
    }
  })
}

fn Header.read_pixels(self, compressed: [u8], palette: [u8]) -> Picture {
  claim never panics
  claim if succeeds { is_photo_size(result.width(), result.height()) }
  claim before inflate.inflate(_, _) { is_photo_size(@width, @height) }

  // The picture isn't allocated until the data has been shown to fill it.
  passes = @passes()
  size = Size.of(passes.sum(pass => pass.size())) else fail Problem.damaged
  if size / inflate.max_ratio > compressed.size { fail Problem.damaged }
  if not is_photo_size(@width, @height) { fail Problem.too_large }

  var data = inflate.inflate(compressed, size), at = 0

  var picture = Picture.blank(@width, @height)
  for done, pass in passes {
    invariant at == passes[..done].sum(each => each.size()) and data.size == size
    invariant picture.width() == @width and picture.height() == @height

    spec first = at
    prove first + pass.size() <= size
    var above = List.filled(pass.row_size, u8(0))
    for y in 0..pass.rows {
      invariant at == first + y * (1 + pass.row_size) and data.size == size
      invariant picture.width() == @width and picture.height() == @height

      prove (y + 1) * (1 + pass.row_size) <= pass.size()
      prove 0 <= pass.top + y * pass.step_y < @height
      filter = data[at]
      edit row = data[at + 1..][..pass.row_size]
      unfilter(filter, @pixel_bits().ceil_div(8), above, edit row)
      start = (pass.top + y * pass.step_y) * @width + pass.left
      for x in 0..pass.columns {
        prove 0 <= pass.left + x * pass.step_x < @width
        prove 0 <= start + x * pass.step_x < @width * @height
        (red, green, blue) = @color_at(row, x, palette)
        picture.red.pixels[start + x * pass.step_x] = red
        picture.green.pixels[start + x * pass.step_x] = green
        picture.blue.pixels[start + x * pass.step_x] = blue
      }

      above.copy_from(row)
      at += 1 + pass.row_size
    }
  }

  picture
}

// Each byte was stored as its difference from a guess, which `filter` chose.
fn unfilter(filter: u8, pixel_size: Size, above: [u8], edit row: [u8]) {
  require above.size == row.size

  if filter > 4 { fail Problem.damaged }
  for i in 0..row.size {
    (left, corner) = if i < pixel_size {
      (u8(0), u8(0))
    } else {
      (row[i - pixel_size], above[i - pixel_size])
    }

    row[i] = row[i] +% match filter {
      0 => 0
      1 => left
      2 => above[i]
      3 => u8((Int(left) + above[i]) / 2)
      else => paeth(left, above[i], corner)
    }
  }
}

inline fn paeth(left: u8, above: u8, corner: u8) -> u8 {
  guess = Int(left) + above - corner
  (to_left, to_above, to_corner) =
    ((guess - left).abs(), (guess - above).abs(), (guess - corner).abs())
  if to_left <= to_above and to_left <= to_corner {
    left
  } else if to_above <= to_corner {
    above
  } else {
    corner
  }
}

inline fn Header.color_at(self, row: [u8], x: Int, palette: [u8]) -> (u8, u8, u8) {
  proved require 0 <= x < @width and (x + 1) * @pixel_bits() <= 8 * row.size
  claim never panics

  first = @sample_at(row, x * @color.channels)
  match @color {
    :rgb | :rgb_alpha => {
      (first, @sample_at(row, x * @color.channels + 1), @sample_at(row, x * @color.channels + 2))
    }
    :gray | :gray_alpha => {
      shade = if @depth < 8 { first * (255 / ((1 << @depth) - 1)) } else { first }
      (shade, shade, shade)
    }
    :indexed => {
      entry = palette.slice(3 * Int(first), 3 * Int(first) + 3) else fail Problem.damaged
      (entry[0], entry[1], entry[2])
    }
  }
}

// Of a 16-bit sample, this returns the top byte.
inline fn Header.sample_at(self, row: [u8], index: Int) -> u8 {
  bit = index * @depth
  if @depth >= 8 { row[bit >> 3] } else { (row[bit >> 3] <<% (bit & 7)) >> (8 - @depth) }
}
