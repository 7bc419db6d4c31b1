// Writes a baseline JPEG, with color at full resolution. Each row of blocks is a restart interval,
// so the rows can be coded on different cores.
import masks
import /src/pictures { Side }
import /src/strips { Squares, Strip, strip_height, strip_width }
import /src/vectors { Floats, Words, lanes }
import ./dct { Line, places, zigzag }

// The format allows 65,535, but libjpeg, which most viewers use, refuses more than this.
pub const max_side = 65_500

// What a coefficient is divided by. This is about what libjpeg calls quality 93.
pub inline fn step_at(x: Int, y: Int) -> Int { 2 + x + y }

// `counts[n]` codes are n + 1 bits long. `codes` has each symbol's code and that code's length.
pub data Codebook { counts: [u8; 16], symbols: List<u8>, codes: [(u16, u8); 256] }

fn Codebook.new(counts: [u8; 16], symbols: [u8]) -> Codebook {
  var codes = [(u16(0), u8(0)); 256], code = 0, next = 0
  for i, count in counts {
    for k in 0..count { codes[symbols[next + k]] = (u16(code + k), u8(i + 1)) }
    (code, next) = ((code + count) * 2, next + count)
  }

  Codebook { counts, symbols, codes }
}

// These are the standard's tables K.3 and K.5, which here serve for color as well as brightness.
pub const dc_book =
  Codebook([0, 1, 5, 1, 1, 1, 1, 1, 1, 0, 0, 0, 0, 0, 0, 0], [0, 1, 2, 3, 4, 5, 6, 7, 8, 9, 10, 11])

pub const ac_book = Codebook([0, 2, 1, 3, 3, 2, 4, 3, 5, 5, 4, 4, 0, 0, 1, 125], ac_symbols())

// The common symbols come first, and then all the others in order.
fn ac_symbols() -> List<u8> {
  var symbols: List<u8> = [
    0x01, 0x02, 0x03, 0x00, 0x04, 0x11, 0x05, 0x12, 0x21, 0x31, 0x41, 0x06, 0x13,
    0x51, 0x61, 0x07, 0x22, 0x71, 0x14, 0x32, 0x81, 0x91, 0xa1, 0x08, 0x23, 0x42,
    0xb1, 0xc1, 0x15, 0x52, 0xd1, 0xf0, 0x24, 0x33, 0x62, 0x72, 0x82,
  ]

  for zeros in 0..16 {
    for size in 1..=10 { symbols.push_unique(u8(zeros * 16 + size)) }
  }

  symbols
}

// Makes a file of its finished rows.
pub fn assemble(width: Side, height: Side, take rows: List<List<u8>>) -> List<u8> {
  require width <= max_side, height <= max_side

  var file = header(u16(width), u16(height))
  file.reserve_exact(rows.sum(row => row.size))
  for row in take rows { file.append(row) }
  file
}

pub fn header(width: u16, height: u16) -> List<u8> {
  steps = zigzag.map(place => u8(step_at(place % 8, place / 8)))
  concat([
    [0xff, 0xd8],
    segment(0xe0, concat(["JFIF", [0, 1, 1, 0, 0, 1, 0, 1, 0, 0]])),
    segment(0xdb, concat([[0], steps])),
    segment(0xc0, concat([
      [8],
      height.be_bytes(),
      width.be_bytes(),
      [3, 1, 0x11, 0, 2, 0x11, 0, 3, 0x11, 0],
    ])),
    segment(0xc4, concat([[0x00], dc_book.counts, dc_book.symbols])),
    segment(0xc4, concat([[0x10], ac_book.counts, ac_book.symbols])),
    segment(0xdd, u16(Int(width).ceil_div(8)).be_bytes()),
    segment(0xda, [3, 1, 0, 2, 0, 3, 0, 0, 63, 0]),
  ])
}

fn segment(marker: u8, body: [u8]) -> List<u8> {
  concat([[0xff, marker], u16(body.size + 2).be_bytes(), body])
}

// A row of blocks, which is coded a strip at a time from the left.
pub type Row {
  width_left: Int,
  height: Size,

  // The marker that follows it.
  marker: u8,

  // Its bytes haven't been escaped yet, and the low `count` bits of `pending` are still to come.
  bytes: List<u8> = [],
  pending: u64 = 0,
  count: Size = 0,
  last_dc: [i32; 3] = [0; 3],
}

pub fn Row.new(width: Side, height: Side, number: Size) -> Row {
  height_left = height - number * strip_height
  marker = if height_left <= strip_height { 0xd9 } else { u8(0xd0 + number % 8) }
  Row { width_left: width, height: min(height_left, strip_height), marker }
}

pub fn Row.finish(take self) -> List<u8> {
  // The last byte is filled with ones.
  if @count > 0 {
    @bytes.push(u8.wrap((@pending <<% (8 - @count)) | (0xff >> @count)))
  }

  var escaped = List<u8>(), rest = @bytes[..]
  escaped.reserve_exact(rest.size + rest.count(byte => byte == 0xff) + 2)
  while rest.find(0xff) is some(at) {
    escaped.extend(rest[..at + 1])
    escaped.push(0)  // Otherwise it would begin a marker.
    rest = rest[at + 1..]
  }

  escaped.extend(rest)
  escaped.extend([0xff, @marker])
  escaped
}

// One component of sixteen blocks, in zigzag order. `used` has a bit for each coefficient that
// isn't 0, in two halves. Those are the only ones in `values` that mean anything, apart from the
// first.
data Quantized { values: [[i32; lanes]; 64] = [[0; lanes]; 64], used: [Words; 2] = [[0; lanes]; 2] }

// A coefficient takes at most 27 bits, and a word is written at a time.
const most_strip_bytes = 3 * lanes * 64 * 27 / 8 + 16

// Scratch space for coding strips.
pub type Encoder {
  turned: Squares = [[[0.0; lanes]; lanes]; 4],
  across: [Line; 8] = [[[0.0; lanes]; 8]; 8],
  components: [Quantized; 3] = [Quantized {}; 3],
  bytes: [u8; most_strip_bytes] = [0; most_strip_bytes],
}

pub fn Encoder.new() -> Encoder { Encoder {} }

// Adds a row's next strip, which is left spoiled.
pub fn Encoder.add(edit self, edit strip: Strip, edit row: Row) {
  strip.pad(row.width_left, row.height)
  to_ycbcr(edit strip)
  for i, squares in strip.colors {
    turn(squares, edit @turned)
    transform_across(@turned, edit @across)
    transform_down(@across, edit @components[i])
  }

  size = put_blocks(@components, min(row.width_left.ceil_div(8), lanes), edit row, edit @bytes)
  row.bytes.extend(@bytes[..size])
  row.width_left -= strip_width
}

simd fn to_ycbcr(edit strip: Strip) {
  for at in 0..4 * lanes {
    (part, block) = (at / lanes, at % lanes)
    var colors = [[F32(0); lanes]; 3]
    for k in 0..lanes {
      (red, blue) = (strip.colors[0][part][block][k], strip.colors[2][part][block][k])
      luma = 0.299 * red + 0.587 * strip.colors[1][part][block][k] + 0.114 * blue
      colors[0][k] = luma - 128.0
      colors[1][k] = (blue - luma) * 0.564334
      colors[2][k] = (red - luma) * 0.713267
    }

    for color in 0..3 { strip.colors[color][part][block] = colors[color] }
  }
}

// Puts each block in a lane of its own.
simd fn turn(squares: [[Floats; lanes]], edit turned: [[Floats; lanes]]) {
  require turned.size == squares.size

  for part in 0..squares.size {
    for place in 0..lanes {
      for k in 0..lanes { turned[part][place][k] = squares[part][k][place] }
    }
  }
}

// `across[x][y]` is frequency x of row y.
simd fn transform_across(turned: Squares, edit across: [Line; 8]) {
  for y in 0..8 {
    var pixels: Line = [[0.0; lanes]; 8]
    for x in 0..8 {
      for k in 0..lanes {
        pixels[x][k] = turned[y / 4 * 2 + x / 4][y % 4 * 4 + x % 4][k]
      }
    }

    frequencies = dct.line_to_frequencies(pixels)
    for x in 0..8 {
      for k in 0..lanes { across[x][y][k] = frequencies[x][k] }
    }
  }
}

simd fn transform_down(across: [Line; 8], edit out: Quantized) {
  var used: [Words; 2] = [[0; lanes]; 2]
  for x in 0..8 {
    if x > 0 and is_faint(across[x], F32(step_at(x, 0))) { continue }

    frequencies = dct.line_to_frequencies(across[x])
    for y in 0..8 {
      place = Int(places[y * 8 + x])
      var values = [i32(0); lanes]
      for k in 0..lanes {
        steps = (frequencies[y][k] / F32(step_at(x, y))).round_half_even()
        values[k] = i32(steps.to_int_clamped(-1023, 1023))
      }

      for k in 0..lanes {
        used[place / 32][k] |= if values[k] != 0 { u32(1) << (place % 32) } else { 0 }
      }

      out.values[place] = values
    }
  }

  out.used = used
}

// The transform keeps a line's sum of squares, so if that's small enough every frequency rounds to
// 0. The margin below a half is far more than rounding errors come to.
inline fn is_faint(line: Line, least_step: F32) -> Bool {
  var sums: Floats = [0.0; lanes]
  for y in 0..8 {
    for k in 0..lanes { sums[k] += line[y][k] * line[y][k] }
  }

  masks.bitmask_x16(k => sums[k] >= 0.249 * least_step * least_step) == 0
}

// Where the next byte goes, and the low `count` bits of `pending`, which are still to be written.
data Pen { at: Size, pending: u64, count: Size }

inline fn Pen.put(edit self, bits: u64, count: Size, edit bytes: [u8]) {
  @pending = (@pending <<% (count & 63)) | bits
  @count += count
  bytes.store_be64(@at, @pending <<% (-@count & 63))
  (@at, @count) = (@at + (@count >> 3), @count & 7)
}

// Writes the code for a run of zeros and a number's size, and then the number.
inline fn Pen.put_number(edit self, book: Codebook, zeros: Int, number: Int, edit bytes: [u8]) {
  size = u64(number.abs()).bit_width()
  (code, length) = book.codes[zeros * 16 + size]
  bits = u64.wrap(number + (number >> 63)) & ((u64(1) << size) - 1)
  @put((u64(code) << size) | bits, length + size, edit bytes)
}

// Returns how many whole bytes it wrote.
simd fn put_blocks(
  components: [Quantized; 3],
  blocks: Size,
  edit row: Row,
  edit bytes: [u8; most_strip_bytes],
) -> Size {
  require blocks <= lanes

  var pen = Pen { at: 0, pending: row.pending, count: row.count }
  for block in 0..blocks {
    for i, component in components {
      dc = component.values[0][block]
      pen.put_number(dc_book, 0, Int(dc) - row.last_dc[i], edit bytes)
      row.last_dc[i] = dc

      var used = (u64(component.used[0][block]) | (u64(component.used[1][block]) << 32)) & ~1
      var next = 1
      while used != 0 {
        place = masks.first_set_bit(used)
        used = masks.clear_first_set_bit(used)
        while place - next >= 16 {
          pen.put_number(ac_book, 15, 0, edit bytes)
          next += 16
        }

        pen.put_number(ac_book, place - next, component.values[place][block], edit bytes)
        next = place + 1
      }

      if next < 64 { pen.put_number(ac_book, 0, 0, edit bytes) }
    }
  }

  (row.pending, row.count) = (pen.pending, pen.count)
  pen.at
}
