// Writes a baseline JPEG, with color at full resolution. Each row of blocks is a restart interval,
// so the rows can be coded on different cores.
import parallel
import /src/pictures { Picture, Plane }
import ./dct { Matrix, zigzag }

// The format allows 65,535, but libjpeg, which most viewers use, refuses more than this.
pub const max_side = 65_500

// What a coefficient is divided by. This is about what libjpeg calls quality 93.
inline fn step_at(x: Int, y: Int) -> Int { 2 + x + y }

// `counts[n]` codes are n + 1 bits long. `codes` has each symbol's code and that code's length.
data Codebook { counts: [u8; 16], symbols: List<u8>, codes: [(u16, u8); 256] }

fn Codebook.new(counts: [u8; 16], symbols: [u8]) -> Codebook {
  var codes = [(u16(0), u8(0)); 256], code = 0, next = 0
  for i, count in counts {
    for k in 0..count { codes[symbols[next + k]] = (u16(code + k), u8(i + 1)) }
    (code, next) = ((code + count) * 2, next + count)
  }

  Codebook { counts, symbols, codes }
}

// These are the standard's tables K.3 and K.5, which here serve for color as well as brightness.
const dc_book =
  Codebook([0, 1, 5, 1, 1, 1, 1, 1, 1, 0, 0, 0, 0, 0, 0, 0], [0, 1, 2, 3, 4, 5, 6, 7, 8, 9, 10, 11])

const ac_book = Codebook([0, 2, 1, 3, 3, 2, 4, 3, 5, 5, 4, 4, 0, 0, 1, 125], ac_symbols())

// The common symbols come first, and then all the others in order.
fn ac_symbols() -> List<u8> {
  var symbols: List<u8> = [
    0x01, 0x02, 0x03, 0x00, 0x04, 0x11, 0x05, 0x12, 0x21, 0x31, 0x41, 0x06, 0x13,
    0x51, 0x61, 0x07, 0x22, 0x71, 0x14, 0x32, 0x81, 0x91, 0xa1, 0x08, 0x23, 0x42,
    0xb1, 0xc1, 0x15, 0x52, 0xd1, 0xf0, 0x24, 0x33, 0x62, 0x72, 0x82,
  ]

  for zeros in 0..16 {
    for size in 1..=10 { symbols.push_unique(u8(zeros * 16 + size)) }
  }

  symbols
}

pub fn encode(picture: Picture) -> List<u8> {
  require picture.width() <= max_side, picture.height() <= max_side

  var file = header(u16(picture.width()), u16(picture.height()))
  rows = parallel.filled_by(picture.height().ceil_div(8), row => encode_row(picture, row * 8))
  for i, row in rows {
    if i > 0 { file.extend([0xff, u8(0xd0 + (i - 1) % 8)]) }
    file.extend(row)
  }

  file.extend([0xff, 0xd9])
  file
}

fn header(width: u16, height: u16) -> List<u8> {
  steps = zigzag.map(place => u8(step_at(place % 8, place / 8)))
  concat([
    [0xff, 0xd8],
    segment(0xe0, concat(["JFIF", [0, 1, 1, 0, 0, 1, 0, 1, 0, 0]])),
    segment(0xdb, concat([[0], steps])),
    segment(0xc0, concat([
      [8],
      height.be_bytes(),
      width.be_bytes(),
      [3, 1, 0x11, 0, 2, 0x11, 0, 3, 0x11, 0],
    ])),
    segment(0xc4, concat([[0x00], dc_book.counts, dc_book.symbols])),
    segment(0xc4, concat([[0x10], ac_book.counts, ac_book.symbols])),
    segment(0xdd, u16(Int(width).ceil_div(8)).be_bytes()),
    segment(0xda, [3, 1, 0, 2, 0, 3, 0, 0, 63, 0]),
  ])
}

fn segment(marker: u8, body: [u8]) -> List<u8> {
  concat([[0xff, marker], u16(body.size + 2).be_bytes(), body])
}

simd fn encode_row(picture: Picture, top: Int) -> List<u8> {
  var writer = Writer {}, last_dc = [0; 3]
  for left in 0..picture.width() by 8 {
    red = block_at(picture.red, left, top)
    green = block_at(picture.green, left, top)
    blue = block_at(picture.blue, left, top)
    var blocks: [Matrix; 3] = [[[0.0; 8]; 8]; 3]
    for y in 0..8 {
      for k in 0..8 {
        luma = 0.299 * red[y][k] + 0.587 * green[y][k] + 0.114 * blue[y][k]
        blocks[0][y][k] = luma - 128.0
        blocks[1][y][k] = (blue[y][k] - luma) * 0.564334
        blocks[2][y][k] = (red[y][k] - luma) * 0.713267
      }
    }

    for i, block in blocks { writer.put_block(quantized(block), edit last_dc[i]) }
  }

  writer.finish()
}

// The last row and column are repeated to fill a block that hangs over the edge.
inline fn block_at(plane: Plane, left: Int, top: Int) -> Matrix {
  var block: Matrix = [[0.0; 8]; 8]
  for y in 0..8 {
    row = plane.row(min(top + y, plane.height - 1))[left..]
    if row.size >= 8 {
      for k in 0..8 { block[y][k] = F32(row[k]) }
    } else {
      for k in 0..8 { block[y][k] = F32(row[min(k, row.size - 1)]) }
    }
  }

  block
}

inline fn quantized(pixels: Matrix) -> [i32; 64] {
  frequencies = dct.to_frequencies(pixels)
  var block = [i32(0); 64]
  for y in 0..8 {
    for k in 0..8 {
      steps = (frequencies[y][k] / F32(step_at(k, y))).round_half_even()
      block[y * 8 + k] = i32(steps.to_int_clamped(-1023, 1023))
    }
  }

  block
}

// The low `count` bits of `pending` haven't been written yet.
type Writer { bytes: List<u8> = [], pending: u64 = 0, count: Int = 0 }

inline fn Writer.put(edit self, bits: u64, count: Int) {
  @pending = (@pending <<% count) | bits
  @count += count
  while @count >= 8 {
    @count -= 8
    byte = u8.wrap(@pending >> @count)
    @bytes.push(byte)
    if byte == 0xff { @bytes.push(0) }  // Otherwise it would begin a marker.
  }
}

// Writes the code for a run of zeros and a number's size, and then the number.
inline fn Writer.put_number(edit self, book: Codebook, zeros: Int, number: Int) {
  size = u64(number.abs()).bit_width()
  (code, length) = book.codes[zeros * 16 + size]
  bits = if number < 0 { number + (1 << size) - 1 } else { number }
  @put((u64(code) << size) | u64(bits), length + size)
}

fn Writer.put_block(edit self, block: [i32; 64], edit last_dc: Int) {
  @put_number(dc_book, 0, block[0] - last_dc)
  last_dc = block[0]

  var zeros = 0
  for place in zigzag[1..] {
    if block[place] == 0 {
      zeros += 1
      continue
    }

    for _ in 0..zeros / 16 { @put_number(ac_book, 15, 0) }
    @put_number(ac_book, zeros % 16, block[place])
    zeros = 0
  }

  if zeros > 0 { @put_number(ac_book, 0, 0) }
}

fn Writer.finish(take self) -> List<u8> {
  @put(0x7f, 7)  // This fills the last byte with ones.
  @bytes
}
