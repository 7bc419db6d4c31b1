// The plain version of src/formats/jpeg_writer.stet, which codes a block at a time.
import /src/formats/dct { Matrix, zigzag }
import /src/formats/jpeg_writer { Codebook, ac_book, dc_book, header, step_at }
import /src/pictures { Picture, Plane }
import ./dct as plain_dct

pub fn encode(picture: Picture) -> List<u8> {
  var file = header(u16(picture.width()), u16(picture.height()))
  for row in 0..picture.height().ceil_div(8) {
    if row > 0 { file.extend([0xff, u8(0xd0 + (row - 1) % 8)]) }
    file.extend(encode_row(picture, row * 8))
  }

  file.extend([0xff, 0xd9])
  file
}

fn encode_row(picture: Picture, top: Int) -> List<u8> {
  var writer = Writer {}, last_dc = [0; 3]
  for left in 0..picture.width() by 8 {
    red = block_at(picture.red, left, top)
    green = block_at(picture.green, left, top)
    blue = block_at(picture.blue, left, top)
    var blocks: [Matrix; 3] = [[[0.0; 8]; 8]; 3]
    for y in 0..8 {
      for k in 0..8 {
        luma = 0.299 * red[y][k] + 0.587 * green[y][k] + 0.114 * blue[y][k]
        blocks[0][y][k] = luma - 128.0
        blocks[1][y][k] = (blue[y][k] - luma) * 0.564334
        blocks[2][y][k] = (red[y][k] - luma) * 0.713267
      }
    }

    for i, block in blocks { writer.put_block(quantized(block), edit last_dc[i]) }
  }

  writer.finish()
}

// The last row and column are repeated to fill a block that hangs over the edge.
fn block_at(plane: Plane, left: Int, top: Int) -> Matrix {
  var block: Matrix = [[0.0; 8]; 8]
  for y in 0..8 {
    row = plane.row(min(top + y, plane.height - 1))[left..]
    if row.size >= 8 {
      for k in 0..8 { block[y][k] = F32(row[k]) }
    } else {
      for k in 0..8 { block[y][k] = F32(row[min(k, row.size - 1)]) }
    }
  }

  block
}

fn quantized(pixels: Matrix) -> [i32; 64] {
  frequencies = plain_dct.to_frequencies(pixels)
  var block = [i32(0); 64]
  for y in 0..8 {
    for k in 0..8 {
      steps = (frequencies[y][k] / F32(step_at(k, y))).round_half_even()
      block[y * 8 + k] = i32(steps.to_int_clamped(-1023, 1023))
    }
  }

  block
}

// The low `count` bits of `pending` haven't been written yet.
type Writer { bytes: List<u8> = [], pending: u64 = 0, count: Int = 0 }

fn Writer.put(edit self, bits: u64, count: Int) {
  @pending = (@pending <<% count) | bits
  @count += count
  while @count >= 8 {
    @count -= 8
    byte = u8.wrap(@pending >> @count)
    @bytes.push(byte)
    if byte == 0xff { @bytes.push(0) }  // Otherwise it would begin a marker.
  }
}

// Writes the code for a run of zeros and a number's size, and then the number.
fn Writer.put_number(edit self, book: Codebook, zeros: Int, number: Int) {
  size = u64(number.abs()).bit_width()
  (code, length) = book.codes[zeros * 16 + size]
  bits = if number < 0 { number + (1 << size) - 1 } else { number }
  @put((u64(code) << size) | u64(bits), length + size)
}

fn Writer.put_block(edit self, block: [i32; 64], edit last_dc: Int) {
  @put_number(dc_book, 0, block[0] - last_dc)
  last_dc = block[0]

  var zeros = 0
  for place in zigzag[1..] {
    if block[place] == 0 {
      zeros += 1
      continue
    }

    for _ in 0..zeros / 16 { @put_number(ac_book, 15, 0) }
    @put_number(ac_book, zeros % 16, block[place])
    zeros = 0
  }

  if zeros > 0 { @put_number(ac_book, 0, 0) }
}

fn Writer.finish(take self) -> List<u8> {
  @put(0x7f, 7)  // This fills the last byte with ones.
  @bytes
}
