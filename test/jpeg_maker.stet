// Makes valid baseline JPEGs out of random coefficients, with any sampling, codes and restarts.
import random { Rng }

// The standard's lengths, which go up to 16 bits, are given to the symbols in a random order.
data Book { counts: [u8; 16], symbols: List<u8> }

fn any_books(edit rng: Rng) -> [Book; 2] {
  var dc = List.filled_by(12, size => u8(size)), ac: List<u8> = [0x00, 0xf0]
  for size in 1..=10 {
    for zeros in 0..16 { ac.push(u8(zeros * 16 + size)) }
  }

  rng.shuffle(edit dc)
  rng.shuffle(edit ac[..[6, 40, 162][rng.below(3)]])
  [
    Book { counts: [0, 1, 5, 1, 1, 1, 1, 1, 1, 0, 0, 0, 0, 0, 0, 0], symbols: dc },
    Book { counts: [0, 2, 1, 3, 3, 2, 4, 3, 5, 5, 4, 4, 0, 0, 1, 125], symbols: ac },
  ]
}

type Writer { bytes: List<u8> = [], byte: Int = 1 }

fn Writer.put(edit self, bits: Int, count: Int) {
  for bit in reverse 0..count {
    @byte = 2 * @byte + ((bits >> bit) & 1)
    if @byte < 256 { continue }
    @bytes.push(u8(@byte - 256))
    if @byte == 511 { @bytes.push(0) }
    @byte = 1
  }
}

fn Writer.put_symbol(edit self, book: Book, position: Int) {
  var code = 0, rest = position
  for i, count in book.counts {
    if rest < count { return @put(code + rest, i + 1) }
    (code, rest) = ((code + count) * 2, rest - count)
  }
}

fn Writer.put_block(edit self, edit rng: Rng, books: [Book; 2], edit last_dc: Int) {
  [dc, ac] = books
  change = rng.below(1 << rng.below(9)) * if last_dc > 0 { -1 } else { 1 }
  size = change.abs().bit_width()
  last_dc += change
  @put_symbol(dc, dc.symbols.find(u8(size)) else panic("a size has no code"))
  @put(if change < 0 { change + (1 << size) - 1 } else { change }, size)

  // Half of the blocks go on until they're full or nearly so.
  is_long = rng.chance(0.5)
  var k = 1
  while k < 64 {
    position = rng.below(if rng.chance(0.9) { 8 } else { 162 })
    symbol = ac.symbols[position]
    if k + (symbol >> 4) > 63 or (symbol == 0 and is_long and k < 60) { continue }
    @put_symbol(ac, position)
    if symbol == 0 { return }
    @put(rng.below(1 << (symbol & 15)), symbol & 15)
    k += (symbol >> 4) + 1
  }
}

fn segment(marker: u8, body: [u8]) -> List<u8> {
  concat([[0xff, marker], u16(body.size + 2).be_bytes(), body])
}

pub fn any_jpeg(width: Int, height: Int, seed: Int) -> List<u8> {
  var rng = random.new(seed)
  samplings = match rng.below(6) {
    0 => List.filled(1, (1, 1))
    1 => List.filled_by(3, _ => (1 + rng.below(4), 1 + rng.below(4)))
    else => [(1 + rng.below(2), 1 + rng.below(2)), (1, 1), (1, 1)]
  }

  books = [any_books(edit rng), any_books(edit rng)]
  interval = [0, 1, 5, 16, 37][rng.below(5)]
  var file = concat([[0xff, 0xd8], segment(0xdb, concat([[0], [1; 64]]))])
  var frame = concat([[8], u16(height).be_bytes(), u16(width).be_bytes(), [u8(samplings.size)]])
  var scan: List<u8> = [u8(samplings.size)]
  for i, (across, down) in samplings {
    frame.extend([u8(i), u8(across * 16 + down), 0])
    scan.extend([u8(i), u8(min(i, 1) * 0x11)])
  }

  for number, pair in books {
    for kind, book in pair {
      file.append(segment(0xc4, concat([[u8(kind * 16 + number)], book.counts, book.symbols])))
    }
  }

  file.append(segment(0xc0, frame))
  file.append(segment(0xdd, u16(interval).be_bytes()))
  file.append(segment(0xda, concat([scan, [0, 63, 0]])))

  units = width.ceil_div(8 * (samplings.map(each => each.0).max() else 1))
    * height.ceil_div(8 * (samplings.map(each => each.1).max() else 1))
  var writer = Writer {}, last_dc = [0; 3]
  for unit in 0..units {
    for i, (across, down) in samplings {
      for _ in 0..across * down {
        writer.put_block(edit rng, books[min(i, 1)], edit last_dc[i])
      }
    }

    is_last = unit + 1 == units
    if is_last or (interval > 0 and (unit + 1) % interval == 0) {
      while writer.byte != 1 { writer.put(1, 1) }
      writer.bytes.extend([0xff, if is_last { 0xd9 } else { u8(0xd0 + unit / interval % 8) }])
      last_dc = [0; 3]
    }
  }

  file + writer.bytes
}
