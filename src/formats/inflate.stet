// Decompresses the zlib data in a PNG (RFC 1950 and 1951).
import ./prefix_code { PrefixCode }
import ./problem { Problem }

// `at` counts bits, which are taken from the low end of each byte.
type Bits { bytes: [u8], at: Size = 0 }

// Returns the next 16 bits. zlib's checksum follows the last of them, so four bytes are always
// left.
inline fn Bits.peek(self) -> u16 {
  word = @bytes.le32(@at >> 3) else fail Problem.damaged
  u16.wrap(word >> (@at & 7))
}

inline fn Bits.number(edit self, count: Int) -> Int {
  require 0 <= count <= 16

  value = Int(@peek()) & ((1 << count) - 1)
  @at += count
  value
}

inline fn Bits.symbol(edit self, code: PrefixCode) -> Int {
  (symbol, length) = code.decode(@peek().reverse_bits())
  @at += length
  symbol
}

// At best, two bits stand for 258 bytes.
pub const max_ratio = 1032

// The data has to hold exactly `size` bytes. Its own checksum isn't tested, since PNG has another.
pub fn inflate(data: [u8], size: Size) -> List<u8> {
  claim never panics
  claim terminates
  claim if succeeds { result.size == size }

  header = data.be16(0) else fail Problem.damaged
  if header % 31 != 0 or (header & 0x0f20) != 0x0800 { fail Problem.damaged }

  var bits = Bits { bytes: data[2..] }, out = List<u8>(), is_last = false
  while not is_last {
    decreases max(8 * bits.bytes.size - bits.at, 0)

    is_last = bits.number(1) == 1
    match bits.number(2) {
      0 => copy_stored(edit bits, edit out)
      1 => decode_block(edit bits, fixed_codes(), size, edit out)
      2 => {
        codes = read_codes(edit bits)
        decode_block(edit bits, codes, size, edit out)
      }
      else => fail Problem.damaged
    }
  }

  if out.size != size { fail Problem.damaged }
  out
}

fn copy_stored(edit bits: Bits, edit out: List<u8>) {
  claim bits.bytes == old bits.bytes and bits.at >= old bits.at

  bits.at = bits.at.round_up(8)
  size = bits.number(16)
  if bits.number(16) != 0xffff - size { fail Problem.damaged }
  out.extend(bits.bytes.slice(bits.at / 8, bits.at / 8 + size) else fail Problem.damaged)
  bits.at += 8 * size
}

// The first code is for bytes and for the lengths of repeats, and the second for their distances.
data Codes { literals: PrefixCode, distances: PrefixCode }

// A length of 0 means that the symbol isn't used.
fn code_of(lengths: [u8]) -> PrefixCode {
  require lengths.size <= 288
  claim never panics
  claim if succeeds {
    every symbol in result.symbols { symbol < lengths.size }
  }

  var counts = [u16(0); 16], symbols = List<u16>()
  for length in 1..=15 {
    invariant every later in length - 1..16 { counts[later] == 0 }

    for symbol, own in lengths {
      invariant counts.sum(count => Int(count)) == symbols.size and counts[length - 1] <= symbol

      if own != length { continue }
      counts[length - 1] += 1
      symbols.push(u16(symbol))
    }
  }

  PrefixCode(counts, symbols)
}

fn fixed_codes() -> Codes {
  lengths = List<u8>.filled_by(288, symbol => match symbol {
    144..=255 => 9
    256..=279 => 7
    else => 8
  })

  Codes { literals: code_of(lengths), distances: code_of([5; 30]) }
}

const length_order = [16, 17, 18, 0, 8, 7, 9, 6, 10, 5, 11, 4, 12, 3, 13, 2, 14, 1, 15]

fn read_codes(edit bits: Bits) -> Codes {
  claim bits.bytes == old bits.bytes and bits.at >= old bits.at

  literals = bits.number(5) + 257
  total = literals + bits.number(5) + 1
  var lengths_of_lengths = [u8(0); 19]
  for symbol in length_order[..bits.number(4) + 4] {
    lengths_of_lengths[symbol] = u8(bits.number(3))
  }

  code = code_of(lengths_of_lengths)
  var lengths = List<u8>()
  while lengths.size < total {
    match bits.symbol(code) {
      16 => {
        last = lengths.last() else fail Problem.damaged
        lengths.grow_by(3 + bits.number(2), last)
      }
      17 => lengths.grow_by(3 + bits.number(3), 0)
      18 => lengths.grow_by(11 + bits.number(7), 0)
      length => lengths.push(u8(length))
    }
  }

  if lengths.size > total { fail Problem.damaged }
  Codes { literals: code_of(lengths[..literals]), distances: code_of(lengths[literals..]) }
}

fn decode_block(edit bits: Bits, codes: Codes, size: Size, edit out: List<u8>) {
  claim bits.bytes == old bits.bytes and bits.at >= old bits.at

  loop {
    if out.size > size { fail Problem.damaged }

    symbol = bits.symbol(codes.literals)
    if symbol == 256 { return }
    if symbol < 256 {
      out.push(u8(symbol))
      continue
    }

    if symbol > 285 { fail Problem.damaged }
    length = if symbol == 285 { 258 } else { 3 + read_offset(edit bits, symbol - 257, 4) }
    distance_symbol = bits.symbol(codes.distances)
    if distance_symbol > 29 { fail Problem.damaged }
    distance = 1 + read_offset(edit bits, distance_symbol, 2)
    if distance > out.size { fail Problem.damaged }
    for _ in 0..length { out.push(out[out.size - distance]) }
  }
}

// Lengths and distances are coded like floats: each `group` of symbols takes one more extra bit.
inline fn read_offset(edit bits: Bits, symbol: Int, group: Int) -> Int {
  if symbol < group { return symbol }
  extra = symbol / group - 1
  ((group + symbol % group) << extra) + bits.number(extra)
}
