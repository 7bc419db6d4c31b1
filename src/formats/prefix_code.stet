// Canonical Huffman codes, which JPEG and PNG both use.
import ./problem { Problem }

pub type Length = Int where 1 <= it <= 16

// Codes of up to this many bits take one lookup.
const quick_bits = 10

pub type PrefixCode {
  // A symbol times 16, plus its code's length. It's 0 where the code is longer.
  quick: [u16; 1 << quick_bits],
  counts: [u16; 16],
  pub readonly symbols: List<u16>,
}
  claim @counts.sum(count => Int(count)) == @symbols.size
  claim every symbol in @symbols { symbol < 4096 }
  claim every entry in @quick { entry == 0 or @symbols.has(entry >> 4) }

// `counts[n]` codes are n + 1 bits long, and `symbols` is in the order of the codes.
pub fn PrefixCode.new(counts: [u16; 16], symbols: [u16]) -> PrefixCode {
  require counts.sum(count => Int(count)) == symbols.size, symbols.all(symbol => symbol < 4096)
  claim never panics
  claim if succeeds { result.symbols == symbols }

  var quick = [u16(0); 1 << quick_bits], code = 0, next = 0
  for length in 1..=16 {
    invariant next == counts[..length - 1].sum(count => Int(count)) and 0 <= code <= 1 << length

    count = Int(counts[length - 1])
    if code + count > 1 << length { fail Problem.damaged }
    if length <= quick_bits {
      spare = quick_bits - length
      for k in 0..count {
        quick[(code + k) << spare..(code + k + 1) << spare].fill(
          symbols[next + k] * 16 + u16(length)
        )
      }
    }

    (code, next) = ((code + count) * 2, next + count)
  }

  PrefixCode { quick, counts, symbols }
}

// Returns the symbol whose code is at the top of `bits`, and that code's length.
pub inline fn PrefixCode.decode(self, bits: u16) -> (u16, Length) {
  claim if succeeds { @symbols.has(result.0) }

  @decode_short(bits) else @decode_long(bits)
}

// Returns none unless the code is one of those that take a single lookup.
pub inline fn PrefixCode.decode_short(self, bits: u16) -> (u16, Length)? {
  entry = @quick[bits >> (16 - quick_bits)]
  if (entry & 15) != 0 { (entry >> 4, Int(entry & 15)) } else { none }
}

fn PrefixCode.decode_long(self, bits: u16) -> (u16, Length) {
  claim never panics
  claim if succeeds { @symbols.has(result.0) }

  var first_code = 0, next = 0
  for length in 1..=16 {
    invariant next == @counts[..length - 1].sum(count => Int(count))

    count = Int(@counts[length - 1])
    offset = Int(bits >> (16 - length)) - first_code
    if offset < count { return (@symbols[next + offset], length) }
    (first_code, next) = ((first_code + count) * 2, next + count)
  }

  fail Problem.damaged
}
