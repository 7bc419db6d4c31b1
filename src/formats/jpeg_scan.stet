// Decodes the Huffman-coded data of one JPEG scan into a frame's blocks.
import /src/grids { index_is_inside }
import ./dct { zigzag }
import ./jpeg_frame { Block, Frame }
import ./prefix_code { PrefixCode }
import ./problem { Problem }

// A component's position in the frame, and the codes for its first coefficient and for the rest.
pub data Member { component: Size, dc: PrefixCode?, ac: PrefixCode? }

// A progressive file sends the first coefficient (DC) apart from bands of the rest (AC), and sends
// each one's top bits before it refines them a bit at a time.
pub type Pass = whole | first_dc | finer_dc | first_ac | finer_ac

// The coefficients that a scan covers, in zigzag order, and the lowest of their bits that it sends.
pub data Band { first: u8, last: u8, low_bit: u8 } where first <= last <= 63, low_bit <= 13

// Returns a bit for each coefficient whose last bit it sends.
pub fn Band.finishes(self) -> u64 {
  if @low_bit > 0 {
    0
  } else {
    (u64.max_value() >> (63 - @last)) & (u64.max_value() <<% @first)
  }
}

// If `restart_interval` isn't 0, the data starts afresh after that many units.
pub data Scan { members: List<Member>, pass: Pass, band: Band, restart_interval: u16 }

pub spec fn Scan.is_of(self, frame: Frame) -> Bool {
  @members.size > 0 and every member in @members { member.component < frame.components.size }
}

// The data up to a marker, with its escapes removed. A block can read past the end, into padding,
// so the end only has to be tested once for each block.
type Bits { bytes: List<u8>, size: Size, at: Size = 0 }

// Whether only `at` has changed, and it has gone on by at most so many bits.
spec fn Bits.is_within(self, most: Int, start: Bits) -> Bool {
  @bytes.size == start.bytes.size and @size == start.size and start.at <= @at <= start.at + most
}

// Whether a whole block can be read, however damaged it is.
spec fn Bits.has_room(self) -> Bool { @at <= @size and @size / 8 + padding <= @bytes.size }

// This is more than one block can take: 64 codes of 16 bits, each with 16 bits more.
pub const padding = 512

// Adds the data that starts at `start` to `bytes`, and returns where the marker after it is.
pub fn read_to_marker(file: [u8], start: Size, edit bytes: List<u8>) -> Size {
  require start <= file.size
  claim never panics
  claim start <= result <= file.size and bytes.size >= old bytes.size

  var at = start
  loop {
    run = file[at..].find_or_end(0xff)
    bytes.extend(file[at..at + run])
    at += run
    if file.get(at + 1) != 0 { return at }
    bytes.push(0xff)
    at += 2
  }
}

// Zeros are valid codes, and an interrupted copy leaves them in place of what it lost. So a scan's
// last block has to end within the first `sure` bits of its data, or at exactly the bit `exact`.
pub type Ending { sure: Int, exact: Int? = none }

pub fn Ending.allows(self, at: Size) -> Bool { at <= @sure or at == @exact }

// `data` has had its escapes removed, and `ends_file` says that there's no marker after it.
pub fn Ending.new(scan: Scan, data: [u8], ends_file: Bool) -> Ending {
  claim never panics

  if not ends_file { return Ending { sure: 8 * data.size } }

  // A file that lacks only its end marker may end in zeros of its own, and then uses every one.
  // Lost data and a lost marker make at least three, and a photo only has so many where it's blank.
  sure = (data.find_last_where(byte => byte != 0) else -1) + 1
  may_be_own = data.size - sure < 3 or scan.codes_blanks_as_zeros()
  Ending { sure: 8 * sure, exact: if may_be_own { 8 * data.size } else { none } }
}

// If so, no block is shorter than zeros are, and those that replaced anything can't all be used.
fn Scan.codes_blanks_as_zeros(self) -> Bool {
  @pass is :whole
    and @members.all(each => each.dc?.symbols.first() == 0 and each.ac?.symbols.first() == 0)
}

fn Bits.new(file: [u8], edit at: Size) -> Bits {
  require at <= file.size
  claim never panics
  claim result.has_room() and old at <= at <= file.size

  var bytes = List<u8>()
  at = read_to_marker(file, at, edit bytes)
  size = bytes.size * 8
  bytes.grow_by(padding, 0)
  Bits { bytes, size }
}

// Returns the next bits, at the top of a word. At least 57 are real.
inline fn Bits.peek(self) -> u64 { @bytes.load_be64(@at >> 3) <<% (@at & 7) }

inline fn Bits.number(edit self, count: u16) -> Int {
  require count <= 16

  value = Int((@peek() >> 48) >> (16 - count))
  @at += count
  value
}

inline fn Bits.symbol(edit self, code: PrefixCode) -> u16 {
  (symbol, length) = code.decode(u16(@peek() >> 48))
  @at += length
  symbol
}

// Reads a number of `count` bits, in which a first bit of 0 means that it's negative.
inline fn Bits.signed(edit self, count: u16) -> Int {
  require count <= 16

  value = extended(@peek(), count)
  @at += count
  value
}

// This is `signed`, for bits that are at the top of a word.
pub inline fn extended(bits: u64, count: u16) -> Int {
  require count <= 16

  value = Int((bits >> 48) >> (16 - count))
  value - Int(2 * value < 1 << count) * ((1 << count) - 1)
}

pub inline fn coefficient(value: Int) -> i16 { i16.of(value) else fail Problem.damaged }

// Decodes the scan whose data begins at `start`, and returns where it ends.
pub fn decode(file: [u8], start: Size, scan: Scan, edit frame: Frame) -> Size {
  proved require start <= file.size
    and scan.is_of(frame)
    and frame.is_sound()
    and frame.has_blocks()
  claim never panics
  claim frame.has_shape_of(old frame) and frame.has_blocks()
  claim if succeeds { start <= result <= file.size }

  // A scan of one component goes a block at a time, and leaves out the padding.
  is_alone = scan.members.size == 1
  (width, height) = frame.size_of(frame.components[scan.members[0].component])
  columns = if is_alone { width.ceil_div(8) } else { frame.units_across() }
  units = columns * if is_alone { height.ceil_div(8) } else { frame.units_down() }
  interval = if scan.restart_interval == 0 { units } else { Int(scan.restart_interval) }
  units_across = frame.units_across()
  spec frame_rows = frame.units_down()

  var at = start
  for first_unit in 0..units by interval {
    invariant frame.has_shape_of(old frame) and frame.has_blocks()

    if first_unit > 0 { at = after_restart(file, at, first_unit / interval - 1) }

    var bits = Bits(file, edit at)
    ending = Ending(scan, bits.bytes[..bits.size / 8], ends_file: at == file.size)
    var last_dc = [i16(0); 3], blocks_to_skip: Size = 0
    for unit in first_unit..min(first_unit + interval, units) {
      invariant bits.has_room()

      for member in scan.members {
        edit component = frame.components[member.component]
        (across, down) = if is_alone { (1, 1) } else { (component.across, component.down) }
        stride = units_across * component.across
        corner = unit / columns * down * stride + unit % columns * across
        prove unit / columns < if is_alone { height.ceil_div(8) } else { frame_rows }
        prove (unit / columns + 1) * down <= frame_rows * component.down
        prove (unit % columns + 1) * across <= stride
        for y in 0..down {
          for x in 0..across {
            proof index_is_inside(
              unit / columns * down + y,
              unit % columns * across + x,
              frame_rows * component.down,
              stride,
            )
            edit block = component.blocks[corner + y * stride + x]
            edit dc = last_dc[member.component]
            match scan.pass {
              :whole => read_block(edit bits, member, edit dc, edit block)
              :first_dc => {
                read_dc(edit bits, member, edit dc)
                block[0] = coefficient(Int(dc) * (1 << scan.band.low_bit))
              }
              :finer_dc => block[0] |= i16(bits.number(1) << scan.band.low_bit)
              :first_ac => read_band(edit bits, member, scan.band, edit blocks_to_skip, edit block)
              :finer_ac =>
                refine_band(edit bits, member, scan.band, edit blocks_to_skip, edit block)
            }

            if bits.at > bits.size { fail Problem.damaged }
          }
        }
      }
    }

    if not ending.allows(bits.at) { fail Problem.damaged }
  }

  at
}

// Restart markers count from 0 to 7 and around again, so a lost piece of the file is noticed.
pub fn after_restart(file: [u8], start: Size, number: Size) -> Size {
  claim never panics
  claim if succeeds { start < result <= file.size }

  var at = start
  while file.get(at) == 0xff { at += 1 }
  if file.get(at) != u8(0xd0 + number % 8) { fail Problem.damaged }
  at + 1
}

inline fn read_dc(edit bits: Bits, member: Member, edit last_dc: i16) {
  some(code) = member.dc else fail Problem.damaged
  count = bits.symbol(code)
  if count > 15 { fail Problem.damaged }
  last_dc = coefficient(Int(last_dc) + bits.signed(count))
}

fn read_block(edit bits: Bits, member: Member, edit last_dc: i16, edit block: Block) {
  proved require bits.has_room()
  claim never panics
  claim bits.is_within(8 * padding, old bits)

  read_dc(edit bits, member, edit last_dc)
  block[0] = last_dc

  some(code) = member.ac else fail Problem.damaged
  var k = 1
  while k < 64 {
    invariant 1 <= k <= 64 and bits.is_within(32 * k, old bits)

    // A symbol is a run of zeros and the size of the number after it. 0xf0 is sixteen zeros.
    symbol = bits.symbol(code)
    if (symbol & 15) == 0 and symbol != 0xf0 { return }
    k += symbol >> 4
    if k > 63 { fail Problem.damaged }
    block[zigzag[k]] = coefficient(bits.signed(symbol & 15))
    k += 1
  }
}

// `blocks_to_skip` counts the blocks ahead that have no new coefficients in this band.
fn read_band(
  edit bits: Bits,
  member: Member,
  band: Band,
  edit blocks_to_skip: Size,
  edit block: Block,
) {
  proved require bits.has_room()
  claim never panics
  claim bits.is_within(8 * padding, old bits)

  some(code) = member.ac else fail Problem.damaged
  var k = Int(band.first)
  while k <= band.last and blocks_to_skip == 0 {
    invariant 0 <= k <= 64 and bits.is_within(32 * (k + Int(blocks_to_skip > 0)), old bits)

    symbol = bits.symbol(code)
    (zeros, size) = ((symbol >> 4) & 15, symbol & 15)
    if size == 0 and zeros < 15 {
      blocks_to_skip = (1 << zeros) + bits.number(zeros)
    } else {
      k += zeros
      if k > band.last { fail Problem.damaged }
      block[zigzag[k]] = coefficient(bits.signed(size) * (1 << band.low_bit))
      k += 1
    }
  }

  if blocks_to_skip > 0 { blocks_to_skip -= 1 }
}

fn refine_band(
  edit bits: Bits,
  member: Member,
  band: Band,
  edit blocks_to_skip: Size,
  edit block: Block,
) {
  proved require bits.has_room()
  claim never panics
  claim bits.is_within(8 * padding, old bits)

  some(code) = member.ac else fail Problem.damaged
  var k = Int(band.first)
  while k <= band.last and blocks_to_skip == 0 {
    invariant 0 <= k <= 64 and bits.is_within(32 * (k + Int(blocks_to_skip > 0)), old bits)

    symbol = bits.symbol(code)
    (zeros, size) = ((symbol >> 4) & 15, symbol & 15)
    if size > 1 { fail Problem.damaged }
    if size == 0 and zeros < 15 {
      blocks_to_skip = (1 << zeros) + bits.number(zeros)
    } else {
      value = coefficient(bits.signed(size) * (1 << band.low_bit))
      k = refine_past_zeros(edit bits, band, k, zeros, edit block)
      if k > band.last { fail Problem.damaged }
      block[zigzag[k]] = value
      k += 1
    }
  }

  if blocks_to_skip > 0 {
    _ = refine_past_zeros(edit bits, band, k, 64, edit block)
    blocks_to_skip -= 1
  }
}

// Passes over `zeros` coefficients that are still zero, and reads one more bit of each other one on
// the way. Returns the position of the next zero, or of the band's end.
inline fn refine_past_zeros(
  edit bits: Bits,
  band: Band,
  from: Int,
  zeros: Int,
  edit block: Block,
) -> Int {
  proved require 0 <= from <= 64 and 0 <= zeros and bits.at / 8 + 24 <= bits.bytes.size
  claim never panics
  claim bits.is_within(64, old bits)
  claim if succeeds and from <= band.last {
    from <= result <= band.last + 1 and bits.at <= old bits.at + result - from
  }

  var zeros_left = zeros
  for k in from..=Int(band.last) {
    edit value = block[zigzag[k]]
    if value != 0 {
      value = coefficient(Int(value) + Int(value).sign() * (bits.number(1) << band.low_bit))
    } else if zeros_left == 0 {
      return k
    } else {
      zeros_left -= 1
    }
  }

  Int(band.last) + 1
}
