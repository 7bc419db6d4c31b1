// Decodes a camera's usual JPEG, which has everything in one scan, a chunk at a time.
//
// Going through it once gives a mark for each chunk, and after that they can be read in any order.
import /src/vectors { lanes }
import ./dct { group_size }
import ./jpeg_frame { Chunk, Frame, chunk_size, most_groups }
import ./jpeg_scan { Ending, Scan, coefficient, extended }
import ./prefix_code { PrefixCode }
import ./problem { Problem }

// Where a chunk's data begins, in bits, and each component's last DC coefficient before that.
pub data Mark { at: Size = 0, last_dc: [i16; 3] = [0; 3] }

pub type Stream {
  // The scan's data without its escapes or markers, and the bit at which each restart interval
  // ends.
  bytes: List<u8>,
  ends: List<Size>,
  interval: Size,
  ending: Ending,

  // Components that have the same codes share them, which saves room in the cache.
  codes: List<Codes>,
  blocks: List<BlockPlan>,
}
  claim every end in @ends { end / 8 + jpeg_scan.padding <= @bytes.size }
  claim 0 < @interval < 1 << 32
  claim every block in @blocks {
    block.at < most_groups * group_size and block.codes < @codes.size
  }

// Whether it has an interval for each of a frame's units.
pub spec fn Stream.covers(self, frame: Frame) -> Bool {
  frame.units_across() * frame.units_down() <= @ends.size * @interval
}

// For each block of a chunk in turn: where it goes, and whose DC coefficient and codes it uses.
data BlockPlan { at: u16, component: Position, codes: Position }

type Position = u8 where it < 3

// Returns the stream and where its scan ends, or none if that's any other kind of scan.
pub fn open(file: [u8], start: Size, scan: Scan, frame: Frame) -> (Stream, Size)? {
  require start <= file.size
  claim never panics
  claim if succeeds and result is some((stream, end)) {
    start <= end <= file.size and stream.covers(frame)
  }

  if scan.pass is not :whole or scan.members.size != frame.components.size { return none }

  var codes = List<Codes>(), codes_of: [Size; 3] = [0; 3]
  for i, member in scan.members {
    invariant codes.size <= i and every done in 0..i { codes_of[done] < codes.size }

    if member.component != i { return none }
    (dc, ac) = (try member.dc, try member.ac)
    codes_of[i] = codes.find_where(each => each.dc == dc and each.ac == ac) else codes.size
    if codes_of[i] == codes.size { codes.push(Codes(dc, ac)) }
  }

  units = frame.units_across() * frame.units_down()
  interval = if scan.restart_interval == 0 { units } else { Int(scan.restart_interval) }
  var bytes = List<u8>(), ends = List<Size>(), at = start
  bytes.reserve_exact(file.size - start + jpeg_scan.padding)
  for number in 0..units.ceil_div(interval) {
    if number > 0 { at = jpeg_scan.after_restart(file, at, number - 1) }
    at = jpeg_scan.read_to_marker(file, at, edit bytes)
    ends.push(bytes.size * 8)
  }

  ending = Ending(scan, bytes, ends_file: at == file.size)
  bytes.grow_by(jpeg_scan.padding, 0)
  blocks = frame.slots().map(slot => BlockPlan {
    at: slot.at,
    component: u8(slot.component),
    codes: u8(codes_of[slot.component]),
  })

  (Stream { bytes, ends, interval, ending, codes, blocks }, at)
}

// Fills in an empty chunk, and moves its mark on to the next.
pub fn Stream.read_chunk(
  self,
  frame: Frame,
  column: Size,
  row: Size,
  edit mark: Mark,
  edit chunk: Chunk,
) {
  proved require @covers(frame) and column < frame.chunks_across() and row < frame.units_down()
  claim never panics
  claim terminates

  first = row * frame.units_across() + column * lanes
  end = min(first + lanes, (row + 1) * frame.units_across())
  blocks_in_unit = @blocks.size / lanes
  var unit = first
  while unit < end {
    invariant first <= unit
    decreases max(end - unit, 0)

    number = unit / @interval
    prove number < @ends.size
    if number > 0 and unit == number * @interval { mark = Mark { at: @ends[number - 1] } }

    next = min((number + 1) * @interval, end)
    blocks = @blocks[(unit - first) * blocks_in_unit..(next - first) * blocks_in_unit]
    @read_blocks(blocks, @ends[number], edit mark, edit chunk.values)
    unit = next
  }

  is_last = end == frame.units_across() * frame.units_down()
  if is_last and not @ending.allows(mark.at) { fail Problem.damaged }
}

pub fn Stream.prefetch(self, mark: Mark) {
  for line in 0..5 { @bytes.prefetch(mark.at / 8 + 64 * line) }
}

// One lookup of this many bits reads a DC coefficient, or up to two others and their block's end.
const dc_bits = 9
const ac_bits = 11

// A length of 0 means that the bits looked up aren't enough.
data DcEntry { change: i16 = 0, length: u16 = 0 }

// Each value's place in the chunk is counted from the next coefficient's. An entry with fewer than
// two values writes one of them twice, or a 0. If the bits aren't enough, its places are beyond any
// block.
data AcEntry {
  length: u8 = 0,
  is_end: Bool = false,
  values: [i8; 2] = [0; 2],
  places: [u16; 2] = [0; 2],
}

type Codes {
  dc: PrefixCode,
  ac: PrefixCode,
  dc_entries: [DcEntry; 1 << dc_bits],
  ac_entries: [AcEntry; 1 << ac_bits],
}
  claim every entry in @dc_entries { entry.length <= dc_bits }
  claim every entry in @ac_entries { entry.is_short() }

// Whether it moves only a little way through the bits, and not so far in the chunk as to wrap.
spec fn AcEntry.is_short(self) -> Bool { @length <= ac_bits and @places[1] <= 8192 }

fn Codes.new(dc: PrefixCode, ac: PrefixCode) -> Codes {
  var dc_entries = [DcEntry {}; 1 << dc_bits], ac_entries = [AcEntry {}; 1 << ac_bits]
  for i, edit entry in dc_entries { entry = dc_entry(dc, u64(i) << (64 - dc_bits)) }
  for i, edit entry in ac_entries { entry = ac_entry(ac, u64(i) << (64 - ac_bits)) }
  Codes { dc, ac, dc_entries, ac_entries }
}

fn dc_entry(code: PrefixCode, bits: u64) -> DcEntry {
  claim never panics
  claim result.length <= dc_bits

  (size, length) = code.decode_short(u16(bits >> 48)) else return DcEntry {}
  if length + size > dc_bits { return DcEntry {} }
  DcEntry { change: i16(extended(bits <<% length, size)), length: u16(length) + size }
}

fn ac_entry(code: PrefixCode, bits: u64) -> AcEntry {
  claim never panics
  claim result.is_short()

  var entry = AcEntry {}, next: u16 = 0
  for count in 0..=2 {
    invariant entry.is_short() and next <= 4096 * count

    rest = bits <<% entry.length
    (symbol, length) = code.decode_short(u16(rest >> 48)) else break
    size = symbol & 15
    total = entry.length + length + size
    if total > ac_bits { break }
    if is_end(symbol) { return AcEntry { ..entry, length: u8(total), is_end: true } }

    value = i8.of(extended(rest <<% length, size)) else break
    if count == 2 { break }
    place = next + (symbol >> 4) * lanes
    entry.places[count..].fill(place)
    entry.values[count..].fill(value)
    (entry.length, next) = (u8(total), place + lanes)
  }

  if entry.length == 0 { AcEntry { places: [64 * lanes; 2] } } else { entry }
}

// A symbol is a run of zeros and the size of the number after it. 0xf0 is sixteen zeros.
inline fn is_end(symbol: u16) -> Bool { (symbol & 15) == 0 and symbol != 0xf0 }

// Returns the bits from `at` on, at the top of a word. At least 57 are real.
inline fn peek(bytes: [u8], at: Size) -> u64 { bytes.load_be64(at >> 3) <<% (at & 7) }

// Each step loads its bits afresh while it looks up those of the step before, so neither waits.
simd fn Stream.read_blocks(
  self,
  blocks: [BlockPlan],
  end: Size,
  edit mark: Mark,
  edit chunk: [i16],
) {
  proved require end / 8 + jpeg_scan.padding <= @bytes.size and chunk.size == chunk_size
  proved require every block in blocks {
    block.at < most_groups * group_size and block.codes < @codes.size
  }

  claim never panics
  claim terminates

  // A mark comes from an earlier reading of the file.
  if mark.at > end { fail Problem.damaged }

  (bytes, all_codes) = (@bytes[..], @codes[..])
  edit values = chunk[..chunk_size]
  var at = mark.at, bits = peek(bytes, at)
  for block in blocks {
    invariant at <= end

    codes = all_codes[block.codes]
    dc = codes.dc_entries[bits >> (64 - dc_bits)]
    var change = Int(dc.change), length = Int(dc.length)
    if length == 0 {
      (size, code_length) = codes.dc.decode(u16(bits >> 48))
      if size > 15 { fail Problem.damaged }
      (change, length) = (extended(peek(bytes, at) <<% code_length, size), code_length + size)
    }

    (bits, at) = (peek(bytes, at) <<% (length & 63), at + length)
    edit last_dc = mark.last_dc[block.component]
    last_dc = coefficient(Int(last_dc) + change)
    values[block.at] = last_dc

    // Places don't wrap, since a chunk's last quarter is spare.
    last = block.at +% 63 * lanes
    var next = block.at +% lanes
    loop {
      // A coefficient takes at most 32 bits, so a block can't run past the padding.
      invariant block.at < next <= last + lanes and at <= end + 2 * (next - block.at)
      decreases last + lanes - next

      entry = codes.ac_entries[bits >> (64 - ac_bits)]
      fresh = peek(bytes, at)

      // A full block has no code for its end, so its last coefficient is always read by itself.
      second = next +% entry.places[1]
      if second < last {
        (bits, at) = (fresh <<% (entry.length & 63), at + entry.length)
        (first, [first_value, second_value], is_done) =
          (next +% entry.places[0], entry.values, entry.is_end)
        values[first] = first_value
        values[second] = second_value
        next = second +% lanes
        if is_done { break }
        continue
      }

      (symbol, code_length) = codes.ac.decode(u16(bits >> 48))
      size = symbol & 15
      (bits, at) = (fresh <<% (code_length + size), at + code_length + size)
      if is_end(symbol) { break }
      next = next +% (symbol >> 4) * lanes
      if next > last { fail Problem.damaged }
      values[next] = coefficient(extended(fresh <<% code_length, size))
      if next == last { break }
      next = next +% lanes
    }

    if at > end { fail Problem.damaged }
  }

  mark.at = at
}
