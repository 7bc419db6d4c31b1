// Reads a JPEG file (ITU T.81), a segment at a time.
import /src/grids { index_is_inside }
import /src/patches { Patch }
import /src/pictures { Area, Picture, Side, is_photo_size }
import /src/resizing { Resizer }
import /src/vectors { lanes }
import ./colors
import ./dct { Matrix, zigzag }
import ./exif { Orientation }
import ./jpeg_frame { Chunk, Component, Frame, FrameSide, Sampling, Slot }
import ./jpeg_scan { Band, Member, Pass, Scan }
import ./jpeg_stream { Mark, Stream }
import ./jpeg_window { Window, slack }
import ./prefix_code { PrefixCode }
import ./problem { Problem }

pub fn is_jpeg(file: [u8]) -> Bool { file.starts_with([0xff, 0xd8]) }

// What the segments so far have said. Tables are kept under the numbers that the file gives them.
type Decoder {
  frame: Frame? = none,
  stream: Stream? = none,
  may_stream: Bool,
  steps: Map<u8, Matrix> = Map(),
  codes: Map<u8, PrefixCode> = Map(),
  restart_interval: u16 = 0,
  orientation: Orientation? = none,
  is_jfif: Bool = false,
  adobe_transform: u8? = none,
  is_progressive: Bool = false,
  coefficients_sent: u16 = 0,

  // For each component, a bit for each coefficient that has been sent in full.
  finished: [u64; 3] = [0; 3],
}

// Whether any frame is sound, and has a stream or its blocks once a scan has named a component.
spec fn Decoder.is_sound(self) -> Bool {
  some(frame) = @frame else return @stream is none
  frame.is_sound()
    and is_photo_size(frame.width, frame.height)
    and if @stream is some(stream) {
      stream.covers(frame)
    } else {
      frame.has_blocks() or every each in frame.components { each.steps is none }
    }
}

// A file whose segments have been read. Unless there's a stream, the frame holds its coefficients.
// Unless `is_rgb`, three components are YCbCr.
pub type Jpeg {
  frame: Frame,
  stream: Stream?,
  slots: List<Slot>,
  is_rgb: Bool,
  orientation: Orientation,
}
  claim @frame.can_be_shown() and is_photo_size(@frame.width, @frame.height)
  claim if @stream is some(stream) { stream.covers(@frame) } else { @frame.has_blocks() }
  claim every slot in @slots { slot.is_in(@frame) }

pub fn decode(file: [u8]) -> Picture { open(file).picture().0 }

// The size once it's upright.
pub fn Jpeg.size(self) -> (Side, Side) {
  if @orientation.swaps { (@frame.height, @frame.width) } else { (@frame.width, @frame.height) }
}

pub fn Jpeg.decoded_size(self) -> Size { @frame.components.sum(each => each.blocks.size * 128) }

fn Jpeg.picture(self) -> (Picture, List<Mark>) {
  claim never panics

  var picture = Picture.blank(@frame.width, @frame.height)
  marks = @each_row((y, red, green, blue) => {
    picture.red.row(y).copy_from(red)
    picture.green.row(y).copy_from(green)
    picture.blue.row(y).copy_from(blue)
  })

  (@orientation.apply(picture), marks)
}

// An upright photo is resized as it's decoded. Any other has to be turned first.
pub fn Jpeg.resized(self, width: Side, height: Side) -> (Picture, List<Mark>) {
  claim never panics

  if @orientation is not :upright {
    (picture, marks) = @picture()
    return (picture.resized(width, height), marks)
  }

  var resizer = Resizer((@frame.width, @frame.height), (width, height))
  (stride, kept) = (@frame.width.round_up(64), resizer.most_rows())
  var resized = Picture.blank(width, height), next = 0
  var reds = List.filled(kept * stride, u8(0)), greens = copy reds, blues = copy reds
  marks = @each_row((y, red, green, blue) => {
    // Nothing changes its size from row to row, which is why each index below is in range.
    invariant resizer.old_width == @frame.width and resizer.makes(width, height)
    invariant resized.width() == width and resized.height() == height and next >= 0
    invariant reds.size == kept * stride and greens.size == reds.size and blues.size == reds.size

    proof index_is_inside(y % kept, stride - 1, kept, stride)
    reds[y % kept * stride..][..red.size].copy_from(red)
    greens[y % kept * stride..][..green.size].copy_from(green)
    blues[y % kept * stride..][..blue.size].copy_from(blue)
    while next < height and resizer.rows_needed(next) <= y + 1 {
      invariant resizer.old_width == @frame.width and resizer.makes(width, height)
      invariant resized.width() == width and resized.height() == height and next >= 0

      resizer.make_row(reds, stride, next, edit resized.red.row(next))
      resizer.make_row(greens, stride, next, edit resized.green.row(next))
      resizer.make_row(blues, stride, next, edit resized.blue.row(next))
      next += 1
    }
  })

  (resized, marks)
}

// Passes on the red, green and blue of each row as it's stored, from the top. Returns a mark for
// each chunk.
fn Jpeg.each_row(self, add: fn(Size, [u8], [u8], [u8])) -> List<Mark> {
  width = @frame.width
  var window = Window(), first = List.filled(width + slack, u8(0))
  var second = copy first, third = copy first, mark = Mark {}, marks = List<Mark>()
  marks.reserve_exact(@frame.chunks_across() * @frame.units_down())
  for y in 0..@frame.height {
    invariant window.is_new() or window.is_for(@frame)

    area = Area { left: 0, top: y, width, height: 1 }
    window.load(@frame, area, 16 * @frame.most_down, (column, row, edit chunk) => {
      marks.push(mark)
      @read_chunk(column, row, edit mark, edit chunk)
    })

    window.enlarge(@frame, 0, area, 0, edit first)
    if @frame.components.size == 1 {
      add(y, first[..width], first[..width], first[..width])
      continue
    }

    window.enlarge(@frame, 1, area, 0, edit second)
    window.enlarge(@frame, 2, area, 0, edit third)
    if not @is_rgb {
      colors.to_rgb(width.ceil_div(lanes), edit first, edit second, edit third)
    }

    add(y, first[..width], second[..width], third[..width])
  }

  marks
}

// Whether a window is unused, or has been used for a photo like this one.
pub spec fn Jpeg.suits(self, window: Window) -> Bool { window.is_new() or window.is_for(@frame) }

// Moves a patch to an area of the upright photo. `window` has to be kept for this photo alone, and
// `least_rows` is how many rows of it are worth keeping there.
pub fn Jpeg.cut(
  self,
  marks: [Mark],
  shown: Area,
  least_rows: Size,
  edit window: Window,
  edit patch: Patch,
) {
  proved require shown.is_within(@size().0, @size().1)
  proved require @suits(window)
  claim never panics
  claim @suits(window)

  (width, height) = (@frame.width, @frame.height)
  first = @orientation.stored_place(shown.left, shown.top, width, height)
  last = @orientation.stored_place(
    shown.left + shown.width - 1,
    shown.top + shown.height - 1,
    width,
    height,
  )
  (left, top) = (min(first.0, last.0).round_down(2), min(first.1, last.1))
  area = Area {
    left,
    top,
    width: max(first.0, last.0) + 1 - left,
    height: max(first.1, last.1) + 1 - top,
  }

  chunks_across = @frame.chunks_across()
  window.load(@frame, area, least_rows, (column, row, edit chunk) => {
    // The chunks below are wanted next, and are far apart in memory.
    at = row * chunks_across + column
    marks.prefetch(at + 4 * chunks_across)
    if @stream is some(stream) and marks.get(at + 2 * chunks_across) is some(below) {
      stream.prefetch(below)
    }

    var mark = marks.get(at) else fail Problem.damaged
    @read_chunk(column, row, edit mark, edit chunk)
  })

  patch.move_to(area)
  for i, edit plane in patch.planes {
    invariant patch.is_at(area)

    window.enlarge(@frame, i % @frame.components.size, area, patch.stride, edit plane)
  }

  patch.pack(@is_rgb or @frame.components.size == 1)
  if @orientation is not :upright { patch.turn(@orientation, width, height, shown) }
}

fn Jpeg.read_chunk(self, column: Size, row: Size, edit mark: Mark, edit chunk: Chunk) {
  require column < @frame.chunks_across(), row < @frame.units_down()
  claim never panics
  claim terminates

  if @stream is some(stream) {
    stream.read_chunk(@frame, column, row, edit mark, edit chunk)
  } else {
    @frame.read_chunk(@slots, column, row, edit chunk)
  }
}

// Damage in a stream isn't found until it's read.
pub fn open(file: [u8], may_stream: Bool = true) -> Jpeg {
  claim never panics
  claim terminates

  if not is_jpeg(file) { fail Problem.other_format }

  var decoder = Decoder { may_stream }, at: Size = 2
  loop {
    decreases file.size - at

    marker = next_marker(file, edit at) else {
      // With no end marker, more scans may have been lost, unless there's nothing left to send.
      complete = decoder.finished.count(bits => bits == u64.max_value())
      if complete != decoder.frame?.components.size { fail Problem.damaged }
      break
    }

    if marker == 0xd9 { break }
    if marker is 0x01 | 0xd0..=0xd7 { continue }  // These have no segment.

    size = file.be16(at) else fail Problem.damaged
    segment = file.slice(at + 2, at + size) else fail Problem.damaged
    at += size
    match marker {
      0xc0..=0xc2 => {
        decoder.is_progressive = marker == 0xc2
        decoder.read_frame(segment, file.size - at)
      }
      0xc4 => decoder.read_codes(segment)
      0xc3..=0xcf => fail Problem.unusual_jpeg
      0xda => at = decoder.read_scan(segment, file, at)
      0xdb => decoder.read_steps(segment)
      0xdd => decoder.restart_interval = segment.be16(0) else fail Problem.damaged
      0xe0 if segment.starts_with("JFIF\0") => decoder.is_jfif = true
      0xe1 if segment.starts_with("Exif\0\0") => {
        decoder.orientation = decoder.orientation else exif.read_orientation(segment[6..])
      }
      0xee if segment.starts_with("Adobe") => decoder.adobe_transform = segment.get(11)
      else => {}
    }
  }

  frame = take decoder.frame else fail Problem.damaged
  if frame.components.any(each => each.steps is none) { fail Problem.damaged }

  // As in libjpeg, a JFIF segment outranks an Adobe one, and that outranks the components' names.
  is_rgb = not decoder.is_jfif
    and if decoder.adobe_transform is some(transform) {
      transform == 0
    } else {
      frame.components.map(each => each.id) == "RGB".bytes
    }

  Jpeg {
    slots: frame.slots(),
    frame,
    stream: take decoder.stream,
    is_rgb,
    orientation: decoder.orientation else :upright,
  }
}

// Some cameras leave stray bytes between segments, so this passes over anything but a marker.
fn next_marker(file: [u8], edit at: Size) -> u8? {
  claim if result is not none { old at < at <= file.size }

  while at + 1 < file.size {
    at += 1
    if file[at - 1] == 0xff and file[at] is 0x01..=0xfe {
      at += 1
      return file[at - 1]
    }
  }

  none
}

fn Decoder.read_steps(edit self, segment: [u8]) {
  claim never panics
  claim identical(@frame, old @frame) and identical(@stream, old @stream)

  var rest = segment
  while rest.first() is some(header) {
    is_wide = header >= 16
    values = rest.slice(1, if is_wide { 129 } else { 65 }) else fail Problem.damaged
    var steps: Matrix = [[0.0; 8]; 8]
    for k, place in zigzag {
      steps[place / 8][place % 8] = if is_wide {
        F32(values.load_be16(2 * k))
      } else {
        F32(values[k])
      }
    }

    @steps[header & 15] = steps
    rest = rest[1 + values.size..]
  }
}

fn Decoder.read_codes(edit self, segment: [u8]) {
  claim never panics
  claim identical(@frame, old @frame) and identical(@stream, old @stream)

  var rest = segment
  while rest.first() is some(header) {
    if rest.size < 17 { fail Problem.damaged }

    var counts = [u16(0); 16]
    for i in 0..16 { counts[i] = rest[1 + i] }

    symbols = rest.slice(17, 17 + counts.sum(count => Int(count))) else fail Problem.damaged
    @codes[header] = PrefixCode(counts, symbols.map(symbol => u16(symbol)))
    rest = rest[17 + symbols.size..]
  }
}

fn Decoder.read_frame(edit self, segment: [u8], bytes_left: Size) {
  proved require @is_sound()
  claim never panics
  claim if succeeds { @is_sound() }

  if @frame is not none or segment.size < 6 { fail Problem.damaged }
  if segment[0] != 8 or segment[5] == 4 { fail Problem.unusual_jpeg }
  if segment[5] is not 1 | 3 or segment.size != 6 + 3 * Int(segment[5]) { fail Problem.damaged }

  height = FrameSide.of(segment.load_be16(1)) else fail Problem.damaged
  width = FrameSide.of(segment.load_be16(3)) else fail Problem.damaged
  components = segment[6..].chunks(3).map(entry => Component {
    id: entry[0],
    across: Sampling.of(entry[1] >> 4) else fail Problem.damaged,
    down: Sampling.of(entry[1] & 15) else fail Problem.damaged,
    steps_table: entry[2],
  })

  frame = Frame(width, height, components)

  // A block takes at least a bit, so a frame with more than that is damaged.
  blocks = frame.components.sum(component => {
    (own_width, own_height) = frame.size_of(component)
    own_width.ceil_div(8) * own_height.ceil_div(8)
  })

  if blocks > 8 * bytes_left { fail Problem.damaged }
  if not is_photo_size(width, height) { fail Problem.too_large }

  @frame = frame
}

// A coefficient's top bits are sent once, and then up to 13 more, one at a time.
const most_passes = 14

// Returns where the scan's data ends.
fn Decoder.read_scan(edit self, header: [u8], file: [u8], start: Size) -> Size {
  proved require @is_sound() and start <= file.size
  claim never panics
  claim if succeeds { @is_sound() and start <= result <= file.size }

  edit frame = @frame else fail Problem.damaged
  count = header.first() else fail Problem.damaged
  if count is not 1..=3 or header.size != 4 + 2 * Int(count) { fail Problem.damaged }

  spec shape = frame
  var members = List<Member>()
  for entry in header[1..header.size - 3].chunks(2) {
    invariant frame.has_shape_of(shape)
    invariant every member in members { member.component < frame.components.size }
    invariant members.size + _rest.remaining().size == count

    position = frame.components.find_where(each => each.id == entry[0]) else fail Problem.damaged
    edit component = frame.components[position]
    if component.steps is none { component.steps = @steps.get(component.steps_table) }
    members.push(Member {
      component: position,
      dc: @codes.get(entry[1] >> 4),
      ac: @codes.get(16 + (entry[1] & 15)),
    })
  }

  (pass, band) = if @is_progressive {
    read_pass(header.last_items(3), members.size)
  } else {
    (Pass.whole, Band { first: 0, last: 63, low_bit: 0 })
  }

  // A scan of a few bytes can go over every block, so endless scans could take hours.
  sent = @coefficients_sent + members.size * (Int(band.last) - band.first + 1)
  if sent > most_passes * 64 * frame.components.size { fail Problem.damaged }
  @coefficients_sent = u16(sent)
  for member in members { @finished[member.component] |= band.finishes() }

  scan = Scan { members, pass, band, restart_interval: @restart_interval }
  if @may_stream and jpeg_stream.open(file, start, scan, frame) is some((stream, end)) {
    // Whatever else follows a scan may change it, or have to be reported after its damage.
    var after = end
    if next_marker(file, edit after) is none | some(0xd9) {
      @stream = stream
      return end
    }
  }

  @may_stream = false
  units = frame.units_across() * frame.units_down()
  for at, edit component in frame.components {
    invariant frame.has_shape_of(shape)
    invariant every each in frame.components[..at] {
      each.blocks.size >= units * each.across * each.down
    }

    component.blocks.grow_to(units * component.across * component.down, [0; 64])
  }

  jpeg_scan.decode(file, start, scan, edit frame)
}

fn read_pass(fields: [u8], members: Size) -> (Pass, Band) {
  [first, last, bits] = fields else fail Problem.damaged
  (is_finer, low_bit) = (bits >= 16, bits & 15)
  if first > last or last > 63 or low_bit > 13 { fail Problem.damaged }

  band = Band { first, last, low_bit }
  if last == 0 {
    return (if is_finer { :finer_dc } else { :first_dc }, band)
  }

  if first == 0 or members != 1 { fail Problem.damaged }
  (if is_finer { :finer_ac } else { :first_ac }, band)
}
