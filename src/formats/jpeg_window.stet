// Holds the part of a JPEG that's being looked at, so that a photo is never decoded whole.
//
// It's decoded a chunk at a time, which is sixteen units side by side. A chunk is kept until
// another takes its place.
import /src/grids { index_is_inside }
import /src/pictures { Area, Side }
import /src/vectors { lanes }
import ./dct { Matrix }
import ./jpeg_frame { Chunk, Component, Frame, Sampling }

// One component's pixels. Row y is at y modulo `rows`, and a column that's beyond `stride` runs on
// into the next row's place. So any `stride` columns can be held at once, each row in one piece.
type Samples {
  across: Sampling,
  down: Sampling,
  steps: Matrix,
  width: Side,
  height: Side,
  stride: Size,
  rows: Size,
  pixels: List<u8>,
}

// Whether these can hold any rows of a component, with a whole row of chunks after each one's
// start.
spec fn Samples.suit(self, frame: Frame, component: Component) -> Bool {
  @across == component.across
    and @down == component.down
    and @width <= 8 * frame.units_across() * @across
    and 0 < @rows < 1 << 24
    and @rows % 8 == 0
    and @stride < 1 << 24
    and @pixels.size == @rows * @stride + frame.chunks_across() * 8 * lanes * @across + 2 * slack
}

// Vector loops may read or write this far beyond the pixels that they're for.
pub const slack = 64

inline fn Samples.start_of(self, y: Size) -> Size {
  proved require 0 < @rows < 1 << 24 and @rows % 8 == 0 and @stride < 1 << 24
  claim never panics
  claim slack <= result <= slack + (@rows - 1) * @stride
  claim if y % 8 == 0 { result <= slack + (@rows - 8) * @stride }

  slack + (if @rows.is_power_of_two() { y & (@rows - 1) } else { y % @rows }) * @stride
}

pub type Window {
  // How many chunks it holds each way, which are powers of two.
  across: Size = 0,
  down: Size = 0,

  // The column of chunks that's in each place, and the row that's in each place of that.
  columns: List<Int> = [],
  rows: List<Int> = [],
  samples: List<Samples> = [],
  chunk: Chunk = Chunk.new(),
  space: dct.Workspace = dct.Workspace {},
}

pub fn Window.new() -> Window {
  claim result.is_new()

  Window {}
}

pub spec fn Window.is_new(self) -> Bool { @across == 0 and @down == 0 }

// Whether it has been given room for some chunks of this frame.
pub spec fn Window.is_for(self, frame: Frame) -> Bool {
  0 < @across <= 1 << 16
    and 0 < @down <= 1 << 16
    and @columns.size == @across
    and @rows.size == @across * @down
    and @samples.size == frame.components.size
    and every i, each in @samples { each.suit(frame, frame.components[i]) }
}

// Makes sure that it holds an area, and the pixels around it that colors are interpolated from.
// `read` fills in the chunk at a column and a row. `least_rows` is how many rows are worth keeping.
pub fn Window.load<E>(
  edit self,
  frame: Frame,
  area: Area,
  least_rows: Size,
  read: fn(Size, Size, edit Chunk) fails E,
) {
  proved require frame.can_be_shown() and area.is_within(frame.width, frame.height)
  proved require @is_new() or @is_for(frame)
  claim @is_for(frame)

  (chunk_width, chunk_height) = (8 * lanes * frame.most_across, 8 * frame.most_down)
  (beside, over) = (Int(frame.most_across > 1), Int(frame.most_down > 1))
  left = max(area.left - beside, 0) / chunk_width
  right = min(area.left + area.width - 1 + beside, frame.width - 1) / chunk_width
  top = max(area.top - over, 0) / chunk_height
  bottom = min(area.top + area.height - 1 + over, frame.height - 1) / chunk_height
  prove 0 <= left <= right < frame.chunks_across() and 0 <= top <= bottom < frame.units_down()
  if right - left >= @across or bottom - top >= @down {
    down = max(bottom - top + 1, min(least_rows, frame.height).ceil_div(chunk_height))
    @grow(frame, max(right - left + 1, @across), max(down, @down))
  }

  // Columns that are too far apart would run into each other, even from different places.
  for edit held in @columns {
    if held <= right - @across or held >= left + @across { held = -1 }
  }

  for column in left..=right {
    invariant @is_for(frame)

    place = column & (@across - 1)
    proof index_is_inside(place, @down - 1, @across, @down)
    if @columns[place] != column {
      @columns[place] = column
      @rows.chunk(place, @down).fill(-1)
    }
  }

  for row in top..=bottom {
    invariant @is_for(frame)

    for column in left..=right {
      invariant @is_for(frame)

      proof index_is_inside(column & (@across - 1), row & (@down - 1), @across, @down)
      place = (column & (@across - 1)) * @down + (row & (@down - 1))
      if @rows[place] == row { continue }
      read(column, row, edit @chunk)
      @transform(proof_only(frame), column, row)
      @rows[place] = row
    }
  }
}

fn power_of_two_from(least: Size) -> Size {
  require 0 < least <= 1 << 16
  claim never panics
  claim 0 < result <= 1 << 16

  1 << (least - 1).bit_width()
}

fn Window.grow(edit self, frame: Frame, across: Size, down: Size) {
  proved require frame.can_be_shown() and 0 < across <= 1 << 16 and 0 < down <= 1 << 16
  claim never panics
  claim @is_for(frame)

  (@across, @down) = (power_of_two_from(across), power_of_two_from(down))
  @columns = List.filled(@across, -1)
  @rows = List.filled(@across * @down, -1)
  @samples.clear()
  for done, component in frame.components {
    invariant @samples.size == done
      and every i, each in @samples { each.suit(frame, frame.components[i]) }

    some(steps) = component.steps else panic("a frame that was opened has its steps")
    (width, height) = frame.size_of(component)
    chunk_width = 8 * lanes * component.across

    // The extra cache line keeps the rows from all competing for one part of the cache.
    stride = min(@across, frame.chunks_across()) * chunk_width + 64
    rows = @down * 8 * component.down
    size = rows * stride + frame.chunks_across() * chunk_width + 2 * slack
    @samples.push(Samples {
      across: component.across,
      down: component.down,
      steps,
      width,
      height,
      stride,
      rows,
      pixels: List.filled(size, 0),
    })
  }
}

fn Window.transform(edit self, frame: ProofOnly<Frame>, column: Size, row: Size) {
  proved require @is_for(frame) and column < frame.chunks_across() and row < frame.units_down()
  claim never panics
  claim @is_for(frame) and @across == old @across and @down == old @down

  var group = 0
  for edit samples in @samples {
    (across, down) = (samples.across, samples.down)
    for y in 0..down {
      start = samples.start_of((row * down + y) * 8)
      for x in 0..across {
        proof index_is_inside(column, x, frame.chunks_across(), across)
        corner = start + (column * across + x) * 8 * lanes
        dct.take_pixels(
          edit @chunk.group(group),
          samples.steps,
          edit @space,
          samples.stride,
          edit samples.pixels[corner..],
        )
        group += 1
      }
    }
  }
}

// Writes one component of an area that has been loaded, at the frame's size, in rows that are
// `stride` apart. As in libjpeg, a component of half the size is interpolated, and at the rarer
// ratios its pixels are repeated. The area has to begin at an even column.
pub simd fn Window.enlarge(
  self,
  frame: Frame,
  component: Size,
  area: Area,
  stride: Size,
  edit out: [u8],
) {
  require area.left % 2 == 0
  proved require frame.is_sound() and @is_for(frame) and component < frame.components.size
  proved require area.is_within(frame.width, frame.height)
  proved require (area.height - 1) * stride + area.width + slack <= out.size
  claim never panics

  samples = @samples[component]
  (across, down) = (samples.across, samples.down)
  is_whole = across == frame.most_across
  is_halved = 2 * across == frame.most_across
  (is_tall, is_short) = (down == frame.most_down, 2 * down == frame.most_down)
  spec room = frame.chunks_across() * 8 * lanes * across
  prove frame.width * across <= room * frame.most_across and samples.width <= room
  prove if is_whole { frame.width <= room }
  prove if is_halved { frame.width <= 2 * room }
  runs = area.width.ceil_div(run)
  for y in area.top..area.top + area.height {
    near_y = if is_tall { y } else if is_short { y / 2 } else { y * down / frame.most_down }
    far_y = if is_short { (near_y + y % 2 * 2 - 1).clamp(0, samples.height - 1) } else { near_y }

    // These begin a pixel to the left of the row.
    near = samples.pixels[samples.start_of(near_y) - 1..]
    far = samples.pixels[samples.start_of(far_y) - 1..]
    edit row = out[(y - area.top) * stride..]
    if is_whole and not is_short {
      copy_runs(runs, near[1 + area.left..], edit row)
    } else if is_halved {
      widen(runs, near[area.left / 2..], far[area.left / 2..], edit row)
      if area.left == 0 { row[0] = unwidened(near[1], far[1]) }
      if area.left + area.width == 2 * samples.width {
        row[area.width - 1] = unwidened(near[samples.width], far[samples.width])
      }
    } else if is_whole {
      (above, below) = (near[1 + area.left..][..area.width], far[1 + area.left..][..area.width])
      for x, edit pixel in row[..area.width] { pixel = unwidened(above[x], below[x]) }
    } else {
      for x, edit pixel in row[..area.width] {
        from = 1 + (area.left + x) * across / frame.most_across
        prove 1 <= from <= room
        pixel = unwidened(near[from], far[from])
      }
    }
  }
}

const run = 64

inline fn copy_runs(runs: Size, source: [u8], edit out: [u8]) {
  from = source[..runs * run]
  edit row = out[..runs * run]
  for at in 0..runs {
    for k in 0..run { row[at * run + k] = from[at * run + k] }
  }
}

// A pixel between two rows, in quarters of a shade.
inline fn quarters(near: u8, far: u8) -> u16 { 3 * u16(near) + u16(far) }

inline fn unwidened(near: u8, far: u8) -> u8 { u8((quarters(near, far) + 2) >> 2) }

inline fn widen(runs: Size, near: [u8], far: [u8], edit out: [u8]) {
  pairs = run / 2
  (a, b) = (near[..runs * pairs + 2], far[..runs * pairs + 2])
  edit row = out[..runs * run]
  for at in 0..runs {
    var both = [u16(0); run / 2]
    for k in 0..run / 2 {
      x = at * pairs + k
      middle = 3 * quarters(a[x + 1], b[x + 1]) + 8
      left = (middle + quarters(a[x], b[x])) >> 4
      both[k] = left | (((middle + quarters(a[x + 2], b[x + 2])) >> 4) << 8)
    }

    for k in 0..run / 2 { row.store_le16(at * run + 2 * k, both[k]) }
  }
}
