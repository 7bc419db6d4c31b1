// A sketch has a bit for each pixel of a small copy of a photo that's on a sharp edge. Whatever is
// behind a logo, and however clear that is, the logo's own edges are on the same pixels.
import ./geometry { Point, Tie }
import ./pictures { Picture, Plane, Side }

// The strokes of a date stamp still show at this size.
const long_side = 512

// Each is eight by eight pixels, row by row. `across` has those where the color changes fastest
// along a row, and `down` along a column.
data Cell { across: u64 = 0, down: u64 = 0 }

pub type Sketch { width: Side, height: Side, cells: List<Cell> }

pub fn Sketch.new(photo: Picture) -> Sketch {
  longest = max(photo.width(), photo.height())
  width = max((photo.width() * long_side + longest / 2) / longest, 1)
  height = max((photo.height() * long_side + longest / 2) / longest, 1)
  small = photo.resized(width, height)
  (across, down) = (ridges(small, 1), ridges(small, width))

  var cells = List.filled((width / 8) * (height / 8), Cell {})
  for at, edit cell in cells {
    for row in 0..8 {
      start = (at / (width / 8) * 8 + row) * width + at % (width / 8) * 8
      cell.across |= packed(across.load_le64(start)) << (8 * row)
      cell.down |= packed(down.load_le64(start)) << (8 * row)
    }
  }

  Sketch { width, height, cells }
}

// Makes eight bytes of 0 or 1 into eight bits.
inline fn packed(bytes: u64) -> u64 { (bytes *% 0x0102040810204080) >> 56 }

// In shades, between a pixel's two neighbors.
const least_contrast = 12

// Returns 1 for each pixel where the color changes about as fast as it does `step` before and
// after, or faster.
simd fn ridges(picture: Picture, step: Size) -> List<u8> {
  var changes = List.filled(picture.red.pixels.size, u8(0)), found = copy changes
  if changes.size <= 2 * step { return found }

  raise_to_changes(picture.red, step, edit changes)
  raise_to_changes(picture.green, step, edit changes)
  raise_to_changes(picture.blue, step, edit changes)
  count = changes.size - 2 * step
  (before, own, after) = (changes[..count], changes[step..][..count], changes[2 * step..][..count])
  for i, edit each in found[step..][..count] {
    // An edge that's between two pixels is on both, so that noise doesn't choose.
    beside = max(before[i], after[i])
    each = u8(own[i] >= max(beside - beside / 8, least_contrast))
  }

  found
}

simd fn raise_to_changes(plane: Plane, step: Size, edit changes: [u8]) {
  count = changes.size - 2 * step
  (before, after) = (plane.pixels[..count], plane.pixels[2 * step..][..count])
  for i, edit each in changes[step..][..count] {
    each = max(each, max(before[i], after[i]) - min(before[i], after[i]))
  }
}

fn Sketch.cell(self, column: Int, row: Int) -> Cell {
  if 0 <= column < @width / 8 and 0 <= row < @height / 8 {
    @cells[row * (@width / 8) + column]
  } else {
    Cell {}
  }
}

// Returns the cell whose top left is at any pixel.
fn Sketch.cell_from(self, x: Int, y: Int) -> Cell {
  (column, row, right, below) = (x >> 3, y >> 3, x & 7, y & 7)
  if right == 0 and below == 0 { return @cell(column, row) }

  (a, b) = (@cell(column, row), @cell(column + 1, row))
  (c, d) = (@cell(column, row + 1), @cell(column + 1, row + 1))
  Cell {
    across: cut_from([a.across, b.across, c.across, d.across], right, below),
    down: cut_from([a.down, b.down, c.down, d.down], right, below),
  }
}

// Returns the eight by eight bits that begin so far into a square of four cells.
fn cut_from(square: [u64; 4], right: Size, below: Size) -> u64 {
  var bits: u64 = 0
  for row in 0..8 {
    (left, shift) = ((row + below) / 8 * 2, (row + below) % 8 * 8)
    both = ((square[left] >> shift) & 255) | (((square[left + 1] >> shift) & 255) << 8)
    bits |= ((both >> right) & 255) << (8 * row)
  }

  bits
}

// It takes this many pixels in common for a cell to count, and this many each way for a figure.
const least_in_cell = 4
const least_in_figure = 10

// Returns how many pixels are on an edge in both, or 0 if that could well be chance.
fn in_common(own: u64, other: u64) -> Int {
  both = (own & other).count_ones()
  if both >= least_in_cell and 2 * both >= (own | other).count_ones() { both } else { 0 }
}

// Returns the middle of each cell of every figure that's in both sketches, once the first has been
// moved by `shift`. A figure has edges that run both ways, which a skirting board doesn't.
pub fn Sketch.figures_shared_with(self, other: Sketch, shift: Point) -> List<Tie> {
  var shared = @cells_shared_with(other, shift), found = List<Tie>()
  for start in shared.keys() {
    var figure = List<Tie>(), across = 0, down = 0, waiting = [start].list()
    while waiting.pop() is some((column, row)) {
      own = shared.swap_remove((column, row)) else continue
      (across, down) = (across + own.0, down + own.1)
      from = Point.of_pixel(F64(8 * column) + 3.5, F64(8 * row) + 3.5, @width, @height)
      figure.push(Tie { from, to: from.moved(shift) })
      for near in 0..9 { waiting.push((column + near % 3 - 1, row + near / 3 - 1)) }
    }

    if min(across, down) >= least_in_figure { found.append(figure) }
  }

  found
}

// Returns how many pixels of `across` and of `down` are in common, for each cell that has any.
fn Sketch.cells_shared_with(self, other: Sketch, shift: Point) -> Map<(Int, Int), (Int, Int)> {
  (x, y) =
    Point.of_pixel(0.0, 0.0, @width, @height).moved(shift).to_pixel(other.width, other.height)
  (left, top) = (
    x.round().to_int_clamped(-long_side, long_side),
    y.round().to_int_clamped(-long_side, long_side),
  )

  var shared = Map<(Int, Int), (Int, Int)>()
  for row in 0..@height / 8 {
    for column in 0..@width / 8 {
      own = @cell(column, row)
      if (own.across | own.down) == 0 { continue }
      seen = other.cell_from(left + 8 * column, top + 8 * row)
      common = (in_common(own.across, seen.across), in_common(own.down, seen.down))
      if common != (0, 0) { shared[(column, row)] = common }
    }
  }

  shared
}
