// Changes a plane's size a row at a time: first down its columns, and then along the row.
//
// The filter is a triangle that's two new pixels wide, so that fine patterns blur and don't alias.
import ./grids { index_is_inside, steps_by_rows, wraps_by_rows }
import ./pictures { Side, to_pixel }
import ./vectors { Floats, Words, lanes }

// The old pixels that one new pixel is made from. Their weights begin at `at` in a filter's list.
data Taps { first: Size, count: Size, at: Size }

data Filter { taps: List<Taps>, weights: List<F32> }

// Whether every new pixel is made from some of the first `from` old ones, and has their weights.
spec fn Filter.is_from(self, from: Int) -> Bool {
  every each in @taps {
    each.count > 0 and each.first + each.count <= from and each.at + each.count <= @weights.size
  }
}

// New pixels are `step` old ones wide, and the first begins `start` old ones in.
pub data Spacing { step: F64, start: F64 = 0.0 }

fn Spacing.to_fill(from: Side, to: Side) -> Spacing { Spacing { step: F64(from) / F64(to) } }

fn Filter.new(from: Side, to: Side, spacing: Spacing) -> Filter {
  claim never panics
  claim result.taps.size == to and result.is_from(from)

  Spacing { step, start } = spacing
  reach = max(step, 1.0)
  var weights = List<F32>()
  var taps = List<Taps>()
  taps.reserve_exact(to)
  for i in 0..to {
    center = (F64(i) + 0.5) * step - 0.5 + start
    first = (center - reach + 1.0).to_int_clamped(0, from - 1)
    last = (center + reach).to_int_clamped(first, from - 1)
    var total = 0.0
    for x in first..=last { total += reach - (F64(x) - center).abs() }

    at = weights.size
    for x in first..=last { weights.push(F32((reach - (F64(x) - center).abs()) / total)) }
    taps.push(Taps { first, count: last - first + 1, at })
  }

  Filter { taps, weights }
}

// Sixteen new pixels are made side by side. Each one's taps begin this far after the leftmost.
data Group { first: Size, offsets: Words }

// Whether all of its pixels' taps begin within the old row.
spec fn Group.is_from(self, from: Int) -> Bool {
  every offset in @offsets { @first + offset < from }
}

pub type Resizer {
  down: Filter,
  groups: List<Group>,

  // Each group has `depth` rows of weights, which are 0 beyond a pixel's own taps.
  weights: List<Floats>,
  depth: Size,
  is_narrow: Bool,

  // One row at its old width, and at its new one.
  pub readonly old_width: Side,
  sums: List<F32>,
  pixels: List<u8>,
}
  claim @down.is_from(1 << 31)
  claim every group in @groups { group.is_from(@old_width) }
  claim @weights.size == @groups.size * @depth and @pixels.size == @groups.size * lanes
  claim if @is_narrow { @depth == narrow_depth } else { @depth % lanes == 0 }
  claim @sums.size == @old_width + window + @depth

// Whether it can make each row of a plane of this size.
pub spec fn Resizer.makes(self, width: Int, height: Int) -> Bool {
  width <= @pixels.size and height == @down.taps.size
}

// If a group's taps begin within this many pixels, a shuffle can pick them out.
const window = 2 * lanes
const narrow_depth = 3

pub fn Resizer.new(from: (Side, Side), to: (Side, Side)) -> Resizer {
  claim never panics
  claim result.old_width == from.0 and result.makes(to.0, to.1)

  Resizer.spaced(from, to, Spacing.to_fill(from.0, to.0))
}

// Makes one for part of a wider plane, whose new pixels don't line up with the ends of its rows.
pub fn Resizer.spaced(from: (Side, Side), to: (Side, Side), along_row: Spacing) -> Resizer {
  claim never panics
  claim result.old_width == from.0 and result.makes(to.0, to.1)

  across = Filter(from.0, to.0, along_row)
  most = across.taps.map(each => each.count).max() else 1
  var groups = List<Group>()
  for taps in across.taps.chunks(lanes) {
    invariant every group in groups { group.is_from(from.0) }
    invariant groups.size + _rest.remaining().size == to.0.ceil_div(lanes)

    first = taps.map(each => each.first).min() else panic("a chunk isn't empty")
    var offsets: Words = [0; lanes]
    for k, each in taps { offsets[k] = u32(each.first - first) }
    groups.push(Group { first, offsets })
  }

  is_narrow = most <= narrow_depth
    and groups.all(group => group.offsets.all(offset => offset <= window - narrow_depth))
  depth = if is_narrow { narrow_depth } else { most.round_up(lanes) }
  var weights = List<Floats>.filled(groups.size * depth, [0.0; lanes])
  for x, each in across.taps {
    for tap in 0..each.count {
      proof index_is_inside(x / lanes, tap, groups.size, depth)
      weights[x / lanes * depth + tap][x % lanes] = across.weights[each.at + tap]
    }
  }

  Resizer {
    down: Filter(from.1, to.1, Spacing.to_fill(from.1, to.1)),
    groups,
    weights,
    depth,
    is_narrow,
    old_width: from.0,
    sums: List.filled(from.0 + window + depth, 0.0),
    pixels: List.filled(groups.size * lanes, 0),
  }
}

// Returns how many of the old rows have to be known before this new one can be made.
pub fn Resizer.rows_needed(self, y: Size) -> Size { @down.taps[y].first + @down.taps[y].count }

// Returns the most old rows that any new one is made from.
pub fn Resizer.most_rows(self) -> Size {
  claim 1 <= result <= 1 << 31

  @down.taps.map(each => each.count).max() else 1
}

// Makes row `y`. The old rows are `stride` apart, and if `source` can't hold them all, each is at
// its number modulo as many as it does hold.
pub fn Resizer.make_row(edit self, source: [u8], stride: Side, y: Size, edit row: [u8]) {
  proved require y < @down.taps.size and row.size <= @pixels.size and @old_width <= stride
  proved require source.size > 0 and source.size % stride == 0
  claim never panics
  claim @old_width == old @old_width
    and @pixels.size == old @pixels.size
    and @down.taps.size == old @down.taps.size

  taps = @down.taps[y]
  start = taps.first * stride % source.size
  proof wraps_by_rows(taps.first * stride, source.size, stride)
  weights = @down.weights[taps.at..][..taps.count]
  add_down(source, stride, start, weights, edit @sums[..@old_width])
  if @is_narrow {
    add_across_narrow(@sums, @groups, @weights, edit @pixels)
  } else {
    add_across(@sums, @groups, @weights, @depth, edit @pixels)
  }

  row.copy_from(@pixels[..row.size])
}

// This many columns are added up at once, in registers.
const span = 8 * lanes

simd fn add_down(source: [u8], stride: Side, start: Size, weights: [F32], edit sums: [F32]) {
  proved require source.size % stride == 0 and start % stride == 0 and start < source.size
  proved require sums.size <= stride and weights.size <= 1 << 31
  claim never panics

  if sums.size < span {
    sums.fill(0.0)
    for tap, weight in weights {
      proof wraps_by_rows(start + tap * stride, source.size, stride)
      row = source[(start + tap * stride) % source.size..][..sums.size]
      for x, pixel in row { sums[x] += F32(pixel) * weight }
    }

    return
  }

  for from in 0..sums.size by span {
    // The last span overlaps the one before it.
    left = min(from, sums.size - span)
    var totals = [[F32(0); lanes]; span / lanes], at = start + left
    for weight in weights {
      invariant left <= at < source.size + left and (at - left) % stride == 0

      proof steps_by_rows(at - left, 1, stride)
      row = source[at..][..span]
      for part in 0..span / lanes {
        for k in 0..lanes { totals[part][k] += F32(row[part * lanes + k]) * weight }
      }

      at += stride
      if at >= source.size { at -= source.size }
    }

    edit out = sums[left..][..span]
    for part in 0..span / lanes {
      for k in 0..lanes { out[part * lanes + k] = totals[part][k] }
    }
  }
}

simd fn add_across_narrow(sums: [F32], groups: [Group], weights: [Floats], edit pixels: [u8]) {
  require weights.size == groups.size * narrow_depth, pixels.size == groups.size * lanes
  proved require every group in groups { group.is_from(sums.size - window) }
  claim never panics

  for at, group in groups {
    var near = [F32(0); window], totals: Floats = [0.0; lanes]
    from = sums[group.first..][..window]
    for k in 0..window { near[k] = from[k] }
    for tap in 0..narrow_depth {
      for k in 0..lanes {
        value = near[(group.offsets[k] +% u32(tap)) % window] * weights[at * narrow_depth + tap][k]
        totals[k] = if tap == 0 { value } else { totals[k] + value }
      }
    }

    for k in 0..lanes { pixels[at * lanes + k] = to_pixel(totals[k]) }
  }
}

// Each new pixel's taps are loaded as a row, and the square of those is turned on its side.
simd fn add_across(
  sums: [F32],
  groups: [Group],
  weights: [Floats],
  depth: Size,
  edit pixels: [u8],
) {
  require pixels.size == groups.size * lanes
  proved require every group in groups { group.is_from(sums.size - depth) }
  proved require weights.size == groups.size * depth and depth % lanes == 0
  claim never panics

  for at, group in groups {
    var totals: Floats = [0.0; lanes]
    for first_tap in 0..depth by lanes {
      var square = [[F32(0); lanes]; lanes]
      for k in 0..lanes {
        from = sums[group.first + first_tap + group.offsets[k]..][..lanes]
        for tap in 0..lanes { square[k][tap] = from[tap] }
      }

      proof index_is_inside(at, first_tap + lanes - 1, groups.size, depth)
      own = weights[at * depth + first_tap..][..lanes]
      for tap in 0..lanes {
        for k in 0..lanes { totals[k] += square[k][tap] * own[tap][k] }
      }
    }

    for k in 0..lanes { pixels[at * lanes + k] = to_pixel(totals[k]) }
  }
}
