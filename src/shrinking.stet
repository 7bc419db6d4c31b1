// Shrinks a band of a view as it's painted, so that neither size is ever in memory whole.
//
// Tiles arrive a column at a time, so the resizer is used on its side: its rows are the columns.
import ./brush { Tile }
import ./cropping { Span }
import ./pictures { Side, to_pixel }
import ./resizing { Resizer, Spacing }
import ./strips { Strip, strip_height, strip_width }

// Some rows of a view as it's saved, and the rows that have to be painted to make them.
pub data Band { saved: Span, painted: Span }

pub fn Band.new(saved: Span, height: Side, saved_height: Side) -> Band {
  if height == saved_height { return Band { saved, painted: saved } }

  // The filter reaches half a saved row beyond each end.
  top = max(2 * saved.top - 1, 0) * height / (2 * saved_height)
  bottom = min(((2 * saved.bottom + 1) * height).ceil_div(2 * saved_height), height)
  Band { saved, painted: Span { top, bottom } }
}

pub type Shrinker {
  band: Band,
  resizer: Resizer,

  // Each color's latest painted columns, at their numbers modulo `kept`.
  painted: List<List<u8>>,
  kept: Size,
  stride: Side,

  // The saved columns up to `next` have been made, and `strips` has those not yet passed on.
  width: Side,
  next: Size = 0,
  column: List<u8>,
  strips: List<Strip>,
}

// `from` and `to` are the sizes of the whole view.
pub fn Shrinker.new(from: (Side, Side), to: (Side, Side), band: Band) -> Shrinker {
  (painted_rows, saved_rows) = (band.painted.height(), band.saved.height())
  step = F64(from.1) / F64(to.1)
  spacing = Spacing { step, start: F64(band.saved.top) * step - F64(band.painted.top) }
  resizer = Resizer.spaced((painted_rows, from.0), (saved_rows, to.0), spacing)
  (kept, stride) =
    (resizer.most_rows().round_up(strip_width) + strip_width, painted_rows.round_up(strip_height))
  Shrinker {
    band,
    resizer,
    painted: List.filled(3, List.filled(kept * stride, u8(0))),
    kept,
    stride,
    width: to.0,
    column: List.filled(saved_rows.round_up(strip_height), u8(0)),
    strips: List.filled(saved_rows.ceil_div(strip_height), Strip {}),
  }
}

// Takes the band's next tile, and passes on a column of strips if that completes one.
pub fn Shrinker.add(edit self, tile: Tile, finish: fn(edit [Strip])) {
  start = tile.left % @kept * @stride + tile.top - @band.painted.top
  for i, strip in tile.strips {
    for color, edit columns in @painted {
      store(strip, color, @stride, edit columns[start + i * strip_height..])
    }
  }

  if tile.top + tile.strips.size * strip_height < @band.painted.bottom { return }
  while @next < @width and @resizer.rows_needed(@next) <= tile.left + strip_width {
    for color, columns in @painted {
      @resizer.make_row(columns, @stride, @next, edit @column[..@band.saved.height()])
      for i, edit strip in @strips {
        for y, shade in @column.chunk(i, strip_height) {
          strip.pixel(color, @next % strip_width, y) = F32(shade)
        }
      }
    }

    @next += 1
    if @next % strip_width == 0 or @next == @width {
      finish(edit @strips)
      @strips.fill(Strip {})
    }
  }
}

// Writes one color of a strip as columns that are `stride` apart.
simd fn store(strip: Strip, color: Size, stride: Side, edit columns: [u8]) {
  require color < 3

  for x in 0..strip_width {
    edit column = columns[x * stride..][..strip_height]
    for y in 0..strip_height { column[y] = to_pixel(strip.pixel(color, x, y)) }
  }
}
