// Blends photos into a wide view a tile at a time, and codes each tile as soon as it's painted. So
// neither the view nor a camera's photo is ever in memory whole.
import parallel
import ./brush { Projection, SavedTile, Tile, tile_height }
import ./cropping { Span }
import ./formats/jpeg_stream { Mark }
import ./formats/jpeg_window { Window }
import ./formats/jpeg_writer { Encoder, Row }
import ./formats/photo { Source }
import ./layout { Placement }
import ./patches { Patch }
import ./pictures { Side }
import ./shrinking { Band, Shrinker }
import ./strips { Strip, strip_height, strip_width }

// A photo that's ready to be painted.
pub type Layer { source: Source, marks: List<Mark>, projection: Projection }
  claim @source.size() == (@projection.width, @projection.height)

pub fn Layer.new(take source: Source, take marks: List<Mark>, placement: Placement) -> Layer {
  painted = placement.painted_size(source.size().0, source.size().1)
  if painted != source.size() { source = :whole(source.resized(painted.0, painted.1).0) }

  (width, height) = source.size()
  Layer { source, marks, projection: Projection(placement, width, height) }
}

// Each core paints a band of this many rows. The photos' blocks along its edges are decoded twice.
const band_height = 8 * tile_height

pub fn band_count(height: Side) -> Side { height.ceil_div(band_height) }

// A PNG or a progressive JPEG has to be held decoded, and a room may have any number of them. So
// once they'd take more memory than the whole view, they're painted onto a draft of it and let go.
// The draft has each band's tiles, in the order that they're painted.
pub type Canvas {
  width: Side,
  height: Side,
  saved_size: (Side, Side),
  layers: List<Layer> = [],
  draft: List<List<SavedTile>> = [],
}

// It's painted at this size, and then shrunk if either side is over `max_side`.
pub fn Canvas.new(width: Side, height: Side, max_side: Side = jpeg_writer.max_side) -> Canvas {
  Canvas { width, height, saved_size: pictures.size_within(width, height, max_side) }
}

// Each has about `band_height` rows as it's painted.
fn Canvas.bands(self) -> List<Band> {
  saved_height = @saved_size.1
  rows = (band_height * saved_height).ceil_div(@height).round_up(strip_height)
  List.filled_by(saved_height.ceil_div(rows), i => {
    Band(Span { top: i * rows, bottom: min((i + 1) * rows, saved_height) }, @height, saved_height)
  })
}

// Call this before reading more photos.
pub fn Canvas.make_room(edit self) {
  if @layers.sum(layer => layer.source.decoded_size())
      <= brush.saved_pixel_size * @width * @height {
    return
  }

  (width, bands, layers) = (@width, @bands(), @layers.take())
  @draft.grow_to(bands.size, [])
  @draft.parallel_each((band, edit saved) => {
    (earlier, rows) = (saved.take(), bands[band].painted)
    paint_band(width, rows.top, rows.bottom, earlier, layers, (edit tile) => {
      saved.push(tile.saved())
    })
  })
}

pub fn Canvas.add(edit self, take layer: Layer) { @layers.push(layer) }

// Returns the view as a JPEG.
pub fn Canvas.finish(take self) -> List<u8> {
  ((width, height), bands) = (@saved_size, @bands())
  @draft.grow_to(bands.size, [])
  coded = parallel.filled_by(bands.size, number => {
    band = bands[number]
    var encoder = Encoder()
    var rows = List.filled_by(band.saved.height().ceil_div(strip_height), i => {
      Row(width, height, band.saved.top / strip_height + i)
    })

    @make_band(band, @draft[number], (first, edit made) => {
      for i, edit strip in made { encoder.add(edit strip, edit rows[first + i]) }
    })

    var bytes = List<u8>()
    for row in take rows { bytes.append(row.finish()) }
    bytes
  })

  jpeg_writer.assemble(width, height, coded)
}

// Passes on the strips that are to be saved, from left to right. They come a few at a time, one
// below another, with the first one's row in the band.
fn Canvas.make_band(self, band: Band, draft: [SavedTile], finish: fn(Size, edit [Strip])) {
  Span { top, bottom } = band.painted
  if @saved_size == (@width, @height) {
    paint_band(@width, top, bottom, draft, @layers, (edit tile) => {
      finish((tile.top - top) / strip_height, edit tile.strips)
    })
  } else {
    var shrinker = Shrinker((@width, @height), @saved_size, band)
    paint_band(@width, top, bottom, draft, @layers, (edit tile) => {
      shrinker.add(tile, (edit made) => finish(0, edit made))
    })
  }
}

// Each window is only ever used for its own photo.
spec fn are_windows_on(windows: [Window?], layers: [Layer]) -> Bool {
  windows.size == layers.size and every i, layer in layers {
    if windows[i] is some(window) { layer.source.suits(window) }
  }
}

// Paints the tiles from left to right, a column at a time, and passes on each.
fn paint_band(
  width: Side,
  top: Size,
  bottom: Size,
  draft: [SavedTile],
  layers: [Layer],
  finish: fn(edit Tile),
) {
  var tile = Tile(), patch = Patch(), windows = List<Window?>.filled(layers.size, none), done = 0
  for left in 0..width by strip_width {
    invariant are_windows_on(windows, layers)

    for tile_top in top..bottom by tile_height {
      tile.clear(left, tile_top, bottom)
      if draft.get(done) is some(saved) { tile.restore(saved) }
      done += 1
      for i, layer in layers {
        area = layer.projection.area_under(tile) else continue
        if windows[i] is none { windows[i] = Window() }
        edit window = windows[i] else panic("it was just made")
        layer.source.cut(layer.marks, area, bottom - top, edit window, edit patch)
        tile.paint(layer.projection, patch)
      }

      finish(edit tile)
    }

    for i, layer in layers {
      if layer.projection.right <= left + strip_width { windows[i] = none }
    }
  }
}
