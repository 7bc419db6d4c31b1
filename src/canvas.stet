// Blends photos into a wide view a tile at a time, and codes each tile as soon as it's painted. So
// neither the view nor a camera's photo is ever in memory whole.
import parallel
import ./brush { Projection, SavedTile, Tile, tile_height }
import ./formats/jpeg_stream { Mark }
import ./formats/jpeg_window { Window }
import ./formats/jpeg_writer { Encoder, Row }
import ./formats/photo { Source }
import ./layout { Placement }
import ./patches { Patch }
import ./pictures { Side }
import ./strips { strip_height, strip_width }

// A photo that's ready to be painted.
pub type Layer { source: Source, marks: List<Mark>, projection: Projection }
  claim @source.size() == (@projection.width, @projection.height)

pub fn Layer.new(take source: Source, take marks: List<Mark>, placement: Placement) -> Layer {
  if placement.needs_shrinking() {
    (width, height) = placement.painted_size(source.size().0, source.size().1)
    source = :whole(source.resized(width, height).0)
  }

  (width, height) = source.size()
  Layer { source, marks, projection: Projection(placement, width, height) }
}

// Each core paints a band of this many rows. The photos' blocks along its edges are decoded twice.
const band_height = 8 * tile_height

pub fn band_count(height: Side) -> Side { height.ceil_div(band_height) }

// A PNG or a progressive JPEG has to be held decoded, and a room may have any number of them. So
// once they'd take more memory than the whole view, they're painted onto a draft of it and let go.
// The draft has each band's tiles, in the order that they're painted.
pub type Canvas {
  width: Side,
  height: Side,
  layers: List<Layer> = [],
  draft: List<List<SavedTile>> = [],
}

pub fn Canvas.new(width: Side, height: Side) -> Canvas { Canvas { width, height } }

// Call this before reading more photos.
pub fn Canvas.make_room(edit self) {
  if @layers.sum(layer => layer.source.decoded_size())
      <= brush.saved_pixel_size * @width * @height {
    return
  }

  (width, height, layers) = (@width, @height, @layers.take())
  @draft.grow_to(band_count(height), [])
  @draft.parallel_each((band, edit saved) => {
    earlier = saved.take()
    paint_band(
      width,
      band * band_height,
      min((band + 1) * band_height, height),
      earlier,
      layers,
      (edit tile) => { saved.push(tile.saved()) },
    )
  })
}

pub fn Canvas.add(edit self, take layer: Layer) { @layers.push(layer) }

// Returns the view as a JPEG.
pub fn Canvas.finish(take self) -> List<u8> {
  (width, height) = (@width, @height)
  @draft.grow_to(band_count(height), [])
  bands = parallel.filled_by(band_count(height), band => {
    (top, bottom) = (band * band_height, min((band + 1) * band_height, height))
    var encoder = Encoder()
    var rows = List.filled_by((bottom - top).ceil_div(strip_height), i => {
      Row(width, height, top / strip_height + i)
    })

    paint_band(width, top, bottom, @draft[band], @layers, (edit tile) => {
      first = (tile.top - top) / strip_height
      for i, edit row in rows[first..].first_items(tile.strips.size) {
        encoder.add(edit tile.strips[i], edit row)
      }
    })

    var bytes = List<u8>()
    for row in take rows { bytes.append(row.finish()) }
    bytes
  })

  jpeg_writer.assemble(width, height, bands)
}

// Each window is only ever used for its own photo.
spec fn are_windows_on(windows: [Window?], layers: [Layer]) -> Bool {
  windows.size == layers.size and every i, layer in layers {
    if windows[i] is some(window) { layer.source.suits(window) }
  }
}

// Paints the tiles from left to right, a column at a time, and passes on each.
fn paint_band(
  width: Side,
  top: Size,
  bottom: Size,
  draft: [SavedTile],
  layers: [Layer],
  finish: fn(edit Tile),
) {
  var tile = Tile(), patch = Patch(), windows = List<Window?>.filled(layers.size, none), done = 0
  for left in 0..width by strip_width {
    invariant are_windows_on(windows, layers)

    for tile_top in top..bottom by tile_height {
      tile.clear(left, tile_top, bottom)
      if draft.get(done) is some(saved) { tile.restore(saved) }
      done += 1
      for i, layer in layers {
        area = layer.projection.area_under(tile) else continue
        if windows[i] is none { windows[i] = Window() }
        edit window = windows[i] else panic("it was just made")
        layer.source.cut(layer.marks, area, bottom - top, edit window, edit patch)
        tile.paint(layer.projection, patch)
      }

      finish(edit tile)
    }

    for i, layer in layers {
      if layer.projection.right <= left + strip_width { windows[i] = none }
    }
  }
}
