// Compares two photos that are laid over each other. Where they have matches, those give the zoom
// and the change of light. At a bearing, both come from what each photo covers of the other.
import ./bearings { Bearing }
import ./consensus { Consensus }
import ./geometry { Point }
import ./likeness { Likeness, Slack }
import ./overlays { Overlay }
import ./paint
import ./pictures { Picture, Thumbnail }
import ./stamps { Stamps }
import ./surveys { Survey }

// Returns none if the overlap shows different paint.
pub fn as_agreed(
  a: Survey,
  b: Survey,
  agreed: Consensus,
  slack: Slack,
  stamps: Stamps,
) -> Likeness? {
  (first, second) = at_one_scale(a, b, agreed.motion.scale())
  gain = try paint.gain_if_same(first, second, agreed, stamps)
  likeness.measure(first.picture, second.picture, :agreed(agreed), gain, slack, stamps)
}

// Returns the photos' `Extent.share` too.
pub fn at_bearing(
  a: Survey,
  b: Survey,
  bearing: Bearing,
  slack: Slack,
  stamps: Stamps,
) -> (F64, Likeness) {
  extent = Extent(a, b, :bearing(bearing), start: one_gray_pixel)
  (first, second) = at_one_scale(a, b, extent.zoom())
  gain = [extent.ratio(0), extent.ratio(1), extent.ratio(2)]
  alike = likeness.measure(first.picture, second.picture, :bearing(bearing), gain, slack, stamps)
  (extent.share(), alike)
}

// With this to start from, photos that don't meet have the same light and the same zoom.
const one_gray_pixel = Totals { pixels: 1, shades: [128; 3] }

// Thumbnails whose scales differ by no more than this are compared as they are.
const max_zoom = 1.25

// A close-up has finer detail than a wider shot can show, so it's shrunk to that one's scale.
// Things are `zoom` times as large in the second photo.
fn at_one_scale(a: Survey, b: Survey, zoom: F64) -> (Frozen<Thumbnail>, Frozen<Thumbnail>) {
  if zoom < 1.0 / max_zoom {
    return (Frozen.of(a.thumbnail.shrunk_by(1.0 / zoom)), b.thumbnail)
  }

  if zoom > max_zoom { return (a.thumbnail, Frozen.of(b.thumbnail.shrunk_by(zoom))) }
  (a.thumbnail, b.thumbnail)
}

// The part of each photo that the other covers.
pub type Extent { first: Part, second: Part }

pub fn Extent.new(a: Survey, b: Survey, overlay: Overlay, start: Totals = Totals {}) -> Extent {
  (own, other) = (a.thumbnail.picture, b.thumbnail.picture)
  Extent {
    first: Part(own, other, overlay, start),
    second: Part(other, own, overlay.reversed(), start),
  }
}

// How much of one photo the other covers, whichever way round is larger.
pub fn Extent.share(self) -> F64 { max(@first.share, @second.share) }

// The middle of the overlap, in the first photo.
pub fn Extent.middle(self) -> Point {
  Totals { pixels, x, y, .. } = @first.totals
  Point { x: x / F64(pixels), y: y / F64(pixels) }
}

// How many times as bright its red, its green or its blue is in the first photo.
fn Extent.ratio(self, channel: Int) -> F32 { @first.shade(channel) / @second.shade(channel) }

fn Extent.zoom(self) -> F64 {
  zoom = (@second.share / @first.share).sqrt()

  // Shares of 25 to 16 are just at the limit, though their root may be rounded to a hair past it.
  if 1.0 / zoom == max_zoom { 1.0 / max_zoom } else { zoom }
}

// A count of some pixels, and the sums of their places and of their red, green and blue.
pub data Totals { pixels: Int = 0, x: F64 = 0.0, y: F64 = 0.0, shades: [Int; 3] = [0; 3] }

data Part { share: F64, totals: Totals }

fn Part.new(own: Picture, other: Picture, overlay: Overlay, start: Totals) -> Part {
  xs = own.red.column_places()
  grid = overlay.grid(xs, other.red)
  var totals = start
  for row in 0..own.height() {
    y = own.red.place_of(0, row).y
    (red, green, blue) = (own.red.row(row), own.green.row(row), own.blue.row(row))
    for column, x in xs {
      if not grid.lands_inside(column, y) { continue }
      totals.pixels += 1
      totals.x += x
      totals.y += y
      totals.shades[0] += red[column]
      totals.shades[1] += green[column]
      totals.shades[2] += blue[column]
    }
  }

  Part { share: F64(totals.pixels) / F64(own.red.pixels.size), totals }
}

// The mean of its red, its green or its blue.
fn Part.shade(self, channel: Int) -> F32 { F32(@totals.shades[channel]) / F32(@totals.pixels) }
