// A layout says where each photo goes in a view, and how large that view is.
import ./formats/jpeg_writer
import ./geometry { Bounds, Point, Similarity }
import ./pictures { Gain, Side }
import ./surfaces { Surface }

// A photo's number, its size in pixels, how its colors are to be corrected, and how much it counts
// where it's blended with others.
pub data Shot { photo: Size, width: Side, height: Side, gain: Gain = [1.0; 3], weight: F32 = 1.0 }

pub fn Shot.pixels(self) -> Int { @width * @height }

// `onto_view` carries a place on the unrolled surface to a pixel of the view.
pub data Placement { shot: Shot, surface: Surface = surfaces.flat, onto_view: Similarity }

// The placements go from left to right.
pub data Layout {
  width: Side,
  height: Side,
  placements: List<Placement>,

  // The photos that are mostly outside the view.
  cropped_out: List<Size> = [],

  // If the joins go all the way round, the photos come again after this many columns.
  turn: Side? = none,

  // The view is shrunk to this after it's painted.
  max_side: Side = jpeg_writer.max_side,
}

pub fn Layout.saved_size(self) -> (Side, Side) { pictures.size_within(@width, @height, @max_side) }

pub fn Layout.is_full_circle(self) -> Bool { @turn == @width }

// Returns a placement, and any that's a turn away from it and reaches the view.
pub fn Layout.appearances(self, placement: Placement) -> List<Placement> {
  turn = @turn else return [placement]
  others = [-turn, turn].map(by => {
    var moved = placement
    moved.onto_view.shift.x += F64(by)
    moved
  })

  [placement] + others.filter(each => each.reach().right > 0 and each.reach().left < @width)
}

pub fn Layout.to_paint(self) -> List<Placement> { @placements.flat_map(each => @appearances(each)) }

pub spec fn Layout.times_placed(self, photo: Int) -> Int {
  @placements.count(each => each.shot.photo == photo)
}

// Lays out a photo by itself, with each of its pixels on one of the view's.
pub fn alone(shot: Shot) -> Layout {
  Shot { width, height, .. } = shot
  middle = Point { x: F64(width - 1) / 2.0, y: F64(height - 1) / 2.0 }
  onto_view = Similarity { cos: F64(max(width, height)), shift: middle }
  Layout { width, height, placements: [Placement { shot, onto_view }] }
}

pub fn move_all(edit placements: [Placement], motion: Similarity) {
  claim every photo: Int {
    placements.count(each => each.shot.photo == photo)
      == (old placements).count(each => each.shot.photo == photo)
  }

  for edit each in placements { each.onto_view = each.onto_view.then(motion) }
}

// How many of the view's pixels one of this photo's spans.
pub fn Placement.magnification(self) -> F64 {
  @onto_view.scale() / F64(max(@shot.width, @shot.height))
}

// Sampling a photo that's much finer than the view would make patterns shimmer, so it's shrunk
// first.
fn Placement.needs_shrinking(self) -> Bool { @magnification() < 0.7 }

// Returns the size that a photo of this size is painted from. The brush samples between pixels, so
// it takes two each way.
pub fn Placement.painted_size(self, width: Side, height: Side) -> (Side, Side) {
  if not @needs_shrinking() { return (max(width, 2), max(height, 2)) }
  shrunk = pictures.size_within(width, height, @onto_view.scale().to_int_clamped(1))
  (max(shrunk.0, 2), max(shrunk.1, 2))
}

// Returns a box in the view that holds all the photos.
pub fn bounds(placed: [Placement]) -> Bounds {
  var box = Bounds {}
  for Placement { shot, surface, onto_view } in placed {
    for point in surface.outline(Point.corner_of(shot.width, shot.height)) {
      box.add(onto_view.apply(point))
    }
  }

  box
}

// A photo is only painted in the view's columns from `left` up to `right`, and its rows from `top`
// up to `bottom`.
pub data Reach { left: Size, right: Size, top: Size, bottom: Size }

pub fn Placement.reach(self) -> Reach {
  Bounds { low, high } = bounds([self])
  Reach {
    left: low.x.to_int_clamped(0, 1 << 30),
    right: (high.x + 1.0).to_int_clamped(0, 1 << 30),
    top: low.y.ceil().to_int_clamped(0, 1 << 30),
    bottom: (high.y.floor() + 1.0).to_int_clamped(0, 1 << 30),
  }
}
