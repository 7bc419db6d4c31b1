// Decides how large a view is, once its photos have been placed beside each other.
import ./formats/jpeg_writer
import ./geometry { Bounds, Point, Similarity }
import ./layout { Layout, Placement, bounds, move_all }

// Scales the photos to their own resolution, and makes a view that just holds them.
pub fn framed(take placements: List<Placement>) -> Layout {
  claim every photo: Int {
    result.times_placed(photo) == (old placements).count(each => each.shot.photo == photo)
  }

  move_all(edit placements, Similarity { cos: fitting_scale(placements) })

  // A small copy's sides are rounded, so it may stick out. That mustn't move the originals off the
  // view's pixels, which would blur them.
  (inner, outer) = (bounds(largest_of(placements)), bounds(placements))
  (low, high) = (whole_steps(inner.low, outer.low), whole_steps(inner.high, outer.high))
  move_all(edit placements, Similarity { shift: Point { x: -0.5 - low.x, y: -0.5 - low.y } })
  Layout {
    width: (high.x - low.x).round().to_int_clamped(1),
    height: (high.y - low.y).round().to_int_clamped(1),
    placements: placements.sorted_by(each => each.onto_view.shift.x),
  }
}

// Returns the nearest point to `toward` that's a whole number of pixels from `from` each way.
fn whole_steps(from: Point, toward: Point) -> Point {
  Point { x: from.x + (toward.x - from.x).round(), y: from.y + (toward.y - from.y).round() }
}

fn largest_of(placements: [Placement]) -> List<Placement> {
  most = placements.map(each => each.shot.pixels()).max()
  placements.filter(each => each.shot.pixels() == most)
}

// Of the largest photos, the middle one by magnification keeps its own resolution. The view is
// smaller if a JPEG couldn't hold it, or if close-ups would blow it up to over four times the
// photos' pixels.
fn fitting_scale(placements: [Placement]) -> F64 {
  largest = largest_of(placements)
  middle = largest.map(each => each.magnification()).sorted_by(each => each)[largest.size / 2]
  Bounds { low, high } = bounds(placements)
  (width, height) = (high.x - low.x, high.y - low.y)
  pixels = placements.sum(each => F64(each.shot.pixels()))
  by_side = F64(jpeg_writer.max_side) / max(width, height)
  min(1.0 / middle, min(by_side, (4.0 * pixels / (width * height)).sqrt()))
}
