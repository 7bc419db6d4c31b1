// When a camera swings on a tripod, its photos differ in perspective, which no shift, turn and
// scale can undo. Once they're bent onto a cylinder around the camera, a swing is just a shift.
import ./geometry { Point, Tie, best_fit }

// `bend` is the photo's long side over the focal length. At 0 the photo stays flat, which suits a
// camera that moved along a wall. On a full-frame camera, a 24 mm lens has 1.5.
pub data Lens { bend: F64 = 0.0 }

// The lenses that are tried go down to 12 mm.
pub const max_bend = 3.0
const bend_steps = 60

pub fn Lens.bent(self, place: Point) -> Point {
  if @bend == 0.0 { return place }
  slope = place.x * @bend
  Point { x: slope.atan() / @bend, y: place.y / (1.0 + slope * slope).sqrt() }
}

// What's beside or behind the camera comes out far off the photo, and doesn't wrap around onto it.
pub fn Lens.flattened(self, place: Point) -> Point {
  if @bend == 0.0 { return place }
  slope = (place.x * @bend).clamp(-1.5, 1.5).tan()
  Point { x: slope / @bend, y: place.y * (1.0 + slope * slope).sqrt() }
}

// Returns points along a photo's top and bottom, which it makes into curves. `corner` is the
// photo's bottom right.
pub fn Lens.outline(self, corner: Point) -> List<Point> {
  var points = List<Point>()
  for step in -64..=64 {
    for y in [-corner.y, corner.y] {
      points.push(@bent(Point { x: corner.x * F64(step) / 64.0, y }))
    }
  }

  points
}

pub fn Lens.bent_ties(self, ties: [Tie]) -> List<Tie> {
  ties.map(tie => Tie { from: @bent(tie.from), to: @bent(tie.to) })
}

// Returns the lens under which these overlaps fit best. A bend has to be clearly better than none.
pub fn best_for(overlaps: [List<Tie>]) -> Lens {
  var best = Lens {}, bent = List<Tie>()
  var least = 0.7 * best.misfit(overlaps, F64.infinity(), edit bent)
  for step in 1..=bend_steps {
    lens = Lens { bend: max_bend * F64(step) / F64(bend_steps) }
    misfit = lens.misfit(overlaps, least, edit bent)
    if misfit < least { (best, least) = (lens, misfit) }
  }

  best
}

// This is measured in the flat photo, since a bend shrinks every distance and would always win. It
// stops adding once it has reached `enough`. `bent` is scratch space.
fn Lens.misfit(self, overlaps: [List<Tie>], enough: F64, edit bent: List<Tie>) -> F64 {
  var total = 0.0
  for ties in overlaps {
    bent.clear()
    for tie in ties { bent.push(Tie { from: @bent(tie.from), to: @bent(tie.to) }) }

    motion = best_fit(bent) else return F64.infinity()
    var sum = 0.0
    for i, tie in ties {
      sum += @flattened(motion.apply(bent[i].from)).squared_distance(tie.to)
      if total + sum >= enough { return total + sum }
    }

    total += sum
  }

  total
}
