// When a camera swings on a tripod, its photos differ in perspective, which no shift, turn and
// scale can undo. Once they're bent onto a cylinder around the camera, a swing is just a shift.
import ./geometry { Point, Tie, best_fit }

// `bend` is the photo's long side over the focal length. At 0 the photo stays flat, which suits a
// camera that moved along a wall. On a full-frame camera, a 24 mm lens has 1.5.
pub data Lens { bend: F64 = 0.0 }

// The lenses that are tried go down to 12 mm.
pub const max_bend = 3.0
const bend_steps = 60

pub fn Lens.bent(self, place: Point) -> Point {
  if @bend == 0.0 { return place }
  slope = place.x * @bend
  Point { x: slope.atan() / @bend, y: place.y / (1.0 + slope * slope).sqrt() }
}

// What's beside or behind the camera comes out far off the photo, and doesn't wrap around onto it.
pub fn Lens.flattened(self, place: Point) -> Point {
  if @bend == 0.0 { return place }
  slope = (place.x * @bend).clamp(-1.5, 1.5).tan()
  Point { x: slope / @bend, y: place.y * (1.0 + slope * slope).sqrt() }
}

pub fn Lens.bent_ties(self, ties: [Tie]) -> List<Tie> {
  ties.map(tie => Tie { from: @bent(tie.from), to: @bent(tie.to) })
}

// Returns the lens under which these overlaps fit best. A bend has to be clearly better than none.
pub fn best_for(overlaps: [List<Tie>]) -> Lens {
  var best = Lens {}, least = 0.7 * overlaps.sum(ties => best.misfit(ties))
  for step in 1..=bend_steps {
    lens = Lens { bend: max_bend * F64(step) / F64(bend_steps) }
    misfit = overlaps.sum(ties => lens.misfit(ties))
    if misfit < least { (best, least) = (lens, misfit) }
  }

  best
}

// This is measured in the flat photo, since a bend shrinks every distance and would always win.
fn Lens.misfit(self, ties: [Tie]) -> F64 {
  motion = best_fit(@bent_ties(ties)) else return F64.infinity()
  ties.sum(tie => @flattened(motion.apply(@bent(tie.from))).squared_distance(tie.to))
}
