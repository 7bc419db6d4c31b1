// Places in a photo, and the shift, turn and scale that carries one photo onto another.
import math { tau }

// A place in a photo, measured from its center, with y going down. The unit is the photo's longer
// side, so a place is the same at any resolution.
pub data Point { x: F64, y: F64 }

pub fn Point.of_pixel(x: F64, y: F64, width: Int, height: Int) -> Point {
  unit = F64(max(width, height))
  Point { x: (x + 0.5 - F64(width) / 2.0) / unit, y: (y + 0.5 - F64(height) / 2.0) / unit }
}

// The bottom right of a photo of this size.
pub fn Point.corner_of(width: Int, height: Int) -> Point {
  Point.of_pixel(F64(width) - 0.5, F64(height) - 0.5, width, height)
}

pub fn Point.to_pixel(self, width: Int, height: Int) -> (F64, F64) {
  unit = F64(max(width, height))
  (@x * unit + F64(width) / 2.0 - 0.5, @y * unit + F64(height) / 2.0 - 0.5)
}

pub fn Point.moved(self, by: Point) -> Point { Point { x: @x + by.x, y: @y + by.y } }

pub fn Point.squared_distance(self, other: Point) -> F64 {
  (@x - other.x) * (@x - other.x) + (@y - other.y) * (@y - other.y)
}

// A level box, from its top left to its bottom right. It's empty until something is added.
pub data Bounds {
  low: Point = Point { x: F64.infinity(), y: F64.infinity() },
  high: Point = Point { x: -F64.infinity(), y: -F64.infinity() },
}

pub inline fn Bounds.add(edit self, point: Point) {
  @low = Point { x: min(@low.x, point.x), y: min(@low.y, point.y) }
  @high = Point { x: max(@high.x, point.x), y: max(@high.y, point.y) }
}

// Returns how far `to` is turned from `from`, the short way around.
pub fn turn_between(from: F64, to: F64) -> F64 { to - from - ((to - from) / tau).round() * tau }

// A turn and a scale about the origin, and then a shift. `cos` and `sin` include the scale.
pub data Similarity { cos: F64 = 1.0, sin: F64 = 0.0, shift: Point = Point { x: 0.0, y: 0.0 } }

pub fn Similarity.new(shift: Point, turn: F64, scale: F64) -> Similarity {
  Similarity { cos: scale * turn.cos(), sin: scale * turn.sin(), shift }
}

pub fn Similarity.scale(self) -> F64 { (@cos * @cos + @sin * @sin).sqrt() }

pub fn Similarity.turn(self) -> F64 { @sin.atan2(@cos) }

pub inline fn Similarity.apply(self, p: Point) -> Point {
  Point { x: @cos * p.x - @sin * p.y + @shift.x, y: @sin * p.x + @cos * p.y + @shift.y }
}

pub fn Similarity.then(self, next: Similarity) -> Similarity {
  Similarity {
    cos: next.cos * @cos - next.sin * @sin,
    sin: next.sin * @cos + next.cos * @sin,
    shift: next.apply(@shift),
  }
}

pub fn Similarity.inverse(self) -> Similarity {
  squared = @cos * @cos + @sin * @sin
  back = Similarity { cos: @cos / squared, sin: -@sin / squared }
  Similarity { ..back, shift: back.apply(Point { x: -@shift.x, y: -@shift.y }) }
}

// One spot of a room, as it's seen in two places. "Spot" always means such a match.
pub data Tie { from: Point, to: Point }

pub fn Tie.reversed(self) -> Tie { Tie { from: @to, to: @from } }

// Returns the similarity that best carries each tie's `from` to its `to`, or none if the ties are
// all at one spot. The scale is the ratio of the two spreads, as in Horn's method. Plain least
// squares would make it a little small, and a long row of photos would taper.
pub fn best_fit(ties: [Tie]) -> Similarity? {
  count = F64(ties.size)
  from = Point { x: ties.sum(t => t.from.x) / count, y: ties.sum(t => t.from.y) / count }
  to = Point { x: ties.sum(t => t.to.x) / count, y: ties.sum(t => t.to.y) / count }
  var dot = 0.0, cross = 0.0, from_spread = 0.0, to_spread = 0.0
  for tie in ties {
    dot += (tie.from.x - from.x) * (tie.to.x - to.x) + (tie.from.y - from.y) * (tie.to.y - to.y)
    cross += (tie.from.x - from.x) * (tie.to.y - to.y) - (tie.from.y - from.y) * (tie.to.x - to.x)
    from_spread += tie.from.squared_distance(from)
    to_spread += tie.to.squared_distance(to)
  }

  length = (dot * dot + cross * cross).sqrt()
  if length < 1e-12 { return none }

  factor = (to_spread / from_spread).sqrt() / length
  turned = Similarity { cos: dot * factor, sin: cross * factor }
  center = turned.apply(from)
  Similarity { ..turned, shift: Point { x: to.x - center.x, y: to.y - center.y } }
}
