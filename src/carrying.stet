// Carries a whole grid of places from one photo into another. It gives just what `Consensus.carry`
// does, but bends each column only once, and doesn't flatten what plainly misses the other photo.
import ./consensus { Consensus }
import ./geometry { Point, Similarity }
import ./lens { Lens }
import ./pictures { Plane }

// Where a column is on the cylinder, and what its heights are divided by there.
data Column { x: F64, shortening: F64 }

// `corner` is the bottom right of `target`, and `edge` is where its right side is on the cylinder.
pub type Carrier {
  lens: Lens,
  motion: Similarity,
  columns: List<Column>,
  target: read Plane,
  corner: Point,
  edge: F64,
}

// `xs` has the places of the grid's columns.
pub fn Carrier.new(agreed: Consensus, xs: [F64], target: Plane) -> Carrier {
  columns = xs.map(x => {
    slope = x * agreed.lens.bend
    Column { x: agreed.lens.bent(Point { x, y: 0.0 }).x, shortening: (1.0 + slope * slope).sqrt() }
  })

  corner = Point.corner_of(target.width, target.height)
  Carrier {
    lens: agreed.lens,
    motion: agreed.motion,
    columns,
    target,
    corner,
    edge: agreed.lens.bent(corner).x,
  }
}

inline fn Carrier.moved(self, column: Size, y: F64) -> Point {
  @motion.apply(Point { x: @columns[column].x, y: y / @columns[column].shortening })
}

// This is far more than rounding errors come to.
const doubt = 1e-9

type Landing = inside | outside | near_edge

// On the cylinder, the target's height goes as the cosine of the angle from its middle. The first
// terms of the cosine's series are above and below it in turn.
inline fn Carrier.landing(self, moved: Point) -> Landing {
  squared = moved.x * @lens.bend * moved.x * @lens.bend
  least = @corner.y * (1.0 - squared * 0.5)
  most = least + @corner.y * squared * squared * (1.0 / 24.0)
  if moved.x.abs() > @edge + doubt or moved.y.abs() > most + doubt { return :outside }
  if moved.x.abs() < @edge - doubt and moved.y.abs() < least - doubt { :inside } else { :near_edge }
}

// Returns where a place lands, or perhaps none if that's outside the target.
pub inline fn Carrier.carry(self, column: Size, y: F64) -> Point? {
  moved = @moved(column, y)
  if @landing(moved) is :outside { none } else { @lens.flattened(moved) }
}

pub inline fn Carrier.lands_inside(self, column: Size, y: F64) -> Bool {
  moved = @moved(column, y)
  match @landing(moved) {
    :inside => true
    :outside => false
    :near_edge => @target.has(@lens.flattened(moved))
  }
}
