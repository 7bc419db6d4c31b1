// An overlay lays one photo over another: as their own matches agree, or at a bearing that was
// worked out from their group's joins.
import ./bearings { Bearing }
import ./carrying { Carrier }
import ./consensus { Consensus }
import ./geometry { Point }
import ./pictures { Plane }

pub type Overlay = agreed(Consensus) | bearing(Bearing)

pub fn Overlay.reversed(self) -> Overlay {
  match self {
    :agreed(agreed) => :agreed(agreed.reversed())
    :bearing(bearing) => :bearing(bearing.reversed())
  }
}

// An overlay that's ready to carry a grid of places into the photo `target`.
pub type Grid = agreed(Carrier) | bearing(Bearing, xs: List<F64>, target: read Plane)

// `xs` has the places of the grid's columns.
pub fn Overlay.grid(self, xs: [F64], target: Plane) -> Grid {
  match self {
    :agreed(agreed) => :agreed(Carrier(agreed, xs, target))
    :bearing(bearing) => :bearing(bearing, xs, target)
  }
}

// Returns where a place lands, or perhaps none if that's outside the target.
pub inline fn Grid.carry(self, column: Size, y: F64) -> Point? {
  match self {
    :agreed(carrier) => carrier.carry(column, y)
    :bearing(bearing, xs, _) => bearing.carry(Point { x: xs[column], y })
  }
}

pub inline fn Grid.lands_inside(self, column: Size, y: F64) -> Bool {
  match self {
    :agreed(carrier) => carrier.lands_inside(column, y)
    :bearing(_, _, target) => @carry(column, y) is some(place) and target.has(place)
  }
}
